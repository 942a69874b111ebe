// Runs the real main, with the real Python parsers, on a simulated machine.
import server/scenarios { CommandResult, run_command, write_file }
import /src/main
import /src/samples

pub const with_records = "--recipes recipes.toml --suppliers suppliers.toml"

// Runs the scene with the sample kitchen's records in place.
pub fn with_tool(scene: fn()) {
  scenarios.run(main.main, autostart: false, () => {
    write_file("recipes.toml", samples.recipes)
    write_file("suppliers.toml", samples.suppliers)
    scene()
  })
}

// `more` is TOML tables, such as `{ name = 'Pie', ingredients = ['leeks'] }`.
pub fn add_recipes(more: Str) {
  write_file("recipes.toml", "{samples.recipes.trim_suffix("]")}{more}]")
}

// A card of one course, from each dish's name and what follows it. The dishes start on line 3.
pub fn card(
  dishes: [(Str, Str)],
  header: Str = "",
  after_dishes: Str = "",
  footer: Str = "",
) -> Text {
  var html = "{header}<section class=course>\n<h2 class=course-name>Buffet</h2>\n"
  for (name, rest) in dishes {
    html.add("<div class=dish><h3 class=dish-name>{name}</h3>{rest}</div>\n")
  }

  "{html}{after_dishes}</section>\n{footer}"
}

pub fn audit(html: Str, options: Str = "") -> CommandResult {
  write_file("card.html", html)
  run_command("{with_records} {options} card.html")
}

pub fn all_clear(report: Str) -> CommandResult {
  CommandResult { stdout: "card.html: all clear\n{report}\n" }
}

pub fn needs_attention(report: Str) -> CommandResult {
  CommandResult { exit_code: 1, stdout: "card.html: needs attention\n{report}\n" }
}

pub fn refused(message: Str) -> CommandResult {
  CommandResult { exit_code: 2, stderr: "menu-audit: {message}\n" }
}
