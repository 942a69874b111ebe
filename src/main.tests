// These tests run the real main, with the real Python parsers, on a simulated machine.
import server/scenarios { CommandResult, run_command, start_command, write_file }
import ./drawn_lists
import ./samples

const with_records = "--recipes recipes.toml --suppliers suppliers.toml"

// A card of one course, from each dish's name and what follows it. The dishes start on line 3.
fn card(dishes: [(Str, Str)], header: Str = "", after_dishes: Str = "", footer: Str = "") -> Text {
  var html = "{header}<section class=course>\n<h2 class=course-name>Buffet</h2>\n"
  for (name, rest) in dishes {
    html.add("<div class=dish><h3 class=dish-name>{name}</h3>{rest}</div>\n")
  }

  "{html}{after_dishes}</section>\n{footer}"
}

fn audit(html: Str, options: Str = "") -> CommandResult {
  write_file("card.html", html)
  run_command("{with_records} {options} card.html")
}

fn all_clear(report: Str) -> CommandResult {
  CommandResult { stdout: "card.html: all clear\n{report}\n" }
}

fn needs_attention(report: Str) -> CommandResult {
  CommandResult { exit_code: 1, stdout: "card.html: needs attention\n{report}\n" }
}

fn refused(message: Str) -> CommandResult {
  CommandResult { exit_code: 2, stderr: "menu-audit: {message}\n" }
}

fn with_tool(scene: fn()) {
  scenarios.run(main, autostart: false, () => {
    write_file("recipes.toml", samples.recipes)
    write_file("suppliers.toml", samples.suppliers)
    write_file("good.html", card([("Soup", "<i class=label>Vegan</i>")]))
    write_file("bad.html", card([("Soup", "<i class=label>Nut-free</i>")]))
    scene()
  })
}

fn add_recipes(more: Str) {
  write_file("recipes.toml", "{samples.recipes.trim_suffix("]")}{more}]")
}

const good_report = """
  good.html: all clear
  Labels: 0 contradicted, 0 unknown, 1 confirmed

  Confirmed labels
    Buffet: Soup (line 3): "Vegan"

  """

const bad_report = """
  bad.html: needs attention
  Labels: 1 contradicted, 0 unknown, 0 confirmed

  Contradicted labels
    Buffet: Soup (line 3): "Nut-free"
      Soup > herb oil > oil > blend (supplier's substitute)
        Sol says it may contain peanuts

  """

test "it exits with 0 only if every card is clear" with scenarios {
  with_tool(() => {
    expect run_command("{with_records} good.html") == CommandResult { stdout: good_report }
    expect run_command("{with_records} bad.html good.html")
      == CommandResult { exit_code: 1, stdout: "{bad_report}\n{good_report}" }
    write_file("unknown.html", card([("Soup", "<i class=label>Halal</i>")]))
    expect run_command("{with_records} good.html unknown.html").exit_code == 1
  })
}

test "one card among several withholds the all-clear, wherever it's named" with scenarios {
  with_tool(() => {
    var files: List<Text> = ["good.html", "good.html"]
    expect run_command("{with_records} {files.join(" ")}").exit_code == 0
    files.insert(each(0..3), "bad.html")
    expect run_command("{with_records} {files.join(" ")}").exit_code == 1
  })
}

test "each requested diet needs an option" with scenarios {
  with_tool(() => {
    options = "\nDocumented options\n  Buffet (line 1): gluten-free\n    Soup\n"
    expect run_command("{with_records} --diet GF --diet 'no gluten' good.html")
      == CommandResult { stdout: good_report + options }

    unserved = run_command("{with_records} --diet vegan+nut-free --diet GF good.html")
    expect unserved.exit_code == 1
    expect unserved.stdout.contains("option\n  Buffet (line 1): vegan + nut-free\n")

    unknown = run_command("{with_records} --diet vegan+keto good.html")
    expect unknown.exit_code == 2 and unknown.stdout == ""
    expect unknown.stderr.starts_with("menu-audit: --diet \"vegan+keto\": the diets are vegan, ")
  })
}

test "a promise that isn't on the dish says where it is" with scenarios {
  with_tool(() => {
    soup = ("Soup", "<i class=label>V</i>")
    html = card([soup], header: "<h1>A nut-free feast</h1>", after_dishes: "<p>No celery")
    output = audit(html).stdout
    expect output.contains("Soup (line 3): \"nut free\", promised for the whole card\n")
    expect output.contains("\"no celery\" (celery-free), promised for the whole course\n")
  })
}

test "a byte order mark and Windows line ends are accepted" with scenarios {
  with_tool(() => {
    write_file("recipes.toml", "\u{feff}{samples.recipes.replace("\n", "\r\n")}")
    html = card([("Soup", "<i class=label>Vegan</i>")])
    write_file("good.html", "\u{feff}{html.replace("\n", "\r\n")}")
    expect run_command("{with_records} good.html") == CommandResult { stdout: good_report }
  })
}

test "a file that can't be used is named, and nothing is reported" with scenarios {
  with_tool(() => {
    write_file("empty.html", "")
    write_file("latin.html", [0x70, 0xe2, 0x74, 0xe9])
    expect run_command("{with_records} good.html x") == refused("x: no such file or folder")
    expect run_command("{with_records} good.html empty.html")
      == refused("empty.html: nothing has the class \"course\"")
    expect run_command("{with_records} latin.html") == refused("latin.html: it isn't UTF-8 text")
    expect run_command("--recipes suppliers.toml --suppliers recipes.toml good.html")
      == refused("recipes.toml: expected [[product]] tables, not \"recipe\"")
    expect run_command("--recipes suppliers.toml --suppliers suppliers.toml good.html")
      == refused("suppliers.toml: expected [[recipe]] tables, not \"product\"")
  })
}

test "it needs a card, and each file of records once" with scenarios {
  with_tool(() => {
    expect run_command(with_records).exit_code == 2
    expect run_command("--recipes recipes.toml good.html").exit_code == 2
    expect run_command("{with_records} --suppliers suppliers.toml good.html").exit_code == 2
    expect run_command("--help").stdout.contains("usage")
  })
}

test "a report that can't be written ends with 3" with scenarios {
  with_tool(() => {
    process = start_command("{with_records} good.html")
    process.close_output()
    expect process.wait_for_exit(1m) == 3
  })
}

test "every promise that a description lists is checked" with scenarios {
  with_tool(() => {
    expect audit(card([("Brownie", "No dairy or nuts")])) == needs_attention("""
      Labels: 1 contradicted, 0 unknown, 1 confirmed

      Contradicted labels
        Buffet: Brownie (line 3): "no nuts" (nut-free)
          Brownie > praline > almonds
            Acme says it contains tree nuts

      Confirmed labels
        Buffet: Brownie (line 3): "no dairy" (dairy-free)
      """)
  })
}

test "a dish's name can list promises" with scenarios {
  with_tool(() => {
    expect audit(card([("Gluten- and dairy-free brownie", "")])) == needs_attention("""
      Labels: 1 contradicted, 0 unknown, 1 confirmed

      Contradicted labels
        Buffet: Gluten- and dairy-free brownie (line 3): "gluten free"
          Brownie > flour
            Acme says it contains gluten

      Confirmed labels
        Buffet: Gluten- and dairy-free brownie (line 3): "dairy free"
      """)
  })
}

test "a list can name who a dish is suitable for" with scenarios {
  with_tool(() => {
    audited = audit(card([("Brownie", "Suitable for vegetarians and vegans")]))
    expect audited == needs_attention("""
      Labels: 1 contradicted, 0 unknown, 1 confirmed

      Contradicted labels
        Buffet: Brownie (line 3): "suitable for vegans" (vegan)
          Brownie > eggs
            Acme says it contains eggs

      Confirmed labels
        Buffet: Brownie (line 3): "suitable for vegetarians" (vegetarian)
      """)
  })
}

test "a list for the whole card goes on past a word that isn't known" with scenarios {
  with_tool(() => {
    footer = "<p>Everything is free from sesame, wheat, tree nuts, and fish.</p>"
    expect audit(card([("Brownie", "")], footer: footer)) == needs_attention("""
      Labels: 1 contradicted, 0 unknown, 2 confirmed

      Contradicted labels
        Buffet: Brownie (line 3): "free from tree nuts" (tree-nut-free), promised for the whole card
          Brownie > praline > almonds
            Acme says it contains tree nuts

      Confirmed labels
        Buffet: Brownie (line 3): "free from sesame" (sesame-free), promised for the whole card
        Buffet: Brownie (line 3): "free from fish" (fish-free), promised for the whole card
      """)
  })
}

test "a list isn't canceled by a \"not\" that's about something else" with scenarios {
  with_tool(() => {
    expect audit(card([("Fudge", "<p>Not spicy, soya/mustard free</p>")])) == needs_attention("""
      Labels: 0 contradicted, 1 unknown, 1 confirmed

      Unknown labels
        Buffet: Fudge (line 3): "soya free" (soy-free)
          Fudge > treacle
            Acme says nothing about soy

      Confirmed labels
        Buffet: Fudge (line 3): "mustard free"
      """)
  })
}

test "text that only looks like a list of promises is all clear" with scenarios {
  with_tool(() => {
    text = "Toasted nuts, free-range egg. Not suitable for vegetarians or vegans. No dairy; eggs and nuts from local farms."
    expect audit(card([("Brownie", text)])) == all_clear("""
      Labels: 0 contradicted, 0 unknown, 1 confirmed

      Confirmed labels
        Buffet: Brownie (line 3): "no dairy" (dairy-free)
      """)
  })
}

test "an ingredient just before a promise is taken for one, unless it's marked" with scenarios {
  with_tool(() => {
    text =
      "<span class=no-promise>Candied nuts</span>, dairy-free cream. Whipped egg, soya-free sauce."
    expect audit(card([("Brownie", text)])) == needs_attention("""
      Labels: 1 contradicted, 0 unknown, 2 confirmed

      Contradicted labels
        Buffet: Brownie (line 3): "egg free"
          Brownie > eggs
            Acme says it contains eggs

      Confirmed labels
        Buffet: Brownie (line 3): "dairy free"
        Buffet: Brownie (line 3): "soya free" (soy-free)
      """)
  })
}

test "every promise that a label lists is checked, and any other word is unknown" with scenarios {
  with_tool(() => {
    text =
      "<span class=label>gluten &amp; dairy free</span> <span class=label>no soya, halal</span>"
    expect audit(card([("Brownie", text)])) == needs_attention("""
      Labels: 1 contradicted, 1 unknown, 2 confirmed

      Contradicted labels
        Buffet: Brownie (line 3): "gluten free"
          Brownie > flour
            Acme says it contains gluten

      Unknown labels
        Buffet: Brownie (line 3): "halal"
          this wording isn't one that can be checked

      Confirmed labels
        Buffet: Brownie (line 3): "dairy free"
        Buffet: Brownie (line 3): "no soya" (soy-free)
      """)
  })
}

test "a label's first item is traced like any other promise" with scenarios {
  with_tool(() => {
    audited = audit(card([("Brownie", "<span class=label>Gluten and dairy free</span>")]))
    expect audited == needs_attention("""
      Labels: 1 contradicted, 0 unknown, 1 confirmed

      Contradicted labels
        Buffet: Brownie (line 3): "Gluten free"
          Brownie > flour
            Acme says it contains gluten

      Confirmed labels
        Buffet: Brownie (line 3): "dairy free"
      """)
  })
}

test "a dish isn't taken for another because part of its name is marked" with scenarios {
  with_tool(() => {
    add_recipes("\{ name = 'Vegan soup', ingredients = ['leeks', 'oil'] }")
    expect audit(card([("<i class=label>Vegan</i> soup", "<i class=label>No nuts</i>")]))
      == refused(
        "card.html: line 3: this dish could be Soup or Vegan soup, since part of its name is marked"
      )
  })
}

type NameWord = plain | label | no_promise

// Each of `recipes` is made from a number, whose bits say which of the words its name has.
test "a dish gets a recipe just when no other one fits its printed name" (
  marks: [NameWord; 4],
  recipes: List<u8>,
) with scenarios {
  words = ["Vegan", "DF", "leek", "stew"]
  var printed = List<Text>(), required = 0
  for at, mark in marks {
    printed.push(match mark {
      :plain => words[at]
      :label => "<i class=label>{words[at]}</i>"
      :no_promise => "<i class=no-promise>{words[at]}</i>"
    })

    if mark == :plain { required |= 1 << at }
  }

  var entries = List<Text>(), fitting = List<Text>()
  for bits in Set.of(recipes.map(number => 1 + Int(number) % 15)) {
    name = [0, 1, 2, 3].filter(at => ((bits >> at) & 1) == 1).map(at => words[at]).join(" ")
    entries.push("\{ name = '{name}', ingredients = ['blend'] },")
    if (bits & required) == required { fitting.push(name) }
  }

  with_tool(() => {
    add_recipes(entries.join(""))
    run = audit(card([(printed.join(" "), "<i class=label>No nuts</i>")]))
    match fitting {
      [] => expect not run.stdout.contains(" > blend") and run.exit_code != 0
      [name] => expect run.stdout.contains("\n    {name} > blend\n")
      else => expect run.exit_code == 2 and run.stderr.contains("this dish could be")
    }
  })
}

test "a colon after \"free from\" doesn't hide the list" with scenarios {
  with_tool(() => {
    expect audit(card([("Brownie", "<b>Free from:</b> dairy, nuts")])) == needs_attention("""
      Labels: 1 contradicted, 0 unknown, 1 confirmed

      Contradicted labels
        Buffet: Brownie (line 3): "free from nuts" (nut-free)
          Brownie > praline > almonds
            Acme says it contains tree nuts

      Confirmed labels
        Buffet: Brownie (line 3): "free from dairy" (dairy-free)
      """)
  })
}

test "\"does not contain\", \"free of\" and \"nor\" make promises" with scenarios {
  with_tool(() => {
    text = "Does not contain dairy or nuts. Free of egg. No soy nor gluten. Doesn't contain sesame."
    expect audit(card([("Brownie", text)])) == needs_attention("""
      Labels: 3 contradicted, 0 unknown, 3 confirmed

      Contradicted labels
        Buffet: Brownie (line 3): "does not contain nuts" (nut-free)
          Brownie > praline > almonds
            Acme says it contains tree nuts
        Buffet: Brownie (line 3): "free of egg" (egg-free)
          Brownie > eggs
            Acme says it contains eggs
        Buffet: Brownie (line 3): "no gluten" (gluten-free)
          Brownie > flour
            Acme says it contains gluten

      Confirmed labels
        Buffet: Brownie (line 3): "does not contain dairy" (dairy-free)
        Buffet: Brownie (line 3): "no soy" (soy-free)
        Buffet: Brownie (line 3): "doesn't contain sesame" (sesame-free)
      """)
  })
}

test "those wordings are known in a label, and promise nothing after \"not\"" with scenarios {
  with_tool(() => {
    text = """
      <span class="label"><img src="leaf.png" alt=""> Suitable for: vegetarians</span> <span class="label">Free of dairy</span>
      <p>Not suitable for: vegans. Not free of nuts.
      """
    expect audit(card([("Brownie", text)])) == all_clear("""
      Labels: 0 contradicted, 0 unknown, 2 confirmed

      Confirmed labels
        Buffet: Brownie (line 3): "Suitable for vegetarians" (vegetarian)
        Buffet: Brownie (line 3): "Free of dairy" (dairy-free)
      """)
  })
}

test "a picture with no alt makes its label unknown, even beside a known wording" with scenarios {
  with_tool(() => {
    audited = audit(card([("Brownie", "<span class=\"label\"><img src=\"halal.png\"> V</span>")]))
    expect audited == needs_attention("""
      Labels: 0 contradicted, 1 unknown, 1 confirmed

      Unknown labels
        Buffet: Brownie (line 3): ""
          this wording isn't one that can be checked

      Confirmed labels
        Buffet: Brownie (line 3): "V" (vegetarian)
      """)
  })
}

test "a promise after a comment that a browser has ended is checked" with scenarios {
  with_tool(() => {
    text = "<!--> <p>Nut free</p> <!---> <p>Dairy free</p> <!-- <p>Gluten free</p> -->"
    audited = audit(card([("Brownie", text)], header: "<!-- proof 2\n--!>\n"))
    expect audited == needs_attention("""
      Labels: 1 contradicted, 0 unknown, 1 confirmed

      Contradicted labels
        Buffet: Brownie (line 5): "nut free"
          Brownie > praline > almonds
            Acme says it contains tree nuts

      Confirmed labels
        Buffet: Brownie (line 5): "dairy free"
      """)
  })
}

test "an unknown label still shows what contradicts its words" with scenarios {
  with_tool(() => {
    audited = audit(card([("Brownie", "<span class=\"label\">No nuts*</span>")]))
    expect audited == needs_attention("""
      Labels: 1 contradicted, 1 unknown, 0 confirmed

      Contradicted labels
        Buffet: Brownie (line 3): "no nuts" (nut-free)
          Brownie > praline > almonds
            Acme says it contains tree nuts

      Unknown labels
        Buffet: Brownie (line 3): "No nuts*"
          this wording isn't one that can be checked
      """)
  })
}

test "a label's further promises come after its others, and it stays unknown" with scenarios {
  with_tool(() => {
    text = "<span class=label>Dairy free on request, V</span> <span class=label>Not vegan</span>"
    expect audit(card([("Brownie", text)])) == needs_attention("""
      Labels: 0 contradicted, 2 unknown, 2 confirmed

      Unknown labels
        Buffet: Brownie (line 3): "Dairy free on request"
          this wording isn't one that can be checked
        Buffet: Brownie (line 3): "Not vegan"
          this wording isn't one that can be checked

      Confirmed labels
        Buffet: Brownie (line 3): "V" (vegetarian)
        Buffet: Brownie (line 3): "dairy free"
      """)
  })
}

test "short forms side by side in a label are each checked" with scenarios {
  with_tool(() => {
    icons = "<img src=v.png alt=V><img src=gf.png alt=GF>"
    audited =
      audit(card([("Brownie", "<span class=label>{icons}</span> <span class=label>DF NF</span>")]))
    expect audited == needs_attention("""
      Labels: 2 contradicted, 0 unknown, 2 confirmed

      Contradicted labels
        Buffet: Brownie (line 3): "GF" (gluten-free)
          Brownie > flour
            Acme says it contains gluten
        Buffet: Brownie (line 3): "NF" (nut-free)
          Brownie > praline > almonds
            Acme says it contains tree nuts

      Confirmed labels
        Buffet: Brownie (line 3): "V" (vegetarian)
        Buffet: Brownie (line 3): "DF" (dairy-free)
      """)
  })
}

test "a card with a comment that's never closed gets no report" with scenarios {
  with_tool(() => {
    expect audit(card([("Brownie", "<!-- off today ->")]))
      == refused("card.html: line 3: this comment is never closed")
  })
}

test "an allergen list is contradicted by what it leaves out or understates" with scenarios {
  with_tool(() => {
    html = card([
      ("Caesar salad", "<p class=allergen-list>Contains: egg, mustard</p>"),
      ("Risotto", "<p class=allergen-list>May contain dairy or soya</p>"),
      (
        "Torte",
        "<p class=allergen-list>Contains gluten, eggs and nuts. May contain traces of milk.</p>",
      ),
    ])
    expect audit(html) == needs_attention("""
      Labels: 3 contradicted, 0 unknown, 0 confirmed

      Contradicted labels
        Buffet: Caesar salad (line 3): "Contains: egg, mustard" (allergen list)
          Caesar salad > dressing > anchovies
            Acme says it contains fish
            Acme says it may contain crustaceans
          Caesar salad > dressing > dijon
            Acme says it contains sulphites
        Buffet: Risotto (line 4): "May contain dairy or soya" (allergen list)
          Risotto > butter (in place of rice oil)
            Dale says it contains milk
          Risotto > rice oil > soya oil (supplier's substitute)
            Sol says it contains soy
        Buffet: Torte (line 5): "Contains gluten, eggs and nuts. May contain traces of milk." (allergen list)
          Torte > nougat > hazelnuts
            Acme says it may contain peanuts
      """)
  })
}

test "a complete allergen list is confirmed, after the dish's labels" with scenarios {
  with_tool(() => {
    html = card([
      (
        "Roast beef",
        "<p class=allergen-list><b>Allergens:</b>  CELERY/Sulfites. May contain: none <span class=no-promise>Please ask us.</span></p><span class=label>GF</span>",
      ),
      (
        "Potted prawns",
        "<p class=allergen-list><img alt=shellfish><img alt=milk><img alt=''><img alt=lupin></p>",
      ),
      ("Sorbet", ""),
    ])
    expect audit(html) == all_clear("""
      Labels: 0 contradicted, 0 unknown, 4 confirmed

      Confirmed labels
        Buffet: Roast beef (line 3): "GF" (gluten-free)
        Buffet: Roast beef (line 3): "Allergens: CELERY/Sulfites. May contain: none" (allergen list)
        Buffet: Potted prawns (line 4): "shellfish milk lupin" (allergen list)
        Buffet: Sorbet (line 5): "" (no allergen list)
      """)
  })
}

test "an allergen list is unknown for a gap, its wording or a missing recipe" with scenarios {
  with_tool(() => {
    html = card([
      ("Cookie", "<p class=allergen-list>Contains gluten. May contain milk.</p>"),
      ("Scone", "<p class=allergen-list>Contains wheat</p>"),
      ("Sorbet", "<p class=allergen-list>Nuts: none</p>"),
      ("Risotto", "<p class=allergen-list>milk, soy <img src=a.png></p>"),
      ("Trifle", "<p class=allergen-list>Contains milk</p>"),
    ])
    expect audit(html) == needs_attention("""
      Labels: 1 contradicted, 4 unknown, 0 confirmed

      Contradicted labels
        Buffet: Scone (line 4): "Contains wheat" (allergen list)
          Scone > flour
            Acme says it contains gluten

      Unknown labels
        Buffet: Cookie (line 3): "Contains gluten. May contain milk." (allergen list)
          Cookie > syrup
            Pantry says nothing about milk, sesame
        Buffet: Sorbet (line 5): "Nuts: none" (allergen list)
          this wording isn't one that can be checked
        Buffet: Risotto (line 6): "milk, soy" (allergen list)
          this wording isn't one that can be checked
        Buffet: Trifle (line 7): "Contains milk" (allergen list)
          no recipe matches this dish

      Dishes with no recipe
        Buffet: Trifle (line 7)
      """)
  })
}

test "the promises in and beside an allergen list are checked too" with scenarios {
  with_tool(() => {
    html = card([
      ("Torte", "<p class=allergen-list>Gluten, eggs, milk, peanuts, tree nuts. NF</p>"),
      (
        "Sorbet",
        "<p>Contains neither dairy nor nuts. Free from:- gluten</p><p class=allergen-list>None</p>",
      ),
    ])
    expect audit(html) == needs_attention("""
      Labels: 1 contradicted, 1 unknown, 4 confirmed

      Contradicted labels
        Buffet: Torte (line 3): "nf" (nut-free)
          Torte > nougat > hazelnuts
            Acme says it contains tree nuts
            Acme says it may contain peanuts

      Unknown labels
        Buffet: Torte (line 3): "Gluten, eggs, milk, peanuts, tree nuts. NF" (allergen list)
          this wording isn't one that can be checked

      Confirmed labels
        Buffet: Sorbet (line 4): "contains neither dairy" (dairy-free)
        Buffet: Sorbet (line 4): "contains neither nuts" (nut-free)
        Buffet: Sorbet (line 4): "free from gluten" (gluten-free)
        Buffet: Sorbet (line 4): "None" (allergen list)
      """)
  })
}

test "the sheet gives what each dish contains, may contain and isn't known to lack" with scenarios {
  with_tool(() => {
    html = card([("Torte", ""), ("Cookie", ""), ("Scone", ""), ("Risotto", ""), ("Sorbet", "")])
    expect audit(html, "--allergen-sheet") == all_clear("""
      Labels: 0 contradicted, 0 unknown, 0 confirmed

      Allergen sheet
        Buffet: Torte (line 3)
          contains: eggs, gluten, tree nuts
          may contain: milk, peanuts
        Buffet: Cookie (line 4)
          contains: gluten
          may contain: milk
          unknown: milk, sesame
        Buffet: Scone (line 5)
          contains: gluten
          unknown: celery, crustaceans, eggs, fish, lupin, milk, molluscs, mustard, peanuts, sesame, soy, sulphites, tree nuts
        Buffet: Risotto (line 6)
          contains: milk, soy
        Buffet: Sorbet (line 7)
          none of the 14 allergens
      """)
  })
}

test "each card has its own sheet, and isn't held to another's allergen lists" with scenarios {
  with_tool(() => {
    write_file("lunch.html", card([
      ("Potted prawns", "<p class=allergen-list>Allergens: none</p>"),
      ("Roast beef", ""),
    ]))
    write_file("dinner.html", card([("Roast beef", "<p>Contains celery</p>")]))
    audited = run_command("{with_records} --allergen-sheet lunch.html dinner.html")
    expect audited.exit_code == 1
    expect audited.stdout == """
      lunch.html: needs attention
      Labels: 2 contradicted, 0 unknown, 0 confirmed

      Contradicted labels
        Buffet: Potted prawns (line 3): "Allergens: none" (allergen list)
          Potted prawns > prawns
            Acme says it contains crustaceans
            Acme says it may contain molluscs
          Potted prawns > butter
            Dale says it contains milk
        Buffet: Roast beef (line 4): "" (no allergen list)
          Roast beef > jus > wine
            Acme says it contains sulphites
          Roast beef > jus > celery
            Acme says it contains celery

      Allergen sheet
        Buffet: Potted prawns (line 3)
          contains: crustaceans, milk
          may contain: molluscs
        Buffet: Roast beef (line 4)
          contains: celery, sulphites

      dinner.html: all clear
      Labels: 0 contradicted, 0 unknown, 0 confirmed

      Allergen sheet
        Buffet: Roast beef (line 3)
          contains: celery, sulphites

      """
  })
}

test "the sheet comes last, even for a dish with no recipe, and changes nothing else"
    with scenarios {
  with_tool(() => {
    plain = audit(card([("Pie\x1b", ""), ("Gratin", "V")]), "--diet V")
    section = """

      Allergen sheet
        Buffet: Pie\u{fffd} (line 3)
          unknown: {drawn_lists.the_14.map(each => each.words).sorted().join(", ")}
        Buffet: Gratin (line 4)
          contains: milk

      """
    expect run_command("{with_records} --diet V card.html --allergen-sheet")
      == CommandResult { exit_code: plain.exit_code, stdout: plain.stdout + section }
  })
}

test "\"may contain allergens\" lists what follows as possible" with scenarios {
  with_tool(() => {
    html = card([
      ("Risotto", "<p class=allergen-list>Contains soy. May contain allergens: milk</p>"),
      (
        "Torte",
        "<p class=allergen-list>Allergens: gluten, egg, nuts. May contain allergens: milk, peanuts</p>",
      ),
    ])
    expect audit(html) == needs_attention("""
      Labels: 1 contradicted, 0 unknown, 1 confirmed

      Contradicted labels
        Buffet: Risotto (line 3): "Contains soy. May contain allergens: milk" (allergen list)
          Risotto > butter (in place of rice oil)
            Dale says it contains milk

      Confirmed labels
        Buffet: Torte (line 4): "Allergens: gluten, egg, nuts. May contain allergens: milk, peanuts" (allergen list)
      """)
  })
}

test "a dish whose name ends in notes is checked for what they promise" with scenarios {
  with_tool(() => {
    add_recipes("\{ name = 'Tomato soup', ingredients = ['celery', 'nougat'] }")
    expect audit(card([("Brownie (GF)", ""), ("Tomato soup (VG) [NF]", "")])) == needs_attention("""
      Labels: 2 contradicted, 0 unknown, 1 confirmed

      Contradicted labels
        Buffet: Brownie (GF) (line 3): "gf" (gluten-free)
          Brownie > flour
            Acme says it contains gluten
        Buffet: Tomato soup (VG) [NF] (line 4): "nf" (nut-free)
          Tomato soup > nougat > hazelnuts
            Acme says it contains tree nuts
            Acme says it may contain peanuts

      Confirmed labels
        Buffet: Tomato soup (VG) [NF] (line 4): "vg" (vegan)
      """)
  })
}

test "it's like any other for its allergen list, its course and the sheet" with scenarios {
  with_tool(() => {
    add_recipes("""
      \{ name = "Sea bass", ingredients = ["anchovies", "butter"] },
      \{ name = "Granita", printed_as = ["Lemon ice"], ingredients = ["lemons"] },
      """)
    html = card([
      ("Sea bass*", "<p class=allergen-list>Contains fish, milk, shellfish</p>"),
      ("Lemon ice(VG, GF) †‡", "<p class=allergen-list>None</p>"),
    ])
    expect audit(html, "--diet vegan --allergen-sheet") == all_clear("""
      Labels: 0 contradicted, 0 unknown, 4 confirmed

      Confirmed labels
        Buffet: Sea bass* (line 3): "Contains fish, milk, shellfish" (allergen list)
        Buffet: Lemon ice(VG, GF) †‡ (line 4): "vg" (vegan)
        Buffet: Lemon ice(VG, GF) †‡ (line 4): "gf" (gluten-free)
        Buffet: Lemon ice(VG, GF) †‡ (line 4): "None" (allergen list)

      Documented options
        Buffet (line 1): vegan
          Lemon ice(VG, GF) †‡

      Allergen sheet
        Buffet: Sea bass* (line 3)
          contains: fish, milk
          may contain: crustaceans
        Buffet: Lemon ice(VG, GF) †‡ (line 4)
          none of the 14 allergens
      """)
  })
}

test "a recipe that has the note in its name comes first" with scenarios {
  with_tool(() => {
    add_recipes("\{ name = 'Brownie (GF)', ingredients = ['cocoa', 'almonds'] }")
    expect audit(card([("Brownie (GF)", ""), ("Brownie (GF)*", ""), ("Brownie* (GF)", "")]))
      == needs_attention("""
        Labels: 0 contradicted, 1 unknown, 2 confirmed

        Unknown labels
          Buffet: Brownie* (GF) (line 5): "gf" (gluten-free)
            no recipe matches this dish

        Dishes with no recipe
          Buffet: Brownie* (GF) (line 5)

        Confirmed labels
          Buffet: Brownie (GF) (line 3): "gf" (gluten-free)
          Buffet: Brownie (GF)* (line 4): "gf" (gluten-free)
        """)
  })
}

test "other brackets stay on, and so does an ingredient's note" with scenarios {
  with_tool(() => {
    add_recipes("\{ name = 'Posset', ingredients = ['lemons (GF)'] }")
    audited = audit(card([
      ("Roast (GF) beef", ""),
      ("Sorbet (GF", ""),
      ("Trifle (GF)", ""),
      ("Posset (GF)", ""),
    ]))
    expect audited == needs_attention("""
      Labels: 0 contradicted, 4 unknown, 0 confirmed

      Unknown labels
        Buffet: Roast (GF) beef (line 3): "gf" (gluten-free)
          no recipe matches this dish
        Buffet: Sorbet (GF (line 4): "gf" (gluten-free)
          no recipe matches this dish
        Buffet: Trifle (GF) (line 5): "gf" (gluten-free)
          no recipe matches this dish
        Buffet: Posset (GF) (line 6): "gf" (gluten-free)
          Posset > lemons (GF)
            no recipe or supplier's record has this name

      Dishes with no recipe
        Buffet: Roast (GF) beef (line 3)
        Buffet: Sorbet (GF (line 4)
        Buffet: Trifle (GF) (line 5)
      """)
  })
}

test "a card is refused if what's left of a marked name could be two recipes" with scenarios {
  with_tool(() => {
    add_recipes("\{ name = 'Vegan risotto', ingredients = ['rice'] }")
    expect audit(card([("<i class=label>Vegan</i> risotto (GF)", "")])) == refused(
      "card.html: line 3: this dish could be Risotto or Vegan risotto, since part of its name is marked"
    )
  })
}

test "a note's unknown words withhold the all-clear, even if they're marked as a label"
    with scenarios {
  with_tool(() => {
    expect audit(card([(each("Sorbet (halal)", "Sorbet (with walnuts)"), "")])).exit_code == 1
    expect audit(card([("Sorbet (<i class=label>halal</i>)", "")])).stdout.contains("1 unknown")
  })
}

test "a note that isn't understood stays on, and leaves the dish without a recipe" with scenarios {
  with_tool(() => {
    html = card([
      ("Sorbet (contains nuts)", ""),
      ("Sorbet (with almonds)*", "<p class=label>NF</p>"),
      ("Brownie (GF, halal)", ""),
    ])
    expect audit(html, "--diet nut-free --allergen-sheet") == needs_attention("""
      Labels: 0 contradicted, 2 unknown, 0 confirmed

      Courses without a documented option
        Buffet (line 1): nut-free
          Sorbet (contains nuts) isn't known to be nut-free
            no recipe matches this dish
          Sorbet (with almonds)* isn't known to be nut-free
            no recipe matches this dish
          Brownie (GF, halal) isn't known to be nut-free
            no recipe matches this dish

      Unknown labels
        Buffet: Sorbet (with almonds)* (line 4): "NF" (nut-free)
          no recipe matches this dish
        Buffet: Brownie (GF, halal) (line 5): "gf" (gluten-free)
          no recipe matches this dish

      Dishes with no recipe
        Buffet: Sorbet (contains nuts) (line 3)
        Buffet: Sorbet (with almonds)* (line 4)
        Buffet: Brownie (GF, halal) (line 5)

      Allergen sheet
        Buffet: Sorbet (contains nuts) (line 3)
          unknown: celery, crustaceans, eggs, fish, gluten, lupin, milk, molluscs, mustard, peanuts, sesame, soy, sulphites, tree nuts
        Buffet: Sorbet (with almonds)* (line 4)
          unknown: celery, crustaceans, eggs, fish, gluten, lupin, milk, molluscs, mustard, peanuts, sesame, soy, sulphites, tree nuts
        Buffet: Brownie (GF, halal) (line 5)
          unknown: celery, crustaceans, eggs, fish, gluten, lupin, milk, molluscs, mustard, peanuts, sesame, soy, sulphites, tree nuts
      """)
  })
}

test "a dish isn't given the plain recipe when one with a note may be meant" with scenarios {
  with_tool(() => {
    add_recipes("\{ name = 'Cookie (GF)', ingredients = ['almonds'] }")
    html = card([
      ("Cookie(GF)", "<p class=label>No nuts</p>"),
      ("Cookie (<img alt=GF>)", "<p class=label>No nuts</p>"),
      ("Cookie ( GF ) (V)", "<p class=label>No nuts</p>"),
      ("Cookie [GF]", "<p class=label>No nuts</p>"),
      ("Cookie (GF, V)", "<p class=label>No nuts</p>"),
      ("Cookie*", "<p class=label>No nuts</p>"),
    ])
    expect audit(html) == needs_attention("""
      Labels: 3 contradicted, 5 unknown, 5 confirmed

      Contradicted labels
        Buffet: Cookie(GF) (line 3): "No nuts" (nut-free)
          Cookie (GF) > almonds
            Acme says it contains tree nuts
        Buffet: Cookie ( GF ) (line 4): "No nuts" (nut-free)
          Cookie (GF) > almonds
            Acme says it contains tree nuts
        Buffet: Cookie ( GF ) (V) (line 5): "No nuts" (nut-free)
          Cookie (GF) > almonds
            Acme says it contains tree nuts

      Unknown labels
        Buffet: Cookie [GF] (line 6): "gf" (gluten-free)
          no recipe matches this dish
        Buffet: Cookie [GF] (line 6): "No nuts" (nut-free)
          no recipe matches this dish
        Buffet: Cookie (GF, V) (line 7): "gf" (gluten-free)
          no recipe matches this dish
        Buffet: Cookie (GF, V) (line 7): "v" (vegetarian)
          no recipe matches this dish
        Buffet: Cookie (GF, V) (line 7): "No nuts" (nut-free)
          no recipe matches this dish

      Dishes with no recipe
        Buffet: Cookie [GF] (line 6)
        Buffet: Cookie (GF, V) (line 7)

      Confirmed labels
        Buffet: Cookie(GF) (line 3): "gf" (gluten-free)
        Buffet: Cookie ( GF ) (line 4): "gf" (gluten-free)
        Buffet: Cookie ( GF ) (V) (line 5): "gf" (gluten-free)
        Buffet: Cookie ( GF ) (V) (line 5): "v" (vegetarian)
        Buffet: Cookie* (line 8): "No nuts" (nut-free)
      """)
  })
}

test "a promise is checked despite a raised footnote or an \"any\"" with scenarios {
  with_tool(() => {
    html = card([
      ("Tart", "<p>No dairy<sup>1</sup> or nuts<sup>2</sup></p>"),
      ("Tart", "<p>Nut<sup>1</sup>-free</p>"),
      ("Tart", "<p>Served warm<sup>NF</sup></p>"),
      ("Tart", "<p>Does not contain any nuts</p>"),
      ("Tart", "<p class=label>Without any dairy or nuts</p>"),
    ])
    expect audit(html) == needs_attention("""
      Labels: 5 contradicted, 0 unknown, 2 confirmed

      Contradicted labels
        Buffet: Tart (line 3): "no nuts" (nut-free)
          Tart > almonds
            Acme says it contains tree nuts
        Buffet: Tart (line 4): "nut free"
          Tart > almonds
            Acme says it contains tree nuts
        Buffet: Tart (line 5): "nf" (nut-free)
          Tart > almonds
            Acme says it contains tree nuts
        Buffet: Tart (line 6): "does not contain any nuts" (nut-free)
          Tart > almonds
            Acme says it contains tree nuts
        Buffet: Tart (line 7): "Without any nuts" (nut-free)
          Tart > almonds
            Acme says it contains tree nuts

      Confirmed labels
        Buffet: Tart (line 3): "no dairy" (dairy-free)
        Buffet: Tart (line 7): "Without any dairy" (dairy-free)
      """)
  })
}

test "an allergen list isn't understood if a warning of traces comes last" with scenarios {
  with_tool(() => {
    html = card([
      ("Tart", "<p class=allergen-list>Nuts (may contain)</p>"),
      ("Tart", "<p class=allergen-list>Nuts (traces of), egg</p>"),
      ("Tart", "<p class=allergen-list>Egg, nuts: may contain.</p>"),
      ("Tart", "<p class=allergen-list>Egg (may contain)</p>"),
      ("Tart", "<p class=allergen-list>Allergens: contains nuts (may contain traces of egg)</p>"),
    ])
    expect audit(html) == needs_attention("""
      Labels: 1 contradicted, 3 unknown, 1 confirmed

      Contradicted labels
        Buffet: Tart (line 6): "Egg (may contain)" (allergen list)
          Tart > almonds
            Acme says it contains tree nuts

      Unknown labels
        Buffet: Tart (line 3): "Nuts (may contain)" (allergen list)
          this wording isn't one that can be checked
        Buffet: Tart (line 4): "Nuts (traces of), egg" (allergen list)
          this wording isn't one that can be checked
        Buffet: Tart (line 5): "Egg, nuts: may contain." (allergen list)
          this wording isn't one that can be checked

      Confirmed labels
        Buffet: Tart (line 7): "Allergens: contains nuts (may contain traces of egg)" (allergen list)
      """)
  })
}

test "an icon that a style sheet draws is unknown in a label or an allergen list" with scenarios {
  with_tool(() => {
    html = card([
      ("Tart", "<p class=label>GF <i class=icon-nut-free></i></p><p class=allergen-list>Nuts</p>"),
      (
        "Tart",
        "<p class=label><i class=icon-leaf aria-hidden=true></i> VG</p><p class=allergen-list><span class=icon-cross></span> Nuts</p>",
      ),
      (
        "Tart",
        "<p class=label><span></span>DF<span class=gap> </span></p><p class=allergen-list>Nuts<span class=no-promise></span></p>",
      ),
    ])
    expect audit(html) == needs_attention("""
      Labels: 0 contradicted, 2 unknown, 5 confirmed

      Unknown labels
        Buffet: Tart (line 3): ""
          this wording isn't one that can be checked
        Buffet: Tart (line 4): "Nuts" (allergen list)
          this wording isn't one that can be checked

      Confirmed labels
        Buffet: Tart (line 3): "GF" (gluten-free)
        Buffet: Tart (line 3): "Nuts" (allergen list)
        Buffet: Tart (line 4): "VG" (vegan)
        Buffet: Tart (line 5): "DF" (dairy-free)
        Buffet: Tart (line 5): "Nuts" (allergen list)
      """)
  })
}

test "allergens that only tags set apart are each listed" with scenarios {
  with_tool(() => {
    html = card([
      ("Flan", "<p class=allergen-list><span>Milk</span><span>Soy</span></p>"),
      ("Flan", "<p class=allergen-list><b>M</b>ilk, <b>s</b>oy</p>"),
      ("Flan", "<p class=allergen-list><span>Milk</span><span>Egg</span></p>"),
    ])
    expect audit(html) == needs_attention("""
      Labels: 1 contradicted, 0 unknown, 2 confirmed

      Contradicted labels
        Buffet: Flan (line 5): "Milk Egg" (allergen list)
          Flan > tofu
            Acme says it contains soy

      Confirmed labels
        Buffet: Flan (line 3): "Milk Soy" (allergen list)
        Buffet: Flan (line 4): "Milk, soy" (allergen list)
      """)
  })
}

test "a chain doesn't go round two sauces that stand in for each other" with scenarios {
  with_tool(() => {
    add_recipes("""
      \{ name = "Pot roast", ingredients = ["gravy"] },
      \{ name = "gravy", ingredients = ["flour", "stock"], substitutes.stock = ["white sauce"] },
      \{ name = "white sauce", ingredients = ["stock", "cream"], substitutes.stock = ["gravy"] },
      """)
    html = card([("Pot roast", "<p class=label>GF, DF</p>")])
    expect audit(html) == needs_attention("""
      Labels: 2 contradicted, 0 unknown, 0 confirmed

      Contradicted labels
        Buffet: Pot roast (line 3): "GF" (gluten-free)
          Pot roast > gravy > flour
            Acme says it contains gluten
        Buffet: Pot roast (line 3): "DF" (dairy-free)
          Pot roast > gravy > white sauce (in place of stock) > cream
            Acme says it contains milk
      """)
  })
}

test "a note that's understood comes off, and is shown with its marked words" with scenarios {
  with_tool(() => {
    html = card([
      ("Sorbet (no dairy or nuts)*", ""),
      ("Sorbet (<span class=no-promise>serves 2</span>)", ""),
      ("Sorbet (<i class=label>GF</i>)", ""),
      ("Sorbet (two scoops) [VG]", ""),
      ("Sorbet ()", ""),
    ])
    expect audit(html, "--diet nut-free") == all_clear("""
      Labels: 0 contradicted, 0 unknown, 4 confirmed

      Confirmed labels
        Buffet: Sorbet (no dairy or nuts)* (line 3): "no dairy" (dairy-free)
        Buffet: Sorbet (no dairy or nuts)* (line 3): "no nuts" (nut-free)
        Buffet: Sorbet (GF) (line 5): "GF" (gluten-free)
        Buffet: Sorbet (two scoops) [VG] (line 6): "vg" (vegan)

      Documented options
        Buffet (line 1): nut-free
          Sorbet (no dairy or nuts)*
          Sorbet (serves 2)
          Sorbet (GF)
          Sorbet (two scoops) [VG]
          Sorbet ()
      """)
  })
}
