// These tests run the real main, with the real Python parsers, on a simulated machine.
import server/scenarios { CommandResult, run_command, start_command, write_file }
import ./samples

const with_records = "--recipes recipes.toml --suppliers suppliers.toml"

fn soup_card(label: Str) -> Text {
  """
    <div class=course><h2 class=course-name>Starter</h2>
    <p class=dish><b class=dish-name>Soup</b> <i class=label>{label}</i>
    """
}

fn with_tool(scene: fn()) {
  scenarios.run(main, autostart: false, () => {
    write_file("recipes.toml", samples.recipes)
    write_file("suppliers.toml", samples.suppliers)
    write_file("good.html", soup_card("Vegan"))
    write_file("bad.html", soup_card("Nut-free"))
    scene()
  })
}

const good_report = """
  good.html: all clear
  Labels: 0 contradicted, 0 unknown, 1 confirmed

  Confirmed labels
    Starter: Soup (line 2): "Vegan"

  """

const bad_report = """
  bad.html: needs attention
  Labels: 1 contradicted, 0 unknown, 0 confirmed

  Contradicted labels
    Starter: Soup (line 2): "Nut-free"
      Soup > herb oil > oil > blend (supplier's substitute)
        Sol says it may contain peanuts

  """

fn refused(message: Str) -> CommandResult {
  CommandResult { exit_code: 2, stderr: "menu-audit: {message}\n" }
}

test "it exits with 0 only if every card is clear" with scenarios {
  with_tool(() => {
    expect run_command("{with_records} good.html") == CommandResult { stdout: good_report }
    expect run_command("{with_records} bad.html good.html")
      == CommandResult { exit_code: 1, stdout: "{bad_report}\n{good_report}" }
    write_file("unknown.html", soup_card("Halal"))
    expect run_command("{with_records} good.html unknown.html").exit_code == 1
  })
}

test "each requested diet needs an option" with scenarios {
  with_tool(() => {
    options = "\nDocumented options\n  Starter (line 1): gluten-free\n    Soup\n"
    expect run_command("{with_records} --diet GF --diet 'no gluten' good.html")
      == CommandResult { stdout: good_report + options }

    unserved = run_command("{with_records} --diet vegan+nut-free --diet GF good.html")
    expect unserved.exit_code == 1
    expect unserved.stdout.contains("option\n  Starter (line 1): vegan + nut-free\n")

    unknown = run_command("{with_records} --diet vegan+keto good.html")
    expect unknown.exit_code == 2 and unknown.stdout == ""
    expect unknown.stderr.starts_with("menu-audit: --diet \"vegan+keto\": the diets are vegan, ")
  })
}

test "a promise that isn't on the dish says where it is" with scenarios {
  with_tool(() => {
    write_file("wide.html", "<h1>A nut-free feast</h1>{soup_card("V")}<p>No celery")
    output = run_command("{with_records} wide.html").stdout
    expect output.contains("Soup (line 2): \"nut free\", promised for the whole card\n")
    expect output.contains("\"no celery\" (celery-free), promised for the whole course\n")
  })
}

test "a byte order mark and Windows line ends are accepted" with scenarios {
  with_tool(() => {
    write_file("recipes.toml", "\u{feff}{samples.recipes.replace("\n", "\r\n")}")
    write_file("good.html", "\u{feff}{soup_card("Vegan").replace("\n", "\r\n")}")
    expect run_command("{with_records} good.html") == CommandResult { stdout: good_report }
  })
}

test "a file that can't be used is named, and nothing is reported" with scenarios {
  with_tool(() => {
    write_file("empty.html", "")
    write_file("latin.html", [0x70, 0xe2, 0x74, 0xe9])
    expect run_command("{with_records} good.html x") == refused("x: no such file or folder")
    expect run_command("{with_records} good.html empty.html")
      == refused("empty.html: nothing has the class \"course\"")
    expect run_command("{with_records} latin.html") == refused("latin.html: it isn't UTF-8 text")
    expect run_command("--recipes suppliers.toml --suppliers recipes.toml good.html")
      == refused("recipes.toml: expected [[product]] tables, not \"recipe\"")
    expect run_command("--recipes suppliers.toml --suppliers suppliers.toml good.html")
      == refused("suppliers.toml: expected [[recipe]] tables, not \"product\"")
  })
}

test "it needs a card, and each file of records once" with scenarios {
  with_tool(() => {
    expect run_command(with_records).exit_code == 2
    expect run_command("--recipes recipes.toml good.html").exit_code == 2
    expect run_command("{with_records} --suppliers suppliers.toml good.html").exit_code == 2
    expect run_command("--help").stdout.contains("usage")
  })
}

test "a report that can't be written ends with 3" with scenarios {
  with_tool(() => {
    process = start_command("{with_records} good.html")
    process.close_output()
    expect process.wait_for_exit(1m) == 3
  })
}
