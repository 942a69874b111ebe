// The command's options, files and exit codes. end_to_end/ tests what it reports.
import server/scenarios { CommandResult, run_command, start_command, write_file }
import ./samples
import ./end_to_end/tool { audit, card, refused, with_records, with_tool }

// Adds a card that's all clear and one that isn't.
fn with_two_cards(scene: fn()) {
  with_tool(() => {
    write_file("good.html", card([("Soup", "<i class=label>Vegan</i>")]))
    write_file("bad.html", card([("Soup", "<i class=label>Nut-free</i>")]))
    scene()
  })
}

const good_report = """
  good.html: all clear
  Labels: 0 contradicted, 0 unknown, 1 confirmed

  Confirmed labels
    Buffet: Soup (line 3): "Vegan"

  """

const bad_report = """
  bad.html: needs attention
  Labels: 1 contradicted, 0 unknown, 0 confirmed

  Contradicted labels
    Buffet: Soup (line 3): "Nut-free"
      Soup > herb oil > oil > blend (supplier's substitute)
        Sol says it may contain peanuts

  """

test "it exits with 0 only if every card is clear" with scenarios {
  with_two_cards(() => {
    expect run_command("{with_records} good.html") == CommandResult { stdout: good_report }
    expect run_command("{with_records} bad.html good.html")
      == CommandResult { exit_code: 1, stdout: "{bad_report}\n{good_report}" }
    write_file("unknown.html", card([("Soup", "<i class=label>Halal</i>")]))
    expect run_command("{with_records} good.html unknown.html").exit_code == 1
  })
}

test "one card among several withholds the all-clear, wherever it's named" with scenarios {
  with_two_cards(() => {
    var files: List<Text> = ["good.html", "good.html"]
    expect run_command("{with_records} {files.join(" ")}").exit_code == 0
    files.insert(each(0..3), "bad.html")
    expect run_command("{with_records} {files.join(" ")}").exit_code == 1
  })
}

test "each requested diet needs an option" with scenarios {
  with_two_cards(() => {
    options = "\nDocumented options\n  Buffet (line 1): gluten-free\n    Soup\n"
    expect run_command("{with_records} --diet GF --diet 'no gluten' good.html")
      == CommandResult { stdout: good_report + options }

    unserved = run_command("{with_records} --diet vegan+nut-free --diet GF good.html")
    expect unserved.exit_code == 1
    expect unserved.stdout.contains("option\n  Buffet (line 1): vegan + nut-free\n")

    unknown = run_command("{with_records} --diet vegan+keto good.html")
    expect unknown.exit_code == 2 and unknown.stdout == ""
    expect unknown.stderr.starts_with("menu-audit: --diet \"vegan+keto\": the diets are vegan, ")
  })
}

test "a byte order mark and Windows line ends are accepted" with scenarios {
  with_two_cards(() => {
    write_file("recipes.toml", "\u{feff}{samples.recipes.replace("\n", "\r\n")}")
    html = card([("Soup", "<i class=label>Vegan</i>")])
    write_file("good.html", "\u{feff}{html.replace("\n", "\r\n")}")
    expect run_command("{with_records} good.html") == CommandResult { stdout: good_report }
  })
}

test "a file that can't be used is named, and nothing is reported" with scenarios {
  with_two_cards(() => {
    write_file("empty.html", "")
    write_file("latin.html", [0x70, 0xe2, 0x74, 0xe9])
    expect run_command("{with_records} good.html x") == refused("x: no such file or folder")
    expect run_command("{with_records} good.html empty.html")
      == refused("empty.html: nothing has the class \"course\"")
    expect run_command("{with_records} latin.html") == refused("latin.html: it isn't UTF-8 text")
    expect run_command("--recipes suppliers.toml --suppliers recipes.toml good.html")
      == refused("recipes.toml: expected [[product]] tables, not \"recipe\"")
    expect run_command("--recipes suppliers.toml --suppliers suppliers.toml good.html")
      == refused("suppliers.toml: expected [[recipe]] tables, not \"product\"")
  })
}

test "a card with a comment that's never closed gets no report" with scenarios {
  with_tool(() => {
    expect audit(card([("Brownie", "<!-- off today ->")]))
      == refused("card.html: line 3: this comment is never closed")
  })
}

test "it needs a card, and each file of records once" with scenarios {
  with_two_cards(() => {
    expect run_command(with_records).exit_code == 2
    expect run_command("--recipes recipes.toml good.html").exit_code == 2
    expect run_command("{with_records} --suppliers suppliers.toml good.html").exit_code == 2
    expect run_command("--help").stdout.contains("usage")
  })
}

test "a report that can't be written ends with 3" with scenarios {
  with_two_cards(() => {
    process = start_command("{with_records} good.html")
    process.close_output()
    expect process.wait_for_exit(1m) == 3
  })
}
