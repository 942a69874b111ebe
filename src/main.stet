// menu-audit --recipes FILE --suppliers FILE [--diet DIET]... [--allergen-sheet] CARD...
//
// Checks the dietary labels on menu cards against the kitchen's records, and prints a report.
import cli
import io
import system
import ./audit
import ./cards { Card }
import ./diets { Diet }
import ./kitchen { Kitchen }
import ./markup
import ./records
import ./report
import ./requests { Request }

// Checks the dietary labels on HTML menu cards against recipes and suppliers' records.
data Options {
  cards: CardFiles,
  recipes: cli.File,  // the kitchen's recipes, in TOML
  suppliers: cli.File,  // the suppliers' records, in TOML
  diets: List<Text>,  // a diet that every course has to cater for, such as vegan or vegan+nut-free
  allergen_sheet: Bool,  // end each card's report with every dish's allergens
}

type CardFiles = List<cli.File> where it.size > 0

Options is cli.Cli {
  cards as "CARD",
  recipes as "--recipes FILE",
  suppliers as "--suppliers FILE",
  diets as "--diet DIET"
}

table Exit        | code: u8 {
  all_clear       | 0
  needs_attention | 1
  bad_input       | 2
  output_lost     | 3
}

type Failure { exit: Exit, message: Text }
  claim @exit is :bad_input | :output_lost

fn bad_file(file: cli.File, problem: Str) -> Failure {
  Failure { exit: :bad_input, message: "{file.text()}: {problem}" }
}

fn read_text(file: cli.File) -> Text {
  text = io.read_text(file.path()) catch e {
    fail Failure { exit: :bad_input, message: "{e.unquoted()}" }
  }

  // Windows editors begin a file with a byte order mark, which tomllib refuses.
  text.trim_prefix("\u{feff}")
}

fn read_kitchen(options: Options) -> Kitchen {
  suppliers = read_text(options.suppliers)
  recipes = read_text(options.recipes)
  var kitchen = records.read_suppliers(suppliers) catch e {
    fail bad_file(options.suppliers, e.message)
  }

  records.add_recipes(edit kitchen, recipes) catch e { fail bad_file(options.recipes, e.message) }
  kitchen
}

fn read_card(file: cli.File, kitchen: Kitchen) -> Card {
  source = read_text(file)
  markup.read(source, kitchen) catch e { fail bad_file(file, e.message) }
}

fn read_cards(files: [cli.File], kitchen: Kitchen) -> List<(cli.File, Card)> {
  claim if succeeds {
    result.size == files.size and every at, (file, card) in result {
      file == files[at] and read_card(file, kitchen) returned card
    }
  }

  files.map(file => (file, read_card(file, kitchen)))
}

fn read_request(text: Str) -> Request {
  Request.read(text) else {
    known = Diet.all.map(diet => diet.title).join(", ")
    fail Failure { exit: :bad_input, message: "--diet \"{text}\": the diets are {known}" }
  }
}

fn read_requests(texts: [Text]) -> List<Request> {
  claim if succeeds {
    every text in texts { Request.read(text) is some(request) and result.has(request) }
  }

  claim if succeeds {
    every request in result {
      any text in texts { Request.read(text) == request }
    }
  }

  var requests = List<Request>()
  for text in texts { requests.push_unique(read_request(text)) }
  requests
}

fn run(options: Options) -> Exit {
  // What's audited is all that was asked for, and the audit alone decides how the run ends.
  claim before report_on(kitchen, menu_cards, requests, has_sheet) {
    has_sheet == options.allergen_sheet
      and read_requests(options.diets) returned requests
      and (last read_kitchen(options) returned found and identical(found, kitchen))
      and read_cards(options.cards, kitchen) returned menu_cards
  }

  claim if succeeds { last report_on returned exit and exit == result }

  // Every file is read first, so that a bad one can't leave half a report that looks whole.
  requests = read_requests(options.diets)
  kitchen = read_kitchen(options)
  menu_cards = read_cards(options.cards, kitchen)
  report_on(kitchen, menu_cards, requests, options.allergen_sheet)
}

fn report_on(
  kitchen: Kitchen,
  menu_cards: [(cli.File, Card)],
  requests: [Request],
  has_sheet: Bool,
) -> Exit {
  claim if succeeds {
    is_clear = every (_, card) in menu_cards { audit.deserves_all_clear(kitchen, card, requests) }
    result == if is_clear { :all_clear } else { :needs_attention }
  }

  claim if succeeds {
    every (file, card) in menu_cards {
      print(
        report.write(kitchen, file.text(), audit.audit_card(kitchen, card, requests))
      ) returned _
    }
  }

  claim if succeeds and has_sheet {
    every (_, card) in menu_cards { print(report.write_sheet(kitchen, card)) returned _ }
  }

  var exit = Exit.all_clear
  for index, (file, card) in menu_cards {
    audited = audit.audit_card(kitchen, card, requests)
    if not audited.is_clear() { exit = :needs_attention }
    if index > 0 { print("\n") }
    print(report.write(kitchen, file.text(), audited))
    if has_sheet { print(report.write_sheet(kitchen, card)) }
  }

  exit
}

fn print(text: Str) {
  claim if succeeds { io.write_stdout(text) returned _ }

  io.write_stdout(text) catch e {
    fail Failure { exit: :output_lost, message: "the report is incomplete: {e}" }
  }
}

fn main() -> u8 {
  claim if result == 0 {
    cli.read<Options> failed cli.Error { reason: :help, .. }
      or any cli.read<Options>(_, _, _, _, _) returned options { run(options) returned :all_clear }
  }

  claim every run(_) returned exit {
    result == if exit == :all_clear { 0 } else { 1 }
  }

  // If a second --suppliers replaced the first, that file's warnings would be lost.
  options = cli.read<Options>("menu-audit", reject_repeats: true) catch e { return cli.report(e) }
  exit = run(options) catch failure {
    return io.report(failure.exit.code, "menu-audit: {system.unquoted_line(failure.message)}")
  }

  exit.code
}
