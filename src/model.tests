// Runs the real main on generated files, and compares its report with a slow, plain reading of
// SPEC.md. The model shares only the table of what each diet rules out, which has its own test.
import sim { Sim }
import server/scenarios { run_command, write_file }
import ./diets { Diet, rules_out, Substance }
import ./drawing { Few, OneOrMore }
import ./drawn_cards { DrawnCard, DrawnCourse, DrawnDish, Mention, Promise }
import ./drawn_allergens { DrawnAllergens, DrawnWord, AllergenWord, the_14 }
import ./drawn_records { DrawnProduct, DrawnRecords, Name, Spelled, all_below }
import ./main

type Judgment { section: Text, culprits: Set<Name> = Set() }

fn judge(records: DrawnRecords, dish: DrawnDish, promise: Promise) -> Judgment {
  (some(recipe), :diet(diet)) = (dish.recipe_in(records), promise)
    else return Judgment { section: "Unknown labels" }

  banned = Substance.all.filter(substance => rules_out(diet, substance))
  var warned = Set<Name>(), gaps = Set<Name>()
  for item in [recipe] + all_below(recipe, each => records.used_by(each)).keys() {
    products = records.products_of(item)
    if products.is_empty() and records.lines_of(item).is_empty() { gaps.add(item) }
    for product in products {
      for substance in banned {
        if (product.contains + product.may_contain).has(substance) { warned.add(item) }
        if product.is_partial and not product.free_from.has(substance) { gaps.add(item) }
      }
    }
  }

  if not warned.is_empty() {
    return Judgment { section: "Contradicted labels", culprits: warned }
  }

  if not gaps.is_empty() {
    return Judgment { section: "Unknown labels", culprits: gaps }
  }

  Judgment { section: "Confirmed labels" }
}

// The allergens that an item's own records say it contains, may contain, and are silent on.
type Said { item: Name, contains: List<Substance>, warns: List<Substance>, silent: List<Substance> }

fn is_missing(records: DrawnRecords, item: Name) -> Bool {
  records.products_of(item).is_empty() and records.lines_of(item).is_empty()
}

fn said_of(records: DrawnRecords, dish: Name) -> List<Said> {
  recipe = records.recipes_for(dish).first()
    else return [Said { item: dish, contains: [], warns: [], silent: the_14 }]

  ([recipe] + all_below(recipe, each => records.used_by(each)).keys()).map(item => {
    products = records.products_of(item)
    Said {
      item,
      contains: the_14.filter(each => products.any(product => product.contains.has(each))),
      warns: the_14.filter(each => products.any(product => product.may_contain.has(each))),
      silent: the_14.filter(
        each => is_missing(records, item) or products.any(product => {
          mentioned = product.contains + product.may_contain + product.free_from
          product.is_partial and not mentioned.has(each)
        })
      ),
    }
  })
}

fn judge_allergen_list(records: DrawnRecords, dish: DrawnDish) -> Judgment {
  if dish.recipe_in(records) is none { return Judgment { section: "Unknown labels" } }

  list = dish.allergen_list else DrawnAllergens { words: [DrawnWord { word: :nothing }] }
  (contained, possible) = (list.led_by(:contains), list.led_by(:may_contain))
  var warned = Set<Name>(), gaps = Set<Name>()
  for said in said_of(records, dish.name.name) {
    if said.contains.any(each => not contained.has(each)) { warned.add(said.item) }
    if said.warns.any(each => not contained.union(possible).has(each)) { warned.add(said.item) }
    if said.silent.any(each => not contained.has(each)) { gaps.add(said.item) }
    if is_missing(records, said.item) { gaps.add(said.item) }
  }

  if not warned.is_empty() {
    return Judgment { section: "Contradicted labels", culprits: warned }
  }

  if not list.is_understood() { return Judgment { section: "Unknown labels" } }
  if not gaps.is_empty() {
    return Judgment { section: "Unknown labels", culprits: gaps }
  }

  Judgment { section: "Confirmed labels" }
}

// The dish's three lines on the sheet, even if they're empty.
fn sheet_row(records: DrawnRecords, dish: Name) -> [List<Substance>; 3] {
  all_said = said_of(records, dish)
  rest = the_14.filter(each => not all_said.any(said => said.contains.has(each)))
  [
    the_14.filter(each => not rest.has(each)),
    rest.filter(each => all_said.any(said => said.warns.has(each))),
    rest.filter(each => all_said.any(said => said.silent.has(each))),
  ]
}

fn shown_name(dish: DrawnDish) -> Text {
  dish.printed_name().replace("\u{a0}", " ").words().list().join(" ")
}

fn expected_sheet(records: DrawnRecords, card: DrawnCard) -> Text {
  var text = "\nAllergen sheet\n", line = 1
  for at, course in card.courses {
    for dish in course.dishes {
      line += 1
      text.add("  Course {at + 1}: {shown_name(dish)} (line {line})\n")
      var row = sheet_row(records, dish.name.name)
      if not dish.ending.comes_off { row = [[], [], copy the_14] }
      if row.all(each => each.is_empty()) { text.add("    none of the 14 allergens\n") }
      for index, lead in ["contains", "may contain", "unknown"] {
        words = row[index].map(each => each.words).sorted()
        if not words.is_empty() { text.add("    {lead}: {words.join(", ")}\n") }
      }
    }
  }

  text
}

fn holds(records: DrawnRecords, dishes: [DrawnDish], promises: [Promise]) -> Bool {
  dishes.all(dish => {
    promises.all(promise => judge(records, dish, promise).section == "Confirmed labels")
  })
}

// What a report tells the chef, without its wording. A dish is known by its line.
type Summary {
  is_clear: Bool = true,
  labels: Map<(Int, Promise), Judgment> = Map(),
  unmatched: List<Int> = [],
  unserved: List<Int> = [],  // These are the numbers of courses.
  options: List<Text> = [],
}

fn expected_summary(records: DrawnRecords, card: DrawnCard, request: [Diet]) -> Summary {
  has_allergen_lists =
    card.courses.any(course => course.dishes.any(dish => dish.allergen_list is not none))
  var summary = Summary {}, line = 1
  for at, course in card.courses {
    for dish in course.dishes {
      line += 1
      if dish.recipe_in(records) is none { summary.unmatched.push(line) }
      if has_allergen_lists {
        summary.labels[(line, :allergen_list)] = judge_allergen_list(records, dish)
      }

      for promise in card.promises(course, dish) {
        summary.labels[(line, promise)] = judge(records, dish, promise)
      }
    }

    wanted = request.map(diet => Promise.diet(diet))
    options = course.dishes.filter(dish => holds(records, [dish], wanted))
    if options.is_empty() { summary.unserved.push(at + 1) }
    if not request.is_empty() { summary.options.append(options.map(shown_name)) }
  }

  summary.is_clear = summary.unmatched.is_empty()
    and summary.unserved.is_empty()
    and summary.labels.all((_, judgment) => judgment.section == "Confirmed labels")
  summary
}

fn between(text: Str, start: Str, end: Str) -> Text {
  (text.cut_text(start).1 else panic("no {start} in {text}")).cut_text(end).0
}

fn number_after(text: Str, start: Str, end: Str) -> Int {
  between(text, start, end).to_int() else panic("no number in {text}")
}

fn promise_in(heading: Str) -> Promise {
  if heading.ends_with("allergen list)") { return :allergen_list }
  plain = heading.lower_ascii().replace("\u{2011}", " ").replace("-", " ")
  for diet in Diet.all {
    title = diet.title.replace("-", " ")
    if plain.contains("\"{title}\"") or plain.contains("\" ({title})") { return :diet(diet) }
  }

  :unknown(between(heading, "\"", "\""))
}

// The item at the end of a chain such as "Roast > Peanut (supplier's substitute)".
fn last_name_in(chain: Str) -> Name {
  shown = chain.cut_last('>').1 else chain
  letters = shown.cut_text(" (supplier").0.cut_text(" (in place").0.cut_text(" (also").0.trim()
  Name.all.first_where(name => name.spellings.any(spelling => {
    spelling.replace("\u{a0}", " ").words().list().join(" ") == letters
  })) else panic("{chain} ends in no known name")
}

fn summary_of(report: Str) -> Summary {
  var summary = Summary { is_clear: report.lines()[0] == "all clear" }
  var section = "", label: (Int, Promise)? = none
  for line in report.lines()[2..] {
    depth = (line.size - line.trim_start().size) / 2
    if depth == 0 { section = line }
    match (section[..], depth) {
      ("Dishes with no recipe", 1) => summary.unmatched.push(number_after(line, "(line ", ")"))
      ("Courses without a documented option", 1) =>
        summary.unserved.push(number_after(line, "Course ", " "))
      ("Documented options", 2) => summary.options.push(line.trim())
      (_, 1) if section.ends_with(" labels") => {
        found = (number_after(line, "(line ", ")"), promise_in(line))
        expect summary.labels.get(found) is none or found.1 is :unknown(_)
        summary.labels[found] = Judgment { section }
        label = found
      }
      (_, 2) if section.ends_with(" labels") and not is_excuse(line.trim()) =>
        _ = summary.labels[label else panic("a chain has a label")].culprits.add(last_name_in(line))
      else => {}
    }
  }

  summary
}

fn is_excuse(line: Str) -> Bool {
  line == "no recipe matches this dish" or line == "this wording isn't one that can be checked"
}

fn expect_agreement(records: DrawnRecords, cards: [DrawnCard], request: [Diet]) {
  scenarios.run(main.main, autostart: false, () => {
    write_file("recipes.toml", records.recipes_toml())
    write_file("suppliers.toml", records.suppliers_toml())
    var arguments = "--recipes recipes.toml --suppliers suppliers.toml"
    if not request.is_empty() {
      arguments.add(" --diet {request.map(diet => diet.title).join("+")}")
    }

    for at, card in cards {
      write_file("{at}.html", card.html())
      arguments.add(" {at}.html")
    }

    run = run_command(arguments)
    expected = cards.map(card => expected_summary(records, card, request))
    reports = run.stdout.split_text(".html: ").list()[1..]
    expect reports.map(report => summary_of(report)) == expected
    expect run.exit_code == if expected.all(summary => summary.is_clear) { 0 } else { 1 }

    // Each sheet follows its own card's report, and nothing else changes.
    with_sheets = List.filled_by(cards.size, at => {
      report = reports[at].trim_suffix("\n{at + 1}")
      "{at}.html: {report}{expected_sheet(records, cards[at])}"
    })

    expect run_command("{arguments} --allergen-sheet")
      == scenarios.CommandResult { exit_code: run.exit_code, stdout: with_sheets.join("\n") }
  })
}

test "the reports and the exit code agree with a plain model" (
  records: DrawnRecords,
  cards: OneOrMore<DrawnCard>,
  request: Few<Diet>,
) with scenarios {
  expect_agreement(records.usable(), cards, request)
}

// Gives each name that has no record a supplier with nothing to declare.
fn stocked(take records: DrawnRecords) -> DrawnRecords {
  for name in Name.all {
    if not records.products_of(name).is_empty() { continue }
    if records.recipes.any(recipe => recipe.name.name == name) { continue }
    records.products.push(DrawnProduct { ingredient: Spelled { name, spelling: 0 } })
  }

  records
}

// Serves only dishes that have recipes, and takes off allergen lists and every promise that isn't
// confirmed.
fn mended(take card: DrawnCard, records: DrawnRecords) -> DrawnCard {
  var all_dishes = List<DrawnDish>()
  for edit course in card.courses {
    for edit dish in course.dishes {
      if records.recipes_for(dish.name.name).is_empty() {
        dish.name = records.recipes[Int(dish.name.spelling) % records.recipes.size].name
      }

      dish.allergen_list = none
      if not dish.ending.comes_off { dish.ending = :bare }
      if not holds(records, [dish], dish.ending.promises()) { dish.ending = :star }
      if not holds(records, [dish], dish.in_name?.promises() else []) { dish.in_name = none }
      dish.mentions = dish.mentions.filter(mention => holds(records, [dish], mention.promises()))
    }

    course.mentions =
      course.mentions.filter(mention => holds(records, course.dishes, mention.promises()))
    all_dishes.extend(course.dishes)
  }

  card.mentions = card.mentions.filter(mention => holds(records, all_dishes, mention.promises()))
  card
}

// Cards that are drawn freely are hardly ever all clear, so one fault would hide behind the rest.
test "the program agrees with the model on cards that are all clear, or have a single fault" (
  drawn: DrawnRecords,
  cards: OneOrMore<DrawnCard>,
  added: Mention,
) with scenarios {
  records = stocked(drawn.usable())
  if records.recipes.is_empty() { return }
  var clear = cards.map(card => mended(card, records))
  edit card = clear[Sim.below(clear.size)]
  edit course = card.courses[Sim.below(card.courses.size)]
  match each(0..5) {
    0 => card.mentions.push(added)
    1 => course.mentions.push(added)
    2 => course.dishes[0].mentions.push(added)
    3 => course.dishes[0].ending = :unknown
    else => {}
  }

  expect_agreement(records, clear, [])
}

fn card_with(name: Spelled, words: [AllergenWord]) -> DrawnCard {
  allergen_list = DrawnAllergens { words: words.map(word => DrawnWord { word }) }
  dish = DrawnDish { name, in_name: none, mentions: [], allergen_list }
  DrawnCard {
    courses: [DrawnCourse { markup: :sections, dishes: [dish], mentions: [] }],
    mentions: [],
  }
}

// Lists that are drawn freely are hardly ever right, so these start from the dish's own sheet.
test "the program agrees with the model on an allergen list that's complete, or lacks a word" (
  drawn: DrawnRecords,
) with scenarios {
  records = stocked(drawn.usable())
  name = (records.recipes.last() else return).name
  row = sheet_row(records, name.name).map(line => {
    line.filter_map(allergen => AllergenWord.all.first_where(word => word.allergens == [allergen]))
  })

  var words = [AllergenWord.nothing] + row[0] + [AllergenWord.may_contain] + row[1]
  if each(false, true) { _ = words.remove(Sim.below(words.size)) }
  expect_agreement(records, [card_with(name, words)], [])
}

test "a list that's copied from the printed sheet is confirmed, or else has a gap" (
  drawn: DrawnRecords,
) with scenarios {
  records = if each(false, true) { stocked(drawn.usable()) } else { drawn.usable() }
  name = (records.recipes.last() else return).name
  scenarios.run(main.main, autostart: false, () => {
    write_file("recipes.toml", records.recipes_toml())
    write_file("suppliers.toml", records.suppliers_toml())
    html = card_with(name, [:nothing]).html()
    write_file("card.html", html)
    arguments = "--recipes recipes.toml --suppliers suppliers.toml --allergen-sheet card.html"
    lines = run_command(arguments).stdout.lines().map(line => "{line.trim()}")
    copied = lines.filter(line => line.starts_with("contains:") or line.starts_with("may contain:"))
    if not copied.is_empty() {
      write_file("card.html", html.replace("None", copied.join("<br>")))
    }

    run = run_command(arguments)
    expect run.stdout.contains("Labels: 0 contradicted")
    has_gap = lines.any(line => line.starts_with("unknown:"))
      or said_of(records, name.name).any(said => is_missing(records, said.item))
    expect run.exit_code == if has_gap { 1 } else { 0 }
  })
}
