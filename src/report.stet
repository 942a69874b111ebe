// Words a card's audit for the chef, with the most urgent section first.
import printf
import ./audit { CardAudit, Check, CourseAudit, Coverage, Declaration, DishAudit, Outcome }
import ./cards { Card, Course, Dish }
import ./diets { Substance }
import ./kitchen { Kitchen, Statement, Verdict }
import ./labels { Scope }
import ./names { Key }
import ./sheet { Row }
import ./standards { Standard }
import ./tracing { Assessment, Finding }

pub fn write(kitchen: Kitchen, file_name: Str, card: CardAudit) -> Text {
  claim result == report_lines(kitchen, file_name, card).map(printable).join("")
  claim every line in report_lines(kitchen, file_name, card) { result.contains(printable(line)) }

  report_lines(kitchen, file_name, card).map(printable).join("")
}

// Names come from other people's files, and mustn't be able to redraw the terminal.
fn printable(line: Str) -> Text {
  claim result == "{line}\n" or any char in line.chars { char.is_unsafe_to_print() }

  printf.replace_control_chars(line) + "\n"
}

table title(verdict: Verdict) -> Str {
  :contradicted => "Contradicted labels"
  :unknown      => "Unknown labels"
  :confirmed    => "Confirmed labels"
}

const unserved_title = "Courses without a documented option"
const unmatched_title = "Dishes with no recipe"

fn report_lines(kitchen: Kitchen, file_name: Str, card: CardAudit) -> List<Text> {
  claim result.size > 0 and (result[0] == "{file_name}: all clear") == card.is_clear()
  claim every course in card.courses {
    every audited in course.dishes {
      every check in audited.checks {
        is_listed(
          result,
          title(check.outcome.verdict()),
          check_entry(kitchen, course, audited.dish, check),
        )
      }
    }
  }

  claim every course in card.courses {
    every coverage in course.coverage {
      coverage.has_option()
        or is_listed(result, unserved_title, unserved_entry(kitchen, course, coverage))
    }
  }

  claim every course in card.courses {
    every audited in course.dishes {
      audited.dish.recipe is not none
        or is_listed(result, unmatched_title, unmatched_entry(course, audited.dish))
    }
  }

  contradicted = check_entries(kitchen, card, :contradicted)
  unknown = check_entries(kitchen, card, :unknown)
  confirmed = check_entries(kitchen, card, :confirmed)
  counts = "{contradicted.size} contradicted, {unknown.size} unknown, {confirmed.size} confirmed"
  status = if card.is_clear() { "all clear" } else { "needs attention" }
  var lines: List<Text> = ["{file_name}: {status}", "Labels: {counts}"]
  add_section(edit lines, title(:contradicted), contradicted)
  add_section(edit lines, unserved_title, unserved_entries(kitchen, card))
  add_section(edit lines, title(:unknown), unknown)
  add_section(edit lines, unmatched_title, unmatched_entries(card))
  add_section(edit lines, title(:confirmed), confirmed)
  add_section(edit lines, "Documented options", option_entries(card))
  lines
}

// A heading, and any lines below it.
type Entry = List<Text>

fn entry(heading: Str, details: [Text]) -> Entry {
  ["{heading}"] + details.map(detail => "  {detail}")
}

// The entry's lines come after this title, indented, with no other title in between.
spec fn is_listed(lines: [Text], title: Str, listed: [Text]) -> Bool {
  opaque
  any top in 0..lines.size {
    any at in 0..=lines.size { is_listed_at(lines, title, listed, top, at) }
  }
}

spec fn is_listed_at(lines: [Text], title: Str, listed: [Text], top: Int, at: Int) -> Bool {
  0 <= top < at <= lines.size - listed.size
    and lines[top] == title
    and (every between in top + 1..at { lines[between].starts_with("  ") })
    and every offset, line in listed { lines[at + offset] == "  {line}" }
}

fn add_section(edit lines: List<Text>, title: Str, entries: [Entry]) {
  claim (old lines).is_prefix_of(lines) and keeps_listings(old lines, lines)
  claim every listed in entries { is_listed(lines, title, listed) }

  if entries.is_empty() { return }
  lines.append(["", title])
  spec top = lines.size - 1
  for listed in entries {
    spec before = lines
    lines.append(listed.map(line => "  {line}"))
    prove is_listed_at(lines, title, listed, top, before.size)
  }
}

spec fn keeps_listings(lines: [Text], longer: [Text]) -> Bool {
  every title: Text {
    every listed: Entry {
      if is_listed(lines, title, listed) { is_listed(longer, title, listed) }
    }
  }
}

fn dish_heading(course_name: Str, dish: Dish) -> Text {
  "{course_name}: {dish.name} (line {dish.line})"
}

fn request_heading(course: CourseAudit, coverage: Coverage) -> Text {
  "{course.name} (line {course.line}): {coverage.request.title()}"
}

fn check_entry(kitchen: Kitchen, course: CourseAudit, dish: Dish, check: Check) -> Entry {
  spec printed = match check.declaration {
    :label(label) => label.printed
    :allergen_list(list) => list.printed else ""
  }

  claim result.size > 0
    and result[0].starts_with("{course.name}: {dish.name} (line {dish.line}): \"{printed}\"")
  claim if check.outcome is :assessed(_, assessment) {
    every finding in to_mend(assessment) { result.has("  {chain_text(kitchen, finding.chain)}") }
  }

  quoted = "\"{as_printed(check.declaration)}\"{remark(check.declaration)}"
  entry("{dish_heading(course.name, dish)}: {quoted}", explain(kitchen, check.outcome))
}

fn check_entries(kitchen: Kitchen, card: CardAudit, verdict: Verdict) -> List<Entry> {
  claim every course in card.courses {
    every audited in course.dishes {
      every check in audited.checks {
        if check.outcome.verdict() == verdict {
          result.has(check_entry(kitchen, course, audited.dish, check))
        }
      }
    }
  }

  claim every listed in result {
    any course in card.courses {
      any audited in course.dishes {
        any check in audited.checks {
          check.outcome.verdict() == verdict
            and listed == check_entry(kitchen, course, audited.dish, check)
        }
      }
    }
  }

  card.courses.flat_map(course => {
    course.dishes.flat_map(audited => {
      audited.checks
        .filter(check => check.outcome.verdict() == verdict)
        .map(check => check_entry(kitchen, course, audited.dish, check))
    })
  })
}

fn unserved_entry(kitchen: Kitchen, course: CourseAudit, coverage: Coverage) -> Entry {
  claim result.size > 0
    and result[0].starts_with(course.name)
    and result[0].ends_with(coverage.request.title())

  obstacles = coverage.candidates.flat_map(candidate => obstacle(kitchen, candidate))
  entry(request_heading(course, coverage), obstacles)
}

fn unserved_entries(kitchen: Kitchen, card: CardAudit) -> List<Entry> {
  claim every course in card.courses {
    every coverage in course.coverage {
      coverage.has_option() or result.has(unserved_entry(kitchen, course, coverage))
    }
  }

  card.courses.flat_map(
    course => course.coverage
      .filter(coverage => not coverage.has_option())
      .map(coverage => unserved_entry(kitchen, course, coverage))
  )
}

// Says why a dish isn't an option. Once it's ruled out, what's unknown about it doesn't matter.
fn obstacle(kitchen: Kitchen, candidate: DishAudit) -> List<Text> {
  is_ruled_out = candidate.checks.any(check => check.outcome.verdict() == :contradicted)
  (verdict, words) = if is_ruled_out {
    (Verdict.contradicted, "can't be called")
  } else {
    (Verdict.unknown, "isn't known to be")
  }

  candidate.checks.filter(check => check.outcome.verdict() == verdict).flat_map(check => {
    heading = "{candidate.dish.name} {words} {as_printed(check.declaration)}"
    entry(heading, explain(kitchen, check.outcome))
  })
}

fn option_entry(course: CourseAudit, coverage: Coverage) -> Entry {
  // A chef will serve these to the guest, so no other dish may be among them.
  claim result.size > 0 and every line in result[1..] {
    any candidate in coverage.candidates {
      candidate.is_clear() and line == "  {candidate.dish.name}"
    }
  }

  options = coverage.candidates.filter(each => each.is_clear()).map(each => each.dish.name)
  entry(request_heading(course, coverage), options)
}

fn option_entries(card: CardAudit) -> List<Entry> {
  claim every listed in result {
    any course in card.courses {
      any coverage in course.coverage { listed == option_entry(course, coverage) }
    }
  }

  card.courses.flat_map(
    course => course.coverage
      .filter(coverage => coverage.has_option())
      .map(coverage => option_entry(course, coverage))
  )
}

fn unmatched_entry(course: CourseAudit, dish: Dish) -> Entry {
  claim result.size > 0 and result[0].starts_with("{course.name}: {dish.name}")

  entry(dish_heading(course.name, dish), [])
}

fn unmatched_entries(card: CardAudit) -> List<Entry> {
  claim every course in card.courses {
    every audited in course.dishes {
      audited.dish.recipe is not none or result.has(unmatched_entry(course, audited.dish))
    }
  }

  card.courses.flat_map(
    course => course.dishes
      .filter(audited => audited.dish.recipe is none)
      .map(audited => unmatched_entry(course, audited.dish))
  )
}

fn as_printed(declaration: Declaration) -> Str {
  match declaration {
    :label(label) => label.printed
    :allergen_list(list) => list.printed else ""
  }
}

// Follows a quote with what it was taken to mean, unless that's just what it says.
fn remark(declaration: Declaration) -> Text {
  match declaration {
    :allergen_list(list) if list.printed is none => " (no allergen list)"
    :allergen_list(_) => " (allergen list)"
    :label(label)
      if label.diet is some(diet) and names.fold(diet.title) != names.fold(label.printed) =>
        " ({diet.title}){scope_remark(label.scope)}"
    :label(label) => scope_remark(label.scope)
  }
}

table scope_remark(scope: Scope) -> Str {
  :dish   => ""
  :course => ", promised for the whole course"
  :card   => ", promised for the whole card"
}

// What the chef has to see: all the warnings, or if there are none, all the gaps.
spec fn to_mend(assessment: Assessment) -> [Finding] {
  if assessment.warnings.is_empty() { assessment.gaps } else { assessment.warnings }
}

fn explain(kitchen: Kitchen, outcome: Outcome) -> List<Text> {
  claim if outcome is :assessed(_, assessment) {
    every finding in to_mend(assessment) { result.has(chain_text(kitchen, finding.chain)) }
  }

  match outcome {
    :no_recipe => ["no recipe matches this dish"]
    :unknown_wording => ["this wording isn't one that can be checked"]
    :assessed(standard, assessment) => if assessment.warnings.is_empty() {
      assessment.gaps.flat_map(gap => trace(kitchen, gap, missing(kitchen, gap.item, standard)))
    } else {
      warnings = assessment.warnings + tracing.further_chains(kitchen, assessment.warnings)
      warnings.flat_map(warning => {
        trace(kitchen, warning, quote(kitchen, warning.item, standard, [:contains, :may_contain]))
      })
    }
  }
}

fn trace(kitchen: Kitchen, finding: Finding, reasons: [Text]) -> Entry {
  entry(chain_text(kitchen, finding.chain), reasons)
}

fn chain_text(kitchen: Kitchen, chain: [Key]) -> Text {
  claim every item in chain { result.contains(kitchen.spelling(item)) }

  var text: Text = kitchen.spelling(chain[0])
  for at in 1..chain.size {
    text.add(" > {kitchen.spelling(chain[at])}{role(kitchen, chain[at - 1], chain[at])}")
  }

  text
}

// Says how `used` gets into `item`, unless it's only an ordinary ingredient.
fn role(kitchen: Kitchen, item: Key, used: Key) -> Text {
  recipe = kitchen.recipes.get(item) else return " (supplier's substitute)"
  replaced = recipe.lines
    .filter(line => line.substitutes.has(used))
    .map(line => kitchen.spelling(line.ingredient))
  if replaced.is_empty() { return "" }
  also = if recipe.lines.any(line => line.ingredient == used) { "also " } else { "" }
  " ({also}in place of {replaced.join(" or ")})"
}

fn missing(kitchen: Kitchen, item: Key, standard: Standard) -> List<Text> {
  if kitchen.recipes.has(item) { return ["the recipe lists no ingredients"] }
  if not kitchen.products.has(item) { return ["no recipe or supplier's record has this name"] }
  quote(kitchen, item, standard, [:nothing])
}

table verb(statement: Statement) -> Str {
  :contains    => "says it contains"
  :may_contain => "says it may contain"
  :free_from   => "says it's free from"
  :nothing     => "says nothing about"
}

// A line for each of these statements that one of the item's suppliers makes.
fn quote(kitchen: Kitchen, item: Key, standard: Standard, statements: [Statement]) -> List<Text> {
  var lines = List<Text>()
  for product in kitchen.products[item] {
    for statement in statements {
      substances = product.stated(statement, standard).map(substance => substance.words)
      if substances.is_empty() { continue }
      lines.push_unique("{product.supplier} {verb(statement)} {substances.join(", ")}")
    }
  }

  lines
}

// The section that --allergen-sheet adds to the end of a card's report.
pub fn write_sheet(kitchen: Kitchen, card: Card) -> Text {
  claim every line in sheet_lines(kitchen, card) { result.contains(printable(line)) }

  sheet_lines(kitchen, card).map(printable).join("")
}

const sheet_title = "Allergen sheet"

fn sheet_lines(kitchen: Kitchen, card: Card) -> List<Text> {
  claim every course in card.courses {
    every dish in course.dishes {
      is_listed(result, sheet_title, sheet_entry(course, dish, sheet.row_for(kitchen, dish)))
    }
  }

  entries = card.courses.flat_map(course => {
    course.dishes.map(dish => sheet_entry(course, dish, sheet.row_for(kitchen, dish)))
  })

  var lines = List<Text>()
  add_section(edit lines, sheet_title, entries)
  lines
}

fn sheet_entry(course: Course, dish: Dish, row: Row) -> Entry {
  var details = allergen_line("contains", row.contains)
    + allergen_line("may contain", row.may_contain)
    + allergen_line("unknown", row.unknown)
  if details.is_empty() { details.push("none of the 14 allergens") }
  entry(dish_heading(course.name, dish), details)
}

// One line, or none if it would be empty.
fn allergen_line(lead: Str, allergens: [Substance]) -> List<Text> {
  if allergens.is_empty() { return [] }
  ["{lead}: {allergens.map(each => each.words).join(", ")}"]
}
