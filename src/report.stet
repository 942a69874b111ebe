// Words a card's audit for the chef, with the most urgent section first.
import printf
import ./audit { CardAudit, DishAudit, Outcome }
import ./diets { Diet, Label }
import ./kitchen { Kitchen, Statement, Verdict }
import ./names { Key }
import ./tracing { Finding }

pub fn write(kitchen: Kitchen, file_name: Str, card: CardAudit) -> Text {
  contradicted = label_entries(kitchen, card, :contradicted)
  unknown = label_entries(kitchen, card, :unknown)
  confirmed = label_entries(kitchen, card, :confirmed)
  counts = "{contradicted.size} contradicted, {unknown.size} unknown, {confirmed.size} confirmed"
  status = if card.is_clear() { "all clear" } else { "needs attention" }
  summary: List<Text> = ["{file_name}: {status}", "Labels: {counts}"]
  lines = summary
    + section("Contradicted labels", contradicted)
    + section("Courses without a documented option", gap_entries(kitchen, card))
    + section("Unknown labels", unknown)
    + section("Dishes with no recipe", unmatched_entries(card))
    + section("Confirmed labels", confirmed)
    + section("Documented options", option_entries(card))

  // Names come from other people's files, and mustn't be able to redraw the terminal.
  lines.map(line => printf.replace_control_chars(line) + "\n").join("")
}

// A heading, and any lines below it.
type Entry = List<Text>

fn entry(heading: Str, details: [Text]) -> Entry {
  ["{heading}"] + details.map(detail => "  {detail}")
}

fn section(title: Str, entries: [Entry]) -> List<Text> {
  if entries.is_empty() { [] } else { [""] + entry(title, entries.flat_map(lines => lines)) }
}

fn label_entries(kitchen: Kitchen, card: CardAudit, verdict: Verdict) -> List<Entry> {
  var entries = List<Entry>()
  for course in card.courses {
    for audited in course.dishes {
      for check in audited.checks {
        if check.outcome.verdict() != verdict { continue }
        heading =
          "{course.name}: {audited.dish.name} (line {audited.dish.line}): {wording(check.label)}"
        entries.push(entry(heading, explain(kitchen, check.outcome)))
      }
    }
  }

  entries
}

fn gap_entries(kitchen: Kitchen, card: CardAudit) -> List<Entry> {
  var entries = List<Entry>()
  for course in card.courses {
    for coverage in course.coverage {
      if coverage.has_option() { continue }
      obstacles = coverage.candidates.flat_map(candidate => obstacle(kitchen, candidate))
      entries.push(
        entry("{course.name} (line {course.line}): {coverage.request.title()}", obstacles)
      )
    }
  }

  entries
}

// Says why a dish isn't an option. Once it's ruled out, what's unknown about it doesn't matter.
fn obstacle(kitchen: Kitchen, candidate: DishAudit) -> List<Text> {
  is_ruled_out = candidate.checks.any(check => check.outcome.verdict() == :contradicted)
  (verdict, words) = if is_ruled_out {
    (Verdict.contradicted, "can't be called")
  } else {
    (Verdict.unknown, "isn't known to be")
  }

  candidate.checks.filter(check => check.outcome.verdict() == verdict).flat_map(check => {
    entry("{candidate.dish.name} {words} {check.label.printed}", explain(kitchen, check.outcome))
  })
}

fn option_entries(card: CardAudit) -> List<Entry> {
  var entries = List<Entry>()
  for course in card.courses {
    for coverage in course.coverage {
      options = coverage.candidates.filter(each => each.is_clear()).map(each => each.dish.name)
      if options.is_empty() { continue }
      entries.push(entry("{course.name} (line {course.line}): {coverage.request.title()}", options))
    }
  }

  entries
}

fn unmatched_entries(card: CardAudit) -> List<Entry> {
  card.courses.flat_map(
    course => course.dishes
      .filter(audited => not audited.has_recipe)
      .map(audited => entry("{course.name}: {audited.dish.name} (line {audited.dish.line})", []))
  )
}

// Quotes a label, and says what it was taken to mean unless that's just what it says.
fn wording(label: Label) -> Text {
  var text = "\"{label.printed}\""
  if label.diet is some(diet) and names.key(diet.title) != names.key(label.printed) {
    text.add(" ({diet.title})")
  }

  match label.scope {
    :dish => text
    :course => "{text}, promised for the whole course"
    :card => "{text}, promised for the whole card"
  }
}

fn explain(kitchen: Kitchen, outcome: Outcome) -> List<Text> {
  match outcome {
    :no_recipe => ["no recipe matches this dish"]
    :unknown_wording => ["this wording isn't one that can be checked"]
    :assessed(diet, assessment) => if assessment.warnings.is_empty() {
      assessment.gaps.flat_map(gap => trace(kitchen, gap, missing(kitchen, gap.item, diet)))
    } else {
      routes = assessment.warnings + tracing.further_routes(kitchen, assessment.warnings)
      routes.flat_map(route => {
        trace(kitchen, route, quote(kitchen, route.item, diet, [:contains, :may_contain]))
      })
    }
  }
}

fn trace(kitchen: Kitchen, finding: Finding, reasons: [Text]) -> Entry {
  entry(chain(kitchen, finding.trail), reasons)
}

fn chain(kitchen: Kitchen, trail: [Key]) -> Text {
  var text: Text = kitchen.spelling(trail[0])
  for at in 1..trail.size {
    text.add(" > {kitchen.spelling(trail[at])}{role(kitchen, trail[at - 1], trail[at])}")
  }

  text
}

// Says how `used` gets into `item`, unless it's only an ordinary ingredient.
fn role(kitchen: Kitchen, item: Key, used: Key) -> Text {
  recipe = kitchen.recipes.get(item) else return " (supplier's substitute)"
  replaced = recipe.lines
    .filter(line => line.substitutes.has(used))
    .map(line => kitchen.spelling(line.ingredient))
  if replaced.is_empty() { return "" }
  also = if recipe.lines.any(line => line.ingredient == used) { "also " } else { "" }
  " ({also}in place of {replaced.join(" or ")})"
}

fn missing(kitchen: Kitchen, item: Key, diet: Diet) -> List<Text> {
  if kitchen.recipes.has(item) { return ["the recipe lists no ingredients"] }
  if not kitchen.products.has(item) { return ["no recipe or supplier's record has this name"] }
  quote(kitchen, item, diet, [:nothing])
}

table verb(statement: Statement) -> Str {
  :contains    => "says it contains"
  :may_contain => "says it may contain"
  :free_from   => "says it's free from"
  :nothing     => "says nothing about"
}

// A line for each of these statements that one of the item's suppliers makes.
fn quote(kitchen: Kitchen, item: Key, diet: Diet, statements: [Statement]) -> List<Text> {
  var lines = List<Text>()
  for product in kitchen.products[item] {
    for statement in statements {
      substances = product.stated(statement, diet).map(substance => substance.words)
      if substances.is_empty() { continue }
      lines.push_unique("{product.supplier} {verb(statement)} {substances.join(", ")}")
    }
  }

  lines
}
