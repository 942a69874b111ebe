import ./samples { card_of, dish_named, sample_kitchen }

fn audit_dishes(dishes: [(Str, Str)], requests: [Request] = []) -> CardAudit {
  kitchen = sample_kitchen()
  audit_card(kitchen, card_of(dishes, kitchen), requests)
}

fn verdicts(dish: Str, labels: Str) -> List<Verdict> {
  checks = audit_dishes([(dish, labels)]).courses[0].dishes[0].checks
  checks.map(check => check.outcome.verdict())
}

expect verdicts("SOUP", "vegan, no nuts, halal") == [:confirmed, :contradicted, :unknown]
expect verdicts("Braise", "V, VG") == [:confirmed, :contradicted]
expect verdicts("Toast", "GF, NF") == [:contradicted, :unknown]

test "a dish with no recipe is unknown, even if a product has its name" {
  expect verdicts(each("Pie", "Leeks"), "vegan") == [:unknown]
}

test "a card is clear only if every dish has a recipe and every label is confirmed" {
  expect audit_dishes([("Soup", "vegan"), ("Toast", "")]).is_clear()
  doubtful =
    each(("Soup", "no nuts"), ("Soup", "halal"), ("Toast", "vegan"), ("Pie", "vegan"), ("Pie", ""))
  expect not audit_dishes([("Soup", "vegan"), doubtful]).is_clear()
}

fn is_served(wanted: Str, dishes: [Str]) -> Bool {
  request = Request.read(wanted) else panic("a test asks for known diets")
  audit_dishes(dishes.map(name => (name, "")), [request]).is_clear()
}

test "any dish that's confirmed for a diet is an option, with or without a label" {
  expect is_served("vegan", ["Gratin", "Soup"])
  expect is_served("vegetarian + no nuts", ["Soup", "Gratin"])
}

test "a dish that's unknown isn't an option" {
  expect not is_served("vegan", ["Gratin", "Toast", "Pie"])
}

test "two dishes can't share one guest's diets between them" {
  expect is_served(each("vegan", "no nuts"), ["Soup", "Gratin"])
  expect not is_served("vegan + no nuts", ["Soup", "Gratin"])
}

test "an option in one course doesn't cover another" {
  kitchen = sample_kitchen()
  courses = card_of([("Soup", "")], kitchen).courses + card_of([("Gratin", "")], kitchen).courses
  audited = audit_card(kitchen, Card { courses }, [Request { diets: [:vegan] }])
  expect audited.courses.map(course => course.coverage[0].has_option()) == [true, false]
  expect not audited.is_clear()
}

// A card with a course for each dish, from its name and any allergen list.
fn card_with_allergen_lists(dishes: [(Str, Str?)]) -> Card {
  Card {
    courses: dishes.map(((name, printed)) => {
      allergen_list = printed.map(text => allergens.read(text))
      dish = Dish { ..dish_named(name, sample_kitchen()), allergen_list }
      Course { name, line: 1, dishes: [dish] }
    }),
  }
}

test "one allergen list has every other dish checked, even in another course" {
  kitchen = sample_kitchen()
  expect audit_card(kitchen, card_with_allergen_lists([("Soup", none), ("Gratin", none)]))
    .is_clear()
  expect audit_card(kitchen, card_with_allergen_lists([("Soup", "Peanuts"), ("Gratin", "Milk")]))
    .is_clear()
  expect not audit_card(kitchen, card_with_allergen_lists([("Soup", none), ("Gratin", "Milk")]))
    .is_clear()
}

fn allergen_list_outcome(name: Str, printed: Str) -> Outcome {
  kitchen = sample_kitchen()
  check_allergen_list(kitchen, dish_named(name, kitchen), allergens.read(printed)).outcome
}

test "a list's unknown wording comes before a gap or a missing recipe, but hides no warning" {
  expect allergen_list_outcome(each("Toast", "Pie"), "Gluten (wheat)") is :unknown_wording
  expect allergen_list_outcome("Gratin", "Gluten (wheat)").verdict() == :contradicted
}

test "a missing record and an empty recipe are gaps even if everything is listed" {
  everything = diets.Substance.all.filter(allergens.is_allergen).map(each => each.words).join(", ")
  expect allergen_list_outcome("Toast", everything) is :assessed(_, assessment)
    and assessment.gaps.map(gap => Text(gap.item)) == ["salt", "spread"]
}
