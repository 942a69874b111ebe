import ./samples { card_of, sample_kitchen }

fn verdicts(dish: Str, labels: Str) -> List<Verdict> {
  checks = audit_card(sample_kitchen(), card_of([(dish, labels)])).courses[0].dishes[0].checks
  checks.map(check => check.outcome.verdict())
}

expect verdicts("SOUP", "vegan, no nuts, halal") == [:confirmed, :contradicted, :unknown]
expect verdicts("Braise", "V, VG") == [:confirmed, :contradicted]
expect verdicts("Toast", "GF, NF") == [:contradicted, :unknown]

test "a dish with no recipe is unknown, even if a product has its name" {
  expect verdicts(each("Pie", "Leeks"), "vegan") == [:unknown]
}

test "a card is clear only if every dish has a recipe and every label is confirmed" {
  kitchen = sample_kitchen()
  expect audit_card(kitchen, card_of([("Soup", "vegan"), ("Toast", "")])).is_clear()
  doubtful =
    each(("Soup", "no nuts"), ("Soup", "halal"), ("Toast", "vegan"), ("Pie", "vegan"), ("Pie", ""))
  expect not audit_card(kitchen, card_of([("Soup", "vegan"), doubtful])).is_clear()
}

fn is_served(wanted: Str, dishes: [Str]) -> Bool {
  request = Request.read(wanted) else panic("a test asks for known diets")
  audit_card(sample_kitchen(), card_of(dishes.map(name => (name, ""))), [request]).is_clear()
}

test "any dish that's confirmed for a diet is an option, with or without a label" {
  expect is_served("vegan", ["Gratin", "Soup"])
  expect is_served("vegetarian + no nuts", ["Soup", "Gratin"])
}

test "a dish that's unknown isn't an option" {
  expect not is_served("vegan", ["Gratin", "Toast", "Pie"])
}

test "two dishes can't share one guest's diets between them" {
  expect is_served(each("vegan", "no nuts"), ["Soup", "Gratin"])
  expect not is_served("vegan + no nuts", ["Soup", "Gratin"])
}

test "an option in one course doesn't cover another" {
  card = Card { courses: card_of([("Soup", "")]).courses + card_of([("Gratin", "")]).courses }
  audited = audit_card(sample_kitchen(), card, [Request { diets: [:vegan] }])
  expect audited.courses.map(course => course.coverage[0].has_option()) == [true, false]
  expect not audited.is_clear()
}
