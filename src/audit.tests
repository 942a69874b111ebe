import ./samples { card_of, sample_kitchen }

fn verdicts(dish: Str, labels: Str) -> List<Verdict> {
  checks = audit_card(sample_kitchen(), card_of([(dish, labels)])).courses[0].dishes[0].checks
  checks.map(check => check.outcome.verdict())
}

expect verdicts("SOUP", "vegan, no nuts, halal") == [:confirmed, :contradicted, :unknown]
expect verdicts("Braise", "V, VG") == [:confirmed, :contradicted]
expect verdicts("Toast", "GF, NF") == [:contradicted, :unknown]

test "a dish with no recipe is unknown, even if a product has its name" {
  expect verdicts(each("Pie", "Leeks"), "vegan") == [:unknown]
}

test "a card is clear only if every label is confirmed" {
  kitchen = sample_kitchen()
  expect audit_card(kitchen, card_of([("Soup", "vegan"), ("Pie", "")])).is_clear()
  doubtful = each(("Soup", "no nuts"), ("Soup", "halal"), ("Toast", "vegan"), ("Pie", "vegan"))
  expect not audit_card(kitchen, card_of([("Soup", "vegan"), doubtful])).is_clear()
}
