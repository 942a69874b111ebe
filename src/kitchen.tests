import ./names { key }

const safe = Product { supplier: "Verde", free_from: [:peanuts, :tree_nuts] }
const silent = Product { supplier: "Quiet & Co" }
const risky = Product { ..safe, may_contain: [:peanuts] }

fn nut_verdict(take products: List<Product>) -> Verdict {
  Kitchen { products: Map.of_pairs([(key("oil"), products)]) }.own_verdict(key("oil"), :nut_free)
}

expect nut_verdict([safe]) == :confirmed
expect nut_verdict([Product { ..safe, contains: [:milk] }]) == :confirmed
expect nut_verdict([Product { ..silent, contains: [:tree_nuts] }]) == :contradicted

test "a warning outweighs the same supplier's free-from" {
  expect nut_verdict([risky]) == :contradicted
  expect risky.stated(:may_contain, :nut_free) == [:peanuts]
  expect risky.stated(:free_from, :nut_free) == [:tree_nuts]
}

test "what a supplier leaves out is unknown" {
  expect nut_verdict([Product { ..silent, free_from: [:tree_nuts] }]) == :unknown
  expect nut_verdict([silent]) == :unknown
  expect nut_verdict([]) == :unknown
  expect Kitchen {}.own_verdict(key("oil"), :nut_free) == :unknown
}

test "the worst of several suppliers counts" {
  expect nut_verdict([safe, silent]) == :unknown
  expect nut_verdict([silent, risky, safe]) == :contradicted
}

test "a recipe with no ingredients is unknown" {
  kitchen = Kitchen { recipes: Map.of_pairs([(key("jus"), Recipe { lines: [] })]) }
  expect kitchen.own_verdict(key("jus"), :vegan) == :unknown
}

test "an item uses its ingredients and its substitutes" {
  line = Line { ingredient: key("oil"), substitutes: [key("ghee")] }
  kitchen = Kitchen {
    recipes: Map.of_pairs([(key("dal"), Recipe { lines: [line] })]),
    products: Map.of_pairs([(key("oil"), [safe, Product { ..safe, substitutes: [key("lard")] }])]),
  }

  expect kitchen.uses(key("dal")) == [key("oil"), key("ghee")]
  expect kitchen.uses(key("oil")) == [key("lard")]
  expect kitchen.uses(key("ghee")) == []
}
