import ./allergens
import ./names { key }

const safe = Product { supplier: "Verde", free_from: [:peanuts, :tree_nuts] }
const silent = Product { supplier: "Quiet & Co" }
const risky = Product { ..safe, may_contain: [:peanuts] }

fn nut_verdict(take products: List<Product>) -> Verdict {
  Kitchen { products: Map.of_pairs([(key("oil"), products)]) }.own_verdict(
    key("oil"),
    :diet(:nut_free),
  )
}

expect nut_verdict([safe]) == :confirmed
expect nut_verdict([Product { ..safe, contains: [:milk] }]) == :confirmed
expect nut_verdict([Product { ..silent, contains: [:tree_nuts] }]) == :contradicted

test "a warning outweighs the same supplier's free-from" {
  expect nut_verdict([risky]) == :contradicted
  expect risky.stated(:may_contain, :diet(:nut_free)) == [:peanuts]
  expect risky.stated(:free_from, :diet(:nut_free)) == [:tree_nuts]
}

test "what a supplier leaves out is unknown" {
  expect nut_verdict([Product { ..silent, free_from: [:tree_nuts] }]) == :unknown
  expect nut_verdict([silent]) == :unknown
  expect nut_verdict([]) == :unknown
  expect Kitchen {}.own_verdict(key("oil"), :diet(:nut_free)) == :unknown
}

test "the worst of several suppliers counts" {
  expect nut_verdict([safe, silent]) == :unknown
  expect nut_verdict([silent, risky, safe]) == :contradicted
}

test "a recipe with no ingredients is unknown" {
  kitchen = Kitchen { recipes: Map.of_pairs([(key("jus"), Recipe { lines: [] })]) }
  expect kitchen.own_verdict(key("jus"), :diet(:vegan)) == :unknown
}

test "an item uses its ingredients and its substitutes" {
  line = Line { ingredient: key("oil"), substitutes: [key("ghee")] }
  kitchen = Kitchen {
    recipes: Map.of_pairs([(key("dal"), Recipe { lines: [line] })]),
    products: Map.of_pairs([(key("oil"), [safe, Product { ..safe, substitutes: [key("lard")] }])]),
  }

  expect kitchen.uses(key("dal")) == [key("oil"), key("ghee")]
  expect kitchen.uses(key("oil")) == [key("lard")]
  expect kitchen.uses(key("ghee")) == []
}

// The verdicts if the supplier says "contains", "may contain", nothing and "free from" of milk.
fn milk_verdicts(list: Str) -> List<Verdict> {
  others = Substance.all.filter(each => allergens.is_allergen(each) and each != :milk)
  usual = Product { supplier: "Verde", contains: [:meat], free_from: others }
  products = [
    Product { ..usual, contains: [:milk], may_contain: [:milk] },
    Product { ..usual, may_contain: [:milk] },
    usual,
    Product { ..usual, free_from: others + [:milk] },
  ]

  products.map(product => {
    kitchen = Kitchen { products: Map.of_pairs([(key("stock"), [product])]) }
    kitchen.own_verdict(key("stock"), :allergen_list(allergens.read(list)))
  })
}

test "what a supplier says of an allergen is judged by how it's listed" {
  expect milk_verdicts(each("None", "Eggs")) == [:contradicted, :contradicted, :unknown, :confirmed]
  expect milk_verdicts("May contain milk") == [:contradicted, :confirmed, :unknown, :confirmed]
  contained = each("Milk", "Milk. May contain milk", "May contain milk. Contains milk")
  expect milk_verdicts(contained) == [:confirmed, :confirmed, :confirmed, :confirmed]
}

test "only the allergens at fault are stated against a list" {
  list = Standard.allergen_list(allergens.read("Contains eggs, fish. May contain milk, soy"))
  product = Product {
    ..silent,
    contains: [:eggs, :gluten, :meat, :milk],
    may_contain: [:fish, :lupin, :soy],
  }

  expect product.stated(:contains, list) == [:gluten, :milk]
  expect product.stated(:may_contain, list) == [:lupin]
}
