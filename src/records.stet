// Reads the suppliers' records into a Kitchen.
import ./diets { Substance }
import ./entries { Entry }
import ./kitchen { Kitchen, Product }
import ./names

const product_fields = [
  "ingredient", "supplier", "contains", "may_contain", "free_from", "substitutes",
]

pub fn read_suppliers(source: Str) -> Kitchen {
  var kitchen = Kitchen {}
  for entry in entries.read(source, "product", product_fields) {
    ingredient = kitchen.remember(entry.name("ingredient"))
    product = Product {
      supplier: entry.name("supplier"),
      contains: substances(entry, entry.name_list("contains")),
      may_contain: substances(entry, entry.name_list("may_contain")),
      free_from: free_from(entry),
      substitutes: entry.name_list("substitutes").map(name => kitchen.remember(name)),
    }

    kitchen.products.get_or_insert(ingredient, []).push(product)
  }

  kitchen
}

fn substances(entry: Entry, words: [Text]) -> List<Substance> {
  words.map(word => Substance.named(word) else {
    known = Substance.all.map(substance => substance.words).join(", ")
    fail entry.invalid("\"{word}\" isn't one of {known}")
  })
}

// "everything else" says that the supplier's warnings are complete. It can stand for every
// substance, because a warning outweighs a free-from.
fn free_from(entry: Entry) -> List<Substance> {
  words = entry.name_list("free_from")
  named = words.filter(word => names.key(word) != names.key("everything else"))
  listed = substances(entry, named)
  if named.size < words.size { copy Substance.all } else { listed }
}
