// Reads the suppliers' records, and then the recipes, into a Kitchen.
import graph
import ./diets { Substance }
import ./entries { Entry, InvalidRecords }
import ./kitchen { Kitchen, Line, Product, Recipe }
import ./names { Key }

const product_fields = [
  "ingredient", "supplier", "contains", "may_contain", "free_from", "substitutes",
]

pub fn read_suppliers(source: Str) -> Kitchen {
  var kitchen = Kitchen {}
  for entry in entries.read(source, "product", product_fields) {
    ingredient = kitchen.remember(entry.name("ingredient"))
    product = Product {
      supplier: entry.name("supplier"),
      contains: substances(entry, entry.name_list("contains")),
      may_contain: substances(entry, entry.name_list("may_contain")),
      free_from: free_from(entry),
      substitutes: entry.name_list("substitutes").map(name => kitchen.remember(name)),
    }

    kitchen.products.get_or_insert(ingredient, []).push(product)
  }

  kitchen
}

fn substances(entry: Entry, words: [Text]) -> List<Substance> {
  words.map(word => Substance.named(word) else {
    known = Substance.all.map(substance => substance.words).join(", ")
    fail entry.invalid("\"{word}\" isn't one of {known}")
  })
}

// "everything else" says that the supplier's warnings are complete. It can stand for every
// substance, because a warning outweighs a free-from.
fn free_from(entry: Entry) -> List<Substance> {
  words = entry.name_list("free_from")
  named = words.filter(word => names.fold(word) != "everything else")
  listed = substances(entry, named)
  if named.size < words.size { copy Substance.all } else { listed }
}

const recipe_fields = ["name", "printed_as", "ingredients", "substitutes"]

pub fn add_recipes(edit kitchen: Kitchen, source: Str) {
  for entry in entries.read(source, "recipe", recipe_fields) {
    name = entry.name("name")
    recipe = kitchen.remember(name)
    if kitchen.recipes.has(recipe) { fail entry.invalid("another recipe has this name") }
    if kitchen.products.has(recipe) {
      fail entry.invalid("a supplier's product has this name, so rename one of them")
    }

    for printed_name in [name] + entry.name_list("printed_as") {
      owner = kitchen.dishes.add(names.key(printed_name), recipe)
      if owner != recipe {
        fail entry.invalid("\"{printed_name}\" already stands for {kitchen.spelling(owner)}")
      }
    }

    lines = read_lines(edit kitchen, entry)
    kitchen.recipes[recipe] = Recipe { lines }
  }

  refuse_circles(kitchen)
}

fn read_lines(edit kitchen: Kitchen, entry: Entry) -> List<Line> {
  var lines = Map<Key, Line>()
  for name in entry.name_list("ingredients") {
    ingredient = kitchen.remember(name)
    lines[ingredient] = Line { ingredient }
  }

  for (replaced, substitutes) in entry.name_lists("substitutes") {
    edit line = lines.get(names.key(replaced))
      else fail entry.invalid("\"{replaced}\" has substitutes, but isn't one of the ingredients")

    for name in substitutes { line.substitutes.push(kitchen.remember(name)) }
  }

  lines.values()
}

// Recipes that are made only of each other would be confirmed with no supplier behind them.
// Substitutes are left out of this, since two things may well stand in for each other.
fn refuse_circles(kitchen: Kitchen) {
  var edges = List<(Key, Key)>()
  for name, recipe in kitchen.recipes {
    for line in recipe.lines {
      if kitchen.recipes.has(line.ingredient) { edges.push((name, line.ingredient)) }
    }
  }

  if graph.dependency_order(kitchen.recipes.keys(), edges) is :cycle(circle) {
    steps = (circle + [circle[0]]).map(name => kitchen.spelling(name))
    fail InvalidRecords { message: "a recipe is made from itself: {steps.join(" > ")}" }
  }
}
