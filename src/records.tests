// These tests run the real tomllib.
import ./drawn_records { DrawnRecords, Name, Spelled }
import ./names { key }

const oil = "[[product]]\ningredient = 'Olive  oil'\nsupplier = 'Verde'\n"

fn refusal(suppliers: Str) -> Text {
  _ = read_suppliers(suppliers) catch e { return e.message }
  "accepted"
}

test "every record of an ingredient is kept" {
  kitchen = read_suppliers("""
    {oil}
    contains = ["Sulphites"]
    may_contain = ["tree nuts"]
    free_from = ["milk", "eggs"]
    substitutes = ["Rapeseed oil"]

    [[product]]
    ingredient = "olive oil"
    supplier = "Sol"
    """)

  verde = Product {
    supplier: "Verde",
    contains: [:sulphites],
    may_contain: [:tree_nuts],
    free_from: [:milk, :eggs],
    substitutes: [key("rapeseed oil")],
  }

  expect kitchen.products[key("olive oil")] == [verde, Product { supplier: "Sol" }]
  expect kitchen.spelling(key("olive oil")) == "Olive oil"
}

test "free from everything else leaves the warnings standing" {
  kitchen = read_suppliers("{oil}may_contain = ['peanuts']\nfree_from = ['everything else']")
  expect kitchen.own_verdict(key("olive oil"), :diet(:nut_free)) == :contradicted
  expect kitchen.own_verdict(key("olive oil"), :diet(:vegan)) == :confirmed
}

test "empty lists declare nothing" {
  kitchen = read_suppliers("{oil}contains = []\nmay_contain = []")
  expect kitchen.own_verdict(key("olive oil"), :diet(:vegan)) == :unknown
}

test "a warning that can't be understood is refused" {
  expect refusal("{oil}may_contains = ['milk']")
    .starts_with("product 1 (Olive oil): \"may_contains\" isn't one of ingredient, supplier, ")
  expect refusal("{oil}{each("contains", "may_contain", "free_from")} = ['nuts']")
    .starts_with("product 1 (Olive oil): \"nuts\" isn't one of alcohol, celery, ")
  expect refusal("{oil}may_contain = {each("'milk'", "[1]", "true", "[' ']", "[['milk']]")}")
    == "product 1 (Olive oil): may_contain has to be a list of names in quotes"
}

test "a file of the wrong shape is refused" {
  expect refusal("[[products]]") == "expected [[product]] tables, not \"products\""
  expect refusal(each("[product]", "product = [1]")).starts_with("expected [[product]] tables")
  expect refusal("[[product]]\nsupplier = 'Sol'") == "product 1: ingredient is missing"
  expect refusal("[[product]]\ningredient = 7")
    == "product 1: ingredient has to be a name in quotes"
  expect refusal("\n[[product]").ends_with("of an array declaration (at line 2, column 10)")
  expect refusal("a = {"[".repeat(5000)}{"]".repeat(5000)}").starts_with("not valid TOML")
}

test "nesting of any depth is refused without a crash" {
  expect refusal("a{".a".repeat(each(50, 150, 300, 450, 2000))} = 1") != "accepted"
}

pub fn kitchen_with(recipes: Str) -> Kitchen {
  var kitchen = read_suppliers(oil)
  add_recipes(edit kitchen, recipes)
  kitchen
}

fn recipe_refusal(recipes: Str) -> Text {
  _ = kitchen_with(recipes) catch e { return e.message }
  "accepted"
}

pub fn recipe(name: Str, fields: Str = "") -> Text { "[[recipe]]\nname = '{name}'\n{fields}\n" }

test "a recipe has its ingredients and their substitutes" {
  kitchen = kitchen_with(
    recipe(
      "Soup",
      """
        ingredients = ["leeks", "Olive oil", "Leeks"]
        substitutes."olive oil" = ["butter"]
        substitutes."OLIVE OIL" = ["ghee"]
        """,
    )
  )

  expect kitchen.recipes[key("soup")].lines == [
    Line { ingredient: key("leeks") },
    Line { ingredient: key("olive oil"), substitutes: [key("butter"), key("ghee")] },
  ]
}

test "a name that could mean two things is refused" {
  expect recipe_refusal(recipe("Soup") + recipe("soup"))
    == "recipe 2 (soup): another recipe has this name"
  expect recipe_refusal(recipe("Soup") + recipe("Broth", "printed_as = ['soup']"))
    == "recipe 2 (Broth): \"soup\" already stands for Soup"
  expect recipe_refusal(recipe("Broth", "printed_as = ['soup']") + recipe("Soup"))
    == "recipe 2 (Soup): \"Soup\" already stands for Broth"
  expect recipe_refusal(recipe("Soup (GF)") + recipe("Soup(GF)"))
    == "recipe 2 (Soup(GF)): another recipe has this name"
  expect recipe_refusal(recipe("Olive oil"))
    == "recipe 1 (Olive oil): a supplier's product has this name, so rename one of them"
}

test "substitutes that can't be placed are refused" {
  expect recipe_refusal(recipe("Soup", "ingredients = ['leeks']\nsubstitutes.leek = ['onion']"))
    == "recipe 1 (Soup): \"leek\" has substitutes, but isn't one of the ingredients"
  expect recipe_refusal(recipe("Soup", each("substitutes = ['a']", "substitutes.a = 'b'")))
    == "recipe 1 (Soup): substitutes has to be a table with a list of names for each key"
}

test "a recipe can't be made from itself, though two may stand in for each other" {
  expect recipe_refusal(recipe("a", "ingredients = ['a']")) == "a recipe is made from itself: a > a"
  a = recipe("a", "ingredients = ['b']")
  b = recipe("b", "ingredients = ['c']")
  expect recipe_refusal(a + b + recipe("c", "ingredients = ['a']"))
    == "a recipe is made from itself: a > b > c > a"
  expect recipe_refusal(a + b + recipe("c", "ingredients = ['d']\nsubstitutes.d = ['a']"))
    == "accepted"
}

pub fn read_drawn(drawn: DrawnRecords) -> Kitchen {
  var kitchen = read_suppliers(drawn.suppliers_toml())
  add_recipes(edit kitchen, drawn.recipes_toml())
  kitchen
}

pub fn key_of(name: Name) -> Key { key(name.spellings[0]) }

fn keys_of(spelled: [Spelled]) -> List<Key> { spelled.map(each => key_of(each.name)) }

test "each supplier's statements and substitutes are read, and no others" (drawn: DrawnRecords) {
  kitchen = read_drawn(drawn.usable())
  for name in Name.all {
    expected = drawn.products_of(name).map(product => Product {
      supplier: product.supplier.name,
      contains: product.contains,
      may_contain: product.may_contain,
      free_from: if product.is_partial { product.free_from } else { copy Substance.all },
      substitutes: keys_of(product.substitutes),
    })

    expect (kitchen.products.get(key_of(name)) else []) == expected
  }
}

test "each recipe's ingredients and substitutes are read, and no others" (drawn: DrawnRecords) {
  usable = drawn.usable()
  kitchen = read_drawn(usable)
  expect kitchen.recipes.keys() == keys_of(usable.recipes.map(each => each.name))
  for drawn_recipe in usable.recipes {
    // An ingredient that's listed twice has one line, with all of its substitutes.
    var expected = Map<Key, Set<Key>>()
    for line in drawn_recipe.lines {
      expected.get_or_insert(key_of(line.ingredient.name), Set()).extend(keys_of(line.substitutes))
    }

    lines = kitchen.recipes[key_of(drawn_recipe.name.name)].lines
    expect lines.size == expected.size
    expect Map.of(lines, line => (line.ingredient, Set.of(line.substitutes))) == expected
  }
}

test "recipes are refused just if a name means two things or one is made from itself" (
  drawn: DrawnRecords,
) {
  usable = drawn.usable()
  expect read_drawn(usable) succeeds

  // Each recipe was either left out for a fault, or would now be there twice.
  for added in drawn.recipes {
    longer = DrawnRecords { ..usable, recipes: usable.recipes + [added] }
    expect read_drawn(longer) fails InvalidRecords { .. }
  }
}
