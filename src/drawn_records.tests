// Records for generated tests: the TOML that people might type for them, and what they mean. The
// meaning is worked out from the documents alone, and never by the code that reads or matches
// names.
import ./diets { Substance }
import ./drawing { Few, pick }

// Some of these are nearly alike, so that a looser match would mix them up.
pub table Name   | spellings: [Str] {
  nut_roast      | ["Nut roast", "NUT  ROAST", "nut-roast"]
  nut_roasts     | ["Nut roasts", " nut roasts "]
  roast          | ["Roast", "roast"]
  roast_nut      | ["Roast nut", "Roast\u{a0}nut"]
  pate           | ["Pâté", "PA\u{302}TE\u{301}"]
  pastry         | ["Pâte", "pâte"]
  mac_and_cheese | ["Mac & cheese", "mac and cheese", "Mac&Cheese"]
  chefs_stock    | ["Chef’s stock", "chef's stock"]
  peanut         | ["Peanut", "Pea\u{ad}nut"]
  pea_nut        | ["Pea nut", "Pea\u{2011}nut"]
  hot_jus        | ["Jus (hot) [2] mix", "jus(hot)[2]mix", "Jus ( hot )\u{a0}[ 2 ] - mix"]
}

pub data Spelled { name: Name, spelling: u8 }

pub fn Spelled.text(self) -> Text { pick(@name.spellings, @spelling) }

pub type Supplier = verde | sol

pub data DrawnProduct {
  ingredient: Spelled,
  supplier: Supplier = :verde,
  contains: Few<Substance> = [],
  may_contain: Few<Substance> = [],
  free_from: Few<Substance> = [],
  is_partial: Bool = false,  // It doesn't say that it's free from everything else.
  substitutes: Few<Spelled> = [],
  layout: Layout = Layout {},
}

pub data DrawnLine { ingredient: Spelled, substitutes: Few<Spelled> }
pub data DrawnRecipe { name: Spelled, printed_as: Spelled?, lines: Few<DrawnLine>, layout: Layout }
pub data Layout { is_reversed: Bool = false, has_empty_lists: Bool = false }
pub data DrawnRecords { products: List<DrawnProduct>, recipes: List<DrawnRecipe> }

fn Layout.list(self, field: Str, words: [Text]) -> Text {
  if words.is_empty() and not @has_empty_lists { return "" }
  "{field} = [{words.map(word => "\"{word}\"").join(", ")}]\n"
}

fn Layout.entry(self, kind: Str, fields: [Text]) -> Text {
  "[[{kind}]]\n" + (if @is_reversed { fields.reversed() } else { copy fields }).join("")
}

fn texts(names: [Spelled]) -> List<Text> { names.map(each => each.text()) }

fn words(substances: [Substance]) -> List<Text> { substances.map(each => "{each.words}") }

fn DrawnProduct.toml(self) -> Text {
  rest: List<Text> = if @is_partial { [] } else { ["Everything else"] }
  @layout.entry("product", [
    "ingredient = \"{@ingredient.text()}\"\n",
    "supplier = \"{@supplier.name}\"\n",
    @layout.list("contains", words(@contains)),
    @layout.list("may_contain", words(@may_contain)),
    @layout.list("free_from", words(@free_from) + rest),
    @layout.list("substitutes", texts(@substitutes)),
  ])
}

fn DrawnRecipe.toml(self) -> Text {
  var fields: List<Text> = [
    "name = \"{@name.text()}\"\n",
    @layout.list("printed_as", if @printed_as is some(other) { [other.text()] } else { [] }),
    @layout.list("ingredients", @lines.map(line => line.ingredient.text())),
  ]

  // TOML refuses a key that's repeated, so each one is padded differently.
  for index, line in @lines {
    key = "substitutes.\"{line.ingredient.text()}{"  ".repeat(index)}\""
    fields.push(@layout.list(key, texts(line.substitutes)))
  }

  @layout.entry("recipe", fields)
}

pub fn DrawnRecords.suppliers_toml(self) -> Text { @products.map(each => each.toml()).join("\n") }

pub fn DrawnRecords.recipes_toml(self) -> Text { @recipes.map(each => each.toml()).join("\n") }

pub fn DrawnRecords.products_of(self, item: Name) -> List<DrawnProduct> {
  @products.filter(product => product.ingredient.name == item)
}

pub fn DrawnRecords.lines_of(self, item: Name) -> List<DrawnLine> {
  @recipes.filter(recipe => recipe.name.name == item).flat_map(recipe => copy recipe.lines)
}

// The recipes that a card could mean by this name.
pub fn DrawnRecords.recipes_for(self, printed: Name) -> List<Name> {
  @recipes
    .filter(recipe => recipe.name.name == printed or recipe.printed_as?.name == printed)
    .map(recipe => recipe.name.name)
}

pub fn DrawnRecords.used_by(self, item: Name) -> List<Name> {
  used = @lines_of(item).flat_map(line => [line.ingredient] + line.substitutes)
    + @products_of(item).flat_map(product => copy product.substitutes)
  used.map(each => each.name)
}

// Whatever can be got to from the item, in one step or more.
pub fn all_below(item: Name, step: fn(Name) -> List<Name>) -> Set<Name> {
  var found = Set.of(step(item))
  for _ in Name.all { found.extend(found.keys().flat_map(each => step(each))) }
  found
}

// No name stands for two things, and no recipe is made from itself.
pub fn DrawnRecords.is_usable(self) -> Bool {
  Name.all.all(name => @recipes_for(name).size <= 1) and @recipes.all(recipe => {
    name = recipe.name.name
    ingredients = all_below(name, item => @lines_of(item).map(line => line.ingredient.name))
    @products_of(name).is_empty() and not ingredients.has(name)
  })
}

// Leaves out each recipe that would get the records refused.
pub fn DrawnRecords.usable(self) -> DrawnRecords {
  var kept = DrawnRecords { products: @products, recipes: [] }
  for recipe in @recipes {
    longer = DrawnRecords { ..kept, recipes: kept.recipes + [recipe] }
    if longer.is_usable() { kept = longer }
  }

  kept
}
