// A small kitchen and cards for it, which several modules' tests share.
import ./cards { Card, Course, Dish }
import ./kitchen { Kitchen }
import ./labels { read_labels }
import ./names { Key }
import ./printed_names
import ./records

pub const suppliers = """
  product = [
    \{ ingredient = "leeks", supplier = "Hill Farm", free_from = ["everything else"] },
    \{ ingredient = "butter", supplier = "Dale", contains = ["milk"], free_from = ["everything else"] },
    \{ ingredient = "oil", supplier = "Sol", free_from = ["everything else"], substitutes = ["blend"] },
    \{ ingredient = "blend", supplier = "Sol", may_contain = ["peanuts"], free_from = ["everything else"] },
    \{ ingredient = "almonds", supplier = "Acme", contains = ["tree nuts"], free_from = ["everything else"] },
    \{ ingredient = "anchovies", supplier = "Acme", contains = ["fish"], may_contain = ["crustaceans"], free_from = ["everything else"] },
    \{ ingredient = "celery", supplier = "Acme", contains = ["celery"], free_from = ["everything else"] },
    \{ ingredient = "chocolate", supplier = "Acme", may_contain = ["milk"], free_from = ["everything else"] },
    \{ ingredient = "cocoa", supplier = "Acme", free_from = ["everything else"] },
    \{ ingredient = "cream", supplier = "Acme", contains = ["milk"], free_from = ["everything else"] },
    \{ ingredient = "dijon", supplier = "Acme", contains = ["mustard", "sulphites"], free_from = ["everything else"] },
    \{ ingredient = "eggs", supplier = "Acme", contains = ["eggs"], free_from = ["everything else"] },
    \{ ingredient = "flour", supplier = "Acme", contains = ["gluten"], free_from = ["everything else"] },
    \{ ingredient = "hazelnuts", supplier = "Acme", contains = ["tree nuts"], may_contain = ["peanuts"], free_from = ["everything else"] },
    \{ ingredient = "lemons", supplier = "Acme", free_from = ["everything else"] },
    \{ ingredient = "lettuce", supplier = "Acme", free_from = ["everything else"] },
    \{ ingredient = "prawns", supplier = "Acme", contains = ["crustaceans"], may_contain = ["molluscs"], free_from = ["everything else"] },
    \{ ingredient = "rice", supplier = "Acme", free_from = ["everything else"] },
    \{ ingredient = "rice oil", supplier = "Acme", free_from = ["everything else"], substitutes = ["soya oil"] },
    \{ ingredient = "soya oil", supplier = "Sol", contains = ["soy"], free_from = ["everything else"] },
    \{ ingredient = "stock", supplier = "Acme", free_from = ["everything else"] },
    \{ ingredient = "tofu", supplier = "Acme", contains = ["soy"], free_from = ["everything else"] },
    \{ ingredient = "wine", supplier = "Acme", contains = ["alcohol", "sulphites"], free_from = ["everything else"] },

    # These leave some substances unknown.
    \{ ingredient = "bread", supplier = "Mill", contains = ["gluten"], free_from = ["peanuts"] },
    \{ ingredient = "beef", supplier = "Acme", contains = ["meat"], free_from = [
      "celery", "crustaceans", "eggs", "fish", "gluten", "lupin", "milk",
      "molluscs", "mustard", "peanuts", "sesame", "soy", "sulphites", "tree nuts",
    ] },
    \{ ingredient = "syrup", supplier = "Pantry", free_from = [
      "celery", "crustaceans", "eggs", "fish", "lupin", "molluscs", "mustard",
      "peanuts", "soy", "sulphites", "tree nuts",
    ] },
    \{ ingredient = "treacle", supplier = "Acme", free_from = ["mustard", "milk"] },
  ]
  """

// Salt and jam have no record, and pie and trifle have no recipe.
pub const recipes = """
  recipe = [
    \{ name = "Soup", ingredients = ["leeks", "herb oil"] },
    \{ name = "herb oil", ingredients = ["oil"] },
    \{ name = "Gratin", ingredients = ["leeks", "butter"] },
    \{ name = "Braise", ingredients = ["leeks"], substitutes.leeks = ["Gratin"] },
    \{ name = "Toast", ingredients = ["bread", "salt", "spread"] },
    \{ name = "spread" },
    \{ name = "Brownie", ingredients = ["flour", "cocoa", "praline", "eggs"], printed_as = ["Gluten- and dairy-free brownie"] },
    \{ name = "praline", ingredients = ["almonds"] },
    \{ name = "Caesar salad", ingredients = ["lettuce", "dressing"] },
    \{ name = "dressing", ingredients = ["anchovies", "eggs", "dijon"] },
    \{ name = "Cookie", ingredients = ["flour", "chocolate", "syrup"] },
    \{ name = "Flan", ingredients = ["cream", "tofu"] },
    \{ name = "Fudge", ingredients = ["treacle"] },
    \{ name = "Potted prawns", ingredients = ["prawns", "butter"] },
    \{ name = "Risotto", ingredients = ["rice", "rice oil"], substitutes."rice oil" = ["butter"] },
    \{ name = "Roast beef", ingredients = ["beef", "jus"] },
    \{ name = "jus", ingredients = ["wine", "celery"] },
    \{ name = "Scone", ingredients = ["flour", "jam"] },
    \{ name = "Sorbet", ingredients = ["lemons"], printed_as = ["Sorbet (two scoops)"] },
    \{ name = "Tart", ingredients = ["almonds"] },
    \{ name = "Torte", ingredients = ["flour", "chocolate", "nougat", "eggs"] },
    \{ name = "nougat", ingredients = ["hazelnuts"] },
  ]
  """

pub fn sample_kitchen() -> Kitchen {
  var kitchen = records.read_suppliers(suppliers)
  records.add_recipes(edit kitchen, recipes)
  kitchen
}

// The recipe of a dish whose name has no markup.
pub fn recipe_for(kitchen: Kitchen, name: Str) -> Key? {
  identity = printed_names.read([:text(name)]).identify(kitchen.dishes) catch _ {
    panic("only marked words let a name match two recipes")
  }

  identity.recipe
}

pub fn dish_named(name: Str, kitchen: Kitchen) -> Dish {
  Dish { name, recipe: recipe_for(kitchen, name), line: 1 }
}

// A card of one course, from each dish's name and labels.
pub fn card_of(dishes: [(Str, Str)], kitchen: Kitchen) -> Card {
  var listed = List<Dish>()
  for index, (name, printed) in dishes {
    labels = if printed.is_empty() { [] } else { read_labels(printed) }
    listed.push(Dish { ..dish_named(name, kitchen), line: index + 2, labels })
  }

  Card { courses: [Course { name: "Starter", line: 1, dishes: listed }] }
}
