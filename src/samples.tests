// A small kitchen and cards for it, which several modules' tests share.
import ./cards { Card, Course, Dish }
import ./diets
import ./kitchen { Kitchen }
import ./names { Key }
import ./printed_names
import ./records

pub const suppliers = """
  product = [
    \{ ingredient = "leeks", supplier = "Hill Farm", free_from = ["everything else"] },
    \{ ingredient = "butter", supplier = "Dale", contains = ["milk"], free_from = ["everything else"] },
    \{ ingredient = "bread", supplier = "Mill", contains = ["gluten"], free_from = ["peanuts"] },
    \{ ingredient = "oil", supplier = "Sol", free_from = ["everything else"], substitutes = ["blend"] },
    \{ ingredient = "blend", supplier = "Sol", may_contain = ["peanuts"], free_from = ["everything else"] },
  ]
  """

pub const recipes = """
  recipe = [
    \{ name = "Soup", ingredients = ["leeks", "herb oil"] },
    \{ name = "herb oil", ingredients = ["oil"] },
    \{ name = "Gratin", ingredients = ["leeks", "butter"] },
    \{ name = "Braise", ingredients = ["leeks"], substitutes.leeks = ["Gratin"] },
    \{ name = "Toast", ingredients = ["bread", "salt", "spread"] },
    \{ name = "spread" },
  ]
  """

pub fn sample_kitchen() -> Kitchen {
  var kitchen = records.read_suppliers(suppliers)
  records.add_recipes(edit kitchen, recipes)
  kitchen
}

// The recipe of a dish whose name has no markup.
pub fn recipe_for(kitchen: Kitchen, name: Str) -> Key? {
  identity = printed_names.read([:text(name)]).identify(kitchen.dishes) catch _ {
    panic("only marked words let a name match two recipes")
  }

  identity.recipe
}

pub fn dish_named(name: Str, kitchen: Kitchen) -> Dish {
  Dish { name, recipe: recipe_for(kitchen, name), line: 1 }
}

// A card of one course, from each dish's name and labels.
pub fn card_of(dishes: [(Str, Str)], kitchen: Kitchen) -> Card {
  var listed = List<Dish>()
  for index, (name, printed) in dishes {
    labels = if printed.is_empty() { [] } else { diets.read_labels(printed) }
    listed.push(Dish { ..dish_named(name, kitchen), line: index + 2, labels })
  }

  Card { courses: [Course { name: "Starter", line: 1, dishes: listed }] }
}
