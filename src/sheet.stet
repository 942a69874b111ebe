// What the records say of the 14 allergens in a dish, whatever its card promises.
import ./allergens { is_allergen }
import ./cards { Dish }
import ./diets { Substance }
import ./kitchen { Kitchen, Statement }
import ./names { Key }
import ./tracing

// A dish's row of the allergen sheet. Only `may_contain` and `unknown` can overlap.
pub data Row { contains: List<Substance>, may_contain: List<Substance>, unknown: List<Substance> }

pub fn row_for(kitchen: Kitchen, dish: Dish) -> Row {
  all_14 = Substance.all.filter(is_allergen)
  recipe = kitchen.recipe_for(dish.name)
    else return Row { contains: [], may_contain: [], unknown: all_14 }

  items = tracing.items_in(kitchen, recipe)
  contains = stated(kitchen, items, :contains, all_14)
  rest = all_14.filter(each => not contains.has(each))
  Row {
    contains,
    may_contain: stated(kitchen, items, :may_contain, rest),
    unknown: stated(kitchen, items, :nothing, rest),
  }
}

// Those of the substances about which a record of one of the items makes this statement.
fn stated(
  kitchen: Kitchen,
  items: [Key],
  statement: Statement,
  substances: [Substance],
) -> List<Substance> {
  substances.filter(each => items.any(item => kitchen.states(item, statement, each)))
}
