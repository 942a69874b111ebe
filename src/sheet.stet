// What the records say of the 14 allergens in a dish, whatever its card promises.
import ./allergens { AllergenList, is_allergen }
import ./audit
import ./cards { Dish }
import ./diets { Substance }
import ./kitchen { Kitchen, Statement }
import ./names { Key }
import ./tracing

// A dish's row of the allergen sheet. Only `may_contain` and `unknown` can overlap.
pub data Row { contains: List<Substance>, may_contain: List<Substance>, unknown: List<Substance> }

// A record of something that can end up in the dish makes this statement.
spec fn is_stated(
  kitchen: Kitchen,
  dish: Dish,
  statement: Statement,
  substance: Substance,
) -> Bool {
  opaque
  recipe = dish.recipe else return statement == :nothing
  any item: Key {
    tracing.reaches(kitchen, recipe, item) and kitchen.states(item, statement, substance)
  }
}

pub fn row_for(kitchen: Kitchen, dish: Dish) -> Row {
  claim every substance: Substance {
    is_contained = is_stated(kitchen, dish, :contains, substance)
    is_other = is_allergen(substance) and not is_contained
    result.contains.has(substance) == (is_allergen(substance) and is_contained)
      and result.may_contain.has(substance)
        == (is_other and is_stated(kitchen, dish, :may_contain, substance))
      and result.unknown.has(substance)
        == (is_other and is_stated(kitchen, dish, :nothing, substance))
  }

  contains = stated(kitchen, dish, :contains)
  Row {
    contains,
    may_contain: stated(kitchen, dish, :may_contain).filter(each => not contains.has(each)),
    unknown: stated(kitchen, dish, :nothing).filter(each => not contains.has(each)),
  }
}

fn stated(kitchen: Kitchen, dish: Dish, statement: Statement) -> List<Substance> {
  claim every substance: Substance {
    result.has(substance)
      == (is_allergen(substance) and is_stated(kitchen, dish, statement, substance))
  }

  all_14 = Substance.all.filter(is_allergen)
  recipe = dish.recipe else return if statement == :nothing { all_14 } else { [] }
  items = tracing.items_in(kitchen, recipe)
  prove every substance: Substance {
    is_stated(kitchen, dish, statement, substance)
      == any item in items { kitchen.states(item, statement, substance) }
  }

  all_14.filter(each => items.any(item => kitchen.states(item, statement, each)))
}

// The harm, from a guest's side: an allergen that's left off the sheet can't be in the dish.
pub proof fn what_is_left_off_is_ruled_out(kitchen: Kitchen, dish: Dish, allergen: Substance) {
  require is_allergen(allergen)
  claim row_for(kitchen, dish).shows(allergen) or audit.is_ruled_out(kitchen, dish, allergen)

  prove every item: Key {
    kitchen.is_free_from(item, allergen)
      or kitchen.states(item, :contains, allergen)
      or kitchen.states(item, :may_contain, allergen)
      or kitchen.states(item, :nothing, allergen)
  }
}

spec fn Row.shows(self, allergen: Substance) -> Bool {
  @contains.has(allergen) or @may_contain.has(allergen) or @unknown.has(allergen)
}

// The harm, from a chef's side: the audit never contradicts a list that's copied from its sheet.
pub proof fn a_copied_allergen_list_is_never_contradicted(
  kitchen: Kitchen,
  dish: Dish,
  list: AllergenList,
) {
  claim if row_for(kitchen, dish).is_copied_by(list) {
    not audit.is_allergen_list_false(kitchen, dish, list)
  }

  prove if audit.is_allergen_list_false(kitchen, dish, list) {
    any allergen: Substance {
      is_allergen(allergen)
        and not list.contained.has(allergen)
        and (is_stated(kitchen, dish, :contains, allergen)
          or (is_stated(kitchen, dish, :may_contain, allergen) and not list.possible.has(allergen)))
    }
  }
}

spec fn Row.is_copied_by(self, list: AllergenList) -> Bool {
  list.contained == @contains and list.possible == @may_contain
}
