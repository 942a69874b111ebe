// What a menu card promises about each of its dishes. markup.stet reads one from HTML.
import ./allergens { AllergenList }
import ./labels { Label, Scope }
import ./names { Key }

// Each of these has the labels that are printed directly in it. A diet that's spelled out in
// ordinary text counts as a label too, since a guest would take it for one.
pub data Dish {
  name: Text,
  recipe: Key?,
  line: Int,
  labels: List<Label> = [],
  allergen_list: AllergenList? = none,
}

pub data Course { name: Text, line: Int, labels: List<Label> = [], dishes: List<Dish> }
  where dishes.size > 0

pub data Card { labels: List<Label> = [], courses: List<Course> } where courses.size > 0

// All that a guest is told about the dish.
pub spec fn Card.labels_over(self, course: Course, dish: Dish) -> [Label] {
  dish.labels + course.labels + @labels
}

// Each of the labels is among the others: one has its diet, or if it has none, its very words.
pub spec fn are_among(labels: [Label], others: [Label]) -> Bool {
  every label in labels {
    any other in others {
      other.diet == label.diet and (label.diet is not none or other.printed == label.printed)
    }
  }
}

// The labels to check the dish against. A promise that's made twice is only kept once.
pub fn Card.promises_for(self, course: Course, dish: Dish) -> List<Label> {
  claim are_among(@labels_over(course, dish), result)
  claim are_among(result, @labels_over(course, dish))

  var promises = List<Label>()
  add_promises(edit promises, dish.labels, :dish)
  add_promises(edit promises, course.labels, :course)
  add_promises(edit promises, @labels, :card)
  promises
}

fn add_promises(edit promises: List<Label>, labels: [Label], scope: Scope) {
  claim (old promises).is_prefix_of(promises) and are_among(labels, promises)
  claim are_among(promises, old promises + labels)

  for label in labels {
    is_repeat = label.diet is not none and promises.any(kept => kept.diet == label.diet)
    if not is_repeat { promises.push_unique(Label { ..label, scope }) }
  }
}

// The allergen list that a guest goes by. Where any dish has one, a dish without one says "None".
pub spec fn Card.allergen_list_over(self, dish: Dish) -> AllergenList? {
  has_allergen_lists = any course in @courses {
    any other in course.dishes { other.allergen_list is not none }
  }

  if has_allergen_lists and dish.allergen_list is none {
    AllergenList {}
  } else {
    dish.allergen_list
  }
}

// The list to check each dish against that has none of its own.
pub fn Card.implied_allergen_list(self) -> AllergenList? {
  claim every dish: Dish {
    @allergen_list_over(dish) == (dish.allergen_list else result)
  }

  has_allergen_lists =
    @courses.any(course => course.dishes.any(dish => dish.allergen_list is not none))
  if has_allergen_lists { AllergenList {} } else { none }
}
