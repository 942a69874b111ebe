// Checks every promise on a card, and every requested diet, against the kitchen's records.
import ./allergens { AllergenList, is_allergen }
import ./cards { Card, Course, Dish }
import ./diets { Diet, Substance }
import ./kitchen { Kitchen, Verdict }
import ./labels { Label, covers }
import ./names { Key }
import ./requests { Request }
import ./standards { Standard }
import ./tracing { Assessment }

pub type Outcome = assessed(Standard, Assessment) | no_recipe | unknown_wording

pub fn Outcome.verdict(self) -> Verdict {
  match self {
    :assessed(_, assessment) => assessment.verdict()
    :no_recipe | :unknown_wording => :unknown
  }
}

// The dish has a recipe, and everything that can end up in it supports the diet.
pub spec fn suits(kitchen: Kitchen, dish: Dish, diet: Diet) -> Bool {
  dish.recipe is some(recipe) and tracing.is_supported(kitchen, recipe, :diet(diet))
}

pub spec fn is_true(kitchen: Kitchen, dish: Dish, label: Label) -> Bool {
  label.diet is some(diet) and suits(kitchen, dish, diet)
}

pub spec fn is_false(kitchen: Kitchen, dish: Dish, label: Label) -> Bool {
  label.diet is some(diet)
    and dish.recipe is some(recipe)
    and tracing.is_contradicted(kitchen, recipe, :diet(diet))
}

pub spec fn is_allergen_list_true(kitchen: Kitchen, dish: Dish, list: AllergenList) -> Bool {
  list.is_understood
    and dish.recipe is some(recipe)
    and tracing.is_supported(kitchen, recipe, :allergen_list(list))
}

pub spec fn is_allergen_list_false(kitchen: Kitchen, dish: Dish, list: AllergenList) -> Bool {
  dish.recipe is some(recipe) and tracing.is_contradicted(kitchen, recipe, :allergen_list(list))
}

// Something that a card declares about a dish, and that gets a verdict of its own.
pub type Declaration = label(Label) | allergen_list(AllergenList)

pub data Check { declaration: Declaration, outcome: Outcome }

// The declaration has the verdict that it deserves, and what's behind that is traced from this
// dish. Unlike a label, an allergen list can be contradicted without being understood.
pub spec fn Check.is_right(self, kitchen: Kitchen, dish: Dish) -> Bool {
  match @declaration {
    :label(label) => {
      (@outcome.verdict() == :confirmed) == is_true(kitchen, dish, label)
        and (@outcome.verdict() == :contradicted) == is_false(kitchen, dish, label)
        and if label.diet is some(diet) { @outcome.is_traced(kitchen, dish, :diet(diet)) }
    }
    :allergen_list(list) => {
      is_assessed = list.is_understood or is_allergen_list_false(kitchen, dish, list)
      (@outcome.verdict() == :confirmed) == is_allergen_list_true(kitchen, dish, list)
        and (@outcome.verdict() == :contradicted) == is_allergen_list_false(kitchen, dish, list)
        and if is_assessed { @outcome.is_traced(kitchen, dish, :allergen_list(list)) }
    }
  }
}

spec fn Outcome.is_traced(self, kitchen: Kitchen, dish: Dish, standard: Standard) -> Bool {
  if dish.recipe is some(recipe) {
    self is :assessed(assessed, assessment)
      and assessed == standard
      and tracing.is_traced(kitchen, recipe, standard, assessment)
  }
}

fn check_label(kitchen: Kitchen, dish: Dish, label: Label) -> Check {
  claim result.declaration == :label(label) and result.is_right(kitchen, dish)

  diet = label.diet else return Check { declaration: :label(label), outcome: :unknown_wording }
  Check { declaration: :label(label), outcome: hold_to(kitchen, dish, :diet(diet)) }
}

fn check_allergen_list(kitchen: Kitchen, dish: Dish, list: AllergenList) -> Check {
  claim result.declaration == :allergen_list(list) and result.is_right(kitchen, dish)

  outcome = hold_to(kitchen, dish, :allergen_list(list))
  stands = list.is_understood or outcome.verdict() == :contradicted
  Check {
    declaration: :allergen_list(list),
    outcome: if stands { outcome } else { :unknown_wording },
  }
}

fn hold_to(kitchen: Kitchen, dish: Dish, standard: Standard) -> Outcome {
  recipe = dish.recipe else return :no_recipe
  :assessed(standard, tracing.assess(kitchen, recipe, standard))
}

// A dish's allergen list is checked after its labels.
pub data DishAudit { dish: Dish, checks: List<Check> }

pub fn DishAudit.is_clear(self) -> Bool {
  @dish.recipe is not none and @checks.all(check => check.outcome.verdict() == :confirmed)
}

pub spec fn is_as_printed(
  kitchen: Kitchen,
  dish: Dish,
  labels: [Label],
  list: AllergenList?,
) -> Bool {
  dish.recipe is not none
    and every label in labels { is_true(kitchen, dish, label) }
    and if list is some(listed) { is_allergen_list_true(kitchen, dish, listed) }
}

// The list and each of the labels has its verdict, and there's no verdict on any other promise.
pub spec fn DishAudit.is_right(
  self,
  kitchen: Kitchen,
  dish: Dish,
  labels: [Label],
  list: AllergenList?,
) -> Bool {
  label_count = if list is none { @checks.size } else { @checks.size - 1 }
  checked =
    @checks.filter_map(check => if check.declaration is :label(label) { label } else { none })
  @dish == dish
    and cards.are_among(labels, checked)
    and cards.are_among(checked, labels)
    and (every at in 0..label_count { @checks[at].declaration is :label(_) })
    and (if list is some(listed) { @checks.last()?.declaration == :allergen_list(listed) })
    and every check in @checks { check.is_right(kitchen, dish) }
}

fn audit_dish(kitchen: Kitchen, dish: Dish, labels: [Label], list: AllergenList?) -> DishAudit {
  claim result.is_right(kitchen, dish, labels, list)
  claim result.is_clear() == is_as_printed(kitchen, dish, labels, list)

  var checks = labels.map(label => check_label(kitchen, dish, label))
  if list is some(listed) { checks.push(check_allergen_list(kitchen, dish, listed)) }
  DishAudit { dish, checks }
}

pub spec fn meets(kitchen: Kitchen, dish: Dish, request: Request) -> Bool {
  every diet in request.diets { suits(kitchen, dish, diet) }
}

// Audits the dish as if its labels promised just what's requested.
fn audit_candidate(kitchen: Kitchen, dish: Dish, request: Request) -> DishAudit {
  claim result.dish == dish and result.is_clear() == meets(kitchen, dish, request)

  labels = request.diets.map(diet => Label { printed: diet.title, diet })
  audit_dish(kitchen, dish, labels, list: none)
}

// How each dish of a course fares against one request.
pub data Coverage { request: Request, candidates: List<DishAudit> }

pub fn Coverage.has_option(self) -> Bool { @candidates.any(candidate => candidate.is_clear()) }

pub spec fn Coverage.is_right(self, kitchen: Kitchen, course: Course, request: Request) -> Bool {
  @request == request
    and @has_option() == (any dish in course.dishes { meets(kitchen, dish, request) })
    and @candidates.size == course.dishes.size
    and every at, dish in course.dishes {
      @candidates[at].dish == dish and @candidates[at].is_clear() == meets(kitchen, dish, request)
    }
}

fn cover(kitchen: Kitchen, course: Course, request: Request) -> Coverage {
  claim result.is_right(kitchen, course, request)

  candidates = course.dishes.map(dish => audit_candidate(kitchen, dish, request))
  Coverage { request, candidates }
}

pub data CourseAudit { name: Text, line: Int, dishes: List<DishAudit>, coverage: List<Coverage> }

fn CourseAudit.is_clear(self) -> Bool {
  @dishes.all(dish => dish.is_clear()) and @coverage.all(each => each.has_option())
}

pub spec fn is_in_order(kitchen: Kitchen, card: Card, course: Course, requests: [Request]) -> Bool {
  (every dish in course.dishes {
    is_as_printed(kitchen, dish, card.labels_over(course, dish), card.allergen_list_over(dish))
  })
    and every request in requests {
      any dish in course.dishes { meets(kitchen, dish, request) }
    }
}

pub spec fn CourseAudit.is_right(
  self,
  kitchen: Kitchen,
  card: Card,
  course: Course,
  requests: [Request],
) -> Bool {
  @name == course.name
    and @line == course.line
    and @dishes.size == course.dishes.size
    and (every at, dish in course.dishes {
      @dishes[at].is_right(
        kitchen,
        dish,
        card.labels_over(course, dish),
        card.allergen_list_over(dish),
      )
    })
    and @coverage.size == requests.size
    and every at, request in requests { @coverage[at].is_right(kitchen, course, request) }
}

fn audit_course(
  kitchen: Kitchen,
  card: Card,
  course: Course,
  requests: [Request],
  implied_allergen_list: AllergenList?,
) -> CourseAudit {
  proved require implied_allergen_list == card.implied_allergen_list()
  claim result.is_right(kitchen, card, course, requests)
  claim result.is_clear() == is_in_order(kitchen, card, course, requests)

  CourseAudit {
    name: course.name,
    line: course.line,
    dishes: course.dishes.map(dish => {
      audit_dish(
        kitchen,
        dish,
        card.promises_for(course, dish),
        dish.allergen_list else implied_allergen_list,
      )
    }),
    coverage: requests.map(request => cover(kitchen, course, request)),
  }
}

pub data CardAudit { courses: List<CourseAudit> }

pub fn CardAudit.is_clear(self) -> Bool { @courses.all(course => course.is_clear()) }

pub spec fn deserves_all_clear(kitchen: Kitchen, card: Card, requests: [Request]) -> Bool {
  every course in card.courses { is_in_order(kitchen, card, course, requests) }
}

pub fn audit_card(kitchen: Kitchen, card: Card, requests: [Request] = []) -> CardAudit {
  claim result.is_clear() == deserves_all_clear(kitchen, card, requests)
  claim result.courses.size == card.courses.size and every at, course in card.courses {
    result.courses[at].is_right(kitchen, card, course, requests)
  }

  implied_allergen_list = card.implied_allergen_list()
  courses =
    card.courses.map(course => audit_course(kitchen, card, course, requests, implied_allergen_list))
  CardAudit { courses }
}

// The harm, from a guest's side: wording that wasn't understood never gets the all-clear, whether
// it's printed on a dish, on a course or on the card.
pub proof fn unknown_wording_is_never_cleared(
  kitchen: Kitchen,
  card: Card,
  requests: [Request],
  label: Label,
) {
  require label.diet is none
  require card.labels.has(label) or any course in card.courses {
    course.labels.has(label) or any dish in course.dishes { dish.labels.has(label) }
  }

  claim not audit_card(kitchen, card, requests).is_clear()

  prove not deserves_all_clear(kitchen, card, requests)
}

// The harm, from a chef's side: a label covers each promise of its unmarked words, and so a dish
// that contradicts one of those contradicts the label too.
pub proof fn marking_hides_no_contradiction(
  kitchen: Kitchen,
  dish: Dish,
  labels: [Label],
  promise: Label,
) {
  require covers(labels, promise) and is_false(kitchen, dish, promise)
  claim any label in labels { is_false(kitchen, dish, label) }
}

// The dish has a recipe, and everything that can end up in it is free from the substance.
pub spec fn is_ruled_out(kitchen: Kitchen, dish: Dish, substance: Substance) -> Bool {
  dish.recipe is some(recipe) and every item: Key {
    if tracing.reaches(kitchen, recipe, item) { kitchen.is_free_from(item, substance) }
  }
}

// The harm, from a guest's side: what a confirmed list leaves out can't be in the dish.
pub proof fn what_is_left_out_is_ruled_out(
  kitchen: Kitchen,
  dish: Dish,
  list: AllergenList,
  allergen: Substance,
) {
  require is_allergen(allergen), not list.contained.has(allergen), not list.possible.has(allergen)
  claim if check_allergen_list(kitchen, dish, list).outcome.verdict() == :confirmed {
    is_ruled_out(kitchen, dish, allergen)
  }
}

// Nor can any allergen be in a dish that has no list, on an all-clear card where another has one.
pub proof fn no_allergen_list_means_no_allergens(
  kitchen: Kitchen,
  card: Card,
  requests: [Request],
  dish: Dish,
  other: Dish,
  allergen: Substance,
) {
  require any course in card.courses { course.dishes.has(dish) }
  require any course in card.courses { course.dishes.has(other) }
  require dish.allergen_list is none, other.allergen_list is not none
  require is_allergen(allergen), deserves_all_clear(kitchen, card, requests)
  claim is_ruled_out(kitchen, dish, allergen)

  prove is_allergen_list_true(kitchen, dish, AllergenList {})
}
