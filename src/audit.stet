// Checks every promise on a card against the kitchen's records.
import ./cards { Card, Course, Dish }
import ./diets { Diet, Label }
import ./kitchen { Kitchen, Verdict }
import ./tracing { Assessment }

pub type Outcome = assessed(Diet, Assessment) | no_recipe | unknown_wording

pub fn Outcome.verdict(self) -> Verdict {
  match self {
    :assessed(_, assessment) => assessment.verdict()
    :no_recipe | :unknown_wording => :unknown
  }
}

// The dish has a recipe, and everything that can end up in it supports the diet.
pub spec fn suits(kitchen: Kitchen, dish: Dish, diet: Diet) -> Bool {
  kitchen.recipe_for(dish.name) is some(recipe) and tracing.is_supported(kitchen, recipe, diet)
}

pub spec fn is_true(kitchen: Kitchen, dish: Dish, label: Label) -> Bool {
  label.diet is some(diet) and suits(kitchen, dish, diet)
}

pub spec fn is_false(kitchen: Kitchen, dish: Dish, label: Label) -> Bool {
  label.diet is some(diet)
    and kitchen.recipe_for(dish.name) is some(recipe)
    and tracing.is_contradicted(kitchen, recipe, diet)
}

pub data LabelCheck { label: Label, outcome: Outcome }

fn check_label(kitchen: Kitchen, dish: Dish, label: Label) -> LabelCheck {
  claim result.label == label
  claim (result.outcome.verdict() == :confirmed) == is_true(kitchen, dish, label)
  claim (result.outcome.verdict() == :contradicted) == is_false(kitchen, dish, label)

  diet = label.diet else return LabelCheck { label, outcome: :unknown_wording }
  recipe = kitchen.recipe_for(dish.name) else return LabelCheck { label, outcome: :no_recipe }
  LabelCheck { label, outcome: :assessed(diet, tracing.assess(kitchen, recipe, diet)) }
}

pub data DishAudit { dish: Dish, checks: List<LabelCheck> }

fn DishAudit.is_clear(self) -> Bool { @checks.all(check => check.outcome.verdict() == :confirmed) }

fn audit_dish(kitchen: Kitchen, dish: Dish) -> DishAudit {
  claim result.is_clear() == every label in dish.labels { is_true(kitchen, dish, label) }

  DishAudit { dish, checks: dish.labels.map(label => check_label(kitchen, dish, label)) }
}

pub data CourseAudit { name: Text, line: Int, dishes: List<DishAudit> }

fn CourseAudit.is_clear(self) -> Bool { @dishes.all(dish => dish.is_clear()) }

pub spec fn is_in_order(kitchen: Kitchen, course: Course) -> Bool {
  every dish in course.dishes {
    every label in dish.labels { is_true(kitchen, dish, label) }
  }
}

fn audit_course(kitchen: Kitchen, course: Course) -> CourseAudit {
  claim result.is_clear() == is_in_order(kitchen, course)

  dishes = course.dishes.map(dish => audit_dish(kitchen, dish))
  CourseAudit { name: course.name, line: course.line, dishes }
}

pub data CardAudit { courses: List<CourseAudit> }

pub fn CardAudit.is_clear(self) -> Bool { @courses.all(course => course.is_clear()) }

pub fn audit_card(kitchen: Kitchen, card: Card) -> CardAudit {
  claim result.is_clear() == every course in card.courses { is_in_order(kitchen, course) }

  CardAudit { courses: card.courses.map(course => audit_course(kitchen, course)) }
}
