// Reads a menu card's courses, dishes and labels. Markup that leaves it unclear what belongs to
// which dish is refused, since a dish or a label that was skipped would go unchecked.
import glue
import ./allergens { AllergenList }
import ./diets { Label, Scope }
import ./kitchen { Kitchen }
import ./names
import ./outline { Mark }
import ./prose { Prose }

// Each of these has the labels that are printed directly in it. A diet that's spelled out in
// ordinary text counts as a label too, since a guest would take it for one.
pub data Dish {
  name: Text,
  line: Int,
  labels: List<Label> = [],
  allergen_list: AllergenList? = none,
}

pub data Course { name: Text, line: Int, labels: List<Label> = [], dishes: List<Dish> }
  where dishes.size > 0

pub data Card { labels: List<Label> = [], courses: List<Course> } where courses.size > 0

// All that a guest is told about the dish.
pub spec fn Card.labels_over(self, course: Course, dish: Dish) -> [Label] {
  dish.labels + course.labels + @labels
}

// Each of the labels is among the others: one has its diet, or if it has none, its very words.
pub spec fn are_among(labels: [Label], others: [Label]) -> Bool {
  every label in labels {
    any other in others {
      other.diet == label.diet and (label.diet is not none or other.printed == label.printed)
    }
  }
}

// The labels to check the dish against. A promise that's made twice is only kept once.
pub fn Card.promises_for(self, course: Course, dish: Dish) -> List<Label> {
  claim are_among(@labels_over(course, dish), result)
  claim are_among(result, @labels_over(course, dish))

  var promises = List<Label>()
  add_promises(edit promises, dish.labels, :dish)
  add_promises(edit promises, course.labels, :course)
  add_promises(edit promises, @labels, :card)
  promises
}

fn add_promises(edit promises: List<Label>, labels: [Label], scope: Scope) {
  claim (old promises).is_prefix_of(promises) and are_among(labels, promises)
  claim are_among(promises, old promises + labels)

  for label in labels {
    is_repeat = label.diet is not none and promises.any(kept => kept.diet == label.diet)
    if not is_repeat { promises.push_unique(Label { ..label, scope }) }
  }
}

// The allergen list that a guest goes by. Where any dish has one, a dish without one says "None".
pub spec fn Card.list_over(self, dish: Dish) -> AllergenList? {
  has_lists = any course in @courses {
    any other in course.dishes { other.allergen_list is not none }
  }

  if has_lists and dish.allergen_list is none { AllergenList {} } else { dish.allergen_list }
}

// The list to check each dish against that has none of its own.
pub fn Card.implied_list(self) -> AllergenList? {
  claim every dish: Dish { @list_over(dish) == (dish.allergen_list else result) }

  has_lists = @courses.any(course => course.dishes.any(dish => dish.allergen_list is not none))
  if has_lists { AllergenList {} } else { none }
}

pub data InvalidCard { message: Text }

fn invalid(line: Int, problem: Str) -> InvalidCard {
  InvalidCard { message: "line {line}: {problem}" }
}

// A marked element that's still open, and what has been found in it so far.
type Part {
  mark: Mark?,  // This is none for the card itself.
  line: Int,
  list_line: Int? = none,  // The line of the allergen list that this is, or is anywhere inside.
  prose: Prose = Prose(),
  asides: List<(Size, Text)> = [],  // The words of its labels and no-promises, and their places.
  has_unread_picture: Bool = false,
  name: Text? = none,
  labels: List<Label> = [],
  allergen_list: AllergenList? = none,
  dishes: List<Dish> = [],
  courses: List<Course> = [],
}

table can_hold(outer: Mark?, inner: Mark) -> Bool {
  some(:label)  | _                            => false
  _             | :label or :no_promise        => true
  none          | :course                      => true
  some(:course) | :course_name or :dish        => true
  some(:dish)   | :dish_name or :allergen_list => true
  _             | _                            => false
}

// The kitchen is only needed to tell whether marked words are part of a dish's name.
pub fn read(source: Str, kitchen: Kitchen) -> Card {
  events = outline.read(source) catch e {
    fail match e {
      outline.UnclosedComment(comment) => invalid(comment.line, "this comment is never closed")
      glue.LibraryError(error) => InvalidCard { message: "not valid HTML: {error.message}" }
    }
  }

  var current = Part { mark: none, line: 1 }, around = List<Part>()
  for event in events {
    match event {
      :text(text) => current.prose.add(text)
      :cut(cut) => current.prose.cut(cut)
      :unread_picture => current.has_unread_picture = true
      :open(mark, line) => {
        if current.list_line is some(list_line) and mark != :no_promise {
          fail invalid(list_line, "this allergen-list can't hold the {mark.class} on line {line}")
        }

        if not can_hold(current.mark, mark) { fail misplaced(mark, line, current) }
        current.prose.cut(:edge)
        list_line = if mark == :allergen_list { line } else { current.list_line }
        around.push(replace(edit current, Part { mark, line, list_line }))
      }
      :close(mark) => {
        inner = replace(edit current, around.pop() else panic("an outline closes what it opened"))
        current.add(mark, inner, kitchen)
      }
    }
  }

  if current.courses.is_empty() {
    fail InvalidCard { message: "nothing has the class \"course\"" }
  }

  Card { labels: current.promises(), courses: current.courses }
}

fn misplaced(mark: Mark, line: Int, outer: Part) -> InvalidCard {
  outer_mark = outer.mark else return invalid(line, "this {mark.class} isn't in any course")
  invalid(
    line,
    "this {mark.class} can't be directly in the {outer_mark.class} on line {outer.line}",
  )
}

// Takes in a part that has just closed.
fn Part.add(edit self, mark: Mark, take inner: Part, kitchen: Kitchen) {
  if mark is :label | :no_promise { @asides.push((@prose.text.size, inner.prose.text)) }
  match mark {
    :label => @labels.append(inner.read_as_label())
    :no_promise => {}  // This is for the card's key, or text such as "vegan on request".
    :course_name | :dish_name => {
      if @name is not none { fail invalid(inner.line, "this is a second {mark.class}") }
      @name = if mark == :dish_name {
        inner.dish_name(kitchen)
      } else {
        names.tidy(inner.prose.text)
      }

      @labels.append(inner.promises())
    }
    :allergen_list => {
      if @allergen_list is not none { fail invalid(inner.line, "this is a second {mark.class}") }
      @allergen_list = allergens.read(inner.prose.text, inner.has_unread_picture)
      @labels.append(inner.promises())
    }
    :dish => {
      name = inner.required_name(:dish_name)
      @dishes.push(Dish {
        name,
        line: inner.line,
        labels: inner.promises(),
        allergen_list: inner.allergen_list,
      })
    }
    :course => {
      name = inner.required_name(:course_name)
      if inner.dishes.is_empty() { fail invalid(inner.line, "this course has no dish") }
      @courses.push(Course {
        name,
        line: inner.line,
        labels: inner.promises(),
        dishes: inner.dishes,
      })
    }
  }
}

fn Part.read_as_label(self) -> List<Label> {
  claim diets.read_labels(@prose.text).is_prefix_of(result)
  claim if @has_unread_picture {
    any label in result { label.diet is none }
  }

  claim every promise in @prose.promises() { diets.covers(result, promise) }

  var labels = diets.read_labels(@prose.text)
  if @has_unread_picture { labels.push_unique(Label { printed: "", diet: none }) }
  diets.with_further(labels, @prose.promises())
}

fn Part.promises(self) -> List<Label> { @labels + @prose.promises() }

// A guest may or may not take marked words for part of a name, as in "<label>Vegan</label> curry".
// So this is whichever name has a recipe, and it's never a guess between two. A note only comes off
// if none of the names has a recipe with it on.
fn Part.dish_name(self, kitchen: Kitchen) -> Text {
  // If a name matches with all of its notes on, the dish gets that recipe. The card is then only
  // refused if another of its names matches another recipe in the same way.
  claim every name in @possible_names() {
    if kitchen.dishes.match_for(name) is some(exact) and exact.notes_off == 0 {
      if succeeds {
        kitchen.recipe_for(result) == exact.recipe
      } else {
        any other in @possible_names() {
          kitchen.dishes.match_for(other) is some(rival)
            and rival.notes_off == 0
            and rival.recipe != exact.recipe
        }
      }
    }
  }

  possible = @possible_names()
  fitting = possible.filter_map(name => (name, try kitchen.dishes.match_for(name)))
  (name, best) = fitting.min_by(((_, each)) => each.notes_off) else return possible[0]
  for (_, other) in fitting {
    if other.notes_off == best.notes_off and other.recipe != best.recipe {
      either = "{kitchen.spelling(best.recipe)} or {kitchen.spelling(other.recipe)}"
      fail invalid(@line, "this dish could be {either}, since part of its name is marked")
    }
  }

  name
}

// Each aside doubles the work, so any after these are always left out of the name.
const max_asides_in_name = 10

// The text with every choice of its asides. The first has none of them.
fn Part.possible_names(self) -> List<Text> {
  var beginnings: List<Text> = [""], start = 0
  for (at, aside) in @asides.first_items(max_asides_in_name) {
    without = beginnings.map(beginning => beginning + @prose.text[start..at])
    beginnings = without + without.map(beginning => beginning + aside)
    start = at
  }

  beginnings.map(beginning => names.tidy(beginning + @prose.text[start..]))
}

fn Part.required_name(self, mark: Mark) -> Text {
  if @name is some(name) and not name.is_empty() { return name }
  fail invalid(@line, "this needs a {mark.class}, with some text in it")
}
