// Reads a menu card's courses, dishes and labels. Markup that leaves it unclear what belongs to
// which dish is refused, since a dish or a label that was skipped would go unchecked.
import ./diets { Label, Scope }
import ./names
import ./outline { Mark }

// A dish's labels include those of its course and of the whole card. A diet that's spelled out in
// ordinary text counts as a label too, since a guest would take it for one.
pub data Dish { name: Text, line: Int, labels: List<Label> = [] }
pub data Course { name: Text, line: Int, dishes: List<Dish> = [] }
pub data Card { courses: List<Course> }

pub data InvalidCard { message: Text }

fn invalid(line: Int, problem: Str) -> InvalidCard {
  InvalidCard { message: "line {line}: {problem}" }
}

// A marked element that's still open, and what has been found in it so far.
type Part {
  mark: Mark?,  // This is none for the card itself.
  line: Int,
  text: Text = "",
  name: Text? = none,
  labels: List<Label> = [],
  dishes: List<Dish> = [],
  courses: List<Course> = [],
}

table can_hold(outer: Mark?, inner: Mark) -> Bool {
  some(:label)  | _                     => false
  _             | :label or :no_promise => true
  none          | :course               => true
  some(:course) | :course_name or :dish => true
  some(:dish)   | :dish_name            => true
  _             | _                     => false
}

pub fn read(source: Str) -> Card {
  events = outline.read(source) catch e {
    fail InvalidCard { message: "not valid HTML: {e.message}" }
  }

  var current = Part { mark: none, line: 1 }, around = List<Part>()
  for event in events {
    match event {
      :text(text) => current.text.add(text)
      :open(mark, line) => {
        if not can_hold(current.mark, mark) { fail misplaced(mark, line, current) }
        around.push(replace(edit current, Part { mark, line }))
      }
      :close(mark) => {
        inner = replace(edit current, around.pop() else panic("an outline closes what it opened"))
        current.add(mark, inner)
      }
    }
  }

  if current.courses.is_empty() {
    fail InvalidCard { message: "nothing has the class \"course\"" }
  }

  promises = current.promises()
  for edit course in current.courses {
    for edit dish in course.dishes { dish.add_labels(promises, :card) }
  }

  Card { courses: current.courses }
}

fn misplaced(mark: Mark, line: Int, outer: Part) -> InvalidCard {
  outer_mark = outer.mark else return invalid(line, "this {mark.class} isn't in any course")
  invalid(
    line,
    "this {mark.class} can't be directly in the {outer_mark.class} on line {outer.line}",
  )
}

// Takes in a part that has just closed.
fn Part.add(edit self, mark: Mark, take inner: Part) {
  match mark {
    :label => @labels.append(diets.read_labels(inner.text))
    :no_promise => {}  // This is for the card's key, or text such as "vegan on request".
    :course_name | :dish_name => {
      if @name is not none { fail invalid(inner.line, "this is a second {mark.class}") }
      @name = names.tidy(inner.text)
      @labels.append(inner.promises())
    }
    :dish => {
      var dish = Dish { name: inner.required_name(:dish_name), line: inner.line }
      dish.add_labels(inner.promises(), :dish)
      @dishes.push(dish)
    }
    :course => {
      name = inner.required_name(:course_name)
      if inner.dishes.is_empty() { fail invalid(inner.line, "this course has no dish") }
      promises = inner.promises()
      for edit dish in inner.dishes { dish.add_labels(promises, :course) }
      @courses.push(Course { name, line: inner.line, dishes: inner.dishes })
    }
  }
}

fn Part.promises(self) -> List<Label> { @labels + diets.find_promises(@text) }

fn Part.required_name(self, mark: Mark) -> Text {
  if @name is some(name) and not name.is_empty() { return name }
  fail invalid(@line, "this needs a {mark.class}, with some text in it")
}

// A promise that's made twice is only kept once.
fn Dish.add_labels(edit self, labels: [Label], scope: Scope) {
  for label in labels {
    is_repeat = label.diet is not none and @labels.any(kept => kept.diet == label.diet)
    if not is_repeat { @labels.push_unique(Label { ..label, scope }) }
  }
}
