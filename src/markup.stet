// Reads a menu card's courses, dishes and labels. Markup that leaves it unclear what belongs to
// which dish is refused, since a dish or a label that was skipped would go unchecked.
import glue
import ./allergens { AllergenList }
import ./cards { Card, Course, Dish }
import ./diets { Label }
import ./kitchen { Kitchen }
import ./names { Key }
import ./outline { Event, Mark }
import ./printed_names { Identity }
import ./prose { Cut, Prose }

pub data InvalidCard { message: Text }

fn invalid(line: Int, problem: Str) -> InvalidCard {
  InvalidCard { message: "line {line}: {problem}" }
}

// A marked element that's still open, and what has been found in it so far.
type Part {
  mark: Mark?,  // This is none for the card itself.
  line: Int,
  start: Size,             // Where the events inside it begin.
  list_line: Int? = none,  // The line of the allergen list that this is, or is anywhere inside.
  prose: Prose = Prose(),
  has_unread_picture: Bool = false,
  name: Text? = none,
  recipe: Key? = none,
  labels: List<Label> = [],
  allergen_list: AllergenList? = none,
  dishes: List<Dish> = [],
  courses: List<Course> = [],
}

table can_hold(outer: Mark?, inner: Mark) -> Bool {
  some(:label)  | _                            => false
  _             | :label or :no_promise        => true
  none          | :course                      => true
  some(:course) | :course_name or :dish        => true
  some(:dish)   | :dish_name or :allergen_list => true
  _             | _                            => false
}

// The kitchen is only needed to match each dish to its recipe.
pub fn read(source: Str, kitchen: Kitchen) -> Card {
  events = outline.read(source) catch e {
    fail match e {
      outline.UnclosedComment(comment) => invalid(comment.line, "this comment is never closed")
      glue.LibraryError(error) => InvalidCard { message: "not valid HTML: {error.message}" }
    }
  }

  var current = Part { mark: none, line: 1, start: 0 }, around = List<Part>()
  for at, event in events {
    match event {
      :text(text) => current.prose.add(text)
      :cut(cut) => current.prose.cut(cut)
      :open_sup => current.prose.open_sup()
      :close_sup => current.prose.close_sup()
      :unread_picture => current.has_unread_picture = true
      :open(mark, line) => {
        if current.list_line is some(list_line) and mark != :no_promise {
          fail invalid(list_line, "this allergen-list can't hold the {mark.class} on line {line}")
        }

        if not can_hold(current.mark, mark) { fail misplaced(mark, line, current) }
        current.prose.cut(:edge)
        list_line = if mark == :allergen_list { line } else { current.list_line }
        around.push(replace(edit current, Part { mark, line, start: at + 1, list_line }))
      }
      :close(mark) => {
        inner = replace(edit current, around.pop() else panic("an outline closes what it opened"))
        inside = events[inner.start..at]
        current.add(mark, inner, inside, kitchen)
      }
    }
  }

  if current.courses.is_empty() {
    fail InvalidCard { message: "nothing has the class \"course\"" }
  }

  Card { labels: current.promises(), courses: current.courses }
}

fn misplaced(mark: Mark, line: Int, outer: Part) -> InvalidCard {
  outer_mark = outer.mark else return invalid(line, "this {mark.class} isn't in any course")
  invalid(
    line,
    "this {mark.class} can't be directly in the {outer_mark.class} on line {outer.line}",
  )
}

// Takes in a part that has just closed.
fn Part.add(edit self, mark: Mark, take inner: Part, inside: [Event], kitchen: Kitchen) {
  match mark {
    :label => @labels.append(inner.read_as_label())
    :no_promise => {}  // This is for the card's key, or text such as "vegan on request".
    :course_name | :dish_name => {
      if @name is not none { fail invalid(inner.line, "this is a second {mark.class}") }
      if mark == :dish_name {
        identity = identify_dish(inside, inner.line, kitchen)
        @name = identity.name
        @recipe = identity.recipe
      } else {
        @name = names.tidy(inner.prose.text())
      }

      @labels.append(inner.promises())
    }
    :allergen_list => {
      if @allergen_list is not none { fail invalid(inner.line, "this is a second {mark.class}") }
      @allergen_list = inner.read_as_list()
      @labels.append(inner.promises())
    }
    :dish => {
      name = inner.required_name(:dish_name)
      @dishes.push(Dish {
        name,
        recipe: inner.recipe,
        line: inner.line,
        labels: inner.promises(),
        allergen_list: inner.allergen_list,
      })
    }
    :course => {
      name = inner.required_name(:course_name)
      if inner.dishes.is_empty() { fail invalid(inner.line, "this course has no dish") }
      @courses.push(Course {
        name,
        line: inner.line,
        labels: inner.promises(),
        dishes: inner.dishes,
      })
    }
  }
}

fn Part.read_as_label(self) -> List<Label> {
  claim diets.read_labels(@prose.spaced_at([:icon])).is_prefix_of(result)
  claim if @has_unread_picture {
    any label in result { label.diet is none }
  }

  claim every promise in @prose.promises() { diets.covers(result, promise) }

  var labels = diets.read_labels(@prose.spaced_at([:icon]))
  if @has_unread_picture { labels.push_unique(Label { printed: "", diet: none }) }
  diets.with_further(labels, @prose.promises())
}

// A tag may be inside a word, as in "<b>M</b>ilk", or be all that parts two badges.
fn Part.read_as_list(self) -> AllergenList {
  claim if @has_unread_picture { not result.is_understood }

  joined = allergens.read(@prose.spaced_at([:icon]), @has_unread_picture)
  if joined.is_understood { return joined }
  parted = allergens.read(@prose.spaced_at(Cut.all), @has_unread_picture)
  if parted.is_understood { parted } else { joined }
}

fn Part.promises(self) -> List<Label> { @labels + @prose.promises() }

fn identify_dish(name: [Event], line: Int, kitchen: Kitchen) -> Identity {
  printed_names.read(name).identify(kitchen.dishes) catch e {
    either = "{kitchen.spelling(e.first)} or {kitchen.spelling(e.second)}"
    fail invalid(line, "this dish could be {either}, since part of its name is marked")
  }
}

fn Part.required_name(self, mark: Mark) -> Text {
  if @name is some(name) and not name.is_empty() { return name }
  fail invalid(@line, "this needs a {mark.class}, with some text in it")
}
