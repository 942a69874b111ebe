// Reads a menu card's courses, dishes and labels. Markup that leaves it unclear what belongs to
// which dish is refused, since a dish or a label that was skipped would go unchecked.
import glue
import ./allergens { AllergenList }
import ./cards { Card, Course, Dish }
import ./kitchen { Kitchen }
import ./labels { Label, covers, read_labels, with_further }
import ./names
import ./outline { Event, Mark }
import ./printed_names { Identity }
import ./prose { Cut, Prose }

pub data InvalidCard { message: Text }

fn invalid(line: Int, problem: Str) -> InvalidCard {
  InvalidCard { message: "line {line}: {problem}" }
}

// A marked element, and the events inside it.
type Part { mark: Mark, line: Int, events: [Event] }

// What's directly in a part, or directly on the card.
type Contents { prose: Prose = Prose(), has_unread_picture: Bool = false, parts: List<Part> = [] }

fn contents_of(events: [Event]) -> Contents {
  var contents = Contents {}, at = 0
  while at < events.size {
    match events[at] {
      :text(text) => contents.prose.add(text)
      :cut(cut) => contents.prose.cut(cut)
      :open_sup => contents.prose.open_sup()
      :close_sup => contents.prose.close_sup()
      :unread_picture => contents.has_unread_picture = true
      :open(mark, line) => {
        end = closing_of(events, at)
        contents.prose.cut(:edge)
        contents.parts.push(Part { mark, line, events: events[at + 1..end] })
        at = end
      }
      :close(_) => panic("an outline only closes what it opened")
    }

    at += 1
  }

  contents
}

// Where the part that opens at `start` closes.
fn closing_of(events: [Event], start: Int) -> Int {
  var depth = 0
  for at in start..events.size {
    if events[at] is :open(_, _) { depth += 1 }
    if events[at] is :close(_) { depth -= 1 }
    if depth == 0 { return at }
  }

  panic("an outline closes all that it opened")
}

// The kitchen is only needed to match each dish to its recipe.
pub fn read(source: Str, kitchen: Kitchen) -> Card {
  events = outline.read(source) catch e {
    fail match e {
      outline.UnclosedComment(comment) => invalid(comment.line, "this comment is never closed")
      glue.LibraryError(error) => InvalidCard { message: "not valid HTML: {error.message}" }
    }
  }

  contents = contents_of(events)
  var courses = List<Course>()
  for inner in contents.parts {
    inner.check_nesting(none)
    if inner.mark == :course { courses.push(read_course(inner, kitchen)) }
  }

  if courses.is_empty() {
    fail InvalidCard { message: "nothing has the class \"course\"" }
  }

  Card { labels: contents.promises(), courses }
}

fn read_course(course: Part, kitchen: Kitchen) -> Course {
  contents = contents_of(course.events)
  var name = "", has_name = false, dishes = List<Dish>()
  for inner in contents.parts {
    inner.check_nesting(course.opening())
    match inner.mark {
      :course_name if has_name => fail inner.repeated()
      :course_name => {
        name = names.tidy(contents_of(inner.events).prose.text())
        has_name = true
      }
      :dish => dishes.push(read_dish(inner, kitchen))
      else => {}
    }
  }

  if name.is_empty() { fail course.lacks(:course_name) }
  if dishes.is_empty() { fail invalid(course.line, "this course has no dish") }
  Course { name, line: course.line, labels: contents.promises(), dishes }
}

fn read_dish(dish: Part, kitchen: Kitchen) -> Dish {
  contents = contents_of(dish.events)
  var identity: Identity? = none, allergen_list: AllergenList? = none
  for inner in contents.parts {
    inner.check_nesting(dish.opening())
    match inner.mark {
      :dish_name if identity is not none => fail inner.repeated()
      :dish_name => identity = identify_dish(inner, kitchen)
      :allergen_list if allergen_list is not none => fail inner.repeated()
      :allergen_list => allergen_list = contents_of(inner.events).read_as_allergen_list()
      else => {}
    }
  }

  Identity { name, recipe } = take identity else fail dish.lacks(:dish_name)
  if name.is_empty() { fail dish.lacks(:dish_name) }
  Dish { name, recipe, line: dish.line, labels: contents.promises(), allergen_list }
}

fn identify_dish(name: Part, kitchen: Kitchen) -> Identity {
  printed_names.read(name.events).identify(kitchen.dishes) catch e {
    either = "{kitchen.spelling(e.first)} or {kitchen.spelling(e.second)}"
    fail invalid(name.line, "this dish could be {either}, since part of its name is marked")
  }
}

// All that's promised here, other than in a course or a dish, which keeps its own promises.
fn Contents.promises(self) -> List<Label> {
  marked = @parts.flat_map(inner => match inner.mark {
    :label => contents_of(inner.events).read_as_label()
    :course_name | :dish_name | :allergen_list => contents_of(inner.events).promises()
    :course | :dish => []
    :no_promise => []  // This is for the card's key, or text such as "vegan on request".
  })

  marked + @prose.promises()
}

fn Contents.read_as_label(self) -> List<Label> {
  claim read_labels(@prose.spaced_at([:icon])).is_prefix_of(result)
  claim if @has_unread_picture {
    any label in result { label.diet is none }
  }

  claim every promise in @prose.promises() { covers(result, promise) }

  var labels = read_labels(@prose.spaced_at([:icon]))
  if @has_unread_picture { labels.push_unique(Label { printed: "", diet: none }) }
  with_further(labels, @prose.promises())
}

// A tag may be inside a word, as in "<b>M</b>ilk", or be all that parts two badges.
fn Contents.read_as_allergen_list(self) -> AllergenList {
  claim if @has_unread_picture { not result.is_understood }

  joined = allergens.read(@prose.spaced_at([:icon]), @has_unread_picture)
  if joined.is_understood { return joined }
  parted = allergens.read(@prose.spaced_at(Cut.all), @has_unread_picture)
  if parted.is_understood { parted } else { joined }
}

table can_hold(outer: Mark?, inner: Mark) -> Bool {
  some(:label)  | _                            => false
  _             | :label or :no_promise        => true
  none          | :course                      => true
  some(:course) | :course_name or :dish        => true
  some(:dish)   | :dish_name or :allergen_list => true
  _             | _                            => false
}

type Opening { mark: Mark, line: Int }

fn Part.opening(self) -> Opening { Opening { mark: @mark, line: @line } }

// Refuses the part if it's in the wrong place, or if anything in it is. `outer` is none for the
// card itself. What's in a course or a dish is left until that's read, so that the fault which is
// reported is the card's first.
fn Part.check_nesting(self, outer: Opening?) {
  var current = @opening(), around = List<Opening>()
  check_place(current, outer)
  if @mark is :course | :dish { return }
  for event in @events {
    match event {
      :open(mark, line) => {
        if @mark == :allergen_list and mark != :no_promise {
          fail invalid(@line, "this allergen-list can't hold the {mark.class} on line {line}")
        }

        inner = Opening { mark, line }
        check_place(inner, current)
        around.push(replace(edit current, inner))
      }
      :close(_) => current = around.pop() else panic("an outline only closes what it opened")
      else => {}
    }
  }
}

fn check_place(inner: Opening, outer: Opening?) {
  if can_hold(outer?.mark, inner.mark) { return }
  class = inner.mark.class
  holder = outer else fail invalid(inner.line, "this {class} isn't in any course")
  fail invalid(
    inner.line,
    "this {class} can't be directly in the {holder.mark.class} on line {holder.line}",
  )
}

fn Part.repeated(self) -> InvalidCard { invalid(@line, "this is a second {@mark.class}") }

fn Part.lacks(self, name: Mark) -> InvalidCard {
  invalid(@line, "this needs a {name.class}, with some text in it")
}
