// Which recipe a printed name gets, and how it's shown. These take in matching.stet too.
import ./drawing { Few, pick }
import ./drawn_records { DrawnRecords, Name }
import ./markup { InvalidCard }
import ./names { key }
import ./records { key_of, kitchen_with, read_drawn, recipe }
import ./sample_cards { course, kitchen_of, labels_in, matched, scraps }
import ./samples { recipe_for }

test "a printed dish matches a recipe's name or one of its printed names, and nothing else" {
  kitchen = kitchen_with(recipe("Soup", "printed_as = ['Leek & potato soup', 'soup']"))
  expect recipe_for(kitchen, each("SOUP", "Leek and Potato Soup")) == key("soup")
  expect recipe_for(kitchen, each("Leek soup", "Soups", "Olive oil")) is none
}

test "a dish gets its own recipe in any spelling, and never a near match" (drawn: DrawnRecords) {
  usable = drawn.usable()
  kitchen = read_drawn(usable)
  for name in Name.all {
    for spelling in name.spellings {
      expect recipe_for(kitchen, spelling) == usable.recipes_for(name).first().map(key_of)
    }
  }
}

test "notes come off a printed dish only until it matches" {
  kitchen = kitchen_with(recipe("Soup", "printed_as = ['Broth']") + recipe("Soup (GF)"))
  expect recipe_for(kitchen, each("Soup (GF)", "SOUP (gf)*", "Soup (GF) [V] †")) == key("soup (gf)")
  expect recipe_for(kitchen, each("Soup(GF)", "Soup ( GF )")) == key("soup (gf)")
  expect recipe_for(kitchen, each("Soup* (GF)", "Soup [GF]", "Soup (V)")) is none
  expect recipe_for(kitchen, each("Soup*", "Broth (GF)")) == key("soup")
  expect recipe_for(kitchen, each("Broth\u{a0}(V)\u{200b}*\u{fe0f}", "Broth – (V) – ‡"))
    == key("soup")
  expect recipe_for(kitchen, each("Soup (GF", "(V) Soup", "Soups*", "Olive oil*", "(Soup)")) is none
}

test "a note never comes off a recipe's name" {
  expect recipe_for(kitchen_with(recipe("Soup (GF)")), each("Soup", "Soup (V)")) is none
}

table NameNote | spellings: [Str]                  | is_bracketed: Bool {
  round        | [" (GF)", "(gf)", " ( GF ) "]     | true
  square       | [" [GF]", "[GF ]", "\u{a0}[ gf]"] | true
  longer       | [" (GF, V)", "( GF, V)"]          | true
  unknown      | [" (hot)", "(hot )"]              | true
  star         | ["*"]                             | false
}

// A name's notes, each with a number that chooses its spelling.
type NotedName = Few<(NameNote, u8)>

fn soup_named(notes: [(NameNote, u8)]) -> Text {
  "Soup" + notes.map(((note, number)) => pick(note.spellings, number)).join("")
}

// A plain model. Each name is just its notes, and each recipe is a number.
fn recipe_meant(printed: [NameNote], recipes: Map<List<NameNote>, Int>) -> Int? {
  for size in reverse 0..printed.size + 1 {
    (kept, taken_off) = (printed[..size], printed[size..])
    found = recipes.get(kept) else continue
    has_rival = recipes.any((name, other) => other != found and name.first_items(size) == kept)
    is_guess = has_rival and taken_off.any(note => note.is_bracketed)
    return if is_guess or taken_off.has(:unknown) { none } else { found }
  }

  none
}

test "however its notes are spaced, a dish gets the recipe that's meant, or else none" (
  drawn: List<(NotedName, Bool)>,
  added: NotedName,
) {
  var recipes = Map<List<NameNote>, Int>(), printed_as: [List<Text>; 2] = [[], []]
  for (name, is_second) in drawn {
    notes = name.map(each => each.0)
    if recipes.has(notes) { continue }
    number = if is_second { 1 } else { 0 }
    recipes[notes] = number
    printed_as[number].push("'{soup_named(name)}'")
  }

  tables = [0, 1].map(at => recipe("{at}", "printed_as = [{printed_as[at].join(", ")}]"))
  kitchen = kitchen_with(tables.join(""))
  for (name, _) in drawn {
    expect recipe_for(kitchen, soup_named(name + added))
      == recipe_meant((name + added).map(each => each.0), recipes).map(number => key("{number}"))
  }
}

fn is_understood_as_label(text: Str) -> Bool {
  labels_in("<div class=label>{text}</div>").all(label => label.diet is not none)
}

// Known wordings, their parts, and other things that a note could tell a guest.
const note_scraps = [
  "",
  " ",
  "GF",
  "V",
  "-",
  " AND ",
  "contains ",
  "no ",
  "nuts",
  " free",
  " or egg",
  ", halal",
  "🥜",
  "<br>",
  "<img>",
  "<img alt=VG>",
  "<i class=nut></i>",
  "<i class=dot aria-hidden=true></i>DF",
]

const marked_scraps = [
  "<i class=label>no </i>",
  "<i class=no-promise> free</i>",
  "<i class=label>halal <img></i>",
  "<i class=no-promise>(new)</i>",
  "<b class=no-promise><i class=label>GF</i></b>",
]

test "a note comes off just if its unmarked part is empty, or understood as a label" {
  first = each(note_scraps)
  for second in note_scraps {
    unmarked = first + second
    shown = names.tidy(unmarked.replace("<br>", " "))
    comes_off = shown.is_empty() or is_understood_as_label(unmarked)
    var insides: List<Text> = [unmarked]

    // Beside marked words, a dash alone is only a separator, which has its own test.
    if shown is not "-" | "--" {
      for marked in marked_scraps {
        insides.append([marked + unmarked, first + marked + second, unmarked + marked])
      }
    }

    for inside in insides {
      for name in ["Pie ({inside})", "Pie (V)[{inside}]* (DF)"] {
        expect matched(name, ["Pie"]).ends_with(if comes_off { "= Pie" } else { "= nothing" })
      }
    }
  }
}

test "what only separates a note's marked words doesn't keep it on" {
  between = each(", ", "/", " and ", " – ", "-")
  expect matched("Pie (<i class=label>GF</i>{between}<i class=label>V</i>)", ["Pie"])
    .ends_with("= Pie")
  expect matched("Pie ({between})", ["Pie"]).ends_with("= nothing")
}

test "a note that isn't understood can be part of a recipe's name" {
  expect matched("Pie (hot) [V]*", ["Pie", "Pie (hot)"]) == "Pie (hot) [V]* = Pie (hot)"
}

test "marked brackets part one note from the next, as they do in print" {
  expect matched("Pie (GF<i class=no-promise>) (</i>GF)", ["Pie"]).ends_with("= Pie")
  expect matched("Pie (hot<i class=no-promise>) (</i>GF)", ["Pie"]).ends_with("= nothing")
}

// Names that might cancel a promise after them, or run on into it.
const awkward_names = ["Pie", "Forget me not", "Henry", "Tree", "Pie, no egg or", "Pie free from:"]
const notes_beside = ["", "*", " † ", "(not)", " [tree]", "(free)"]

test "a promise in a note is checked, whatever the name and the other notes" (
  numbers: List<u8>,
  choices: [u8; 3],
  is_square: Bool,
) {
  text = numbers.map(number => pick(scraps, number)).join("")
  name = pick(awkward_names, choices[0])
  note = if is_square { "[{text}]" } else { "({text})" }
  printed = name + pick(notes_beside, choices[1]) + note + pick(notes_beside, choices[2])
  kitchen = kitchen_of([name])
  card = markup.read(course("<div class='dish dish-name'>{printed}</div>"), kitchen)
  dish = card.courses[0].dishes[0]
  is_blank = numbers.all(number => pick(scraps, number) is " " | "<br>" | "<b>" | "</b>" | "<p>")
  comes_off = (is_blank or is_understood_as_label(text))
    and choices[1..].all(
      choice => not pick(notes_beside, choice).bytes.any(byte => byte.is_letter())
    )
  expect dish.recipe == if comes_off { names.key(name) } else { none }
  for promise in labels_in("<div>{text}</div>") {
    expect dish.labels.any(label => label.diet == promise.diet)
  }
}

test "marked words may or may not be part of what's left when the notes are off" {
  name = "<i class={each("label", "no-promise")}>Vegan</i> curry (GF)"
  expect matched(name, ["Curry"]) == "curry (GF) = Curry"
  expect matched(name, ["Vegan curry"]) == "Vegan curry (GF) = Vegan curry"
  expect matched(name, ["Pie"]) == "curry (GF) = nothing"
  expect matched(name, ["Curry", "Vegan curry"])
    == "line 1: this dish could be Curry or Vegan curry, since part of its name is marked"
}

test "a note stays on if the name matches with it, with or without its marked words" {
  name = "<i class=label>Vegan</i> curry (GF){each("", "*")}"
  expect matched(name, ["Curry", "Vegan curry (GF)"]).ends_with("= Vegan curry (GF)")
  expect matched(name, ["Curry (GF)", "Vegan curry"]).ends_with("= Curry (GF)")
}

test "a note can be marked, or hold a mark, or come before one" {
  expect matched("Pie (<i class=label>GF</i>)", ["Pie"]) == "Pie (GF) = Pie"
  expect matched("Pie (<i class=label>GF</i>)*", ["Pie", "Pie (GF)"]) == "Pie (GF)* = Pie (GF)"
  expect matched("Pie (GF) <i class=label>V</i>", ["Pie"]) == "Pie (GF) = Pie"
  expect matched("Pie <i class=label>(GF)</i>{each("", "*")}", ["Pie", "Pie (GF)"])
    == "line 1: this dish could be Pie or Pie (GF), since part of its name is marked"
}

test "a note with marked words gets the recipe with that note, or else none" {
  recipes = ["Pie", "Pie (GF)"]
  name =
    each("(<img class=label alt=GF>)", "(<i class=label> GF </i>)", "(GF <i class=label>V</i>)")
  expect matched("Pie {name}", recipes).ends_with("= Pie (GF)")
  expect matched("Pie (<i class=label>Gluten-free</i>)", recipes).ends_with("= nothing")
}

// The parts of a name: two words, and then three notes. A number's bits choose some of them.
const name_parts = ["Vegan", " curry", " (GF)", "*", " [no egg, V]"]

fn name_from(bits: Int) -> Text {
  [0, 1, 2, 3, 4].filter(at => ((bits >> at) & 1) == 1).map(at => name_parts[at]).join("").trim()
}

// A plain model: the recipes that fit the name, or else that fit it without its last note.
fn fitting(recipes: [Int], marked: Int) -> List<Int> {
  for printed in [0b11111, 0b1111, 0b111, 0b11] {
    required = printed & ~marked
    found = recipes.filter(bits => (bits & required) == required and (bits & printed) == bits)
    lost_brackets = (0b10100 & ~printed & ~marked) != 0
    if found is [only] and lost_brackets and recipes.any(other => adds_notes(only, other)) {
      return []
    }

    if not found.is_empty() { return found }
  }

  []
}

// The longer name is the shorter one followed by notes.
fn adds_notes(shorter: Int, longer: Int) -> Bool {
  longer != shorter and [0b1111, 0b111, 0b11].any(kept => (longer & kept) == shorter)
}

test "a dish with notes gets the recipe that a plain model gives it" (numbers: List<u8>) {
  // Each recipe has a word in its name, and not only notes.
  recipes = Set.of(numbers.map(number => Int(number) % 32)).keys().filter(bits => bits % 4 != 0)
  kitchen = kitchen_of(recipes.map(name_from).map(name => name[..]))
  for marked in 0..32 {
    if marked % 4 == 3 { continue }
    name = List.filled_by(5, at => {
      if ((marked >> at) & 1) == 1 { "<i class=label>{name_parts[at]}</i>" } else { name_parts[at] }
    })

    html = course("<h3 class='dish dish-name'>{name.join("")}</h3>")
    expected = fitting(recipes, marked)
    if expected.size > 1 {
      expect markup.read(html, kitchen) fails InvalidCard { .. }
    } else {
      expect markup.read(html, kitchen).courses[0].dishes[0].recipe
        == expected.first().map(bits => names.key(name_from(bits)))
    }
  }
}

const markings = [
  "#",
  "<i class=label>#</i>",
  "<i class=no-promise>#</i>",
  "<b class=no-promise><i class=label>#</i></b>",
]

test "a name's notes are shown as they're printed, whichever of their words are marked" (
  notes: List<(Bool, List<(u8, u8)>)>,
) {
  var printed = "Pie", html = "Pie"
  for (is_square, words) in notes {
    (opening, closing) = if is_square { (" [", "]") } else { (" (", ")") }
    printed.add(opening)
    html.add("<i class=label>DF</i>{opening}")
    for (word, marking) in words {
      text = pick(["GF", ", ", "serves 2", "V", "*"], word)
      printed.add(text)
      html.add(pick(markings, marking).replace("#", text))
    }

    printed.add(closing)
    html.add(closing)
  }

  ending = each("", "*", " and mash")
  expect matched(html + ending, ["Pie"]).starts_with("{printed}{ending} = ")
}

test "marked words aren't shown beside a bracket that's marked or isn't paired" {
  label = "<i class=label>GF</i>"
  expect matched("Pie <i class=label>(GF)</i>", ["Pie"]) == "Pie = Pie"
  expect matched("Pie ({label}]", ["Pie"]) == "Pie (] = nothing"
  expect matched("Pie ({label}", ["Pie"]) == "Pie ( = nothing"
}
