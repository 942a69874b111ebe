// A dish's name as its card prints it. A guest may or may not take marked words for part of a name,
// as in "<label>Vegan</label> curry", so it's matched both with and without them.
import ./labels
import ./matching { DishNames, Match }
import ./names { Key }
import ./notes
import ./outline { Event }

// An aside is a label or a no-promise in the name. Each one doubles the work, so any after these
// are always left out, as is one inside another.
const max_asides = 10

// An aside's place among those in its name.
type Aside = Int where 0 <= it < max_asides

// The asides that are taken for part of the name, with a bit for each.
type Choice { bits: Int }

const no_asides = Choice { bits: 0 }

fn Choice.has(self, aside: Aside) -> Bool { ((@bits >> aside) & 1) == 1 }

// Each bracket is a piece of its own. Marked words that are always left out have no `aside`.
type Piece = unmarked(Str) | marked(Str, aside: Aside?) | icon | unread_picture

// What the piece adds to the name, if just these asides are part of it.
fn Piece.words(self, choice: Choice) -> Str? {
  match self {
    :unmarked(words) => words
    :marked(words, some(aside)) if choice.has(aside) => words
    :marked(_, _) | :icon | :unread_picture => none
  }
}

pub type PrintedName { pieces: List<Piece>, aside_count: Size }

// Reads the events inside a `dish-name`.
pub fn read(events: [Event]) -> PrintedName {
  var pieces = List<Piece>(), aside_count = 0, depth = 0
  for event in events {
    match event {
      :open(_, _) => {
        if depth == 0 { aside_count += 1 }
        depth += 1
      }
      :close(_) => depth -= 1
      :text(text) if depth == 0 => for words in cut_at_brackets(text) {
        pieces.push(:unmarked(words))
      }
      :text(text) => {
        aside = if depth == 1 { Aside.of(aside_count - 1) } else { none }
        for words in cut_at_brackets(text) { pieces.push(:marked(words, aside)) }
      }
      :cut(:icon) if depth == 0 => pieces.push(:icon)
      :unread_picture if depth == 0 => pieces.push(:unread_picture)
      else => {}
    }
  }

  PrintedName { pieces, aside_count }
}

// Each bracket, and the text between them. None of these is empty.
fn cut_at_brackets(text: Str) -> List<Str> {
  var cut = List<Str>(), start = 0
  for at, byte in text.bytes {
    if not names.is_bracket(byte) { continue }
    if start < at { cut.push(text[start..at]) }
    cut.push(text[at..at + 1])
    start = at + 1
  }

  if start < text.size { cut.push(text[start..]) }
  cut
}

// The name with just the chosen asides.
fn PrintedName.text(self, choice: Choice) -> Text {
  var text = ""
  for piece in @pieces {
    if piece.words(choice) is some(words) { text.add(words) }
  }

  names.tidy(text)
}

// The pieces that open and close each note in brackets, in the name with just the chosen asides.
fn PrintedName.bracket_pairs(self, choice: Choice) -> List<(Size, Size)> {
  // With one byte for each piece, a bracket's position is its piece's.
  notes.bracket_pairs(@pieces.map(piece => piece.words(choice)?.get(0) else ' '))
}

// The name with the chosen asides, and any marked words that stand inside a note's unmarked
// brackets.
fn PrintedName.shown(self, choice: Choice) -> Text {
  if @aside_count == 0 { return @text(choice) }
  var pieces = copy @pieces
  for (opening, closing) in @bracket_pairs(no_asides) {
    for inside in opening..closing {
      if @pieces[inside] is :marked(words, _) { pieces[inside] = :unmarked(words) }
    }
  }

  PrintedName { pieces, aside_count: @aside_count }.text(choice)
}

fn PrintedName.choices(self) -> List<Choice> {
  List.filled_by(1 << min(@aside_count, max_asides), bits => Choice { bits })
}

// Judges a note by the pieces inside its brackets. One that isn't empty or understood may say that
// this is a different dish, as "(with almonds)" does.
fn may_come_off(inside: [Piece]) -> Bool {
  var unmarked = "", has_marked_words = false
  for piece in inside {
    match piece {
      :unmarked(words) => unmarked.add(words)
      :marked(_, _) => has_marked_words = true
      :icon => unmarked.push(' ')
      :unread_picture => return false
    }
  }

  if names.tidy(unmarked).is_empty() { return true }
  if has_marked_words and labels.is_only_separators(unmarked) { return true }
  labels.read_labels(unmarked).all(label => label.diet is not none)
}

// All of the bracketed notes that the match takes off may come off. The match counted them at the
// end of the name's key. A key has the same brackets as its name, in the same order, and both are
// paired by one rule, so they're the last pairs here too.
fn PrintedName.allows(self, choice: Choice, found: Match) -> Bool {
  if found.bracketed_off == 0 { return true }
  taken_off = @bracket_pairs(choice).last_items(found.bracketed_off)
  taken_off.all(((opening, closing)) => may_come_off(@pieces[opening + 1..closing]))
}

fn PrintedName.match_for(self, choice: Choice, dishes: DishNames) -> Match? {
  found = try dishes.match_for(@text(choice))
  if @allows(choice, found) { found } else { none }
}

// A dish's name as the report shows it, and the recipe that it's checked against.
pub data Identity { name: Text, recipe: Key? }

pub data TwoRecipes { first: Key, second: Key }

// Goes by whichever choice of asides has a recipe, and never guesses between two. A note only comes
// off if no choice has a recipe with it on.
pub fn PrintedName.identify(self, dishes: DishNames) -> Identity {
  // If a name matches with all of its notes on, the dish gets that recipe. It's then only refused
  // if another choice matches another recipe in the same way.
  claim every choice in @choices() {
    if dishes.match_for(@text(choice)) is some(exact) and exact.notes_off == 0 {
      if succeeds {
        result.recipe == exact.recipe
      } else {
        any other in @choices() {
          dishes.match_for(@text(other)) is some(rival)
            and rival.notes_off == 0
            and rival.recipe != exact.recipe
        }
      }
    }
  }

  // A dish only gets a recipe that isn't a guess, and only by losing notes that may come off.
  claim if succeeds and result.recipe is some(recipe) {
    any choice in @choices() {
      dishes.match_for(@text(choice)) is some(found)
        and found.recipe == recipe
        and not found.is_guess
        and @allows(choice, found)
    }
  }

  // It only goes without one if nothing matches, or a match is a guess.
  claim if succeeds and result.recipe is none {
    (every choice in @choices() { @match_for(choice, dishes) is none })
      or any choice in @choices() { @match_for(choice, dishes)?.is_guess == true }
  }

  fitting = @choices().filter_map(choice => (choice, try @match_for(choice, dishes)))
  (choice, best) = fitting.min_by(((_, each)) => each.notes_off)
    else return Identity { name: @shown(no_asides), recipe: none }

  var is_guess = false
  for (_, other) in fitting {
    if other.notes_off > best.notes_off { continue }
    if other.recipe != best.recipe { fail TwoRecipes { first: best.recipe, second: other.recipe } }
    if other.is_guess { is_guess = true }
  }

  if is_guess { return Identity { name: @shown(no_asides), recipe: none } }
  prove not best.is_guess
  Identity { name: @shown(choice), recipe: best.recipe }
}
