// A dish's name as its card prints it. A guest may or may not take marked words for part of a name,
// as in "<label>Vegan</label> curry", so it's matched both with and without them.
import ./matching { DishNames, Match }
import ./names { Key }
import ./outline { Event }

// An aside is a label or a no-promise in the name. Each one doubles the work, so any after these
// are always left out, as is one inside another.
const max_asides = 10

// Some of a name's asides, with a bit for each.
type Choice = Int

type Piece = unmarked(Text) | marked(Text, aside: Choice)

pub type PrintedName { pieces: List<Piece>, aside_count: Size }

// Reads the events inside a `dish-name`.
pub fn read(events: [Event]) -> PrintedName {
  var pieces = List<Piece>(), aside_count = 0, depth = 0
  for event in events {
    match event {
      :open(_, _) => {
        if depth == 0 { aside_count += 1 }
        depth += 1
      }
      :close(_) => depth -= 1
      :text(text) if depth == 0 => pieces.push(:unmarked(text))
      :text(text) => {
        can_be_chosen = depth == 1 and aside_count <= max_asides
        pieces.push(:marked(text, if can_be_chosen { 1 << (aside_count - 1) } else { 0 }))
      }
      else => {}
    }
  }

  PrintedName { pieces, aside_count }
}

// The name with just the chosen asides.
fn PrintedName.text(self, choice: Choice) -> Text {
  var text = ""
  for piece in @pieces {
    match piece {
      :unmarked(words) => text.add(words)
      :marked(words, aside) => if (choice & aside) != 0 { text.add(words) }
    }
  }

  names.tidy(text)
}

fn PrintedName.choices(self) -> List<Choice> {
  List.filled_by(1 << min(@aside_count, max_asides), choice => choice)
}

fn PrintedName.match_for(self, choice: Choice, dishes: DishNames) -> Match? {
  dishes.match_for(@text(choice))
}

// A dish's name as the report shows it, and the recipe that it's checked against.
pub data Identity { name: Text, recipe: Key? }

pub data TwoRecipes { first: Key, second: Key }

// Goes by whichever choice of asides has a recipe, and never guesses between two. A note only comes
// off if no choice has a recipe with it on.
pub fn PrintedName.identify(self, dishes: DishNames) -> Identity {
  // If a name matches with all of its notes on, the dish gets that recipe. It's then only refused
  // if another choice matches another recipe in the same way.
  claim every choice in @choices() {
    if @match_for(choice, dishes) is some(exact) and exact.notes_off == 0 {
      if succeeds {
        result.recipe == exact.recipe
      } else {
        any other in @choices() {
          @match_for(other, dishes) is some(rival)
            and rival.notes_off == 0
            and rival.recipe != exact.recipe
        }
      }
    }
  }

  fitting = @choices().filter_map(choice => (choice, try @match_for(choice, dishes)))
  (choice, best) = fitting.min_by(((_, each)) => each.notes_off)
    else return Identity { name: @text(0), recipe: none }

  for (_, other) in fitting {
    if other.notes_off == best.notes_off and other.recipe != best.recipe {
      fail TwoRecipes { first: best.recipe, second: other.recipe }
    }
  }

  Identity { name: @text(choice), recipe: best.recipe }
}
