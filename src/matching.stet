// Matches the name that a card prints for a dish to one of the kitchen's recipes. Only a recipe can
// match, since a dish that's printed as "Asparagus" is more than the asparagus.
import ./names { Key }
import ./notes

pub type DishNames {
  pub readonly recipes: Map<Key, Key>,  // The recipe for each name that a card may print.
  longest: Size,
  variants: Map<Text, List<(Text, Key)>>,  // The names with notes, and their recipes, by bare name.
}
  claim every name, _ in @recipes { Text(name).size <= @longest }

pub fn DishNames.new() -> DishNames { DishNames { recipes: Map(), longest: 0, variants: Map() } }

// Returns the recipe that the name stands for, which is another one if the name was taken.
pub fn DishNames.add(edit self, name: Key, recipe: Key) -> Key {
  @longest = max(@longest, Text(name).size)
  if @recipes.get(name) is some(owner) { return owner }
  @recipes[name] = recipe
  whole = Text(name)
  if notes.stems(whole) is [_, .., bare] { @variants.get_or_insert(bare, []).push((whole, recipe)) }
  recipe
}

// A recipe, and the notes that would have to come off the end of a name to find it.
pub data Match {
  recipe: Key,
  notes_off: Size = 0,
  bracketed_off: Size = 0,  // How many of those notes are in brackets.
  is_guess: Bool = false,   // One of them may stand for another recipe's note.
}

pub fn DishNames.match_for(self, printed_name: Str) -> Match? {
  // It finds the recipe of the first stem that has one.
  spec stems = notes.stems(Text(names.key(printed_name)))
  claim result?.notes_off == stems.find_where(stem => @recipes.has(Key(stem)))
  claim if result is some(found) { @recipes.get(Key(stems[found.notes_off])) == found.recipe }
  claim if result is some(found) and found.notes_off == 0 {
    found.bracketed_off == 0 and not found.is_guess
  }

  // The harm: a name that has a recipe of its own is never taken for another dish.
  claim if @recipes.get(names.key(printed_name)) is some(recipe) { result == Match { recipe } }

  whole = Text(names.key(printed_name))
  shortened = notes.stems(whole)
  for notes_off, stem in shortened {
    // Looking up every stem of a name with very many notes would take quadratic time.
    if stem.size > @longest { continue }
    recipe = @recipes.get(Key(stem)) else continue
    bracketed_off = notes.bracket_pairs(whole.bytes[stem.size..]).size
    is_guess = bracketed_off > 0 and @has_rival(stem, shortened[shortened.size - 1], recipe)
    return Match { recipe, notes_off, bracketed_off, is_guess }
  }

  none
}

// A name of another recipe is the stem followed by notes. `bare` is the stem without its own notes.
fn DishNames.has_rival(self, stem: Str, bare: Str, recipe: Key) -> Bool {
  @variants.get(bare) is some(variants)
    and variants.any(((name, other)) => name.starts_with(stem) and other != recipe)
}
