// Matches the name that a card prints for a dish to one of the kitchen's recipes. Only a recipe can
// match, since a dish that's printed as "Asparagus" is more than the asparagus.
import ./names { Key }
import ./notes

// The recipe for each name that a card may print, and the size of the longest of those names.
pub type DishNames { pub readonly recipes: Map<Key, Key>, longest: Size }
  claim every name, _ in @recipes { Text(name).size <= @longest }

pub fn DishNames.new() -> DishNames { DishNames { recipes: Map(), longest: 0 } }

// Returns the recipe that the name stands for, which is another one if the name was taken.
pub fn DishNames.add(edit self, name: Key, recipe: Key) -> Key {
  @longest = max(@longest, Text(name).size)
  @recipes.get_or_insert(name, recipe)
}

// A recipe, how many notes would have to come off the end of a name to find it, and how many of
// those are in brackets.
pub data Match { recipe: Key, notes_off: Size, bracketed_off: Size }

pub fn DishNames.match_for(self, printed_name: Str) -> Match? {
  // It finds the recipe of the first stem that has one.
  spec stems = notes.stems(Text(names.key(printed_name)))
  claim result?.notes_off == stems.find_where(stem => @recipes.has(Key(stem)))
  claim if result is some(found) { @recipes.get(Key(stems[found.notes_off])) == found.recipe }

  // The harm: a name that has a recipe of its own is never taken for another dish.
  claim if @recipes.get(names.key(printed_name)) is some(recipe) {
    result == Match { recipe, notes_off: 0, bracketed_off: 0 }
  }

  whole = Text(names.key(printed_name))
  for notes_off, stem in notes.stems(whole) {
    // Looking up every stem of a name with very many notes would take quadratic time.
    if stem.size > @longest { continue }
    recipe = @recipes.get(Key(stem)) else continue
    bracketed_off = whole.bytes[stem.size..].count(byte => byte is ')' | ']')
    return Match { recipe, notes_off, bracketed_off }
  }

  none
}
