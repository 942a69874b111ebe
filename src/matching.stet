// Matches the name that a card prints for a dish to one of the kitchen's recipes. Only a recipe can
// match, since a dish that's printed as "Asparagus" is more than the asparagus.
import ./names { Key }
import ./notes

// The recipe for each name that a card may print, and the size of the longest of those names.
pub type DishNames { pub readonly recipes: Map<Key, Key>, longest: Size }
  claim every name, _ in @recipes { Text(name).size <= @longest }

pub fn DishNames.new() -> DishNames { DishNames { recipes: Map(), longest: 0 } }

// Returns the recipe that the name stands for, which is another one if the name was taken.
pub fn DishNames.add(edit self, name: Key, recipe: Key) -> Key {
  @longest = max(@longest, Text(name).size)
  @recipes.get_or_insert(name, recipe)
}

// A dish's recipe, and how many notes had to come off the end of its name to find it.
pub data Match { recipe: Key, notes_off: Size }

pub fn DishNames.match_for(self, printed_name: Str) -> Match? {
  // The dish gets the recipe of the first stem that has one.
  spec stems = notes.stems(Text(names.key(printed_name)))
  claim result?.notes_off == stems.find_where(stem => @recipes.has(Key(stem)))
  claim if result is some(found) { @recipes.get(Key(stems[found.notes_off])) == found.recipe }

  // The harm: a name that has a recipe of its own is never taken for another dish.
  claim if @recipes.get(names.key(printed_name)) is some(recipe) {
    result == Match { recipe, notes_off: 0 }
  }

  whole = Text(names.key(printed_name))
  for notes_off, stem in notes.stems(whole) {
    // Looking up every stem of a name with very many notes would take quadratic time.
    if stem.size > @longest { continue }
    if @recipes.get(Key(stem)) is some(recipe) { return Match { recipe, notes_off } }
  }

  none
}
