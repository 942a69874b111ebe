// Allergen lists for generated tests: how they're printed, and what they mean. The meaning is
// worked out from the documents alone, and never by the code that reads a list.
import ./diets { Substance }
import ./drawing { pick }

pub const the_14: [Substance] = [
  :celery,
  :crustaceans,
  :eggs,
  :fish,
  :gluten,
  :lupin,
  :milk,
  :molluscs,
  :mustard,
  :peanuts,
  :sesame,
  :soy,
  :sulphites,
  :tree_nuts,
]

pub table AllergenWord | spellings: [Str]                                 | allergens: [Substance] {
  contains             | ["Contains", "CONTAINS"]                         | []
  heading              | ["Allergens", "ALLERGENS"]                       | []
  may_contain          | ["May contain", "may-contain", "Traces of"]      | []
  nothing              | ["None", "none"]                                 | []
  celery               | ["Celery"]                                       | [:celery]
  crustaceans          | ["crustaceans"]                                  | [:crustaceans]
  eggs                 | ["eggs", "Egg"]                                  | [:eggs]
  fish                 | ["FISH"]                                         | [:fish]
  gluten               | ["gluten", "glu\u{ad}ten"]                       | [:gluten]
  lupin                | ["lupin"]                                        | [:lupin]
  milk                 | ["milk", "Dairy"]                                | [:milk]
  molluscs             | ["molluscs"]                                     | [:molluscs]
  mustard              | ["mustard"]                                      | [:mustard]
  peanuts              | ["peanuts", "peanut"]                            | [:peanuts]
  sesame               | ["sesame"]                                       | [:sesame]
  shellfish            | ["Shellfish"]                                    | [:crustaceans, :molluscs]
  soy                  | ["soy", "soya"]                                  | [:soy]
  sulphites            | ["sulphites", "sulphite", "sulfites", "sulfite"] | [:sulphites]
  tree_nuts            | ["tree nuts", "Tree-nut", "nuts", "Nut"]         | [:tree_nuts]
  other                | ["wheat", "meat", "alcohol", "traces", "14", "🥜"] | []
}

// The numbers choose the word's spelling, and what comes after it.
pub data DrawnWord { word: AllergenWord, spelling: u8 = 0, separator: u8 = 0 }
pub data DrawnAllergens { words: List<DrawnWord> }

pub const separators = [
  " ", ", ", ": ", ":- ", ". ", "/", " and ", " OR ", " & ", "+", "* | ", " – ", " • (", ") ", "[",
  "], ", ")(",
]

pub fn DrawnAllergens.text(self) -> Text {
  @words
    .map(each => pick(each.word.spellings, each.spelling) + pick(separators, each.separator))
    .join("")
}

fn DrawnWord.is_lead(self) -> Bool { @word is :contains | :heading | :may_contain }

// The lead that this word is, or is part of.
fn DrawnAllergens.lead_at(self, at: Int) -> AllergenWord? {
  match @words[at].word {
    :heading if at > 0 and @words[at - 1].word == :may_contain => :may_contain
    :heading | :contains => :contains
    :may_contain => :may_contain
    else => none
  }
}

// The allergens whose last lead is this one.
pub fn DrawnAllergens.led_by(self, lead: AllergenWord) -> Set<Substance> {
  var found = Set<Substance>(), last_lead = AllergenWord.contains
  for at, drawn in @words {
    last_lead = @lead_at(at) else last_lead
    if last_lead == lead { found.extend(drawn.word.allergens) }
  }

  found
}

// The word is the last in the list, or in a pair of brackets that holds all of its wording.
fn DrawnAllergens.is_last(self, at: Int) -> Bool {
  if at == @words.size - 1 { return true }
  after = pick(separators, @words[at].separator)
  (opening, closing) = if after.contains("]") { ("[", "]") } else { ("(", ")") }
  if not after.contains(closing) { return false }
  first = if @words[at].word == :heading { at - 1 } else { at }
  var depth = 1
  for before in reverse 0..at {
    separator = pick(separators, @words[before].separator)
    depth -= separator.count(opening)
    if depth == 0 { return before < first }
    depth += separator.count(closing)
  }

  false
}

pub fn DrawnAllergens.is_understood(self) -> Bool {
  for at, drawn in @words {
    if drawn.word == :other { return false }
    if @lead_at(at) == :may_contain and @is_last(at) { return false }
    if drawn.word == :nothing and at > 0 and not @words[at - 1].is_lead() { return false }
  }

  @words.any(each => not each.is_lead())
}
