// What a supplier can declare, what each diet rules out, and how a card words it.
import unicode
import ./promise_lists { Item, Stretch }
import ./names

// `words` is how a supplier's record names it.
pub table Substance     | words: Str {
  alcohol               | "alcohol"
  celery                | "celery"
  crustaceans           | "crustaceans"
  eggs                  | "eggs"
  fish                  | "fish"
  gluten                | "gluten"
  lupin                 | "lupin"
  meat                  | "meat"
  milk                  | "milk"
  molluscs              | "molluscs"
  mustard               | "mustard"
  other_animal_products | "other animal products"
  peanuts               | "peanuts"
  sesame                | "sesame"
  soy                   | "soy"
  sulphites             | "sulphites"
  tree_nuts             | "tree nuts"
}

pub fn Substance.named(words: Str) -> Substance? {
  Substance.all.first_where(substance => names.key(substance.words) == names.key(words))
}

// A card can print a diet's title or one of its short forms. It can also put any of the subjects
// in a phrase such as "no nuts".
pub table Diet   | title: Str       | short_forms: [Str] | subjects: [Str] {
  vegan          | "vegan"          | ["vg", "ve"]       | []
  vegetarian     | "vegetarian"     | ["v"]              | []
  pescatarian    | "pescatarian"    | []                 | []
  alcohol_free   | "alcohol-free"   | []                 | ["alcohol"]
  celery_free    | "celery-free"    | []                 | ["celery"]
  dairy_free     | "dairy-free"     | ["df"]             | ["dairy", "milk"]
  egg_free       | "egg-free"       | []                 | ["egg", "eggs"]
  fish_free      | "fish-free"      | []                 | ["fish"]
  gluten_free    | "gluten-free"    | ["gf"]             | ["gluten"]
  lupin_free     | "lupin-free"     | []                 | ["lupin"]
  mustard_free   | "mustard-free"   | []                 | ["mustard"]
  nut_free       | "nut-free"       | ["nf"]             | ["nut", "nuts"]
  peanut_free    | "peanut-free"    | []                 | ["peanut", "peanuts"]
  sesame_free    | "sesame-free"    | []                 | ["sesame"]
  shellfish_free | "shellfish-free" | []                 | ["shellfish"]
  soy_free       | "soy-free"       | []                 | ["soy", "soya"]
  sulphite_free  | "sulphite-free"  | []                 | ["sulphite", "sulphites", "sulfite", "sulfites"]
  tree_nut_free  | "tree-nut-free"  | []                 | ["tree nut", "tree nuts"]
}

pub table rules_out(diet: Diet, substance: Substance) -> Bool {
  :vegan or :vegetarian or :pescatarian    | :meat                     => true
  :vegan or :vegetarian or :fish_free      | :fish                     => true
  :vegan or :vegetarian or :shellfish_free | :crustaceans or :molluscs => true
  :vegan or :dairy_free                    | :milk                     => true
  :vegan or :egg_free                      | :eggs                     => true
  :vegan                                   | :other_animal_products    => true
  :nut_free or :peanut_free                | :peanuts                  => true
  :nut_free or :tree_nut_free              | :tree_nuts                => true
  :alcohol_free                            | :alcohol                  => true
  :celery_free                             | :celery                   => true
  :gluten_free                             | :gluten                   => true
  :lupin_free                              | :lupin                    => true
  :mustard_free                            | :mustard                  => true
  :sesame_free                             | :sesame                   => true
  :soy_free                                | :soy                      => true
  :sulphite_free                           | :sulphites                => true
  _                                        | _                         => false
}

// A diet that ruled nothing out would be confirmed for any dish.
claim every diet: Diet { Substance.all.any(substance => rules_out(diet, substance)) }

claim every substance: Substance {
  if rules_out(:vegetarian, substance) { rules_out(:vegan, substance) }
}

// The ways to spell the diet out in words, which leaves out its short forms.
fn Diet.phrases(self) -> List<Text> {
  var phrases: List<Text> = [@title]
  if @subjects.is_empty() { phrases.push("suitable for {@title}s") }
  for subject in @subjects {
    phrases.push("{subject} free")
    for lead in promise_lists.excluding_leads { phrases.push("{lead} {subject}") }
  }

  phrases
}

const diets_by_wording: Map<names.Key, Diet> = index_wordings()

fn index_wordings() -> Map<names.Key, Diet> {
  var index = Map<names.Key, Diet>()
  for diet in Diet.all {
    for phrase in diet.phrases() { index[names.key(phrase)] = diet }
    for short_form in diet.short_forms { index[names.key(short_form)] = diet }
  }

  index
}

// One promise on a card. It has no diet if its wording isn't known, and then can't be confirmed.
pub data Label { printed: Text, diet: Diet?, scope: Scope = :dish }

// The part of the card that a promise is printed on.
pub type Scope = dish | course | card

const separators = [";", "/", "+", "|", "·", "•", "(", ")", "[", "]", ".", "&", " and "]

// Reads a label such as "No nuts", or several, as in "(V, GF)" or "No dairy or nuts". There's
// always at least one, since a label with no words may be an icon that promises something.
pub fn read_labels(text: Str) -> List<Label> {
  claim result.size > 0 and every label in result { is_as_worded(label) }
  claim every stretch in label_stretches(text) {
    every piece in read_pieces(stretch.text) { accounts_for(result, stretch, piece) }
  }

  stretches = label_stretches(text)
  labels = stretches.flat_map(stretch => read_stretch(stretch))
  prove every stretch in stretches {
    every piece in read_pieces(stretch.text) { accounts_for(labels, stretch, piece) }
  } by {
    more_labels_account_for(read_stretch(stretch), labels, stretch)
  }

  labels
}

fn label_stretches(text: Str) -> List<Stretch> {
  promise_lists.split(names.tidy(promise_lists.without_lead_colons(text)), ignores_dashes: true)
}

// The piece isn't passed over. It stays as it is, known or not, unless it's just an item of a list.
spec fn accounts_for(labels: [Label], stretch: Stretch, piece: Label) -> Bool {
  opaque
  labels.has(piece)
    or stands_in(labels, stretch.opening, piece)
    or stands_in(labels, stretch.closing, piece)
}

proof fn more_labels_account_for(labels: [Label], more: [Label], stretch: Stretch) {
  require every label in labels { more.has(label) }
  claim every piece: Label {
    if accounts_for(labels, stretch, piece) { accounts_for(more, stretch, piece) }
  }
}

// A label has a diet only if all of its words together are one of that diet's wordings.
spec fn is_as_worded(label: Label) -> Bool {
  label.diet is none or label.diet == diets_by_wording.get(names.key(label.printed))
}

// The piece is this item and no more, and one of the labels is a known wording that quotes it.
spec fn stands_in(labels: [Label], item: Item?, piece: Label) -> Bool {
  piece.diet is none
    and item is some(listed)
    and names.key(piece.printed) == names.key(listed.printed)
    and any label in labels {
      label.diet is not none and label.printed.contains(listed.printed)
    }
}

fn read_stretch(stretch: Stretch) -> List<Label> {
  claim result.size > 0 and every label in result { is_as_worded(label) }
  claim every piece in read_pieces(stretch.text) { accounts_for(result, stretch, piece) }

  var pieces = read_pieces(stretch.text)
  if stretch.opening is some(item) { spell_out(edit pieces, item, holder: 0, place: 0) }
  if stretch.closing is some(item) {
    spell_out(edit pieces, item, holder: pieces.size - 1, place: pieces.size)
  }

  pieces
}

// Adds an item's promise, unless the piece that holds the item already makes it. The promise only
// replaces a piece that has no other word, since those words still aren't understood.
fn spell_out(edit pieces: List<Label>, item: Item, holder: Int, place: Int) {
  claim pieces.size >= (old pieces).size
  claim every piece in pieces { (old pieces).has(piece) or is_as_worded(piece) }
  claim every piece in old pieces { pieces.has(piece) or stands_in(pieces, item, piece) }

  promise = promise_of(item) else return
  if pieces[holder].diet is not none { return }
  if names.key(pieces[holder].printed) == names.key(item.printed) {
    pieces[holder] = promise
  } else {
    pieces.insert(place, promise)
  }
}

// Reads each piece between separators as a wording that's spelled out in full, or as short forms.
fn read_pieces(text: Str) -> List<Label> {
  claim result.size > 0 and every label in result { is_as_worded(label) }
  claim every piece in with_commas(text).split(',') {
    piece.is_blank() or is_quoted(result, piece.trim())
  }

  pieces = with_commas(text).split(',').list().filter(piece => not piece.is_blank())
  if pieces.is_empty() { return [Label { printed: text, diet: none }] }
  labels = pieces.flat_map(piece => read_piece(piece.trim()))
  prove every piece in pieces { is_quoted(labels, piece.trim()) } by {
    more_labels_quote(read_piece(piece.trim()), labels, piece.trim())
  }

  labels
}

// One label is the whole piece, or else each of its words is a short form with a label of its own.
spec fn is_quoted(labels: [Label], piece: Str) -> Bool {
  opaque
  (any label in labels { label.printed == piece })
    or every word in piece.split(' ') { is_short_form(word) and labels.has(read_wording(word)) }
}

proof fn more_labels_quote(labels: [Label], more: [Label], piece: Str) {
  require is_quoted(labels, piece) and every label in labels { more.has(label) }
  claim is_quoted(more, piece)
}

fn read_piece(piece: Str) -> List<Label> {
  claim result.size > 0 and every label in result { is_as_worded(label) }
  claim is_quoted(result, piece)

  words = piece.split(' ').list()
  if words.size > 1 and words.all(word => is_short_form(word)) {
    words.map(word => read_wording(word))
  } else {
    [read_wording(piece)]
  }
}

fn is_short_form(word: Str) -> Bool {
  key = Text(names.key(word))
  Diet.all.any(diet => diet.short_forms.has(key))
}

fn read_wording(printed: Str) -> Label {
  Label { printed, diet: diets_by_wording.get(names.key(printed)) }
}

// The text has nothing but what separates promises, such as commas and dashes.
pub fn is_only_separators(text: Str) -> Bool {
  with_commas(text).split(',').all(piece => Text(names.key(piece)).is_empty())
}

// Puts a comma in place of each separator.
fn with_commas(text: Str) -> Text {
  var listed: Text = text
  for separator in separators { listed = listed.replace(separator, ",") }
  listed
}

// What an item of a list promises once it's spelled out alone, if that's a known wording.
fn promise_of(item: Item?) -> Label? {
  for printed in (try item).wordings {
    if diets_by_wording.get(names.key(printed)) is some(diet) { return Label { printed, diet } }
  }

  none
}

// Finds the promises in ordinary text, as in "Gluten and dairy free brownie (V)", in the order
// printed. One may be found more than once.
pub fn find_promises(prose: Str) -> List<Label> {
  // Both are read, since the dash joins words in "nut–free", but parts them in "with cream–V".
  printed = names.tidy(prose)
  plain = without_typesetting(printed)
  if plain == printed { find_in(printed) } else { find_in(plain) + find_in(printed) }
}

// Drops the marks of footnotes, and takes a short dash right after a word for a hyphen.
fn without_typesetting(prose: Str) -> Text {
  var plain = "", previous: Char = ' '
  for char in prose.chars {
    plain.push_char(match char {
      '*' | '†' | '‡' | '⁰' | '¹' | '²' | '³' | '⁴'..='⁹' => ' '
      '\u{2012}' | '–' | '−' if previous != ' ' => '-'
      else => char
    })

    previous = char
  }

  plain
}

// A colon after a lead is a space, but it still sets apart the V of "Suitable for: V".
fn find_in(prose: Str) -> List<Label> {
  as_printed = find_in_stretches(prose)
  spaced = promise_lists.without_lead_colons(prose)
  if spaced == prose { return as_printed }
  found = find_in_stretches(names.tidy(spaced))
  if found.all(label => as_printed.has(label)) { as_printed } else { found + as_printed }
}

fn find_in_stretches(prose: Str) -> List<Label> {
  var labels = List<Label>()
  for stretch in promise_lists.split(prose) {
    if promise_of(stretch.opening) is some(label) { labels.push(label) }
    labels.append(find_phrases(stretch.text))
    if promise_of(stretch.closing) is some(label) { labels.push(label) }
  }

  labels.map(label => Label { ..label, printed: Text(names.key(label.printed)) })
}

// Finds the promises that are printed in full, except right after "not" or "non".
fn find_phrases(prose: Str) -> List<Label> {
  var labels = List<Label>()
  for clause in clauses(prose) {
    words = clause.words().map(word => "{word}")
    for joined in words.split_where(word => word == "and" or word == "or") {
      labels.append(find_among(joined))
    }
  }

  labels
}

// The keys of the text between punctuation. A phrase can't cross any, or "pine nuts, free-range
// egg" would promise "nuts free".
fn clauses(prose: Str) -> List<Text> {
  unicode.split_where(prose.replace(" - ", ","), is_punctuation)
    .flat_map(part => split_at_apostrophes(Text(names.key(part))))
}

// An apostrophe is punctuation too, except in a lead such as "don't contain".
fn split_at_apostrophes(key: Str) -> List<Text> {
  if not key.has('\'') { return [key] }
  var marked = key.replace("'", ",")
  for lead in promise_lists.excluding_leads {
    marked = marked.replace(lead.replace("'", ","), lead)
  }

  marked.split(',').map(clause => "{clause}")
}

// These only count if they stand apart from other words, unlike in "Henry V" or "we've made".
const ambiguous_short_forms = ["v", "ve"]

// Searches words that have no punctuation, "and" or "or" between them.
fn find_among(words: [Text]) -> List<Label> {
  stands_apart = words.all(word => Diet.all.any(diet => diet.short_forms.has(word)))
  var labels = List<Label>(), end = 0
  for at, word in words {
    if ambiguous_short_forms.has(word) and not stands_apart { continue }
    (diet, size) = phrase_at_start(words[at..]) else continue

    // Phrases can overlap, as in "oat milk free from nuts". But one that's wholly inside the last
    // doesn't count, or "tree nut free" would promise "nut free".
    if at + size <= end { continue }
    end = at + size
    is_denied = at > 0 and promise_lists.is_denial(words[at - 1])
    if not is_denied {
      labels.push(Label { printed: words[at..end].join(" "), diet })
    }
  }

  labels
}

// Hyphens and apostrophes can be inside a phrase.
fn is_punctuation(char: Char) -> Bool {
  unicode.is_punctuation_or_symbol(char)
    and char is not '-' | '\u{2010}' | '\u{2011}' | '\'' | '‘' | '’'
}

const max_phrase_words = 6  // As in "does not contain any tree nuts".

// The diet of the longest phrase that these words begin with, and how many words it takes.
fn phrase_at_start(words: [Text]) -> (Diet, Size)? {
  for size in reverse 1..min(words.size, max_phrase_words) + 1 {
    phrase = words[..size].join(" ")
    if diets_by_wording.get(names.Key(phrase)) is some(diet) { return (diet, size) }
  }

  none
}

// Adds to what a label was read as the promises that its words make as ordinary text. If it was all
// understood, it only gains one that rules out more, as "nut free" does in "Tree – nut free".
pub fn with_further(labels: [Label], in_prose: [Label]) -> List<Label> {
  claim labels.is_prefix_of(result) and every promise in in_prose { covers(result, promise) }
  claim if labels.any(label => label.diet is none) {
    every promise in in_prose { result.has(promise) }
  }

  if labels.any(label => label.diet is none) { return labels + in_prose }
  allowed = Substance.all.filter(each => not labels.any(label => label.rules_out(each)))
  labels + in_prose.filter(promise => allowed.any(each => promise.rules_out(each)))
}

// Whatever the promise rules out, one of the labels does too.
pub spec fn covers(labels: [Label], promise: Label) -> Bool {
  every substance: Substance {
    if promise.rules_out(substance) {
      any label in labels { label.rules_out(substance) }
    }
  }
}

fn Label.rules_out(self, substance: Substance) -> Bool {
  @diet is some(diet) and rules_out(diet, substance)
}

// What one guest needs. A single dish has to meet all of these diets.
pub data Request { diets: List<Diet> } where diets.size > 0

// Reads a request in the words of a label, as in "vegan + no nuts". All of them have to be known.
pub fn Request.read(text: Str) -> Request? {
  claim (result is none) == read_labels(text).any(label => label.diet is none)
  claim if result is some(request) {
    every diet: Diet {
      request.diets.has(diet) == read_labels(text).any(label => label.diet == diet)
    }
  }

  var diets = List<Diet>()
  for label in read_labels(text) { diets.push_unique(try label.diet) }
  Request { diets }
}

pub fn Request.title(self) -> Text { @diets.map(diet => diet.title).join(" + ") }
