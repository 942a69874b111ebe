// Reads text that's marked as a label. Each of its words is either part of a known wording, or is
// kept as unknown.
import ./diets { Diet, Substance, rules_out }
import ./names
import ./promise_lists { Item, Stretch }
import ./wordings { diets_by_wording }

// One promise on a card. It has no diet if its wording isn't known, and then can't be confirmed.
pub data Label { printed: Text, diet: Diet?, scope: Scope = :dish }

// The part of the card that a promise is printed on.
pub type Scope = dish | course | card

const separators = [";", "/", "+", "|", "·", "•", "(", ")", "[", "]", ".", "&", " and "]

// Reads a label such as "No nuts", or several, as in "(V, GF)" or "No dairy or nuts". There's
// always at least one, since a label with no words may be an icon that promises something.
pub fn read_labels(text: Str) -> List<Label> {
  claim result.size > 0 and every label in result { is_as_worded(label) }
  claim every stretch in label_stretches(text) {
    every piece in read_pieces(stretch.text) { accounts_for(result, stretch, piece) }
  }

  stretches = label_stretches(text)
  labels = stretches.flat_map(stretch => read_stretch(stretch))
  prove every stretch in stretches {
    every piece in read_pieces(stretch.text) { accounts_for(labels, stretch, piece) }
  } by {
    more_labels_account_for(read_stretch(stretch), labels, stretch)
  }

  labels
}

fn label_stretches(text: Str) -> List<Stretch> {
  promise_lists.split(names.tidy(promise_lists.without_lead_colons(text)), ignores_dashes: true)
}

// The piece isn't passed over. It stays as it is, known or not, unless it's just an item of a list.
spec fn accounts_for(labels: [Label], stretch: Stretch, piece: Label) -> Bool {
  opaque
  labels.has(piece)
    or stands_in(labels, stretch.opening, piece)
    or stands_in(labels, stretch.closing, piece)
}

proof fn more_labels_account_for(labels: [Label], more: [Label], stretch: Stretch) {
  require every label in labels { more.has(label) }
  claim every piece: Label {
    if accounts_for(labels, stretch, piece) { accounts_for(more, stretch, piece) }
  }
}

// A label has a diet only if all of its words together are one of that diet's wordings.
spec fn is_as_worded(label: Label) -> Bool {
  label.diet is none or label.diet == diets_by_wording.get(names.fold(label.printed))
}

// The piece is this item and no more, and one of the labels is a known wording that quotes it.
spec fn stands_in(labels: [Label], item: Item?, piece: Label) -> Bool {
  piece.diet is none
    and item is some(listed)
    and names.fold(piece.printed) == names.fold(listed.printed)
    and any label in labels {
      label.diet is not none and label.printed.contains(listed.printed)
    }
}

fn read_stretch(stretch: Stretch) -> List<Label> {
  claim result.size > 0 and every label in result { is_as_worded(label) }
  claim every piece in read_pieces(stretch.text) { accounts_for(result, stretch, piece) }

  var pieces = read_pieces(stretch.text)
  if stretch.opening is some(item) { spell_out(edit pieces, item, holder: 0, place: 0) }
  if stretch.closing is some(item) {
    spell_out(edit pieces, item, holder: pieces.size - 1, place: pieces.size)
  }

  pieces
}

// Adds an item's promise, unless the piece that holds the item already makes it. The promise only
// replaces a piece that has no other word, since those words still aren't understood.
fn spell_out(edit pieces: List<Label>, item: Item, holder: Int, place: Int) {
  claim pieces.size >= (old pieces).size
  claim every piece in pieces { (old pieces).has(piece) or is_as_worded(piece) }
  claim every piece in old pieces { pieces.has(piece) or stands_in(pieces, item, piece) }

  promise = promise_of(item) else return
  if pieces[holder].diet is not none { return }
  if names.fold(pieces[holder].printed) == names.fold(item.printed) {
    pieces[holder] = promise
  } else {
    pieces.insert(place, promise)
  }
}

// Reads each piece between separators as a wording that's spelled out in full, or as short forms.
fn read_pieces(text: Str) -> List<Label> {
  claim result.size > 0 and every label in result { is_as_worded(label) }
  claim every piece in with_commas(text).split(',') {
    piece.is_blank() or is_quoted(result, piece.trim())
  }

  pieces = with_commas(text).split(',').list().filter(piece => not piece.is_blank())
  if pieces.is_empty() { return [Label { printed: text, diet: none }] }
  labels = pieces.flat_map(piece => read_piece(piece.trim()))
  prove every piece in pieces { is_quoted(labels, piece.trim()) } by {
    more_labels_quote(read_piece(piece.trim()), labels, piece.trim())
  }

  labels
}

// One label is the whole piece, or else each of its words is a short form with a label of its own.
spec fn is_quoted(labels: [Label], piece: Str) -> Bool {
  opaque
  (any label in labels { label.printed == piece })
    or every word in piece.split(' ') { is_short_form(word) and labels.has(read_wording(word)) }
}

proof fn more_labels_quote(labels: [Label], more: [Label], piece: Str) {
  require is_quoted(labels, piece) and every label in labels { more.has(label) }
  claim is_quoted(more, piece)
}

fn read_piece(piece: Str) -> List<Label> {
  claim result.size > 0 and every label in result { is_as_worded(label) }
  claim is_quoted(result, piece)

  words = piece.split(' ').list()
  if words.size > 1 and words.all(word => is_short_form(word)) {
    words.map(word => read_wording(word))
  } else {
    [read_wording(piece)]
  }
}

fn is_short_form(word: Str) -> Bool {
  folded = names.fold(word)
  Diet.all.any(diet => diet.short_forms.has(folded))
}

fn read_wording(printed: Str) -> Label {
  Label { printed, diet: diets_by_wording.get(names.fold(printed)) }
}

// The text has nothing but what separates promises, such as commas and dashes.
pub fn is_only_separators(text: Str) -> Bool {
  with_commas(text).split(',').all(piece => names.fold(piece).is_empty())
}

// Puts a comma in place of each separator.
fn with_commas(text: Str) -> Text {
  var listed: Text = text
  for separator in separators { listed = listed.replace(separator, ",") }
  listed
}

// What an item of a list promises once it's spelled out alone, if that's a known wording.
pub fn promise_of(item: Item?) -> Label? {
  for printed in (try item).wordings {
    if diets_by_wording.get(names.fold(printed)) is some(diet) { return Label { printed, diet } }
  }

  none
}

// Adds to what a label was read as the promises that its words make as ordinary text. If it was all
// understood, it only gains one that rules out more, as "nut free" does in "Tree – nut free".
pub fn with_further(labels: [Label], in_prose: [Label]) -> List<Label> {
  claim labels.is_prefix_of(result) and every promise in in_prose { covers(result, promise) }
  claim if labels.any(label => label.diet is none) {
    every promise in in_prose { result.has(promise) }
  }

  if labels.any(label => label.diet is none) { return labels + in_prose }
  allowed = Substance.all.filter(each => not labels.any(label => label.rules_out(each)))
  labels + in_prose.filter(promise => allowed.any(each => promise.rules_out(each)))
}

// Whatever the promise rules out, one of the labels does too.
pub spec fn covers(labels: [Label], promise: Label) -> Bool {
  every substance: Substance {
    if promise.rules_out(substance) {
      any label in labels { label.rules_out(substance) }
    }
  }
}

fn Label.rules_out(self, substance: Substance) -> Bool {
  @diet is some(diet) and rules_out(diet, substance)
}
