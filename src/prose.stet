// Ordinary text, and the places where markup cuts it. Without the style sheet, nobody can tell
// which of those a guest sees as a break. So the text is read in several ways, and a promise counts
// if any of them finds it.
import unicode
import ./labels { Label }
import ./names
import ./promise_lists
import ./search

// An `edge` is where a block, such as a paragraph or a table's cell, or a marked element begins or
// ends. A `seam` is any other tag, which may even be in the middle of a word. An `icon` is a
// seam where a style sheet may draw a picture.
pub type Cut = edge | seam | icon

type CutText { text: Text = "", cuts: List<(Size, Cut)> = [] }

// A `sup` may be a footnote in the middle of a wording, or a promise of its own. So once there is
// one, the text is also kept as if it had none.
pub type Prose { whole: CutText, without_sups: CutText?, open_sups: Size }

pub fn Prose.new() -> Prose {
  Prose { whole: CutText {}, without_sups: none, open_sups: 0 }
}

pub fn Prose.text(self) -> Str { @whole.text }

// The text with a space at each of these cuts.
pub fn Prose.spaced_at(self, spaces: [Cut]) -> Text {
  var spaced = "", start = 0
  for (end, cut) in @whole.cuts {
    if not spaces.has(cut) { continue }
    spaced.add("{@whole.text[start..end]} ")
    start = end
  }

  spaced + @whole.text[start..]
}

pub fn Prose.add(edit self, text: Str) {
  @whole.text.add(text)
  if @open_sups == 0 and edit @without_sups is some(rest) { rest.text.add(text) }
}

pub fn Prose.cut(edit self, cut: Cut) {
  @whole.cut(cut)
  if @open_sups == 0 and edit @without_sups is some(rest) { rest.cut(cut) }
}

pub fn Prose.open_sup(edit self) {
  if @without_sups is none { @without_sups = @whole }
  @open_sups += 1
}

pub fn Prose.close_sup(edit self) { @open_sups -= 1 }

pub fn Prose.promises(self) -> List<Label> {
  @whole.promises() + (@without_sups?.promises() else [])
}

fn CutText.cut(edit self, cut: Cut) { @cuts.push((@text.size, cut)) }

// A wording may run on past a cut, but the words beyond one mustn't hide it.
fn CutText.promises(self) -> List<Label> {
  passages = @passages()
  var readings: List<Text> = [@text, with_words_parted(passages.flat_map(pieces => pieces))]
  for pieces in passages {
    readings.append([pieces.join(""), with_words_parted(pieces)] + runs(pieces))
  }

  Set.of(readings.map(names.tidy)).keys().flat_map(search.find_promises)
}

// The stretches of text between edges, each in the pieces that its seams make.
fn CutText.passages(self) -> List<List<Text>> {
  var passages = List<List<Text>>(), pieces = List<Text>(), start = 0
  for (end, cut) in @cuts + [(@text.size, :edge)] {
    pieces.push(@text[start..end])
    start = end
    if cut == :edge { passages.push(replace(edit pieces, [])) }
  }

  passages
}

// Takes each cut inside a word for a space, as in "No <b>nuts</b><sup>1</sup>".
fn with_words_parted(pieces: [Text]) -> Text {
  var text = "", is_in_word = false
  for piece in pieces {
    chars = piece.char_list()
    first = chars.first() else continue
    if is_in_word and promise_lists.is_word_char(first) { text.push(' ') }
    text.add(piece)
    is_in_word = promise_lists.is_word_char(chars[chars.size - 1])
  }

  text
}

// Takes each seam for a full stop, as in "With cream<br>V", except after a denial or a drop cap.
fn runs(pieces: [Text]) -> List<Text> {
  var runs = List<Text>(), run = "", is_denied = false
  for at, piece in pieces {
    run.add(piece)
    if names.fold(piece).words().last() is some(word) { is_denied = promise_lists.is_denial(word) }
    goes_on = pieces.get(at + 1) is some(next) and (is_denied or is_drop_cap(piece, next))
    if not goes_on { runs.push(replace(edit run, "")) }
  }

  runs
}

fn is_drop_cap(piece: Str, next: Str) -> Bool {
  piece.char_list() is [initial]
    and unicode.is_upper(initial)
    and next.char_list() is [second, ..]
    and unicode.is_lower(second)
}
