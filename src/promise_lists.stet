// Finds lists of promises that share a wording, as in "no dairy or nuts" or "egg and dairy free".
// It only spells the items out. Which of them are promises is for wordings.stet to say.
import unicode
import ./names

// An item such as "nuts", and the ways to spell it out alone, such as "no nuts". It can have two,
// since a list may both follow "no" and come before "free".
pub type Item { pub readonly printed: Text, pub readonly wordings: List<Text> }
  claim every wording in @wordings { wording.contains(@printed) }

// The text from one list's joiner to the next. It may open with an item of the list before it, and
// close with the first item of the list after it.
pub data Stretch {
  joiner: Text = "",  // What was left out just before it.
  opening: Item? = none,
  text: Text = "",
  closing: Item? = none,
}

pub spec fn rejoined(stretches: [Stretch]) -> [u8] {
  stretches.flat_map(stretch => stretch.joiner.bytes + stretch.text.bytes)
}

// Cuts the text at the joiners of its lists. Only those are left out, so any wording that's printed
// in full is still whole. A dash ends a list, as in "egg and nuts - free", unless dashes are
// ignored.
pub fn split(text: Str, ignores_dashes: Bool = false) -> List<Stretch> {
  claim result.size > 0 and rejoined(result) == text.bytes
  claim every stretch in result { stretch.joiner.is_empty() or is_joiner(stretch.joiner) }

  words = read_words(text, ignores_dashes)
  var stretches = List<Stretch>(), stretch = Stretch {}, start = 0, first = 0
  while first < words.size {
    invariant 0 <= start <= text.size
      and rejoined(stretches) + stretch.joiner.bytes == text.bytes[..start]

    var end = first + 1
    while end < words.size and words[end].link == :joiner {
      invariant every at in first + 1..end { words[at].link == :joiner }

      end += 1
    }

    for index, item in read_items(text, words, first, end) {
      invariant 0 <= start <= text.size
        and rejoined(stretches) + stretch.joiner.bytes == text.bytes[..start]
      invariant every done in stretches + [stretch] {
        done.joiner.is_empty() or is_joiner(done.joiner)
      }

      if index == 0 {
        stretch.closing = item
        continue
      }

      (previous, word) = (words[first + index - 1], words[first + index])
      stretch.text = text[start..previous.end]
      joiner = text[previous.end..word.start]
      stretches.push(replace(edit stretch, Stretch { joiner, opening: item }))
      start = word.start
    }

    first = end
  }

  stretch.text = text[start..]
  stretches + [stretch]
}

// The items that these joined words make, or none at all if they have no wording to share.
fn read_items(text: Str, words: [Word], first: Int, end: Int) -> List<Item> {
  claim result.is_empty() or result.size == end - first

  if end - first < 2 { return [] }
  lead = lead_before(words, first).map(at => text[words[at].start..words[first].start])
  is_before_free = words.get(end) is some(next) and next.link == :space and next.folded == "free"
  if lead is none and not is_before_free { return [] }

  var items = List<Item>()
  for at in first..end {
    printed = text[words[at].start..words[at].end]
    var wordings = List<Text>()
    if lead is some(before) { wordings.push(before + printed) }
    if is_before_free and not is_denied(words, at) {
      // The last item keeps the wording that it's printed in, as in "no dairy, gluten free".
      rank = if at == end - 1 { 0 } else { wordings.size }
      wordings.insert(rank, printed + text[words[end - 1].end..words[end].end])
    }

    items.push(Item { printed, wordings })
  }

  items
}

// A lead is a wording that comes before its items. These say that a dish has none of them.
const plain_excluding_leads = [
  "no", "contains no", "contains neither", "without", "free from", "free of", "does not contain",
  "do not contain", "doesn't contain", "don't contain",
]

pub const excluding_leads: List<Text> =
  plain_excluding_leads.flat_map(lead => ["{lead}", "{lead} any"])

const leads: List<Text> = excluding_leads + ["suitable for"]
const max_lead_words = names.most_words(leads)

// Where the lead that's right before this word begins, unless there's none or it's denied.
fn lead_before(words: [Word], at: Int) -> Int? {
  start = try lead_at_end(words[..at])
  if words[at].link == :space and not is_denied(words, start) { start } else { none }
}

// Where the longest lead that these words end with begins.
fn lead_at_end(words: [Word]) -> Int? {
  for start in max(words.size - max_lead_words, 0)..words.size {
    is_unbroken = words[start + 1..].all(word => word.link == :space)
    if is_unbroken and leads.has(words[start..].map(word => word.folded).join(" ")) { return start }
  }

  none
}

// Takes each ":" or ":-" that's right after a lead for a space, as in "Free from: dairy, nuts".
pub fn without_lead_colons(text: Str) -> Text {
  claim result.size == text.size and every at in 0..text.size {
    result[at] == text[at] or (text[at] is ':' | '-' and result[at] == ' ')
  }

  // A hyphen only goes with the colon before it.
  claim every at in 0..text.size {
    if text[at] == '-' and result[at] == ' ' { at > 0 and result[at - 1] != text[at - 1] }
  }

  var spaced = ""
  while text[spaced.size..].find(':') is some(size) {
    before = text[spaced.size..][..size]
    spaced.add(before)
    is_space = ends_with_lead(before)
    spaced.push(if is_space { ' ' } else { ':' })

    // If the last hyphen of ":--" were left, it would be a dash, and end the list.
    while is_space and text.get(spaced.size) == '-' { spaced.push(' ') }
  }

  spaced + text[spaced.size..]
}

fn ends_with_lead(text: Str) -> Bool {
  words = read_words(text, ignores_dashes: true)
  lead_at_end(words) is not none and marks_in(text[words[words.size - 1].end..]).is_empty()
}

fn is_denied(words: [Word], at: Int) -> Bool {
  at > 0 and words[at].link == :space and is_denial(words[at - 1].folded)
}

// Such a word cancels the wording right after it.
pub fn is_denial(folded: Str) -> Bool { folded == "not" or folded == "non" }

// A word's place in the text, and what comes between it and the word before.
type Word { folded: Text, start: Int, end: Int, link: Link }
type Link = space | joiner | stop

// "And" and "or" count as links and not as words, and so does a "nor" that joins two words. "Tree
// nuts" and "za'atar" are one word each.
fn read_words(text: Str, ignores_dashes: Bool) -> List<Word> {
  claim every at in 1..result.size {
    if result[at].link == :joiner {
      text.slice(result[at - 1].end, result[at].start) is some(between) and is_joiner(between)
    }
  }

  var words = List<Word>()
  for (start, end) in word_spans(text) {
    folded = names.fold(text[start..end])
    if folded.is_empty() or folded == "and" or folded == "or" { continue }
    if words is [.., before, last] and last.folded == "nor" and is_joiner(text[before.end..start]) {
      // In "egg, nor free", it's the last item of a list.
      if last.link != :joiner or folded != "free" { _ = words.pop() }
    }

    var link = Link.stop
    if edit words.last() is some(last) {
      between = text[last.end..start]
      link = read_link(between, ignores_dashes)
      is_tree_nut =
        link == :space and last.folded == "tree" and (folded == "nut" or folded == "nuts")
      is_apostrophe =
        between == "'" or between == "’" or (between == "‘" and last.folded is "doesn" | "don")
      if is_tree_nut or is_apostrophe {
        last.folded.add((if is_apostrophe { "'" } else { " " }) + folded)
        last.end = end
        continue
      }
    }

    words.push(Word { folded, start, end, link })
  }

  words
}

pub fn is_word_char(char: Char) -> Bool {
  not char.is_space() and not unicode.is_punctuation_or_symbol(char)
}

fn word_spans(text: Str) -> List<(Int, Int)> {
  var spans = List<(Int, Int)>(), start = 0
  for (at, char) in unicode.char_indices(text) {
    if is_word_char(char) { continue }
    if start < at { spans.push((start, at)) }
    start = at + char.utf8_size()
  }

  if start < text.size { spans.push((start, text.size)) }
  spans
}

const joiners = [",", "/", "and", "or", "nor", "and/or", ",and", ",or", ",nor", ",and/or"]

// Folded text has "and" for "&", and no hyphens or dashes.
fn marks_in(between: Str) -> Text { names.fold(between).replace(" ", "") }

pub fn is_joiner(between: Str) -> Bool { joiners.has(marks_in(between)) }

fn read_link(between: Str, ignores_dashes: Bool) -> Link {
  claim (result == :joiner) == is_joiner(between)

  marks = marks_in(between)
  is_dash = between.contains(" - ") or between.chars.any(char => char is '\u{2012}'..='\u{2015}')
  if joiners.has(marks) {
    :joiner
  } else if marks.is_empty() and (ignores_dashes or not is_dash) {
    :space
  } else {
    :stop
  }
}
