// Finds the notes that a dish's name ends in, as in "Brownie (GF)" or "Sea bass*".
import ./names

// A note is a footnote's mark, or text in round or square brackets with no bracket inside it.
spec fn is_note(text: [u8]) -> Bool {
  text == "*".bytes
    or text == "†".bytes
    or text == "‡".bytes
    or (text.size >= 2
      and (text[0], text[text.size - 1]) is ('(', ')') | ('[', ']')
      and every at in 1..text.size - 1 { text[at] is not '(' | ')' | '[' | ']' })
}

// The stem is the name without its last note, and without the spaces before that.
spec fn is_one_note_less(stem: Str, name: Str) -> Bool {
  any start in 0..name.size {
    is_note(name.bytes[start..])
      and name.slice(0, start) is some(before)
      and stem == before.trim_end()
  }
}

spec fn ends_in_note(name: Str) -> Bool {
  any start in 0..name.size { is_note(name.bytes[start..]) }
}

// What's left of the name as its notes come off the end, one at a time. The first is all of it.
pub fn stems(name: Str) -> List<Str> {
  claim result.size > 0 and result[0] == name and not ends_in_note(result[result.size - 1])
  claim every at in 1..result.size { is_one_note_less(result[at], result[at - 1]) }

  var stems: List<Str> = [name], left = name
  while note_start(left) is some(start) {
    invariant stems.size > 0 and stems[0] == name and stems[stems.size - 1] == left

    left = left[..start].trim_end()
    stems.push(left)
  }

  stems
}

const marks = ["*", "†", "‡"]

// Where the note that the name ends in begins.
fn note_start(name: Str) -> Int? {
  claim if result is some(start) {
    0 <= start < name.size and is_note(name.bytes[start..])
  } else {
    not ends_in_note(name)
  }

  for mark in marks {
    if name.ends_with(mark) { return name.size - mark.size }
  }

  opening_bracket(name.bytes)
}

// Where each note in brackets opens and closes, wherever in the text it is.
pub fn bracket_pairs(text: [u8]) -> List<(Size, Size)> {
  claim result.size <= text.size
  claim every (opening, closing) in result {
    opening < closing < text.size and is_note(text[opening..closing + 1])
  }

  var pairs = List<(Size, Size)>()
  for closing in 0..text.size {
    if opening_bracket(text[..closing + 1]) is some(opening) { pairs.push((opening, closing)) }
  }

  pairs
}

// The only rule for pairing a name's brackets. If the text ends in a closing one, it pairs with the
// nearest bracket before it, so long as that opens and is of the same shape.
fn opening_bracket(text: [u8]) -> Size? {
  opening: u8 = match try text.last() {
    ')' => '('
    ']' => '['
    else => return none
  }

  start = try text[..text.size - 1].find_last_where(names.is_bracket)
  if text[start] == opening { start } else { none }
}
