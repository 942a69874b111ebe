// Finds the notes that a dish's name ends in, as in "Brownie (GF)" or "Sea bass*".

// What's left of the name as its notes come off the end, one at a time. The first is all of it.
pub fn stems(name: Str) -> List<Str> {
  var stems: List<Str> = [name], left = name
  while note_start(left) is some(start) {
    left = left[..start].trim_end()
    stems.push(left)
  }

  stems
}

const marks = ["*", "†", "‡"]

// Where the note that the name ends in begins.
fn note_start(name: Str) -> Int? {
  for mark in marks {
    if name.ends_with(mark) { return name.size - mark.size }
  }

  opening: u8 = match try name.bytes.last() {
    ')' => '('
    ']' => '['
    else => return none
  }

  start = try name.bytes[..name.size - 1].find_last_where(byte => byte is '(' | ')' | '[' | ']')
  if name[start] == opening { start } else { none }
}
