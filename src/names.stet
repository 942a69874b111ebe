// Decides when two things that people typed are the same. Wordings are compared by `fold`. The
// names of dishes and ingredients are compared by `key`, since they can have brackets and no
// wording does.
import unicode

// A name without the differences that don't count. The kitchen's records are looked up by it.
pub type Key = distinct Text

// Folds the name, and drops the spaces beside its brackets. Nothing looser is safe: "nut roast" and
// "nut-free roast" are different dishes.
pub fn key(name: Str) -> Key {
  spaced = fold(name)
  if not spaced.bytes.any(is_bracket) { return Key(spaced) }
  var plain = ""
  for word in spaced.words() {
    if plain.bytes.last() is some(last) and not is_bracket(last) and not is_bracket(word[0]) {
      plain.push(' ')
    }

    plain.add(word)
  }

  Key(plain)
}

pub fn is_bracket(byte: u8) -> Bool { byte is '(' | ')' | '[' | ']' }

// Ignores case, spacing, invisible characters and a typesetter's quotes and dashes, and reads "&"
// as "and".
pub fn fold(text: Str) -> Text {
  var plain = ""
  for char in text.chars {
    match char {
      '‘' | '’' => plain.add("'")
      '“' | '”' => plain.add("\"")
      '-' | '\u{2010}'..='\u{2015}' => plain.add(" ")
      '&' => plain.add(" and ")
      else => if not unicode.is_default_ignorable(char) { plain.push_char(char) }
    }
  }

  unicode.name_key(tidy(plain))
}

// Puts text on one line, with single spaces between its words.
pub fn tidy(text: Str) -> Text { unicode.words(text).join(" ") }

// How many words the longest of these wordings has.
pub fn most_words(wordings: [Text]) -> Size {
  wordings.map(wording => wording.words().count()).max() else 0
}
