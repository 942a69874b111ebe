// Decides when two names that people typed are the same name.
import unicode

// A name without the differences that don't count. The kitchen's records are looked up by it.
pub type Key = distinct Text

// Ignores case, spacing, invisible characters and a typesetter's quotes and dashes, and reads "&"
// as "and". Nothing looser is safe: "nut roast" and "nut-free roast" are different dishes.
pub fn key(name: Str) -> Key {
  var plain = ""
  for char in name.chars {
    match char {
      '‘' | '’' => plain.add("'")
      '“' | '”' => plain.add("\"")
      '-' | '\u{2010}'..='\u{2015}' => plain.add(" ")
      '&' => plain.add(" and ")
      else => if not unicode.is_default_ignorable(char) { plain.push_char(char) }
    }
  }

  Key(unicode.name_key(tidy(plain)))
}

// Puts text on one line, with single spaces between its words.
pub fn tidy(text: Str) -> Text { unicode.words(text).join(" ") }
