// Parses TOML with Python's tomllib. toml_parser.py answers the port.
import glue

// The records have no use for numbers, dates, Booleans or deep nesting, so those are all `other`.
pub type Value = text(Text) | list(List<Value>) | fields(List<Field>) | other
pub data Field { name: Text, value: Value }

pub port TomlParser {
  parse(source: Str) readonly -> Value fails glue.LibraryError
}
