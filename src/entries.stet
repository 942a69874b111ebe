// Reads a TOML file that's a list of entries, such as `[[recipe]]` tables. Whatever isn't expected
// is refused, since a misspelled `may_contain` that was skipped would drop a warning.
import ./names
import ./toml_parser { Field, TomlParser, Value }

pub data InvalidRecords { message: Text }

// `place` tells the reader of a message which entry is meant.
pub type Entry { place: Text, fields: List<Field> }

// `kind` is the name of the tables, and `allowed` their fields. The first of those names the entry.
pub fn read(source: Str, kind: Str, allowed: [Str]) -> List<Entry> {
  document = TomlParser.parse(source) catch e {
    fail InvalidRecords { message: "not valid TOML: {e.message}" }
  }

  :fields(sections) = document else panic("a TOML document is a table")
  var entries = List<Entry>()
  for section in sections {
    misplaced = InvalidRecords { message: "expected [[{kind}]] tables, not \"{section.name}\"" }
    if section.name != kind { fail misplaced }
    :list(items) = section.value else fail misplaced
    for index, item in items {
      :fields(fields) = item else fail misplaced
      entries.push(Entry.checked("{kind} {index + 1}", fields, allowed))
    }
  }

  entries
}

fn Entry.checked(place: Str, fields: [Field], allowed: [Str]) -> Entry {
  var entry = Entry { place, fields: copy fields }
  if entry.get(allowed[0]) is some(:text(name)) { entry.place = "{place} ({names.tidy(name)})" }
  if fields.first_where(field => not allowed.has(field.name)) is some(stray) {
    fail entry.invalid("\"{stray.name}\" isn't one of {allowed.join(", ")}")
  }

  entry
}

pub fn Entry.invalid(self, problem: Str) -> InvalidRecords {
  InvalidRecords { message: "{@place}: {problem}" }
}

fn Entry.get(self, field: Str) -> read Value? {
  (try @fields.first_where(each => each.name == field)).value
}

pub fn Entry.name(self, field: Str) -> Text {
  value = @get(field) else fail @invalid("{field} is missing")
  as_name(value) else fail @invalid("{field} has to be a name in quotes")
}

// A list that's left out is empty.
pub fn Entry.name_list(self, field: Str) -> List<Text> {
  value = @get(field) else return []
  as_names(value) else fail @invalid("{field} has to be a list of names in quotes")
}

// Reads a table such as `{ butter = ["oil", "ghee"] }`. One that's left out is empty.
pub fn Entry.name_lists(self, field: Str) -> List<(Text, List<Text>)> {
  value = @get(field) else return []
  problem = @invalid("{field} has to be a table with a list of names for each key")
  :fields(fields) = value else fail problem
  fields.map(each => (each.name, as_names(each.value) else fail problem))
}

fn as_name(value: Value) -> Text? {
  :text(text) = value else return none
  if Text(names.key(text)).is_empty() { none } else { names.tidy(text) }
}

fn as_names(value: Value) -> List<Text>? {
  :list(items) = value else return none
  var found = List<Text>()
  for item in items { found.push(try as_name(item)) }
  found
}
