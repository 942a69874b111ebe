// Lists of promises for generated tests: how they're printed, and what a guest takes them to mean.
import ./diets { Diet }
import ./drawing { pick }

// The wording that a list's items share.
pub table Frame  | before: Str         | after: Str {
  no             | "No "               | ""
  contains_no    | "contains no "      | ""
  neither        | "Contains neither " | ""
  without        | "WITHOUT "          | ""
  free_from      | "Free-from "        | ""
  free_of        | "Free of "          | ""
  does_not       | "Does not contain " | ""
  do_not         | "do NOT contain "   | ""
  does_not_short | "Doesn’t contain "  | ""
  do_not_short   | "DON'T contain "    | ""
  suitable_for   | "Suitable for "     | ""
  free           | ""                  | " Free"
  hyphen_free    | ""                  | "-free"
}

pub const joiners = [
  ", ", ",", " and ", " AND ", " or ", " & ", "&", "/", " / ", ", and ", ", or ", " and/or ",
  "- and ", "-, ", "-/", "-or-",
]

// Unlike the others, "nor" means nothing outside a list.
const list_joiners = [" nor ", ", NOR ", "- nor "]

const other_words = ["wheat", "MSG", "za'atar", "jalapeños", "E220"]

// An item names its diet if it has one. The numbers choose its spelling, and the joiner before it.
pub data DrawnItem { diet: Diet?, spelling: u8, joiner: u8 }
pub data DrawnPromiseList { frame: Frame, items: List<DrawnItem> } where items.size > 0

fn DrawnItem.word(self) -> Text {
  diet = @diet else return pick(other_words, @spelling)
  if diet.subjects.is_empty() { "{diet.title}s" } else { pick(diet.subjects, @spelling) }
}

pub fn DrawnPromiseList.printed(self) -> Text {
  var text: Text = @frame.before
  for index, item in @items {
    if index > 0 { text.add(pick(joiners[..] + list_joiners[..], item.joiner)) }
    text.add(item.word())
  }

  text + @frame.after
}

pub fn DrawnPromiseList.one_by_one(self) -> Text {
  @items.map(item => "{@frame.before}{item.word()}{@frame.after}").join(". ")
}

// The list with a colon after the wording that leads it, if one does.
pub fn DrawnPromiseList.with_colon(self, colon: Str) -> Text {
  if @frame.before.is_empty() { return @printed() }
  @frame.before.trim() + colon + @printed().trim_prefix(@frame.before)
}

// What a guest takes each item to promise. "No vegans" and "suitable for nuts" promise nothing.
pub fn DrawnPromiseList.meant(self) -> List<Diet?> {
  @items.map(item => {
    diet = try item.diet
    if diet.subjects.is_empty() == (@frame == :suitable_for) { diet } else { none }
  })
}

// Puts a diet that suits the list's frame in place of each item that would be unknown.
pub fn DrawnPromiseList.understood(self) -> DrawnPromiseList {
  usual: Diet = if @frame == :suitable_for { :vegan } else { :nut_free }
  meant = @meant()
  items = List.filled_by(@items.size, at => DrawnItem { ..@items[at], diet: meant[at] else usual })
  DrawnPromiseList { frame: @frame, items }
}

// Whatever can begin, join, end or deny a list, to be put together in any order.
const fragments = [
  "no ",
  "contains ",
  "without ",
  "free ",
  "from ",
  "not ",
  "non-",
  "and ",
  "or ",
  ", ",
  "&",
  "/",
  "-",
  " - ",
  "–",
  ". ",
  "(",
  "'",
  "\u{200b}",
  "tree ",
  "nuts",
  "egg ",
  "suitable ",
  "for ",
  "vegans ",
  "V ",
  "wheat ",
  "crème",
]

pub fn jumble(numbers: [u8]) -> Text { numbers.map(number => pick(fragments, number)).join("") }

// A label's words by a plain rule, in which any mark that isn't a separator is part of a word.
pub fn plain_words(text: Str) -> List<Text> {
  var spaced = text.lower_ascii().replace("\u{200b}", "")
  for mark in ",;/+|·•()[].&-–".chars { spaced = spaced.replace("{mark}", " ") }
  spaced.words().filter(word => word != "and" and word != "or").map(word => "{word}")
}
