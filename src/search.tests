import sim
import unicode
import ./drawing { pick, without_repeats }
import ./drawn_promises { DrawnPromiseList, Frame, joiners, plain_words }
import ./wordings { phrases_for }

pub fn promised(prose: Str) -> List<Diet?> { find_promises(prose).map(label => label.diet) }

pub fn quoted(prose: Str) -> Text {
  without_repeats(find_promises(prose)).map(label => label.printed).join(", ")
}

expect promised("Gluten\u{2011}free brownie (contains NO nuts)") == [:gluten_free, :nut_free]

test "prose that promises nothing isn't taken for a label" {
  expect promised(
    each(
      "Pine nuts, free-range egg",
      "Pine nuts - free-range egg",
      "Pine nuts – free-range egg",
      "Non-vegetarian thali",
      "Not suitable for vegans",
      "Henry V pie",
      "We've made a non-GF tart",
      "",
    )
  ) == []
}

test "a promise isn't hidden by a wording that shares its first word" {
  expect quoted("Oat milk free from nuts") == "milk free, free from nuts"
}

// "Tree" is left out, since it makes another promise of "nut free", and "not", which cancels one.
fn words_of_wordings(numbers: [u8]) -> Text {
  phrases = Diet.all.flat_map(diet => phrases_for(diet)).join(" ")
  words = without_repeats(plain_words(phrases)).filter(word => word is not "tree" | "not")
  numbers.map(number => words[Int(number) % words.size]).join(" ")
}

test "no words around a phrase hide it, even those of other wordings" (
  before: List<u8>,
  after: List<u8>,
  diet: Diet,
) {
  (opening, ending) = (words_of_wordings(before), words_of_wordings(after))
  for phrase in phrases_for(diet) { expect promised("{opening} {phrase} {ending}").has(diet) }
}

test "short forms that stand apart are found in prose" {
  expect promised(each("With cream (v, gf)", "With cream. V GF")) == [:vegetarian, :gluten_free]
}

test "a short form isn't hidden by the words beside it" {
  expect quoted("Dairy free and GF") == "dairy free, gf"
  expect quoted("A GF brownie") == "gf"
  expect quoted("(V and VG)") == "v, vg"
}

test "a short form counts among any other words" (before: List<u8>, after: List<u8>) {
  diet = each(Diet.all.filter(diet => not diet.short_forms.is_empty()))
  for short_form in diet.short_forms {
    // Only these two have other meanings, so only they need more than a space around them.
    var beside = List<Str>()
    beside.extend(joiners)
    if short_form is not "v" | "ve" { beside.push(" ") }
    opening = words_of_wordings(before) + sim.one_of(beside)
    ending = sim.one_of(beside) + words_of_wordings(after)
    expect promised("{opening}{short_form.upper_ascii()}{ending}").has(diet)
  }
}

test "a short form stands apart when it's a whole item of a list" {
  expect quoted("GF and dairy free") == "gf, dairy free"
  expect quoted("Henry V and dairy free") == "dairy free"
}

test "a short form stands apart after a colon, even one that follows a lead" {
  frame = each(Frame.all.filter(frame => not frame.before.is_empty()))
  expect quoted("{frame.before.trim()}{each(":", ":-")} V{each(", ", " ")}DF") == "v, df"
  expect promised("{frame.before.trim()}: VE. Without: nuts").has(:vegan)
}

test "a promise isn't hidden by an en dash or a footnote's mark" {
  expect quoted("Tree nut–free") == "tree nut free"
  expect quoted(each("No dairy or nuts²", "No dairy* or nuts")) == "no dairy, no nuts"
}

// Sets the hyphens as dashes and gives the words footnotes, as the numbers choose.
fn typeset(text: Str, numbers: [u8]) -> Text {
  var printed = ""
  for at, word in text.words().list() {
    number = numbers.get(at) else 0
    (letters, rest) =
      unicode.split_prefix_where(word, char => not unicode.is_punctuation_or_symbol(char))
    mark = pick(["", "*", "**", "†", "‡", "¹", "²", "¹⁰"], number)
    hyphen = pick(["-", "\u{2011}", "\u{2012}", "–", "−"], number)
    is_whole = not letters.is_empty() and not rest.starts_with("'") and not rest.starts_with("’")
    printed.add(letters + (if is_whole { mark } else { "" }) + rest.replace("-", hyphen) + " ")
  }

  printed
}

test "typesetting takes no promise away" (list: DrawnPromiseList, numbers: List<u8>) {
  found = promised(typeset(list.printed(), numbers))
  for diet in promised(list.printed()) { expect found.has(diet) }
}
