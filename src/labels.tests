import sim
import ./drawing { pick }
import ./drawn_promises { DrawnPromiseList, jumble, plain_words }
import ./requests { Request }
import ./wordings { phrases_for }

pub fn diets_in(text: Str) -> List<Diet?> { read_labels(text).map(label => label.diet) }

// Puts a question mark after each label that's unknown.
pub fn as_read(text: Str) -> Text {
  read_labels(text).map(each => each.printed + if each.diet is none { "?" } else { "" }).join(", ")
}

test "one label can make several promises" {
  expect diets_in("(V, GF)") == [:vegetarian, :gluten_free]
  expect diets_in(each("no nuts or dairy", "no nuts, dairy")) == [:nut_free, :dairy_free]
  expect diets_in("Vegan · no soya and no sesame") == [:vegan, :soy_free, :sesame_free]
}

test "wording that isn't known is kept, and isn't guessed at" {
  expect read_labels("Halal") == [Label { printed: "Halal", diet: none }]
  expect diets_in("not vegan") == [none]
  expect diets_in("vegan or vegetarian") == [none]
  expect diets_in("no nuts; dairy") == [:nut_free, none]
  expect diets_in(each("", " ", "()")) == [none]
}

test "a denial in a label is unknown" {
  expect diets_in("Not suitable for vegetarians or vegans") == [none]
  expect as_read("Not spicy, gluten and dairy free") == "Not spicy?, gluten free, dairy free"
  expect as_read("Not gluten or dairy free") == "Not gluten?, dairy free"
}

test "short forms with only spaces between them are read as with commas" (
  first: u8,
  others: List<u8>,
) {
  forms = ([first] + others).map(number => pick(["V", "VG", "ve", "GF", "Df", "NF"], number))
  (before, after) = each(("", ""), ("(", ")"), ("No nuts, ", "; vegan"), ("", " and egg free"))
  spaced = before + forms.join(each(" ", "\u{a0}", " \n ")) + after
  listed = before + forms.join(", ") + after
  expect read_labels(spaced) == read_labels(listed) and not diets_in(spaced).has(none)
  expect Request.read(spaced) == Request.read(listed)
}

test "short forms stay unknown if anything else is among them" {
  text = each("V GF halal", "V halal GF", "Not V GF", "V GF*", "V-GF", "V GF nut free")
  expect as_read(text) == "{text}?"
}

fn known_labels(text: Str) -> List<Label> {
  read_labels(text).filter(label => label.diet is not none)
}

test "a list in a label promises what its items do one by one" (list: DrawnPromiseList) {
  expect diets_in(list.printed()) == list.meant()
  expect known_labels(list.printed()) == known_labels(list.one_by_one())
}

test "a label's list is quoted in the card's own spelling" {
  expect as_read("Gluten- and dairy-free") == "Gluten-free, dairy-free"
  expect as_read("Egg– and dairy–free") == "Egg–free, dairy–free"
  expect as_read("No dairy, wheat or Tree Nuts") == "No dairy, wheat?, No Tree Nuts"
  expect as_read("Vegan, GF and nut free") == "Vegan, GF, nut free"
  expect as_read("No dairy, egg, gluten - free") == "No dairy, No egg, gluten - free"
}

test "words around a label's list are unknown, and its promises are still checked" {
  expect as_read("Made without nuts or egg") == "Made without nuts?, without nuts, without egg"
  expect as_read("Egg and nut free cake") == "Egg free, nut free, nut free cake?"
  expect as_read("No egg or nuts*") == "No egg, No nuts, nuts*?"
}

test "no list hides a label that's printed in full" (
  before: List<u8>,
  after: List<u8>,
  diet: Diet,
) {
  wording = sim.one_of(phrases_for(diet) + diet.short_forms.map(short_form => "{short_form}"))
  expect diets_in("{jumble(before)}, {wording}, {jumble(after)}").has(diet)
}

test "a word that isn't understood leaves a label unknown, wherever it is" (
  list: DrawnPromiseList,
  position: u16,
) {
  text = list.printed()
  at = Int(position) % (text.size + 1)
  if text.slice(0, at) is some(before) {
    labels =
      read_labels("{before}{each(" halal ", ", halal, ", " or halal ", "'halal")}{text[at..]}")
    expect labels.any(label => label.diet is none and label.printed.contains("halal"))
  }
}

// Every word is in some label, and a label only has a diet if it's just one of that diet's
// wordings.
fn expect_no_word_passed_over(text: Str) {
  labels = read_labels(text)
  quoted_words = labels.flat_map(label => plain_words(label.printed))
  words = plain_words(text)
  for word in words {
    expect quoted_words.count(each => each == word) >= words.count(each => each == word)
  }

  for label in labels {
    diet = label.diet else continue
    wordings = phrases_for(diet) + diet.short_forms.map(short_form => "{short_form}")
    expect wordings.map(wording => plain_words(wording)).has(plain_words(label.printed))
  }
}

const strange_words = [
  "halal", "may", "traces", "except", "on request", "*", "?", "20", "🌱", "清真",
]

test "no word of a jumbled label is passed over" (parts: List<(List<u8>, u8?)>) {
  pieces = parts.map(((numbers, strange)) => {
    jumble(numbers) + if strange is some(number) { pick(strange_words, number) } else { "" }
  })

  expect_no_word_passed_over(pieces.join(" "))
}

// Long jumbles nearly always have some unknown piece, so short ones are all tried.
test "no word of any short label is passed over" {
  words = ["no", "free", "not", "egg", "tree", "nuts", "V", "halal", "*", "or", ",", "-"]
  var texts: List<Text> = [each(words)]
  for _ in 0..3 {
    texts = texts.flat_map(text => words.map(word => "{text} {word}"))
    for text in texts { expect_no_word_passed_over(text) }
  }
}

test "any strange word among well-formed promises leaves something unknown" (
  drawn: List<(DrawnPromiseList, u8)>,
  strange: u8,
  position: u16,
) {
  links = [", ", "; ", " and ", " & ", ". ", "/", " + "]
  text = drawn.map(((list, link)) => list.understood().printed() + pick(links, link)).join("")
  at = text.first_bytes(Int(position) % (text.size + 1)).size
  word = pick(strange_words, strange)
  changed =
    "{text[..at]}{each("", " ", ", ", " or ")}{word}{each("", " ", ", ", " and ")}{text[at..]}"
  expect read_labels(changed).any(label => label.diet is none and label.printed.contains(word))
  expect Request.read(changed) is none
}
