import sim
import unicode
import ./drawing { pick }
import ./labels { Label, read_labels }
import ./requests { Request }
import ./search { find_promises }
import ./wordings { phrases_for }

fn diets_in(text: Str) -> List<Diet?> { read_labels(text).map(label => label.diet) }

fn ruled_out(diet: Diet) -> Text {
  Substance.all.filter(each => rules_out(diet, each)).map(each => each.words).join(", ")
}

expect Substance.named("Tree Nuts") == :tree_nuts

// A supplier's "nuts" may or may not take in peanuts.
expect Substance.named("nuts") is none

test "each diet rules out what a guest would expect" {
  expect Diet.all.map(diet => "{diet.title}: {ruled_out(diet)}").join("\n") == """
    vegan: crustaceans, eggs, fish, meat, milk, molluscs, other animal products
    vegetarian: crustaceans, fish, meat, molluscs
    pescatarian: meat
    alcohol-free: alcohol
    celery-free: celery
    dairy-free: milk
    egg-free: eggs
    fish-free: fish
    gluten-free: gluten
    lupin-free: lupin
    mustard-free: mustard
    nut-free: peanuts, tree nuts
    peanut-free: peanuts
    sesame-free: sesame
    shellfish-free: crustaceans, molluscs
    soy-free: soy
    sulphite-free: sulphites
    tree-nut-free: tree nuts
    """
}

test "a promise can be worded in several ways" {
  text = each("No nuts", "NUT-FREE", "nut free", "Free from\nnuts", "Contains no nuts.", "(NF)")
  expect diets_in(text) == [:nut_free]
}

test "no wording stands for two diets" {
  diet = each(Diet.all)
  for phrase in phrases_for(diet) { expect diets_in(phrase) == [diet] }
  for short_form in diet.short_forms { expect diets_in(short_form) == [diet] }
}

test "one label can make several promises" {
  expect diets_in("(V, GF)") == [:vegetarian, :gluten_free]
  expect diets_in(each("no nuts or dairy", "no nuts, dairy")) == [:nut_free, :dairy_free]
  expect diets_in("Vegan · no soya and no sesame") == [:vegan, :soy_free, :sesame_free]
}

test "wording that isn't known is kept, and isn't guessed at" {
  expect read_labels("Halal") == [Label { printed: "Halal", diet: none }]
  expect diets_in("not vegan") == [none]
  expect diets_in("vegan or vegetarian") == [none]
  expect diets_in("no nuts; dairy") == [:nut_free, none]
  expect diets_in(each("", " ", "()")) == [none]
}

test "a request is refused unless all of it is understood" {
  expect Request.read("VG + no nuts + vegan")?.title() == "vegan + nut-free"
  expect Request.read("no dairy or nuts")?.title() == "dairy-free + nut-free"
  expect Request.read(each("", "halal", "vegan, halal", "no nuts or wheat")) is none
}

fn promised(prose: Str) -> List<Diet?> { find_promises(prose).map(label => label.diet) }

test "every phrase is found in prose" {
  diet = each(Diet.all)
  for phrase in phrases_for(diet) { expect promised("Our tart is {phrase} today.") == [diet] }
}

expect promised("Gluten\u{2011}free brownie (contains NO nuts)") == [:gluten_free, :nut_free]

test "short forms that stand apart are found too" {
  expect promised(each("With cream (v, gf)", "With cream. V GF")) == [:vegetarian, :gluten_free]
}

test "prose that promises nothing isn't taken for a label" {
  expect promised(
    each(
      "Pine nuts, free-range egg",
      "Pine nuts - free-range egg",
      "Pine nuts – free-range egg",
      "Non-vegetarian thali",
      "Not suitable for vegans",
      "Henry V pie",
      "We've made a non-GF tart",
      "",
    )
  ) == []
}

// The wording that a list's items share.
table Frame      | before: Str         | after: Str {
  no             | "No "               | ""
  contains_no    | "contains no "      | ""
  neither        | "Contains neither " | ""
  without        | "WITHOUT "          | ""
  free_from      | "Free-from "        | ""
  free_of        | "Free of "          | ""
  does_not       | "Does not contain " | ""
  do_not         | "do NOT contain "   | ""
  does_not_short | "Doesn’t contain "  | ""
  do_not_short   | "DON'T contain "    | ""
  suitable_for   | "Suitable for "     | ""
  free           | ""                  | " Free"
  hyphen_free    | ""                  | "-free"
}

const joiners = [
  ", ", ",", " and ", " AND ", " or ", " & ", "&", "/", " / ", ", and ", ", or ", " and/or ",
  "- and ", "-, ", "-/", "-or-",
]

// Unlike the others, "nor" means nothing outside a list.
const list_joiners = [" nor ", ", NOR ", "- nor "]

const other_words = ["wheat", "MSG", "za'atar", "jalapeños", "E220"]

// An item names its diet if it has one. The numbers choose its spelling, and the joiner before it.
type DrawnItem { diet: Diet?, spelling: u8, joiner: u8 }
type DrawnPromiseList { frame: Frame, items: List<DrawnItem> } where items.size > 0

fn DrawnItem.word(self) -> Text {
  diet = @diet else return pick(other_words, @spelling)
  if diet.subjects.is_empty() { "{diet.title}s" } else { pick(diet.subjects, @spelling) }
}

fn DrawnPromiseList.printed(self) -> Text {
  var text: Text = @frame.before
  for index, item in @items {
    if index > 0 { text.add(pick(joiners[..] + list_joiners[..], item.joiner)) }
    text.add(item.word())
  }

  text + @frame.after
}

fn DrawnPromiseList.one_by_one(self) -> Text {
  @items.map(item => "{@frame.before}{item.word()}{@frame.after}").join(". ")
}

// What a guest takes each item to promise. "No vegans" and "suitable for nuts" promise nothing.
fn DrawnPromiseList.meant(self) -> List<Diet?> {
  @items.map(item => {
    diet = try item.diet
    if diet.subjects.is_empty() == (@frame == :suitable_for) { diet } else { none }
  })
}

fn without_repeats<T: Equal + Copy>(values: [T]) -> List<T> {
  var kept = List<T>()
  for value in values { kept.push_unique(value) }
  kept
}

test "a list in prose promises what its items do one by one" (list: DrawnPromiseList) {
  before = each("", "Our tart is ", "Not spicy, ", "With cream (", "Tart – ")
  after = each("", " today", ").", ", of course")
  found = without_repeats(find_promises("{before}{list.printed()}{after}"))
  expect found == without_repeats(find_promises(list.one_by_one()))
  expect without_repeats(found.filter_map(label => label.diet))
    == without_repeats(list.meant().filter_map(diet => diet))
}

fn quoted(prose: Str) -> Text {
  without_repeats(find_promises(prose)).map(label => label.printed).join(", ")
}

test "a list's promises are spelled out, in the order printed" {
  expect quoted("Gluten-, egg- and dairy-free") == "gluten free, egg free, dairy free"
  expect quoted("Contains no soya or tree-nuts") == "contains no soya, contains no tree nuts"
  expect quoted("Vegan, egg and nut free (GF)") == "vegan, egg free, nut free, gf"
  expect quoted("No fish or egg and no soy or nuts") == "no fish, no egg, no soy, no nuts"
  expect quoted("No dairy, egg, gluten free") == "no dairy, no egg, gluten free"
  expect quoted("Egg free from dairy and nuts") == "egg free, free from dairy, free from nuts"
}

test "a denial cancels only the wording right after it" {
  expect quoted(each("Not suitable for vegetarians or vegans", "Not free from egg or nuts")) == ""
  expect quoted("Not spicy, gluten and dairy free") == "gluten free, dairy free"
  expect quoted("Not gluten, egg or dairy free") == "egg free, dairy free"
  expect quoted(each("Non-dairy, nut free", "Not tree nut or nut free")) == "nut free"
  expect quoted("Not suitable for vegans, egg and nut free") == "egg free, nut free"
  expect quoted("Hot or not, no egg or nuts") == "no egg, no nuts"
}

test "a list ends where its words are no longer joined" {
  expect quoted("No dairy{each(";", ".", " -", " –", ", ,", " with")} nuts") == "no dairy"
  expect quoted("Egg{each(";", ".", " -", " –", ", ,", " with")} nut free") == "nut free"
  expect quoted("No dairy or pine nuts, eggs") == "no dairy"
  expect quoted(each("Egg and nuts, free-range", "Egg and nuts - free", "No. Egg or nuts")) == ""
}

test "a short form stands apart when it's a whole item of a list" {
  expect quoted("GF and dairy free") == "gf, dairy free"
  expect quoted("Henry V and dairy free") == "dairy free"
}

// The owner would rather have this false alarm than a false all-clear.
expect quoted("Poached egg, gluten-free toast") == "egg free, gluten free"

// Whatever can begin, join, end or deny a list, to be put together in any order.
const fragments = [
  "no ",
  "contains ",
  "without ",
  "free ",
  "from ",
  "not ",
  "non-",
  "and ",
  "or ",
  ", ",
  "&",
  "/",
  "-",
  " - ",
  "–",
  ". ",
  "(",
  "'",
  "\u{200b}",
  "tree ",
  "nuts",
  "egg ",
  "suitable ",
  "for ",
  "vegans ",
  "V ",
  "wheat ",
  "crème",
]

fn jumble(numbers: [u8]) -> Text { numbers.map(number => pick(fragments, number)).join("") }

test "no list hides a phrase that's printed in full" (
  before: List<u8>,
  after: List<u8>,
  diet: Diet,
) {
  phrase = sim.one_of(phrases_for(diet))
  expect promised("{jumble(before)}{sim.one_of(joiners)}{phrase} {jumble(after)}").has(diet)
}

fn known_labels(text: Str) -> List<Label> {
  read_labels(text).filter(label => label.diet is not none)
}

test "a list in a label promises what its items do one by one" (list: DrawnPromiseList) {
  expect diets_in(list.printed()) == list.meant()
  expect known_labels(list.printed()) == known_labels(list.one_by_one())
}

test "a word that isn't understood leaves a label unknown, wherever it is" (
  list: DrawnPromiseList,
  position: u16,
) {
  text = list.printed()
  at = Int(position) % (text.size + 1)
  if text.slice(0, at) is some(before) {
    labels =
      read_labels("{before}{each(" halal ", ", halal, ", " or halal ", "'halal")}{text[at..]}")
    expect labels.any(label => label.diet is none and label.printed.contains("halal"))
  }
}

// Puts a question mark after each label that's unknown.
fn as_read(text: Str) -> Text {
  read_labels(text).map(each => each.printed + if each.diet is none { "?" } else { "" }).join(", ")
}

test "a label's list is quoted in the card's own spelling" {
  expect as_read("Gluten- and dairy-free") == "Gluten-free, dairy-free"
  expect as_read("Egg– and dairy–free") == "Egg–free, dairy–free"
  expect as_read("No dairy, wheat or Tree Nuts") == "No dairy, wheat?, No Tree Nuts"
  expect as_read("Vegan, GF and nut free") == "Vegan, GF, nut free"
  expect as_read("No dairy, egg, gluten - free") == "No dairy, No egg, gluten - free"
}

test "words around a label's list are unknown, and its promises are still checked" {
  expect as_read("Made without nuts or egg") == "Made without nuts?, without nuts, without egg"
  expect as_read("Egg and nut free cake") == "Egg free, nut free, nut free cake?"
  expect as_read("No egg or nuts*") == "No egg, No nuts, nuts*?"
}

test "a denial in a label is unknown" {
  expect diets_in("Not suitable for vegetarians or vegans") == [none]
  expect as_read("Not spicy, gluten and dairy free") == "Not spicy?, gluten free, dairy free"
  expect as_read("Not gluten or dairy free") == "Not gluten?, dairy free"
}

test "no list hides a label that's printed in full" (
  before: List<u8>,
  after: List<u8>,
  diet: Diet,
) {
  wording = sim.one_of(phrases_for(diet) + diet.short_forms.map(short_form => "{short_form}"))
  expect diets_in("{jumble(before)}, {wording}, {jumble(after)}").has(diet)
}

test "README.md's ways round a false alarm work, and its limits are as it says" {
  expect quoted("Poached egg{each(";", " with")} gluten-free toast") == "gluten free"
  unchecked = "No added sugar or nuts"
  expect quoted(unchecked) == "" and diets_in(unchecked).has(none)
  expect quoted(each("Gluten - free", "Ⓥ", "With cream V")) == ""
  expect quoted("We can't guarantee that our dishes do not contain nuts") == "do not contain nuts"
}

// A label's words by a plain rule, in which any mark that isn't a separator is part of a word.
fn plain_words(text: Str) -> List<Text> {
  var spaced = text.lower_ascii().replace("\u{200b}", "")
  for mark in ",;/+|·•()[].&-–".chars { spaced = spaced.replace("{mark}", " ") }
  spaced.words().filter(word => word != "and" and word != "or").map(word => "{word}")
}

// Every word is in some label, and a label only has a diet if it's just one of that diet's
// wordings.
fn expect_no_word_passed_over(text: Str) {
  labels = read_labels(text)
  quoted_words = labels.flat_map(label => plain_words(label.printed))
  words = plain_words(text)
  for word in words {
    expect quoted_words.count(each => each == word) >= words.count(each => each == word)
  }

  for label in labels {
    diet = label.diet else continue
    wordings = phrases_for(diet) + diet.short_forms.map(short_form => "{short_form}")
    expect wordings.map(wording => plain_words(wording)).has(plain_words(label.printed))
  }
}

const strange_words = [
  "halal", "may", "traces", "except", "on request", "*", "?", "20", "🌱", "清真",
]

test "no word of a jumbled label is passed over" (parts: List<(List<u8>, u8?)>) {
  pieces = parts.map(((numbers, strange)) => {
    jumble(numbers) + if strange is some(number) { pick(strange_words, number) } else { "" }
  })

  expect_no_word_passed_over(pieces.join(" "))
}

// Long jumbles nearly always have some unknown piece, so short ones are all tried.
test "no word of any short label is passed over" {
  words = ["no", "free", "not", "egg", "tree", "nuts", "V", "halal", "*", "or", ",", "-"]
  var texts: List<Text> = [each(words)]
  for _ in 0..3 {
    texts = texts.flat_map(text => words.map(word => "{text} {word}"))
    for text in texts { expect_no_word_passed_over(text) }
  }
}

test "any strange word among well-formed promises leaves something unknown" (
  drawn: List<(DrawnPromiseList, u8)>,
  strange: u8,
  position: u16,
) {
  links = [", ", "; ", " and ", " & ", ". ", "/", " + "]
  text = drawn.map(((list, link)) => list.understood().printed() + pick(links, link)).join("")
  at = text.first_bytes(Int(position) % (text.size + 1)).size
  word = pick(strange_words, strange)
  changed =
    "{text[..at]}{each("", " ", ", ", " or ")}{word}{each("", " ", ", ", " and ")}{text[at..]}"
  expect read_labels(changed).any(label => label.diet is none and label.printed.contains(word))
  expect Request.read(changed) is none
}

// Puts a diet that suits the list's frame in place of each item that would be unknown.
fn DrawnPromiseList.understood(self) -> DrawnPromiseList {
  usual: Diet = if @frame == :suitable_for { :vegan } else { :nut_free }
  meant = @meant()
  items = List.filled_by(@items.size, at => DrawnItem { ..@items[at], diet: meant[at] else usual })
  DrawnPromiseList { frame: @frame, items }
}

test "a promise isn't hidden by a wording that shares its first word" {
  expect quoted("Oat milk free from nuts") == "milk free, free from nuts"
}

// "Tree" is left out, since it makes another promise of "nut free", and "not", which cancels one.
fn words_of_wordings(numbers: [u8]) -> Text {
  phrases = Diet.all.flat_map(diet => phrases_for(diet)).join(" ")
  words = without_repeats(plain_words(phrases)).filter(word => word is not "tree" | "not")
  numbers.map(number => words[Int(number) % words.size]).join(" ")
}

test "no words around a phrase hide it, even those of other wordings" (
  before: List<u8>,
  after: List<u8>,
  diet: Diet,
) {
  (opening, ending) = (words_of_wordings(before), words_of_wordings(after))
  for phrase in phrases_for(diet) { expect promised("{opening} {phrase} {ending}").has(diet) }
}

test "a short form isn't hidden by the words beside it" {
  expect quoted("Dairy free and GF") == "dairy free, gf"
  expect quoted("A GF brownie") == "gf"
  expect quoted("(V and VG)") == "v, vg"
}

test "a short form counts among any other words" (before: List<u8>, after: List<u8>) {
  diet = each(Diet.all.filter(diet => not diet.short_forms.is_empty()))
  for short_form in diet.short_forms {
    // Only these two have other meanings, so only they need more than a space around them.
    var beside = List<Str>()
    beside.extend(joiners)
    if short_form is not "v" | "ve" { beside.push(" ") }
    opening = words_of_wordings(before) + sim.one_of(beside)
    ending = sim.one_of(beside) + words_of_wordings(after)
    expect promised("{opening}{short_form.upper_ascii()}{ending}").has(diet)
  }
}

test "a promise isn't hidden by an en dash or a footnote's mark" {
  expect quoted("Tree nut–free") == "tree nut free"
  expect quoted(each("No dairy or nuts²", "No dairy* or nuts")) == "no dairy, no nuts"
}

// Sets the hyphens as dashes and gives the words footnotes, as the numbers choose.
fn typeset(text: Str, numbers: [u8]) -> Text {
  var printed = ""
  for at, word in text.words().list() {
    number = numbers.get(at) else 0
    (letters, rest) =
      unicode.split_prefix_where(word, char => not unicode.is_punctuation_or_symbol(char))
    mark = pick(["", "*", "**", "†", "‡", "¹", "²", "¹⁰"], number)
    hyphen = pick(["-", "\u{2011}", "\u{2012}", "–", "−"], number)
    is_whole = not letters.is_empty() and not rest.starts_with("'") and not rest.starts_with("’")
    printed.add(letters + (if is_whole { mark } else { "" }) + rest.replace("-", hyphen) + " ")
  }

  printed
}

test "typesetting takes no promise away" (list: DrawnPromiseList, numbers: List<u8>) {
  found = promised(typeset(list.printed(), numbers))
  for diet in promised(list.printed()) { expect found.has(diet) }
}

// The list with a colon after the wording that leads it, if one does.
fn DrawnPromiseList.with_colon(self, colon: Str) -> Text {
  if @frame.before.is_empty() { return @printed() }
  @frame.before.trim() + colon + @printed().trim_prefix(@frame.before)
}

test "a colon after any wording that leads a list is just a space" (list: DrawnPromiseList) {
  (before, colon) =
    (each("", "Our tart: ", "Not "), each(": ", ":", " : ", ":- ", ":-", " :- ", ":-- "))
  (marked, spaced) = ("{before}{list.with_colon(colon)}", "{before}{list.printed()}")
  expect quoted(marked) == quoted(spaced)
  expect read_labels(marked) == read_labels(spaced)
}

test "any other colon still parts its words" {
  text = each("Nuts: free", "Free: from nuts", "Piano: nuts", "Free from, : nuts", "No:: nuts")
  expect quoted(text) == "" and diets_in(text).all(diet => diet is none)
  expect quoted("No dairy: nuts") == "no dairy"
  expect quoted("Not: vegan") == "vegan"
}

test "a short form still stands apart after a colon" {
  frame = each(Frame.all.filter(frame => not frame.before.is_empty()))
  expect quoted("{frame.before.trim()}{each(":", ":-")} V{each(", ", " ")}DF") == "v, df"
  expect promised("{frame.before.trim()}: VE. Without: nuts").has(:vegan)
}

test "each way to say \"free from\" works wherever it does" (
  items: List<DrawnItem>,
  before: List<u8>,
  after: List<u8>,
) {
  if items.is_empty() { return }
  list = DrawnPromiseList { frame: :free_from, items }.printed()
  usual = "{jumble(before)}{sim.one_of([". ", " ‘", ". Not "])}{list} {jumble(after)}"
  lead = each("Free of", "Does not contain", "do not contain", "Doesn't contain", "don‘t contain")
  reworded = usual.replace("Free-from", lead)
  expect Set.of(promised(reworded)) == Set.of(promised(usual))
  expect diets_in(list.replace("Free-from", lead)) == diets_in(list)
  expect Request.read(list.replace("Free-from", lead)) == Request.read(list)
}

test "the newer wordings take no promise from the words around them" {
  expect quoted("Egg and nut free of course") == "egg free, nut free"
  expect quoted(each("'Vegan'", "The vegan's choice", "Don't worry: vegan")) == "vegan"
  expect quoted(each("No egg, nor, nuts", "No egg and nor or nuts")) == "no egg, no nuts"
  expect quoted("No egg or nuts‘t") == "no egg, no nuts"
  expect quoted("Egg, nor free") == "egg free"
}

test "short forms with only spaces between them are read as with commas" (
  first: u8,
  others: List<u8>,
) {
  forms = ([first] + others).map(number => pick(["V", "VG", "ve", "GF", "Df", "NF"], number))
  (before, after) = each(("", ""), ("(", ")"), ("No nuts, ", "; vegan"), ("", " and egg free"))
  spaced = before + forms.join(each(" ", "\u{a0}", " \n ")) + after
  listed = before + forms.join(", ") + after
  expect read_labels(spaced) == read_labels(listed) and not diets_in(spaced).has(none)
  expect Request.read(spaced) == Request.read(listed)
}

test "short forms stay unknown if anything else is among them" {
  text = each("V GF halal", "V halal GF", "Not V GF", "V GF*", "V-GF", "V GF nut free")
  expect as_read(text) == "{text}?"
}

test "\"contains neither\" and \":-\" make promises in text, in labels and in requests" {
  text = "Contains neither dairy nor nuts. Free from:- gluten"
  expect quoted(text) == "contains neither dairy, contains neither nuts, free from gluten"
  expect as_read(text) == "Contains neither dairy, Contains neither nuts, Free from gluten"
  expect Request.read(text)?.title() == "dairy-free + nut-free + gluten-free"
}

expect quoted(each("Nuts:- free", "Free from: - nuts", "Not free from:- nuts")) == ""

test "\"any\" after a wording that rules things out changes only its quote" (
  drawn: DrawnPromiseList,
) {
  if drawn.frame is :suitable_for | :free | :hyphen_free { return }
  (lead, printed) = (drawn.frame.before, drawn.printed())
  longer = lead.trim() + each(" any ", ": any ", " any:- ") + printed.trim_prefix(lead)
  before = each("", "Our tart: ", "Not ")
  expect without_repeats(promised(before + longer)) == without_repeats(promised(before + printed))
  expect as_read(longer) == as_read(printed).replace(lead, "{lead}any ")
  expect Request.read(longer) == Request.read(printed)
}

test "\"any\" takes no promise from the words around it, and counts only after such a wording" {
  expect quoted(each("Without any, nuts", "Without any or nuts")) == "without nuts"
  expect quoted("Not without any nut free cake") == "nut free"
  expect quoted("Without any dairy or any nuts") == "without any dairy"
  expect diets_in("Without any dairy or any nuts") == [:dairy_free, none]
  expect diets_in("Suitable for any vegans") == [none]
}
