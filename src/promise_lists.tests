// How lists and their leads are read, in ordinary text, in a label and in a request.
import sim
import ./diets { Diet }
import ./drawing { without_repeats }
import ./drawn_promises { DrawnItem, DrawnPromiseList, jumble }
import ./labels { as_read, diets_in, read_labels }
import ./requests { Request }
import ./search { find_promises, promised, quoted }
import ./wordings { phrases_for }

test "a list in prose promises what its items do one by one" (list: DrawnPromiseList) {
  before = each("", "Our tart is ", "Not spicy, ", "With cream (", "Tart – ")
  after = each("", " today", ").", ", of course")
  found = without_repeats(find_promises("{before}{list.printed()}{after}"))
  expect found == without_repeats(find_promises(list.one_by_one()))
  expect without_repeats(found.filter_map(label => label.diet))
    == without_repeats(list.meant().filter_map(diet => diet))
}

test "a list's promises are spelled out, in the order printed" {
  expect quoted("Gluten-, egg- and dairy-free") == "gluten free, egg free, dairy free"
  expect quoted("Contains no soya or tree-nuts") == "contains no soya, contains no tree nuts"
  expect quoted("Vegan, egg and nut free (GF)") == "vegan, egg free, nut free, gf"
  expect quoted("No fish or egg and no soy or nuts") == "no fish, no egg, no soy, no nuts"
  expect quoted("No dairy, egg, gluten free") == "no dairy, no egg, gluten free"
  expect quoted("Egg free from dairy and nuts") == "egg free, free from dairy, free from nuts"
}

test "a denial cancels only the wording right after it" {
  expect quoted(each("Not suitable for vegetarians or vegans", "Not free from egg or nuts")) == ""
  expect quoted("Not spicy, gluten and dairy free") == "gluten free, dairy free"
  expect quoted("Not gluten, egg or dairy free") == "egg free, dairy free"
  expect quoted(each("Non-dairy, nut free", "Not tree nut or nut free")) == "nut free"
  expect quoted("Not suitable for vegans, egg and nut free") == "egg free, nut free"
  expect quoted("Hot or not, no egg or nuts") == "no egg, no nuts"
}

test "a list ends where its words are no longer joined" {
  expect quoted("No dairy{each(";", ".", " -", " –", ", ,", " with")} nuts") == "no dairy"
  expect quoted("Egg{each(";", ".", " -", " –", ", ,", " with")} nut free") == "nut free"
  expect quoted("No dairy or pine nuts, eggs") == "no dairy"
  expect quoted(each("Egg and nuts, free-range", "Egg and nuts - free", "No. Egg or nuts")) == ""
}

// The owner would rather have this false alarm than a false all-clear.
expect quoted("Poached egg, gluten-free toast") == "egg free, gluten free"

test "no list hides a phrase that's printed in full" (
  before: List<u8>,
  after: List<u8>,
  diet: Diet,
) {
  phrase = sim.one_of(phrases_for(diet))
  expect promised("{jumble(before)}{sim.one_of(drawn_promises.joiners)}{phrase} {jumble(after)}")
    .has(diet)
}

test "a colon after any wording that leads a list is just a space" (list: DrawnPromiseList) {
  (before, colon) =
    (each("", "Our tart: ", "Not "), each(": ", ":", " : ", ":- ", ":-", " :- ", ":-- "))
  (marked, spaced) = ("{before}{list.with_colon(colon)}", "{before}{list.printed()}")
  expect quoted(marked) == quoted(spaced)
  expect read_labels(marked) == read_labels(spaced)
}

test "a colon parts its words unless it comes right after a lead" {
  text = each("Nuts: free", "Free: from nuts", "Piano: nuts", "Free from, : nuts", "No:: nuts")
  expect quoted(text) == "" and diets_in(text).all(diet => diet is none)
  expect quoted("No dairy: nuts") == "no dairy"
  expect quoted("Not: vegan") == "vegan"
}

test "each way to say \"free from\" works wherever it does" (
  items: List<DrawnItem>,
  before: List<u8>,
  after: List<u8>,
) {
  if items.is_empty() { return }
  list = DrawnPromiseList { frame: :free_from, items }.printed()
  usual = "{jumble(before)}{sim.one_of([". ", " ‘", ". Not "])}{list} {jumble(after)}"
  lead = each("Free of", "Does not contain", "do not contain", "Doesn't contain", "don‘t contain")
  reworded = usual.replace("Free-from", lead)
  expect Set.of(promised(reworded)) == Set.of(promised(usual))
  expect diets_in(list.replace("Free-from", lead)) == diets_in(list)
  expect Request.read(list.replace("Free-from", lead)) == Request.read(list)
}

test "\"free of\", \"nor\" and an apostrophe take no promise from the words around them" {
  expect quoted("Egg and nut free of course") == "egg free, nut free"
  expect quoted(each("'Vegan'", "The vegan's choice", "Don't worry: vegan")) == "vegan"
  expect quoted(each("No egg, nor, nuts", "No egg and nor or nuts")) == "no egg, no nuts"
  expect quoted("No egg or nuts‘t") == "no egg, no nuts"
  expect quoted("Egg, nor free") == "egg free"
}

test "\"contains neither\" and \":-\" make promises in text, in labels and in requests" {
  text = "Contains neither dairy nor nuts. Free from:- gluten"
  expect quoted(text) == "contains neither dairy, contains neither nuts, free from gluten"
  expect as_read(text) == "Contains neither dairy, Contains neither nuts, Free from gluten"
  expect Request.read(text)?.title() == "dairy-free + nut-free + gluten-free"
}

expect quoted(each("Nuts:- free", "Free from: - nuts", "Not free from:- nuts")) == ""

test "\"any\" after a wording that rules things out changes only its quote" (
  drawn: DrawnPromiseList,
) {
  if drawn.frame is :suitable_for | :free | :hyphen_free { return }
  (lead, printed) = (drawn.frame.before, drawn.printed())
  longer = lead.trim() + each(" any ", ": any ", " any:- ") + printed.trim_prefix(lead)
  before = each("", "Our tart: ", "Not ")
  expect without_repeats(promised(before + longer)) == without_repeats(promised(before + printed))
  expect as_read(longer) == as_read(printed).replace(lead, "{lead}any ")
  expect Request.read(longer) == Request.read(printed)
}

test "\"any\" hides no promise, and counts only right after a lead that rules things out" {
  expect quoted(each("Without any, nuts", "Without any or nuts")) == "without nuts"
  expect quoted("Not without any nut free cake") == "nut free"
  expect quoted("Without any dairy or any nuts") == "without any dairy"
  expect diets_in("Without any dairy or any nuts") == [:dairy_free, none]
  expect diets_in("Suitable for any vegans") == [none]
}
