// Searches ordinary text for known wordings. Unlike in a label, any other words are passed over.
//
// Each step deals with one thing, and hands what's left to the next:
// 1. `find_promises` tries the text with and without its footnotes' marks and short dashes.
// 2. `find_despite_colons` tries it with and without the colons after its leads.
// 3. `find_list_items_and_phrases` spells out the items of its lists.
// 4. `find_full_phrases` cuts the text between those at punctuation, "and" and "or".
// 5. `find_in_unbroken_words` looks the words of each piece up.
import unicode
import ./diets { Diet }
import ./labels { Label, promise_of }
import ./names
import ./promise_lists
import ./wordings { diets_by_wording }

// Finds the promises in ordinary text, as in "Gluten and dairy free brownie (V)", in the order
// printed. One may be found more than once.
pub fn find_promises(prose: Str) -> List<Label> {
  // Both are read, since the dash joins words in "nut–free", but parts them in "with cream–V".
  printed = names.tidy(prose)
  plain = without_typesetting(printed)
  if plain == printed {
    find_despite_colons(printed)
  } else {
    find_despite_colons(plain) + find_despite_colons(printed)
  }
}

// Drops the marks of footnotes, and takes a short dash right after a word for a hyphen.
fn without_typesetting(prose: Str) -> Text {
  var plain = "", previous: Char = ' '
  for char in prose.chars {
    plain.push_char(match char {
      '*' | '†' | '‡' | '⁰' | '¹' | '²' | '³' | '⁴'..='⁹' => ' '
      '\u{2012}' | '–' | '−' if previous != ' ' => '-'
      else => char
    })

    previous = char
  }

  plain
}

// A colon after a lead is a space, but it still sets apart the V of "Suitable for: V".
fn find_despite_colons(prose: Str) -> List<Label> {
  as_printed = find_list_items_and_phrases(prose)
  spaced = promise_lists.without_lead_colons(prose)
  if spaced == prose { return as_printed }
  found = find_list_items_and_phrases(names.tidy(spaced))
  if found.all(label => as_printed.has(label)) { as_printed } else { found + as_printed }
}

// Finds what each item of a list promises, and the phrases in and around the lists.
fn find_list_items_and_phrases(prose: Str) -> List<Label> {
  var labels = List<Label>()
  for stretch in promise_lists.split(prose) {
    if promise_of(stretch.opening) is some(label) { labels.push(label) }
    labels.append(find_full_phrases(stretch.text))
    if promise_of(stretch.closing) is some(label) { labels.push(label) }
  }

  labels.map(label => Label { ..label, printed: names.fold(label.printed) })
}

// Finds the promises that are printed in full, except right after "not" or "non".
fn find_full_phrases(prose: Str) -> List<Label> {
  var labels = List<Label>()
  for clause in clauses(prose) {
    words = clause.words().map(word => "{word}")
    for joined in words.split_where(word => word == "and" or word == "or") {
      labels.append(find_in_unbroken_words(joined))
    }
  }

  labels
}

// The text between punctuation, folded. A phrase can't cross any, or "pine nuts, free-range
// egg" would promise "nuts free".
fn clauses(prose: Str) -> List<Text> {
  unicode.split_where(prose.replace(" - ", ","), is_punctuation)
    .filter(part => not part.is_blank())
    .flat_map(part => split_at_apostrophes(names.fold(part)))
}

// An apostrophe is punctuation too, except in a lead such as "don't contain".
fn split_at_apostrophes(folded: Str) -> List<Text> {
  if not folded.has('\'') { return [folded] }
  var marked = folded.replace("'", ",")
  for lead in promise_lists.excluding_leads {
    marked = marked.replace(lead.replace("'", ","), lead)
  }

  marked.split(',').map(clause => "{clause}")
}

// These only count if they stand apart from other words, unlike in "Henry V" or "we've made".
const ambiguous_short_forms = ["v", "ve"]

// Searches words that have no punctuation, "and" or "or" between them.
fn find_in_unbroken_words(words: [Text]) -> List<Label> {
  stands_apart = words.all(word => Diet.all.any(diet => diet.short_forms.has(word)))
  var labels = List<Label>(), end = 0
  for at, word in words {
    if ambiguous_short_forms.has(word) and not stands_apart { continue }
    (diet, size) = phrase_at_start(words[at..]) else continue

    // Phrases can overlap, as in "oat milk free from nuts". But one that's wholly inside the last
    // doesn't count, or "tree nut free" would promise "nut free".
    if at + size <= end { continue }
    end = at + size
    is_denied = at > 0 and promise_lists.is_denial(words[at - 1])
    if not is_denied {
      labels.push(Label { printed: words[at..end].join(" "), diet })
    }
  }

  labels
}

// Hyphens and apostrophes can be inside a phrase.
fn is_punctuation(char: Char) -> Bool {
  unicode.is_punctuation_or_symbol(char)
    and char is not '-' | '\u{2010}' | '\u{2011}' | '\'' | '‘' | '’'
}

const max_phrase_words = names.most_words(diets_by_wording.keys())

// The diet of the longest phrase that these words begin with, and how many words it takes.
fn phrase_at_start(words: [Text]) -> (Diet, Size)? {
  for size in reverse 1..min(words.size, max_phrase_words) + 1 {
    phrase = words[..size].join(" ")
    if diets_by_wording.get(phrase) is some(diet) { return (diet, size) }
  }

  none
}
