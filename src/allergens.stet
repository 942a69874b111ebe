// Reads a dish's allergen list, such as "Contains egg and mustard. May contain nuts."
import unicode
import ./diets { Substance }
import ./names

pub fn is_allergen(substance: Substance) -> Bool {
  substance is not :alcohol | :meat | :other_animal_products
}

// An allergen that's both `contained` and `possible` counts as contained.
pub data AllergenList {
  printed: Text? = none,  // This is none for a dish that has no list, where others have one.
  contained: List<Substance> = [],
  possible: List<Substance> = [],
  is_understood: Bool = true,
}

// Besides these, a list can name an allergen as the records do.
table also_named(phrase: Str) -> [Substance] {
  "dairy"                               => [:milk]
  "egg"                                 => [:eggs]
  "peanut"                              => [:peanuts]
  "soya"                                => [:soy]
  "sulphite" or "sulfite" or "sulfites" => [:sulphites]
  "shellfish"                           => [:crustaceans, :molluscs]
  "tree nut" or "nut" or "nuts"         => [:tree_nuts]  // "Nuts" doesn't warn of peanuts.
  else                                  => []
}

fn named_by(phrase: Str) -> List<Substance> {
  Substance.all.filter(each => {
    is_allergen(each) and (each.words == phrase or also_named(phrase).has(each))
  })
}

// The allergens of a list that isn't understood still count.
pub fn read(text: Str, has_unread_picture: Bool = false) -> AllergenList {
  claim result.printed == names.tidy(text)
  claim if has_unread_picture { not result.is_understood }

  var list = AllergenList { printed: names.tidy(text), is_understood: not has_unread_picture }
  var is_possible = false, may_say_none = true, says_none = false
  (words, bracketed) = read_words(text)
  for term in read_terms(words) {
    match term {
      :contained_lead => is_possible = false
      :possible_lead => is_possible = true
      :allergens(named) => {
        edit listed = if is_possible { list.possible } else { list.contained }
        for allergen in named { listed.push_unique(allergen) }
      }
      :no_allergen if may_say_none => says_none = true
      :no_allergen | :other => list.is_understood = false
    }

    may_say_none = term is :contained_lead | :possible_lead
  }

  names_nothing = list.contained.is_empty() and list.possible.is_empty()
  if names_nothing and not says_none { list.is_understood = false }
  for (start, end) in bracketed + [(0, words.size)] {
    if ends_in_possible_lead(words[start..end]) { list.is_understood = false }
  }

  list
}

// Such a lead may be about the allergens before it, as in "Nuts (may contain)".
fn ends_in_possible_lead(words: [Text]) -> Bool {
  possible_leads.any(lead => words.last_items(lead.size) == lead)
}

// The words of each lead that makes allergens possible, longest first. In "may contain allergens",
// the last word is part of the lead, and not a new one.
const possible_leads: List<List<Text>> = [
  ["may", "contain", "allergens"],
  ["traces", "of", "allergens"],
  ["may", "contain"],
  ["traces", "of"],
]

type Term = contained_lead | possible_lead | allergens(List<Substance>) | no_allergen | other

fn read_terms(words: [Text]) -> List<Term> {
  var terms = List<Term>(), at = 0
  while at < words.size {
    (term, size) = term_at_start(words[at..])
    terms.push(term)
    at += size
  }

  terms
}

// The longest term that these words begin with, and how many words it takes.
fn term_at_start(words: [Text]) -> (Term, Size) {
  for lead in possible_leads {
    if words.first_items(lead.size) == lead { return (:possible_lead, lead.size) }
  }

  pair = if words is [first, second, ..] { read_term("{first} {second}") } else { :other }
  if pair is :other { (read_term(words[0]), 1) } else { (pair, 2) }
}

fn read_term(phrase: Str) -> Term {
  match phrase {
    "contains" | "allergens" => :contained_lead
    "none" => :no_allergen
    else => {
      named = named_by(phrase)
      if named.is_empty() { :other } else { :allergens(named) }
    }
  }
}

// The list's words, and where those in each pair of brackets start and end.
fn read_words(text: Str) -> (List<Text>, List<(Size, Size)>) {
  var words = List<Text>(), bracketed = List<(Size, Size)>()
  var open_round = List<Size>(), open_square = List<Size>()
  for word in spaced_out(text).words() {
    match word {
      "(" => open_round.push(words.size)
      "[" => open_square.push(words.size)
      ")" => if open_round.pop() is some(start) { bracketed.push((start, words.size)) }
      "]" => if open_square.pop() is some(start) { bracketed.push((start, words.size)) }
      "and" | "or" => {}
      else => words.push(word)
    }
  }

  (words, bracketed)
}

// Sets each bracket and symbol apart, and takes other punctuation for a space. A symbol such as
// "🥜" or "✗" tells a guest something, so it's a word.
fn spaced_out(text: Str) -> Text {
  var spaced = ""
  for char in names.fold(text).chars {
    if not unicode.is_punctuation_or_symbol(char) {
      spaced.push_char(char)
    } else {
      spaced.add(if is_symbol(char) or char is '(' | ')' | '[' | ']' { " {char} " } else { " " })
    }
  }

  spaced
}

// ASCII's own symbols, such as "+" and "|", are used as punctuation.
fn is_symbol(char: Char) -> Bool {
  char > '\u{7f}'
    and unicode.category(char) is :math_symbol | :currency_symbol | :modifier_symbol | :other_symbol
}
