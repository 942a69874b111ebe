import ./drawn_allergens { DrawnAllergens, DrawnWord, AllergenWord, separators, the_14 }

expect Substance.all.filter(is_allergen) == the_14

// Brackets what's listed as possible, and ends with a question mark if the list isn't understood.
fn as_read(text: Str) -> Text {
  list = read(text)
  listed = list.contained.map(each => "{each.words}") + list.possible.map(each => "({each.words})")
  listed.join(", ") + if list.is_understood { "" } else { "?" }
}

test "the last lead before an allergen says how it's listed" {
  expect as_read("Contains gluten, eggs and nuts. May contain traces of milk.")
    == "gluten, eggs, tree nuts, (milk)"
  expect as_read("Soya. Contains traces of shellfish. Allergens: dairy")
    == "soy, milk, (crustaceans), (molluscs)"
}

test "\"allergens\" is part of a \"may contain\" or \"traces of\" right before it" {
  lead = each("May contain", "Traces of", "May contain traces of", "May contain:")
  expect as_read("{lead} allergens: milk") == "(milk)"
  expect as_read("Egg. {lead} allergens: none") == "eggs"
  expect as_read("{lead} allergens") == "?"
  expect as_read("{lead} soy. Allergens: milk") == "milk, (soy)"
  expect as_read("{lead} allergens. Allergens: milk") == "milk"
}

test "\"none\" is understood only first or right after a lead" {
  expect as_read(each("None", "Allergens: none", "Contains: none. May contain: none")) == ""
  expect as_read("None. May contain milk") == "(milk)"
  expect as_read("Nuts: none") == "tree nuts?"
  expect as_read("None, none") == "?"
}

test "a list with neither an allergen nor \"none\" isn't understood" {
  expect as_read(each("", " – ", "and", "Contains:", "May contain")) == "?"
}

test "a list with an unknown word, symbol or picture isn't understood, but its allergens count" {
  expect as_read(each("No milk", "Milk free", "milk, meat", "Contain milk", "✗milk", "Milk🥜"))
    == "milk?"
  expect as_read("Other animal products, tree") == "?"
  expect read(" Milk\n", has_unread_picture: true)
    == AllergenList { printed: "Milk", contained: [:milk], is_understood: false }
}

fn expect_read_as_meant(drawn: DrawnAllergens) {
  list = read(drawn.text())
  expect Set.of(list.contained) == drawn.led_by(:contains)
  expect Set.of(list.possible) == drawn.led_by(:may_contain)
  expect list.is_understood == drawn.is_understood()
}

test "any list is read as a plain model reads it" (drawn: DrawnAllergens) {
  expect_read_as_meant(drawn)
}

// Long lists nearly always have something that isn't understood, so short ones are all tried.
test "every list of three words, in each spelling, is read as a plain model reads it" {
  (first, spelling) = (each(AllergenWord.all), u8(each(0..4)))
  for second in AllergenWord.all {
    for third in AllergenWord.all {
      words = [first, second, third].map(word => DrawnWord { word, spelling })
      expect_read_as_meant(DrawnAllergens { words })
    }
  }
}

test "every list of four from a few words, with brackets anywhere, is read as the model reads it" {
  between = [" ", " • (", ") ", "[", "], "].map(
    separator => u8(separators.find(separator) else panic("it's a separator"))
  )
  choices = [AllergenWord.may_contain, :heading, :eggs].flat_map(word => {
    between.map(separator => DrawnWord { word, separator })
  })

  first = each(choices)
  for second in choices {
    for third in choices {
      for fourth in choices {
        expect_read_as_meant(DrawnAllergens { words: [first, second, third, fourth] })
      }
    }
  }
}
