// The limits that README.md gives, and their ways round. A test here that fails may mean that a
// limit is gone, and then README.md has to change with it.
import ./labels { diets_in }
import ./sample_cards { labels_in, allergen_list_in, matched, soup_with }
import ./search { quoted }

test "an item of several words ends a list, which leaves a label unknown" {
  unchecked = "No added sugar or nuts"
  expect quoted(unchecked) == "" and diets_in(unchecked).has(none)
}

test "a spaced dash, a circled V and a V among other words promise nothing" {
  expect quoted(each("Gluten - free", "Ⓥ", "With cream V")) == ""
}

test "only the first bullet point after \"free from\" is checked, but a label of them is unknown" {
  bullets = "Free from{each("", ":")}<ul><li>dairy<li>nuts</ul>"
  expect soup_with(bullets) == "Starter: Soup [free from dairy]"
  expect labels_in("<div class=label>{bullets}</div>").any(label => label.diet is none)
}

test "\"neither\" promises nothing without \"contains\" right before it" {
  expect soup_with("{each("Our cakes contain", "Contains:", "")} neither dairy nor nuts")
    == "Starter: Soup []"
}

test "a \"not\" cancels the wording on the next line" {
  expect soup_with("Spicy or not<br>Nut free") == "Starter: Soup []"
}

test "a footnote can hide a promise, unless it's in a sup or a no-promise" {
  expect soup_with("No dairy[1] or nuts") == "Starter: Soup [no dairy]"
  expect soup_with("Nut<span>1</span>-free") == "Starter: Soup []"
  expect soup_with("<b>N</b>O NUTS<sup>1</sup>") == "Starter: Soup [no nuts]"
  expect soup_with("No dairy<i class=no-promise>[1]</i> or nuts")
    == "Starter: Soup [no dairy, no nuts]"
}

test "a lead with no brackets belongs to the allergens after it" {
  expect allergen_list_in("<p class=allergen-list>Nuts: may contain. Egg") is some(list)
    and list.is_understood
    and list.contained == [:tree_nuts]
}

test "a name whose brackets are marked gets the plain recipe" {
  expect matched("Pie <i class=label>[GF]</i>", ["Pie", "Pie (GF)"]) == "Pie = Pie"
}

test "a recipe with a note leaves a dish with any other note unmatched" {
  expect matched("Pie (V)", ["Pie", "Pie (GF)"]) == "Pie (V) = nothing"
}

test "markup that sets a V apart raises a false alarm" {
  expect soup_with("Henry <i>V</i>") == "Starter: Soup [v]"
}

test "a semicolon or a \"with\" keeps an ingredient out of the list after it" {
  expect quoted("Poached egg{each(";", " with")} gluten-free toast") == "gluten free"
}

test "a disclaimer raises a false alarm" {
  expect quoted("We can't guarantee that our dishes do not contain nuts") == "do not contain nuts"
}
