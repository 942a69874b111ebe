// Limits that README.md gives, and their ways round. A test here that fails may mean that a
// limit is gone, and then README.md has to change with it.
import ./diets { Substance }
import ./labels { diets_in }
import ./sample_cards { course, labels_in, allergen_list_in, matched, soup_with, summary }
import ./search { quoted }

const soup = "<p class='dish dish-name'>Soup</p>"

test "a dish with no marks isn't read, and its label covers its neighbours" {
  expect summary(course("{soup}<div><h3>Tart</h3><p class=label>No nuts</p></div>"))
    == "Starter: Soup [No nuts]"
}

fn contained(list: Str) -> List<Substance>? {
  read = try allergen_list_in("<div class=allergen-list>{list}</div>")
  if read.is_understood { read.contained } else { none }
}

test "what's struck out or hidden by a style counts, unless it has the hidden attribute" {
  (opening, closing) = each(("<del", "</del>"), ("<div style='display:none'", "</div>"))
  expect contained("Egg{opening}>, nuts{closing}") == [:eggs, :tree_nuts]
  expect contained("Egg{opening} hidden>, nuts{closing}") == [:eggs]
  expect summary(course("{opening}>{soup}{closing}")) == "Starter: Soup []"
}

test "a checklist or a table lists every allergen that it names, and soya milk lists milk" {
  list = each(
    "<input type=checkbox checked> soy <input type=checkbox> milk",
    "<table><tr><td>Soy<td>Milk<tr><td>*<td>-</table>",
    "soya milk",
  )
  expect contained(list) == [:soy, :milk]
}

test "some wordings are missed in ordinary text, but leave a label unknown" {
  text = each("Free from both dairy and nuts", "No traces of nuts", "𝐍𝐨 𝐧𝐮𝐭𝐬", "No ‘nuts’")
  expect quoted(text) == "" and diets_in(text).has(none)
}

test "a note with a spaced dash comes off and promises nothing, unless it's marked as a label" {
  expect matched("Tart (Nut - free)", ["Tart"]) == "Tart (Nut - free) = Tart"
  expect summary(course("<p class='dish dish-name'>Tart (Nut - free)"))
    == "Starter: Tart (Nut - free) []"
  expect summary(course("<p class='dish dish-name'>Tart (<i class=label>Nut - free</i>)"))
    == "Starter: Tart (Nut - free) [Nut - free]"
}

test "marked words are left out of a name if they're inside others, or come after its tenth" {
  vegan = "<i class=label>Vegan</i>"
  marked = each("<b class=no-promise>{vegan}</b>", "<b class=no-promise>*</b>".repeat(10) + vegan)
  expect matched("{marked} pie", ["Pie", "Vegan pie"]) == "pie = Pie"
}

test "rare markup can hide a promise" {
  html = each(
    "<img alt=N>o nuts",
    "<drop-cap>N</drop-cap>ut free",
    "<b>N</b>ut <b>F</b>ree<span>12.50</span>",
    "<svg><text><tspan>Nut f</tspan><tspan>ree</tspan></text></svg>",
    "<svg><text><![CDATA[No nuts]]></text></svg>",
  )
  expect soup_with(html) == "Starter: Soup []"
}

test "rare markup can hide part of a label" {
  html = each(
    "<p class=label>GF <input type=image alt='Nut free'></p>",
    "<p class=label>GF<template><div>x</div></template>, halal</p>",
    "<b><p class=label>GF</b>, halal</p>",
  )
  expect soup_with(html) == "Starter: Soup [GF]"
}

test "an item of several words ends a list, which leaves a label unknown" {
  unchecked = "No added sugar or nuts"
  expect quoted(unchecked) == "" and diets_in(unchecked).has(none)
}

test "a spaced dash, a circled V and a V among other words promise nothing" {
  expect quoted(each("Gluten - free", "Ⓥ", "With cream V")) == ""
}

test "only the first bullet point after \"free from\" is checked, but a label of them is unknown" {
  bullets = "Free from{each("", ":")}<ul><li>dairy<li>nuts</ul>"
  expect soup_with(bullets) == "Starter: Soup [free from dairy]"
  expect labels_in("<div class=label>{bullets}</div>").any(label => label.diet is none)
}

test "\"neither\" promises nothing without \"contains\" right before it" {
  expect soup_with("{each("Our cakes contain", "Contains:", "")} neither dairy nor nuts")
    == "Starter: Soup []"
}

test "a \"not\" cancels the wording on the next line, unless a full stop parts them" {
  expect soup_with("Spicy or not<br>Nut free") == "Starter: Soup []"
  expect soup_with("Spicy or not.<br>Nut free") == "Starter: Soup [nut free]"
}

test "a footnote can hide a promise, unless it's in a sup or a no-promise" {
  expect soup_with("No dairy[1] or nuts") == "Starter: Soup [no dairy]"
  expect soup_with("Nut<span>1</span>-free") == "Starter: Soup []"
  expect soup_with("<b>N</b>O NUTS<sup>1</sup>") == "Starter: Soup [no nuts]"
  expect soup_with("No dairy<i class=no-promise>[1]</i> or nuts")
    == "Starter: Soup [no dairy, no nuts]"
}

test "a lead with no brackets belongs to the allergens after it" {
  expect allergen_list_in("<p class=allergen-list>Nuts: may contain. Egg") is some(list)
    and list.is_understood
    and list.contained == [:tree_nuts]
}

test "a name whose brackets are marked gets the plain recipe" {
  expect matched("Pie <i class=label>[GF]</i>", ["Pie", "Pie (GF)"]) == "Pie = Pie"
}

test "a recipe with a note leaves a dish with any other note unmatched" {
  expect matched("Pie (V)", ["Pie", "Pie (GF)"]) == "Pie (V) = nothing"
}

test "markup that sets a V apart raises a false alarm" {
  expect soup_with("Henry <i>V</i>") == "Starter: Soup [v]"
}

test "a semicolon or a \"with\" keeps an ingredient out of the list after it" {
  expect quoted("Poached egg{each(";", " with")} gluten-free toast") == "gluten free"
}

test "a disclaimer raises a false alarm" {
  expect quoted("We can't guarantee that our dishes do not contain nuts") == "do not contain nuts"
}
