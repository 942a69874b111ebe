// These tests write the text as HTML, so that its cuts are where a real card has them.
import ./drawing { pick }
import ./drawn_cards { Wording }
import ./sample_cards { any_tags, course, labels_in, scraps, soup_with, substances_in, summary }

test "a promise that's in a block of its own isn't hidden by the block beside it" {
  expect soup_with(each("<p>With cream<p>GF", "<table><tr><td>GF<td>9.50</table>"))
    == "Starter: Soup [gf]"
  expect soup_with("<p>Spicy or not</p>Nut free") == "Starter: Soup [nut free]"
}

test "a promise isn't hidden by the text on the other side of a marked element" {
  expect soup_with("Not <i class=no-promise>spicy,</i> nut free") == "Starter: Soup [nut free]"
  expect summary(course("<p class=dish><i>No nuts</i><b class=dish-name>Soup</b><i>Served hot</i>"))
    == "Starter: Soup [no nuts]"
}

test "a wording can run on past a line break, a block or a marked element" {
  expect soup_with("Not<br>suitable for vegans") == "Starter: Soup []"
  expect soup_with("<p>No<p>nuts") == "Starter: Soup [no nuts]"
  expect soup_with("No egg<sup class=label>V</sup> or nuts{each("", "<sup>1</sup>")}")
    == "Starter: Soup [V, no egg, no nuts]"
}

test "a promise isn't hidden by the badge, footnote, icon or line beside it" {
  expect soup_with("<span>Dairy free</span><span>Nut free</span>")
    == "Starter: Soup [dairy free, nut free]"
  expect soup_with(each("No <b>nuts</b><sup>1</sup>", "No nuts</br>Hot", "<big>N</big>o nuts"))
    == "Starter: Soup [no nuts]"
  expect soup_with(each("With cream <img alt=V>", "With cream<br>V", "With cream<sup>v</sup>"))
    == "Starter: Soup [v]"
}

// A piece of text, and a number that chooses how markup sets it apart, with no spaces to help.
fn set_apart(text: Str, number: u8) -> Text {
  tag = pick(any_tags, number / 4)
  match number % 4 {
    0 => "<img alt=\"{text}\">"
    1 => pick(["<br>", "</br>", "</p>"], number / 4) + text + "<br/>"
    else => "<{tag}>{text}</{tag}>"
  }
}

const neighbours = ["With cream", "warm", "1", "9.50", "Henry", "Vegan", "GF", "no egg"]

test "a promise in an element of its own is found, whatever is beside it" (
  before: List<(u8, u8)>,
  after: List<(u8, u8)>,
  wording: Wording,
  markup: u8,
) {
  sides = [before, after].map(side => {
    side.map(((word, number)) => set_apart(pick(neighbours, word), number)).join("")
  })

  text = wording.text.replace("<b>", "").replace("</b>", "").trim_chars(ascii_set("()"))
  inside = "Served{sides[0]}{set_apart(text, markup)}{sides[1]}Hot"
  found = labels_in(inside).map(label => label.diet)
  for diet in wording.diets { expect found.has(diet) }
}

test "markup doesn't part a denial from its wording, or a drop cap from its word" {
  expect soup_with(
    each(
      "<b>Not</b> <i>suitable for vegans</i>",
      "Not <code>V</code>",
      "Non<b>-</b><i>vegetarian</i>",
      "<span>V</span>anilla",
    )
  ) == "Starter: Soup []"
}

test "a bracket before a denial doesn't part it from its wording" {
  expect soup_with("(Hot) not <i>vegan</i>") == "Starter: Soup []"
}

const footnotes = [
  "<sup>1</sup>",
  "<SUP>a, b</SUP>",
  "<sup> not </sup>",
  "<sup><a>[2]</a><br><img alt=x></sup>",
  "<sup>1<sup>2</sup>3</sup>",
  "<sup class=no-promise>1</sup>",
  "<sup>(<i class=no-promise>a</i>)</sup>",
]

test "footnotes take no promise away, wherever they stand" (
  parts: List<(u8, u8?)>,
  wording: Wording,
  number: u8,
) {
  before = parts.map(((scrap, _)) => pick(scraps, scrap)).join("")
  footnoted = parts.map(((scrap, note)) => {
    pick(scraps, scrap) + (note.map(chosen => pick(footnotes, chosen)) else "")
  })

  // The wording is put in plain letters, so that a footnote can go between any two.
  text = wording.text
    .replace("<b>", "")
    .replace("</b>", "")
    .replace("&#8209;", "-")
    .replace("&amp;", "and")
  promised = substances_in(labels_in("<div>{before}. {text}</div>"))
  class = each("plain", "label", "allergen-list")
  for at in 0..=text.size {
    var printed = "{footnoted.join("")}. {text[..at]}{pick(footnotes, number)}{text[at..]}"

    // A label can't hold a mark.
    if class == "label" { printed = printed.replace("no-promise", "small") }
    expect substances_in(labels_in("<div class={class}>{printed}</div>")).has_all(promised)
  }
}
