// Small cards in HTML, and what's read from them, which several modules' tests share.
import ./allergens { AllergenList }
import ./cards { Dish }
import ./diets { Substance }
import ./drawn_cards { Promise }
import ./kitchen { Kitchen }
import ./labels { Label }
import ./markup
import ./records

pub fn course(inside: Str) -> Text {
  "<div class=course><h2 class=course-name>Starter</h2>{inside}</div>"
}

// Each dish's course, name and promises, or else why the card is refused.
pub fn summary(source: Str) -> Text {
  card = markup.read(source, Kitchen {}) catch e { return e.message }
  lines = card.courses.flat_map(each => each.dishes.map(dish => {
    printed = card.promises_for(each, dish).map(label => label.printed)
    "{each.name}: {dish.name} [{printed.join(", ")}]"
  }))

  lines.join("\n")
}

// A card whose one dish has this after its name.
fn soup_card(inside: Str) -> Text {
  course("<div class=dish><h3 class=dish-name>Soup</h3>{inside}</div>")
}

fn read_soup(inside: Str) -> Dish {
  markup.read(soup_card(inside), Kitchen {}).courses[0].dishes[0]
}

pub fn soup_with(inside: Str) -> Text { summary(soup_card(inside)) }

pub fn labels_in(inside: Str) -> List<Label> { read_soup(inside).labels }

pub fn allergen_list_in(inside: Str) -> AllergenList? { read_soup(inside).allergen_list }

pub fn kitchen_of(recipes: [Str]) -> Kitchen {
  var kitchen = Kitchen {}
  records.add_recipes(edit kitchen, recipes.map(each => "[[recipe]]\nname = '{each}'\n").join(""))
  kitchen
}

// The dish's name as the report shows it, and its recipe among these.
pub fn matched(name: Str, recipes: [Str]) -> Text {
  kitchen = kitchen_of(recipes)
  card = markup.read(course("<h3 class='dish dish-name'>{name}</h3>"), kitchen) catch e {
    return e.message
  }

  dish = card.courses[0].dishes[0]
  "{dish.name} = {dish.recipe.map(recipe => kitchen.spelling(recipe)) else "nothing"}"
}

pub fn promise_of(label: Label) -> Promise {
  if label.diet is some(diet) { :diet(diet) } else { :unknown(label.printed) }
}

pub fn substances_in(labels: [Label]) -> Set<Substance> {
  Set.of(Substance.all.filter(substance => {
    labels.any(label => label.diet is some(diet) and diets.rules_out(diet, substance))
  }))
}

// Elements of every sort: inline, block, unlisted and made up.
pub const any_tags = [
  "span", "b", "sup", "a", "big", "code", "p", "center", "legend", "button", "text", "diet-badge",
]

// Whole wordings, their parts and what can come between them, to be put together in any order.
pub const scraps = [
  "No nuts", "Vegan", "V", "GF", "tree", "Pea", "nut free", "Shell", "fish-free", "Free from:",
  "egg", "not", "halal", "on request", "*", " ", " ", ", ", " or ", " – ", "<br>", "<b>", "</b>",
  "<p>", "<img>", "<img alt=VE>",
]
