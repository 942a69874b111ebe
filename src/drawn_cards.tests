// Cards for generated tests: the HTML that a designer might write for them, and what they promise.
import ./diets { Diet }
import ./drawing { OneOrMore }
import ./drawn_allergens { DrawnAllergens }
import ./drawn_records { DrawnRecords, Name, Spelled }

// An empty `diets` is wording that can't be checked, which only counts in a marked label.
pub table Wording | text: Str                          | diets: [Diet] {
  vegan           | "Vegan"                            | [:vegan]
  v               | "(V)"                              | [:vegetarian]
  gf_and_df       | "(GF, DF)"                         | [:gluten_free, :dairy_free]
  nf              | "NF"                               | [:nut_free]
  no_nuts         | "Contains no nuts"                 | [:nut_free]
  peanut_free     | "Peanut&#8209;free"                | [:peanut_free]
  no_egg_or_soya  | "No egg or soya"                   | [:egg_free, :soy_free]
  seafood         | "Fish- &amp; shellfish-free"       | [:fish_free, :shellfish_free]
  pescatarians    | "Suitable for <b>pesc</b>atarians" | [:pescatarian]
  halal           | "Halal"                            | []
  wheat_free      | "Wheat-free"                       | []
}

pub type Style = label | icon | nested_label | prose | paragraph | no_promise | hidden | comment

// A wording that's printed on a dish, a course or the card. `is_first` puts it before the name, or
// before the dishes or the courses.
pub data Mention { wording: Wording, style: Style, is_first: Bool }

// Some of these leave out end tags, as HTML allows.
pub type Markup = sections | list_items | table_rows

// The notes that a dish's name ends in. No drawn recipe's name has any of them.
pub table Ending | text: Str            | comes_off: Bool | diets: [Diet] {
  bare           | ""                   | true            | []
  star           | "*"                  | true            | []
  round          | " (GF)"              | true            | [:gluten_free]
  several        | "[] †(no nuts, V) ‡" | true            | [:nut_free, :vegetarian]
  unknown        | "[new] †(no nuts) ‡" | false           | [:nut_free]
}

pub fn Ending.promises(self) -> List<Promise> { @diets.map(diet => :diet(diet)) }

pub data DrawnDish {
  name: Spelled,
  ending: Ending = :bare,
  in_name: Wording?,
  mentions: List<Mention>,
  allergen_list: DrawnAllergens?,
}

pub fn DrawnDish.printed_name(self) -> Text { @name.text() + @ending.text }

pub fn DrawnDish.recipe_in(self, records: DrawnRecords) -> Name? {
  if @ending.comes_off { records.recipes_for(@name.name).first() } else { none }
}

pub data DrawnCourse { markup: Markup, dishes: OneOrMore<DrawnDish>, mentions: List<Mention> }
pub data DrawnCard { courses: OneOrMore<DrawnCourse>, mentions: List<Mention> }

fn Mention.html(self) -> Text {
  text = @wording.text
  match @style {
    :label => "<span class=label>{text}</span>"
    :icon => "<img class=\"icon label\" alt=\"{text.replace("<b>", "").replace("</b>", "")}\">"
    :nested_label => "<ul><li><em CLASS='Label'><small>{text}</small></em></ul>"
    :prose => "<p>Served warm. {text}.</p>"
    :paragraph => "<p>Spicy or not</p><p>{text}</p>"
    :no_promise => "<p class=no-promise>{text} <i class=label>{text}</i></p>"
    :hidden => "<div hidden><i class=label>{text}</i></div>"
    :comment => "<!-- <i class=label>{text}</i> -->"
  }
}

fn surround(mentions: [Mention], inside: Str) -> Text {
  before = mentions.filter(mention => mention.is_first).map(mention => mention.html())
  after = mentions.filter(mention => not mention.is_first).map(mention => mention.html())
  "{before.join("")}{inside}{after.join("")}"
}

// Each dish starts a line, so that its line number tells it from the others.
fn DrawnDish.html(self, markup: Markup) -> Text {
  label = if @in_name is some(wording) { " <sup class=label>{wording.text}</sup>" } else { "" }
  name = "<h3 class=dish-name>{@printed_name().replace("&", "&amp;")}{label}</h3>"
  list = if @allergen_list is some(drawn) {
    "<p class=allergen-list>{drawn.text()}</p>"
  } else {
    ""
  }

  inside = surround(@mentions, name + list)
  match markup {
    :sections => "\n<section class=dish>{inside}</section>"
    :list_items => "\n<li class=dish>{inside}"
    :table_rows => "\n<tr class=dish><td>{inside}<td>£9"
  }
}

fn DrawnCourse.html(self, number: Int) -> Text {
  dishes = @dishes.map(dish => dish.html(@markup)).join("")
  listed = match @markup {
    :sections => dishes
    :list_items => "<ol>{dishes}</ol>"
    :table_rows => "<table>{dishes}</table>"
  }

  "<div class=course><h2 class=course-name>Course {number}</h2>{surround(@mentions, listed)}</div>"
}

pub fn DrawnCard.html(self) -> Text {
  courses = List.filled_by(@courses.size, at => @courses[at].html(at + 1))
  "<!doctype html><h1>Dinner</h1>{surround(@mentions, courses.join(""))}"
}

// A diet, a wording that can't be checked, or the dish's allergen list.
pub type Promise = diet(Diet) | unknown(Text) | allergen_list

pub fn Wording.promises(self) -> List<Promise> {
  if @diets.is_empty() { [:unknown(@text)] } else { @diets.map(diet => :diet(diet)) }
}

pub fn Mention.promises(self) -> List<Promise> {
  match @style {
    :label | :icon | :nested_label => @wording.promises()
    :prose | :paragraph => @wording.diets.map(diet => :diet(diet))
    :no_promise | :hidden | :comment => []
  }
}

// All that a guest is told about this dish.
pub fn DrawnCard.promises(self, course: DrawnCourse, dish: DrawnDish) -> Set<Promise> {
  mentions = dish.mentions + course.mentions + @mentions
  in_name = dish.ending.promises() + (dish.in_name?.promises() else [])
  Set.of(in_name + mentions.flat_map(mention => mention.promises()))
}
