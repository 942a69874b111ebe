import ./drawing { Few, pick }
import ./drawn_cards { DrawnCard, Promise, Wording }
import ./drawn_allergens { DrawnAllergens }
import ./sample_cards {
  any_tags, course, labels_in, allergen_list_in, matched, promise_of, scraps, soup_with,
  substances_in, summary,
}

const soup = "<p class=dish><b class=dish-name>Soup</b></p>"

const sample = """
  <h1>Wedding</h1>
  <section class="course"><h2 class="course-name">Starter <i class="label">GF</i></h2>
    <div class="dish">
      <img class="label" alt="Vegan"><h3 class="dish-name">Leek
        soup <sup class="label">(DF, NF)</sup></h3>
      <p>With croutons
    </div>
    <p class="dish dish-name">Terrine <span class="label">GF</span>
  </section>
  <section class="course"><h2 class="course-name">Main</h2>
    <div class="dish"><h3 class="dish-name">Lamb</h3></div>
  </section>
  <footer class="label">No sesame</footer>
  """

test "a label covers the dish, the course or the card that it's in" {
  expect summary(sample) == """
    Starter: Leek soup [Vegan, DF, NF, GF, No sesame]
    Starter: Terrine [GF, No sesame]
    Main: Lamb [No sesame]
    """
}

test "a promise in ordinary text counts as a label, unless it's marked as no promise" {
  expect summary("""
    <div class=course><h2 class=course-name>Vegetarian main</h2> No eggs here
      <p class=dish><b class=dish-name>Gluten-free tart</b> Without nuts <i class=lable>No soy</i>
      <p class=dish><b class=dish-name>Pie</b> <i class=label>V</i> <i class=no-promise>Vegan too</i>
    </div>
    <p>Our kitchen is sesame-free.
    <p class=no-promise><i class=label>VG</i> means vegan
    """)
    == """
      Vegetarian main: Gluten-free tart [gluten free, without nuts, no soy, vegetarian, no eggs, sesame free]
      Vegetarian main: Pie [V, no eggs, sesame free]
      """
}

test "courses and dishes know their lines" {
  starter = read(sample, Kitchen {}).courses[0]
  expect starter.line == 2 and starter.dishes.map(dish => dish.line) == [3, 8]
}

test "a card with nothing to check is refused" {
  expect summary(each("", "<h1>Soup (vegan)</h1>")) == "nothing has the class \"course\""
  expect summary(course("Soup")) == "line 1: this course has no dish"
}

test "a dish or a course needs exactly one name" {
  expect summary(course(each("<p class=dish>Soup", "<p class='dish dish-name'> ")))
    == "line 1: this needs a dish-name, with some text in it"
  expect summary("<div class=course>{soup}")
    == "line 1: this needs a course-name, with some text in it"
  expect summary(course("<p class=dish><b class=dish-name>Soup</b>\n<b class=dish-name>Pie</b>"))
    == "line 2: this is a second dish-name"
}

test "a part in the wrong place is refused" {
  expect summary("{course(soup)}\n{soup}") == "line 2: this dish isn't in any course"
  expect summary(course("<div class=dish>\n{soup}"))
    == "line 2: this dish can't be directly in the dish on line 1"
  expect summary(course("<b class=dish-name>Pie</b>"))
    == "line 1: this dish-name can't be directly in the course on line 1"
  expect summary(course("<div class=label>{soup}"))
    == "line 1: this dish can't be directly in the label on line 1"
}

test "of several faults, the card's first is the one that's reported" {
  name = "<b class=dish-name>Soup</b>"
  (second_name, stray) = ("\n{name}", "\n<u class=no-promise><b class=course></b></u>")
  expect summary(course("<p class=dish>{name}{second_name}{stray}"))
    == "line 2: this is a second dish-name"
  expect summary(course("<p class=dish>{name}{stray}{second_name}"))
    == "line 2: this course can't be directly in the no-promise on line 2"
}

expect summary("<![nonsense[ ]]>").starts_with("not valid HTML: ")

test "a comment that's never closed refuses the card, with its opening line" {
  before = each("", "<div hidden>", "<div class=dish>", "<!-- closed -->")
  comment = each("<!--", "<!-- off today ->\n{soup}", "<!-- x -- >\n{soup}", "<![CDATA[ x\n")
  expect summary("{course(soup)}\n<div class=course>{before}\n{comment}")
    == "line 3: this comment is never closed"
}

test "what only looks like the opening of a comment refuses nothing" {
  expect soup_with(each("<script>'<!--'</script>", "<b title='<!--'></b>", "&lt;!--"))
    == "Starter: Soup []"
}

test "a damaged card is read or refused, and never crashes" (position: u16, new_byte: u8?) {
  var damaged = copy sample.bytes
  index = Int(position) % damaged.size
  if new_byte is some(byte) { damaged[index] = byte } else { damaged.truncate(index) }
  expect not summary(damaged.utf8_lossy()).is_empty()
}

test "each dish gets what it, its course and its card promise, and no more" (drawn: DrawnCard) {
  card = read(drawn.html(), Kitchen {})
  expect card.courses.size == drawn.courses.size
  for at, drawn_course in drawn.courses {
    course_read = card.courses[at]
    expect course_read.dishes.map(dish => dish.name)
      == drawn_course.dishes.map(dish => names.tidy(dish.printed_name()))
    expect course_read.dishes.map(
      dish => Set.of(card.promises_for(course_read, dish).map(promise_of))
    ) == drawn_course.dishes.map(dish => drawn.promises(drawn_course, dish))
  }
}

// Any substance that would contradict the unmarked words has to contradict the label too.
fn expect_nothing_hidden_by_marking(text: Str) {
  (marked, unmarked) = (labels_in("<div class=label>{text}</div>"), labels_in("<div>{text}</div>"))
  expect substances_in(marked).has_all(substances_in(unmarked))
  if marked.any(label => label.diet is none) {
    for promise in unmarked { expect marked.any(label => label.diet == promise.diet) }
  }
}

test "marking any text as a label hides no contradiction" (numbers: List<u8>) {
  expect_nothing_hidden_by_marking(numbers.map(number => pick(scraps, number)).join(""))
}

// Long jumbles nearly always have some unknown piece, so short ones are all tried.
test "marking a short text as a label hides no contradiction, even if it's understood" {
  first = each(scraps)
  for second in scraps {
    for third in scraps { expect_nothing_hidden_by_marking("{first}{second}{third}") }
  }
}

test "a label that's understood gains only a promise that rules out more" {
  expect soup_with("<span class=label><big>V</big>EGAN</span>") == "Starter: Soup [VEGAN]"
  expect soup_with("<span class=label>Tree<br>nut free</span>")
    == "Starter: Soup [Tree nut free, nut free]"
}

test "an allergen list is read from its text and icons, without its no-promise" {
  inside = "<b>Contains:</b>\n <img alt=milk><img alt=''><i class=no-promise>Ask <img> us</i>"
  expect allergen_list_in("<p class=allergen-list>{inside}</p>")
    == AllergenList { printed: "Contains: milk", contained: [:milk] }
  expect allergen_list_in(each("<p>Contains milk", "<p hidden class=allergen-list>Contains milk"))
    is none
}

test "an allergen list is refused unless it's directly in a dish, and the only one" {
  list = "\n<i class=allergen-list>Milk</i>"
  expect summary(course(soup) + list) == "line 2: this allergen-list isn't in any course"
  expect summary(course(soup + list))
    == "line 2: this allergen-list can't be directly in the course on line 1"
  expect soup_with(list + list) == "line 3: this is a second allergen-list"
  outer = each("dish-name", "label", "no-promise")
  expect soup_with("<b class={outer}>{list}</b>")
    == "line 2: this allergen-list can't be directly in the {outer} on line 1"
}

test "an allergen list is refused if it holds any mark but no-promise" {
  mark = each(Mark.all.filter(mark => mark != :no_promise))
  between = each("", "<b>", "<b class=no-promise>")
  expect soup_with("\n<p class=allergen-list>\n{between}<i class={mark.class}>Milk</i>")
    == "line 2: this allergen-list can't hold the {mark.class} on line 3"
}

test "an allergen list is searched for promises, apart from the text around it" {
  expect soup_with("Not <i class=allergen-list>nut free. Milk (V)</i>")
    == "Starter: Soup [nut free, v]"
  expect soup_with("<p class=allergen-list>Contains egg<p>Free-range") == "Starter: Soup []"
  expect soup_with("Free from: <i class=allergen-list>nuts</i>") == "Starter: Soup []"
}

test "marking any text as an allergen list hides none of its promises" (numbers: List<u8>) {
  text = numbers.map(number => pick(scraps, number)).join("")
  expect Set.of(labels_in("<div class=allergen-list>{text}</div>").map(promise_of))
    == Set.of(labels_in("<div>{text}</div>").map(promise_of))
}

test "an allergen list that's understood reads the same as badges, or with drop caps" (
  drawn: DrawnAllergens,
  number: u8,
) {
  tag = pick(any_tags, number)
  words = drawn.words
    .filter(each => each.word != :other)
    .map(each => pick(each.word.spellings, each.spelling))
  spaced =
    allergen_list_in("<div class=allergen-list>{words.join(" ")}") else panic("there's a list")
  badges = words.map(word => "<{tag}>{word}</{tag}>").join("")
  if spaced.is_understood {
    expect allergen_list_in("<div class=allergen-list>{badges}") == spaced
  }

  drop_caps = words.map(word => "<b>{word[..1]}</b>{word[1..]}").join(" ")
  expect allergen_list_in("<div class=allergen-list>{drop_caps}") == spaced
  unknown = each("<b>wheat</b>", "<img>", "<b>(</b><b>may</b><b>contain</b><b>)</b>")
  expect allergen_list_in("<div class=allergen-list>{badges}{unknown}")?.is_understood == false
}

test "an allergen list that's unknown with or without its tags keeps its words joined" {
  expect allergen_list_in("<p class=allergen-list><b>M</b>ilk<b>Soy</b>")
    == AllergenList { printed: "MilkSoy", is_understood: false }
}

test "an icon with no alt is unknown in a label, whether or not it's alone" {
  expect soup_with("<span class=label><img src=leaf.png> V</span>") == "Starter: Soup [V, ]"
  card = read(course("{soup}<img class=label src=leaf.png>"), Kitchen {})
  expect card.courses[0].labels == [Label { printed: "", diet: none }]
}

// Pictures that have no words. A guest may read a promise in any that isn't just a decoration.
table Picture | html: Str                                       | may_promise: Bool {
  no_alt      | "<img src=halal.png>"                           | true
  nested      | "<a><picture><IMG title=Halal /></picture></a>" | true
  drawn       | "<svg> <style>V</style><path/> </svg>"          | true
  embedded    | "<object data=halal.svg></object>"              | true
  empty_alt   | "<img src=leaf.png alt=''>"                     | false
  bare_alt    | "<img alt src=leaf.png>"                        | false
  hidden      | "<img hidden src=halal.png>"                    | false
  icon        | "<i class=halal></i>"                           | true
  inner_icon  | "<span class=a><SPAN class=b></span></span>"    | true
  decoration  | "<i class=leaf aria-hidden=true></i>"           | false
}

test "a label is unknown for just the pictures that may promise something" (
  before: List<Picture>,
  after: List<Picture>,
  wording: Wording,
) {
  (opening, ending) =
    (before.map(each => each.html).join(""), after.map(each => each.html).join(""))
  pictured = "{opening}{wording.text}{ending}"
  unread: List<Promise> = if (before + after).any(each => each.may_promise) {
    [:unknown("")]
  } else {
    []
  }

  expect Set.of(labels_in("<span class=label>{pictured}</span>").map(promise_of))
    == Set.of(wording.promises() + unread)

  expect labels_in("<span class=label>{opening}</span>") == [Label { printed: "", diet: none }]
  expect Set.of(labels_in("{pictured}<i class=label>V</i>").map(promise_of))
    == Set.of(wording.diets.map(diet => Promise.diet(diet)) + [:diet(:vegetarian)])
}

test "a picture that has words is read by them" {
  picture = each("<img alt=Vegan>", "<svg><title>Vegan</title><path/></svg>")
  expect soup_with("<span class=label>{picture}</span>") == "Starter: Soup [Vegan]"
}

test "an allergen list isn't understood if a picture in it may say something" {
  picture = each(Picture.all)
  expect allergen_list_in("<p class=allergen-list>Milk {picture.html}</p>")
    == AllergenList { printed: "Milk", contained: [:milk], is_understood: not picture.may_promise }
}

// An element, and the plainer markup that a label or an allergen list should take it for.
table Iconic   | html: Str                                         | meant: Str {
  italic       | "<i class='fa fa-nut'></i>"                       | "<img>"
  span         | "<span class=nut title=Nut alt=''></span>"        | "<img>"
  self_closed  | "<i class='nut'/>"                                | "<img>"
  with_comment | "<i class=nut><!-- x --></i>"                     | "<img>"
  announced    | "<i class=nut aria-hidden=false></i>"             | "<img>"
  wrapped      | "<span aria-hidden=true><i class=nut></i></span>" | "<img>"
  decoration   | "<span class=dot aria-hidden=true></span>"        | "<img alt=''>"
  silent_img   | "<img aria-hidden=true>"                          | "<img>"
  no_class     | "<i class=' '></i>"                               | "<b></b>"
  other_tag    | "<em class=nut></em>"                             | "<b></b>"
  hidden       | "<i class=nut hidden></i>"                        | "<b></b>"
  with_element | "<i class=nut><b></b></i>"                        | "<b></b>"
  with_space   | "<i class=nut> </i>"                              | "<b> </b>"
}

test "an icon is an img in a label or an allergen list, and just a tag elsewhere" (
  before: Few<u8>,
  after: Few<u8>,
) {
  opening = before.map(number => pick(scraps, number)).join("")
  ending = after.map(number => pick(scraps, number)).join("")
  for element in Iconic.all {
    (printed, meant) = (opening + element.html + ending, opening + element.meant + ending)
    (label, meant_label) =
      (labels_in("<div class=label>{printed}"), labels_in("<div class=label>{meant}"))
    expect label.filter(each => each.diet is none) == meant_label.filter(each => each.diet is none)
    expect allergen_list_in("<div class=allergen-list>{printed}")
      == allergen_list_in("<div class=allergen-list>{meant}")
    expect_nothing_hidden_by_marking(printed)
  }

  expect labels_in("{opening}<i class=nut></i>{ending}") == labels_in("{opening}<b></b>{ending}")
}

test "an icon inside a word hides no promise, and doesn't change a name" {
  icon = "<i class=leaf{each("", " aria-hidden=true")}></i>"
  expect labels_in("<p class=label>Veg{icon}an").any(label => label.diet == :vegan)
  expect matched("Sor{icon}bet {icon}", ["Sorbet"]) == "Sorbet = Sorbet"
}
