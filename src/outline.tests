// These tests run the real html.parser.
import ./names

fn sketch(source: Str) -> Text {
  pieces = read(source).map(event => match event {
    :open(mark, _) => " {mark.class}( "
    :close(_) => " ) "
    :text(text) => text
    :open_sup | :close_sup | :cut(_) | :unread_picture => ""
  })

  names.tidy(pieces.join(""))
}

test "marked elements open and close around their text" {
  expect sketch("<DIV Class='wide Dish'><h3 class=dish-name>Mac &amp; cheese</h3></div>")
    == "dish( dish-name( Mac & cheese ) )"
  expect sketch("<p class='dish-name dish'>Soup") == "dish( dish-name( Soup ) )"
  expect read("\n\n<b class=label></b>").has(:open(:label, 3))
}

test "only inline tags can be inside a word" {
  expect sketch("<b>T</b>omato<br>soup<div>of</div>Kent") == "Tomato soup of Kent"
}

test "an icon is read by its alt text" {
  expect sketch("<img class=label alt=Vegan{each(">", " />")}Soup") == "label( Vegan ) Soup"
}

test "end tags that HTML lets a card leave out are implied" {
  expect sketch(
    each(
      "<ul><li class=dish><p>a<li class=dish>b</ul>c",
      "<p class=dish>a<p class=dish>b<div>c",
      "<dl><dt class=dish>a<dd class=dish>b</dl>c",
      "<table><tr><td class=dish>a<td class=dish>b<tr><td>c",
      "<table><tbody><tr class=dish><td>a<tr class=dish><td>b<tbody><tr><td>c",
    )
  ) == "dish( a ) dish( b ) c"
}

test "an inner list or a stray end tag doesn't end a dish" {
  expect sketch("<li class=dish>a<ul><li>b<li>c</ul></div></br> d</li>") == "dish( a b c d )"
}

test "what isn't printed isn't read" {
  expect sketch(
    each(
      "a <!-- <p class=dish>x</p> --> b",
      "a<script>'<p class=dish>x'</script><style>p \{}</style>b",
      "a<template><p class=dish>x</p></template>b",
      "a<div hidden><p class=dish>x</div>b",
      "a<p hidden class=dish>x<p>b",
    )
  ) == "a b"
}

test "text that isn't to be checked ends where a browser ends it" {
  expect sketch(
    each(
      "<table><caption class=no-promise>Key<tr><td>No nuts</table>",
      "<p class=no-promise>Key<center>No nuts</center>",
      "<h4 class=no-promise>Key</h3>No nuts",
    )
  ) == "no-promise( Key ) No nuts"
}

// From the HTML standard's rules for parsing: the start tags that end an element.
table Omitted | inside: Str   | tags: Str           | enders: Str {
  paragraph   | ""            | "p"                 | "address article aside blockquote center dd details dialog dir div dl dt fieldset figcaption figure footer form h1 h2 h3 h4 h5 h6 header hgroup hr li main menu nav ol p pre search section summary table ul"
  heading     | ""            | "h1 h2 h3 h4 h5 h6" | "h1 h2 h3 h4 h5 h6"
  item        | "<ul>"        | "li"                | "li"
  definition  | "<dl>"        | "dt dd"             | "dt dd"
  ruby        | "<ruby>"      | "rt rp"             | "rt rp"
  option      | "<select>"    | "option"            | "option optgroup"
  options     | "<select>"    | "optgroup"          | "optgroup"
  caption     | "<table>"     | "caption colgroup"  | "caption colgroup thead tbody tfoot tr td th"
  rows        | "<table>"     | "thead tbody tfoot" | "caption colgroup thead tbody tfoot"
  row         | "<table>"     | "tr"                | "caption colgroup thead tbody tfoot tr"
  cell        | "<table><tr>" | "td th"             | "caption colgroup thead tbody tfoot tr td th"
}

test "leaving out an end tag that a browser would add changes nothing" {
  omitted = each(Omitted.all)
  for tag in omitted.tags.words() {
    for ender in omitted.enders.words() {
      for attribute in ["class=no-promise", "hidden"] {
        (first, second) = ("{omitted.inside}<{tag} {attribute}>a", "<{ender} class=label>b")
        expect sketch(first + second) == sketch("{first}</{tag}>{second}")
      }
    }
  }
}

// From the HTML standard's tokenizer: the state that follows each character after "<!--".
type CommentState = start | start_dash | inside | end_dash | end | end_bang | closed

table next_state(state: CommentState, char: Char) -> CommentState {
  :start                           | '-'           => :start_dash
  :inside or :end_bang             | '-'           => :end_dash
  :start_dash or :end_dash or :end | '-'           => :end
  :end                             | '!'           => :end_bang
  :start or :start_dash or :end or :end_bang | '>' => :closed
  _                                | _             => :inside
}

// How much of the text after "<!--" a browser takes for the comment.
fn comment_size(text: Str) -> Int {
  var state = CommentState.start, size = 0
  while state != :closed {
    state = next_state(state, Char(text[size]))
    size += 1
  }

  size
}

test "every short comment ends where a browser ends it, and its lines are counted" {
  marks = ["-", "!", ">", "\n", "x"]
  var insides: List<Text> = [each(marks)]
  for _ in 0..5 {
    for inside in insides {
      rest = "{inside}Nut free -->"
      source = "<!--{rest}<b class=label>"
      expect sketch(source) == names.tidy("{rest[comment_size(rest)..]} label( )")
      expect read(source).has(:open(:label, 1 + inside.count("\n")))
    }

    insides = insides.flat_map(inside => marks.map(mark => inside + mark))
  }
}

test "markup that a browser takes for a comment, such as \"<?x\", ends at its first \">\"" {
  opening = each("<!x", "<?x", "</ ", "<![CDATA[ x", "<![if x")
  expect sketch("{opening} >Nut free]]>") == "Nut free]]>"
}

test "a short comment is refused just if a browser never ends it" {
  marks = ["-", "!", ">", " ", "x"]
  var insides: List<Text> = [each(marks)]
  for _ in 0..5 {
    for inside in insides {
      source = "\n<!--{inside}"
      if comment_size("{inside}-->") <= inside.size {
        _ = read(source)
      } else {
        expect read(source) fails UnclosedComment { line: 2 }
      }
    }

    insides = insides.flat_map(inside => marks.map(mark => inside + mark))
  }
}
