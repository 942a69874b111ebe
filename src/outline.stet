// Reduces a card's HTML to its visible text, and where each marked element opens and closes.
// html.parser doesn't pair tags up, so the end tags that HTML lets a card leave out are added here.
import ./html_parser { HtmlParser, Tag }
import ./prose { Cut }

// The classes that mean something. An element with several opens them in this order.
pub table Mark  | class: Str {
  course        | "course"
  course_name   | "course-name"
  dish          | "dish"
  dish_name     | "dish-name"
  label         | "label"
  allergen_list | "allergen-list"
  no_promise    | "no-promise"
}

// All that opens is closed, and nests properly. A `sup` holds its own marks and cuts. An
// `unread_picture` is a picture or an icon that has no words, and isn't a decoration.
pub type Event =
  | open(Mark, line: Int)
  | close(Mark)
  | open_sup
  | close_sup
  | text(Text)
  | cut(Cut)
  | unread_picture

const void_tags = [
  "area", "base", "br", "col", "embed", "hr", "img", "input", "link", "meta", "source", "track",
  "wbr",
]

const unprinted_tags = ["script", "style", "template"]
const picture_tags = ["canvas", "embed", "img", "object", "svg"]
const icon_tags = ["i", "span"]

// These can be in the middle of a word, and any other tag separates words.
const inline_tags = [
  "a", "abbr", "b", "bdi", "bdo", "big", "cite", "code", "data", "dfn", "em", "font", "i", "ins",
  "kbd", "mark", "nobr", "samp", "small", "span", "strong", "sub", "sup", "time", "tt", "u", "var",
  "wbr",
]

const paragraph_enders = [
  "address", "article", "aside", "blockquote", "center", "dd", "details", "dialog", "dir", "div",
  "dl", "dt", "fieldset", "figcaption", "figure", "footer", "form", "h1", "h2", "h3", "h4", "h5",
  "h6", "header", "hgroup", "hr", "li", "main", "menu", "nav", "ol", "p", "pre", "search",
  "section", "summary", "table", "ul",
]

const other_blocks = ["caption", "legend", "td", "th", "title"]
const headings = ["h1", "h2", "h3", "h4", "h5", "h6"]
const table_parts = ["caption", "colgroup", "td", "th", "tr", "thead", "tbody", "tfoot"]

// The open elements that a start tag ends, and the containers that it doesn't look outside.
table siblings(tag: Str) -> ([Str], [Str]) {
  "li"                          => (["li"], ["ul", "ol", "menu"])
  "dt" or "dd"                  => (["dt", "dd"], ["dl"])
  "rt" or "rp"                  => (["rt", "rp"], ["ruby"])
  "option"                      => (["option"], ["select"])
  "optgroup"                    => (["option", "optgroup"], ["select"])
  "td" or "th"                  => (["caption", "colgroup", "td", "th"], ["table"])
  "tr"                          => (["caption", "colgroup", "td", "th", "tr"], ["table"])
  "thead" or "tbody" or "tfoot" => (table_parts, ["table"])
  "caption" or "colgroup"       => (table_parts, ["table"])
  else                          => ([], [])
}

// What an element may show besides its text. A picture is drawn by its own tag, and is a decoration
// if its `alt` is blank. An icon is drawn by a style sheet, and is one if it's `aria-hidden`.
type Drawing = picture(has_blank_alt: Bool) | icon(is_aria_hidden: Bool) | nothing

fn drawing_of(tag: Tag, marks: [Mark]) -> Drawing {
  if picture_tags.has(tag.name) { return :picture(tag.alt is some(alt) and alt.is_blank()) }
  may_be_icon = icon_tags.has(tag.name) and not tag.classes.is_empty() and marks.is_empty()
  if may_be_icon { :icon(tag.is_aria_hidden) } else { :nothing }
}

type Element {
  name: Text,
  marks: List<Mark>,
  is_hidden: Bool,
  start: Size,  // Where the events inside it begin.
  drawing: Drawing,
}

type Outline {
  open: List<Element> = [],
  events: List<Event> = [],
  words_end: Size = 0,  // None of the events from here on has any words.
}

pub data UnclosedComment { line: Int }

pub fn read(source: Str) -> List<Event> {
  var outline = Outline {}
  for token in HtmlParser.tokens(source) {
    match token.content {
      :start(tag) => outline.start(tag, token.line)
      :end(name) => outline.end_tag(name)
      :text(text) => outline.add_text(text)
      :unclosed_comment => fail UnclosedComment { line: token.line }
    }
  }

  outline.close_from(0)
  outline.events
}

fn Outline.is_hidden(self) -> Bool { @open.last() is some(element) and element.is_hidden }

fn Outline.add_text(edit self, text: Str) {
  if @is_hidden() or text.is_empty() { return }
  @events.push(:text(text))
  if not text.is_blank() { @words_end = @events.size }
}

// Adds whatever an element with this tag puts between its own text and the text beside it.
fn Outline.separate(edit self, tag: Str) {
  if @is_hidden() { return }
  if not inline_tags.has(tag) { @add_text(" ") }
  is_block = paragraph_enders.has(tag) or other_blocks.has(tag)
  @events.push(:cut(if is_block { :edge } else { :seam }))
}

fn Outline.start(edit self, tag: Tag, line: Int) {
  @end_before(tag.name)
  if tag.name == "sup" { @events.push(:open_sup) }
  @separate(tag.name)

  is_hidden = @is_hidden() or tag.is_hidden or unprinted_tags.has(tag.name)
  marks = Mark.all.filter(mark => not is_hidden and tag.classes.has(mark.class))
  for mark in marks { @events.push(:open(mark, line)) }
  drawing = drawing_of(tag, marks)
  @open.push(Element { name: tag.name, marks, is_hidden, start: @events.size, drawing })
  if tag.name == "img" and tag.alt is some(alt) { @add_text(alt) }
  if void_tags.has(tag.name) { @close_from(@open.size - 1) }
}

fn Outline.end_tag(edit self, tag: Str) {
  if headings.has(tag) { @end(headings, []) } else { @end([tag], []) }

  // These two break the line even if they have nothing to close.
  if tag == "br" or tag == "p" { @separate(tag) }
}

// Closes the elements that a browser would close on meeting this start tag.
fn Outline.end_before(edit self, tag: Str) {
  (ended, containers) = siblings(tag)
  for name in ended { @end([name], containers) }
  if paragraph_enders.has(tag) { @end(["p"], ["table"]) }
  is_in_heading = @open.last() is some(element) and headings.has(element.name)
  if is_in_heading and headings.has(tag) { @end(headings, []) }
}

// Closes the nearest element with one of these names, unless one of the containers is nearer.
fn Outline.end(edit self, names: [Str], containers: [Str]) {
  at = @open.find_last_where(each => names.has(each.name) or containers.has(each.name)) else return
  if names.has(@open[at].name) { @close_from(at) }
}

fn Outline.close_from(edit self, at: Size) {
  for _, element in reverse @open.split_off(at) {
    if not element.is_hidden { @add_drawing(element) }
    for _, mark in reverse element.marks { @events.push(:close(mark)) }
    @separate(element.name)
    if element.name == "sup" { @events.push(:close_sup) }
  }
}

// Adds what stands for the element that's closing, if it's a picture with no words or an icon with
// nothing at all inside.
fn Outline.add_drawing(edit self, element: Element) {
  match element.drawing {
    :picture(has_blank_alt) if @words_end <= element.start => {
      if not has_blank_alt { @events.push(:unread_picture) }
    }
    :icon(is_aria_hidden) if @events.size == element.start => {
      @events.push(:cut(:icon))
      if not is_aria_hidden { @events.push(:unread_picture) }
    }
    else => {}
  }
}
