// Splits HTML into tags and text with Python's html.parser. html_parser.py answers the port.
import glue

// Names are in lower case, and character references such as `&amp;` have been decoded.
pub data Tag { name: Text, classes: List<Text>, alt: Text?, is_hidden: Bool, is_aria_hidden: Bool }
pub type Content = start(Tag) | end(Text) | text(Text) | unclosed_comment
pub data Token { line: Int, content: Content }

pub port HtmlParser {
  tokens(source: Str) readonly -> List<Token> fails glue.LibraryError
}
