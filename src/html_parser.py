"""The Python side of html_parser.stet."""
import re
from html.parser import HTMLParser

from stet import Content, Tag, Token

COMMENT = re.compile(r"<!--(-?>|.*?--!?>)", re.DOTALL)


class Tokenizer(HTMLParser):
    def __init__(self):
        super().__init__()
        self.tokens = []

    def add(self, content):
        line, _ = self.getpos()
        self.tokens.append(Token(line, content))

    # html.parser ends comments in other places than a browser does. Each of these two methods
    # returns where the one at `start` ends.
    def parse_comment(self, start, report=1):
        comment = COMMENT.match(self.rawdata, start)
        return comment.end() if comment else self.skip_unclosed_comment()

    def parse_marked_section(self, start, report=1):
        super().parse_marked_section(start, report)  # This refuses a "<![" that's malformed.
        end = self.parse_bogus_comment(start, report)
        return end if end >= 0 else self.skip_unclosed_comment()

    def skip_unclosed_comment(self):
        self.add(Content.unclosed_comment)
        return len(self.rawdata)

    def handle_starttag(self, tag, attrs):
        # As in a browser, the first of a repeated attribute counts.
        values = {name: value or "" for name, value in reversed(attrs)}
        classes = values.get("class", "").lower().split()
        is_hidden = "hidden" in values
        is_aria_hidden = values.get("aria-hidden", "").lower() == "true"
        self.add(Content.start(Tag(tag, classes, values.get("alt"), is_hidden, is_aria_hidden)))

    def handle_endtag(self, tag):
        self.add(Content.end(tag))

    def handle_data(self, data):
        self.add(Content.text(data))


def tokens(source: str) -> list[Token]:
    tokenizer = Tokenizer()
    tokenizer.feed(source)
    tokenizer.close()
    return tokenizer.tokens
