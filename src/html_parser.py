"""The Python side of html_parser.stet."""
from html.parser import HTMLParser

from stet import Content, Tag, Token


class Tokenizer(HTMLParser):
    def __init__(self):
        super().__init__()
        self.tokens = []

    def add(self, content):
        line, _ = self.getpos()
        self.tokens.append(Token(line, content))

    def handle_starttag(self, tag, attrs):
        # As in a browser, the first of a repeated attribute counts.
        values = {name: value or "" for name, value in reversed(attrs)}
        classes = values.get("class", "").lower().split()
        self.add(Content.start(Tag(tag, classes, values.get("alt"), "hidden" in values)))

    def handle_endtag(self, tag):
        self.add(Content.end(tag))

    def handle_data(self, data):
        self.add(Content.text(data))


def tokens(source: str) -> list[Token]:
    tokenizer = Tokenizer()
    tokenizer.feed(source)
    tokenizer.close()
    return tokenizer.tokens
