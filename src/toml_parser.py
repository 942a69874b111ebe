"""The Python side of toml_parser.stet."""
import tomllib

from stet import Field, Value

# No valid record nests this deep, and a value of a hundred levels can't be passed to Stet.
MAX_DEPTH = 16


def to_value(parsed, depth: int) -> Value:
    match parsed:
        case str():
            return Value.text(parsed)
        case list() if depth < MAX_DEPTH:
            return Value.list([to_value(item, depth + 1) for item in parsed])
        case dict() if depth < MAX_DEPTH:
            return Value.fields([Field(name, to_value(value, depth + 1)) for name, value in parsed.items()])
        case _:
            return Value.other


def parse(source: str) -> Value:
    return to_value(tomllib.loads(source), 0)
