# Generated from a description of Nested's tokens. The order of the rules matters.

from pygments.lexer import RegexLexer
from pygments.token import Token

__all__ = ["NestedLexer"]


class NestedLexer(RegexLexer):
    name = "Nested"
    aliases = ["nested"]
    filenames = []
    tokens = {
        "root": [
            ("(?:\\(|\\))", Token.Punctuation),
            ("'", Token.Literal.String, "string1"),
            ("a", Token.Text),
            ("[\\s\\S]", Token.Text),
        ],
        "string1": [
            ("#", Token.Literal.String.Interpol, "embedded2"),
            ("'", Token.Literal.String, "#pop"),
            ("[\\s\\S]", Token.Literal.String),
        ],
        "embedded2": [
            ("'", Token.Literal.String, "string1"),
            ("\\(", Token.Punctuation, "bracketed3"),
            ("\\)", Token.Literal.String.Interpol, "#pop"),
            ("a", Token.Text),
            ("[\\s\\S]", Token.Text),
        ],
        "bracketed3": [
            ("'", Token.Literal.String, "string1"),
            ("\\(", Token.Punctuation, "bracketed3"),
            ("\\)", Token.Punctuation, "#pop"),
            ("a", Token.Text),
            ("[\\s\\S]", Token.Text),
        ],
    }
