# Generated from a description of Small's tokens. The order of the rules matters.

from pygments.lexer import RegexLexer
from pygments.token import Token

__all__ = ["SmallLexer"]


class SmallLexer(RegexLexer):
    name = "Small"
    aliases = ["small"]
    filenames = ["*.sm"]
    tokens = {
        "root": [
            ("(?:if|in)(?![0-9A-Z_a-z])", Token.Keyword),
            ("(?:<=|<)", Token.Operator),
            ("'", Token.Literal.String, "string1"),
            ("[A-Z_a-z][0-9A-Z_a-z]*", Token.Text),
            ("[\\s\\S]", Token.Text),
        ],
        "string1": [
            ("''", Token.Literal.String.Escape),
            ("'", Token.Literal.String, "#pop"),
            ("\\\\[^\\x0a]", Token.Literal.String.Escape),
            ("\\\\\\n", Token.Literal.String.Escape),
            ("\\n", Token.Text, "#pop"),
            ("[\\s\\S]", Token.Literal.String),
        ],
    }
