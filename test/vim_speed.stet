// Vim turns coloring off if it takes too long to reach a line, so this times it on long files.

import coloring {
  BlockComment, Coloring, Identifier, Language, NameStyle, NumberForm, Pair, StringForm, Styled,
  non_ascii,
}
import json
import random { Rng }
import ../tests/real

// The syntax file may take `most` times as long as the yardstick, which is another. The last line
// of the text has to begin in the style, or be a comment if /* is put before the first.
data Race is json.Json {
  name: Text,
  syntax: Text,
  yardstick: Text,
  most: F64,
  text: Text,
  style: Text,
}

const wordless = Language {
  name: "Query",
  ignores_case: true,
  operators: ["=", "<>", "<", ">", "<=", ">=", "+", "-", "*", "/", "||", "%"],
  numbers: [NumberForm { point: :between_digits, exponent: "e" }],
  line_comments: ["--"],
  block_comments: [BlockComment { open: "/*", close: "*/" }],
  strings: [StringForm { open: "'", close: "'" }],
}

// A file for the same language and keywords, with which Vim tries every keyword on every line.
const slow: Str = embed "../tests/slow_query.vim"

fn main() -> u8 {
  var rng = random.new(0)
  words = List.filled_by(500, _ => word(edit rng))
  text = List.filled_by(5000, _ => line(edit rng, words)).join("")
  query = Race {
    name: "a query language",
    syntax: syntax(Language { ..wordless, keywords: words }),
    yardstick: slow,
    most: 0.2,
    text,
    style: "Keyword",
  }

  races = [query, named(query, words)] + kinds(words, text)
  real.run("tmp/races.json", json.encode(races), "python3 tests/timing.py tmp/races.json")
}

// The language colors names in all five ways, and every line has each of them.
fn named(query: Race, words: [Text]) -> Race {
  language = Language {
    ..wordless,
    keywords: words,
    operators: wordless.operators + ["."],
    marks: [
      Styled { text: "@", style: :variable },
      Styled { text: ":", style: :constant },
      Styled { text: "'", style: :attribute },
    ],
    member_marks: ["."],
    defining_keywords: List.filled_by(50, at => Styled {
      text: words[at],
      style: NameStyle.all[at % 5],
    }),
    initials: [Styled { text: "A-Z", style: :type_name }],
    call_characters: ['('],
  }

  Race {
    ..query,
    name: "names in all five ways",
    syntax: syntax(language),
    text: query.text.replace(" + ", " + @a.b(C) {words[0]} "),
  }
}

// Words of any kind add little to the time that the rest of their language takes.
fn kinds(words: [Text], text: Str) -> List<Race> {
  keyed = Language { ..wordless, keywords: words }
  identifier = Identifier { first: "a-z{non_ascii}", rest: "a-z0-9{non_ascii}" }
  embedding = StringForm { open: "?", close: "?", embeds: [Pair { open: "(", close: ")" }] }
  phrased = words.chunks(20).list().flat_map(chunk => ["{chunk[0]} by"] + chunk)
  [
    race("words in one case", Language { ..keyed, ignores_case: false }, text, "Keyword"),
    race("names beyond ASCII", Language { ..keyed, identifier }, text, "Keyword"),
    race("some phrases among the words", Language { ..keyed, keywords: phrased }, text, "Keyword"),
    race(
      "operators that are words",
      Language { ..wordless, operators: wordless.operators + words },
      text,
      "Operator",
    ),
    race(
      "words in embedded code",
      Language { ..keyed, strings: keyed.strings + [embedding] },
      "?(\n" + text,
      "Keyword",
    ),
  ]
}

fn race(name: Str, language: Language, text: Str, style: Str) -> Race {
  yardstick = syntax(Language { ..language, keywords: [], operators: wordless.operators })
  Race { name, syntax: syntax(language), yardstick, most: 3.0, text, style }
}

fn syntax(language: Language) -> Text { Coloring(language).definition(coloring.vim()).file.text }

fn word(edit rng: Rng) -> Text {
  List.filled_by(3 + rng.below(7), _ => "{Char(u8('a' + rng.below(26)))}").join("")
}

fn line(edit rng: Rng, words: [Text]) -> Text {
  keywords = List.filled_by(3, _ => copy words[rng.below(words.size)])
  names = List.filled_by(4, _ => word(edit rng))
  "{keywords[0]} {names[0]} + {names[1]} {keywords[1]} {names[2]} <= {rng.below(10_000)} "
    + "{keywords[2]} '{names[3]}'\n"
}
