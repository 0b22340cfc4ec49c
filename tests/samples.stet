// Makes up languages and texts. They have few characters, so their tokens overlap in every way.

part samples/long_escapes, samples/names, samples/numbers, samples/texts, samples/unicode

import random { Rng }
import ../coloring { non_ascii }
import ../language {
  BlockComment, Identifier, Language, LongEscape, NameStyle, NumberForm, Pair, Point, RunLimit,
  StringForm, Styled,
}

// A made-up language, and texts to color in it.
pub data Trial { language: Language, texts: List<Text> }

const identifiers: List<Identifier> = [
  Identifier {},
  Identifier { first: "a-z", rest: "a-z" },
  Identifier { first: "a-zé", rest: "a-z0-9é'-" },
  Identifier { first: "a-z0-9+-", rest: "a-z0-9.+-" },
  Identifier { first: "a-z{non_ascii}", rest: "a-z0-9{non_ascii}" },
  Identifier { first: "a-z", rest: "a-z " },
  Identifier { first: "a-z", rest: "" },
  Identifier { first: "a$", rest: "e1\\\\" },
]

const word_chars = "aaeeX1é-# "
const symbol_chars = `+-*<>.#$/|^~e'"\]}`

// Some of these contradict themselves, and should be refused.
pub fn sample_language(edit rng: Rng) -> Language {
  brackets = sample_brackets(edit rng)
  Language {
    name: "Sample",
    identifier: pick(edit rng, identifiers),
    ignores_case: rng.chance(0.25),
    keywords: tokens(edit rng, word_chars, 3),
    types: tokens(edit rng, word_chars, 1),
    constants: tokens(edit rng, word_chars, 1),
    builtins: tokens(edit rng, word_chars, 1),
    operators: tokens(edit rng, symbol_chars, 4),
    punctuation: tokens(edit rng, symbol_chars, 1),
    brackets,
    numbers: List.filled_by(rng.below(4), _ => number_form(edit rng)),
    line_comments: tokens(edit rng, symbol_chars, 1),
    block_comments: List.filled_by(rng.below(2), _ => block_comment(edit rng)),
    strings: List.filled_by(rng.below(3), _ => string_form(edit rng, brackets)),
  }
}

// Half of these color names.
pub fn any_language(edit rng: Rng) -> Language {
  if rng.chance(0.5) { return sample_language(edit rng) }

  plain = if rng.chance(0.2) { quoting_language(edit rng) } else { sample_language(edit rng) }
  with_names(edit rng, plain)
}

// Has as many words as a large standard library, and many are the start of another.
pub fn large_language(edit rng: Rng) -> Language {
  words = List.filled_by(2000, _ => token(edit rng, "abcdef") + token(edit rng, "abcdef_1"))
  Language {
    name: "Sample",
    keywords: words.filter(word => word.size % 2 == 0),
    builtins: words.filter(word => word.size % 2 == 1),
    operators: List.filled_by(200, _ => token(edit rng, "+-*<>=!&|")),
    numbers: [NumberForm { suffixes: ["u"] }, NumberForm { point: :may_lead, exponent: "e" }],
    strings: [StringForm { open: "'", close: "'", embeds: [Pair { open: `${`, close: "}" }] }],
  }
}

// Between them, these have every ASCII symbol alone, at each end of a token and in a set. Each one
// means something to some engine, and the made-up languages have only a few.
pub fn symbol_languages() -> List<Language> {
  "!\"#$%&'()*+,-./:;<=>?@[\\]^_`\{|}~\t".chars.map(c => Language {
    name: "Sample",
    identifier: Identifier { first: "a-z", rest: "a-z{c}" },
    keywords: ["a"],
    operators: ["{c}", "{c}{c}1", "1{c}"],
    brackets: [],
    strings: [StringForm { open: "é", close: "{c}", escape: 'x' }],
  })
}

// Made-up brackets often share a half, and a half may be a word or the start of another.
fn sample_brackets(edit rng: Rng) -> List<Pair> {
  if rng.chance(0.3) { return Language { name: "Usual" }.brackets }

  List.filled_by(rng.below(5), _ => Pair {
    open: pick(edit rng, ["(", "(", "#(", "((", "[", "\{", "|", "Xa"]),
    close: pick(edit rng, [")", ")", ")", "))", "]", "])", "}", "|", "aX"]),
  })
}

fn block_comment(edit rng: Rng) -> BlockComment {
  Pair { open, close } = pair(edit rng)
  BlockComment { open, close, nests: rng.chance(0.5) }
}

fn string_form(edit rng: Rng, brackets: [Pair]) -> StringForm {
  Pair { open, close } = pair(edit rng)
  StringForm {
    open,
    close,
    escape: if rng.chance(0.75) { pick(edit rng, ['\\', '\\', '^', 'x']) } else { none },
    other_escapes: if rng.chance(0.3) {
      [close.repeat(2)]
    } else {
      tokens(edit rng, symbol_chars, 1)
    },
    is_multiline: rng.chance(0.5),
    embeds: List.filled_by(rng.below(3), _ => embed_pair(edit rng, brackets)),
    embeds_without_line_comments: List.filled_by(rng.below(2), _ => embed_pair(edit rng, brackets)),
    variable_marks: tokens(edit rng, symbol_chars, 1),
  }
}

// Brackets only matter to code whose end begins like one of them.
fn embed_pair(edit rng: Rng, brackets: [Pair]) -> Pair {
  Pair { open, close } = pair(edit rng)
  if brackets.is_empty() or rng.chance(0.5) { return Pair { open, close } }

  half = pick(edit rng, brackets).close
  Pair { open, close: pick(edit rng, [half, half, half.lower_ascii(), half + half, half + close]) }
}

fn pair(edit rng: Rng) -> Pair {
  Pair { open: token(edit rng, symbol_chars), close: token(edit rng, "{symbol_chars}})a") }
}

fn tokens(edit rng: Rng, chars: Str, most: Int) -> List<Text> {
  List.filled_by(rng.below(most + 1), _ => token(edit rng, chars))
}

pub fn token(edit rng: Rng, chars: Str) -> Text {
  List.filled_by(1 + rng.below(3), _ => "{pick(edit rng, chars.char_list())}").join("")
}

pub fn embeds_of(form: StringForm) -> List<Pair> { form.embeds + form.embeds_without_line_comments }

fn some_of(edit rng: Rng, texts: [Text], most: Int) -> List<Text> {
  if texts.is_empty() { return [] }

  List.filled_by(rng.below(most + 1), _ => pick(edit rng, texts))
}

pub fn pick<T: Copy>(edit rng: Rng, choices: [T]) -> T { choices[rng.below(choices.size)] }
