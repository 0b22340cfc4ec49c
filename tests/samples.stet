// Makes up languages and texts. They have few characters, so their tokens overlap in every way.

import random { Rng }
import ../coloring { non_ascii }
import ../language {
  BlockComment, Identifier, Language, LongEscape, NameStyle, NumberForm, Pair, Point, StringForm,
  Styled,
}

const identifiers: List<Identifier> = [
  Identifier {},
  Identifier { first: "a-z", rest: "a-z" },
  Identifier { first: "a-zé", rest: "a-z0-9é'-" },
  Identifier { first: "a-z0-9+-", rest: "a-z0-9.+-" },
  Identifier { first: "a-z{non_ascii}", rest: "a-z0-9{non_ascii}" },
  Identifier { first: "a-z", rest: "a-z " },
  Identifier { first: "a-z", rest: "" },
  Identifier { first: "a$", rest: "e1\\\\" },
]

const word_chars = "aaeeX1é-# "
const symbol_chars = `+-*<>.#$/|^~e'"\]}`
const text_chars = "aeExX019fé_ \n\n()[]\{}😀{symbol_chars}"

// Some of these contradict themselves, and should be refused.
pub fn sample_language(edit rng: Rng) -> Language {
  brackets = sample_brackets(edit rng)
  Language {
    name: "Sample",
    identifier: pick(edit rng, identifiers),
    ignores_case: rng.chance(0.25),
    keywords: tokens(edit rng, word_chars, 3),
    types: tokens(edit rng, word_chars, 1),
    constants: tokens(edit rng, word_chars, 1),
    builtins: tokens(edit rng, word_chars, 1),
    operators: tokens(edit rng, symbol_chars, 4),
    punctuation: tokens(edit rng, symbol_chars, 1),
    brackets,
    numbers: List.filled_by(rng.below(4), _ => number_form(edit rng)),
    line_comments: tokens(edit rng, symbol_chars, 1),
    block_comments: List.filled_by(rng.below(2), _ => block_comment(edit rng)),
    strings: List.filled_by(rng.below(3), _ => string_form(edit rng, brackets)),
  }
}

// Adds ways to color names. Its marks are often other tokens too, or begin as those do.
pub fn with_names(edit rng: Rng, base: Language) -> Language {
  plain = with_odd_words(edit rng, base)
  var starts = plain.operators + plain.keywords + plain.line_comments
  starts += plain.numbers.map(form => form.prefix).filter(prefix => prefix != "")
  starts += plain.strings.flat_map(form => [form.open, form.open])
  starts += starts.map(start => "{start.char_list()[0]}")
  starts += ["a", "$", "$$", "$a", token(edit rng, symbol_chars)]
  marking = some_of(edit rng, starts, 3)
  defining = some_of(edit rng, plain.keywords + plain.types + plain.constants + plain.builtins, 3)
  initials = some_of(edit rng, ["A-Z", "a", "e", "x-z", "0-9é", "$+-", non_ascii], 2)
  Language {
    ..plain,
    marks: plain.marks + styled(edit rng, marking),
    member_marks: some_of(edit rng, plain.operators + plain.punctuation, 3),
    defining_keywords: styled(edit rng, defining),
    initials: styled(edit rng, initials),
    call_characters: some_of(edit rng, starts + ["(", "(", " ", "X"], 2)
      .map(text => text.char_list()[0]),
  }
}

pub fn without_recoloring(language: Language) -> Language {
  Language {
    ..language,
    member_marks: [],
    defining_keywords: [],
    initials: [],
    call_characters: [],
  }
}

// Adds tokens of other kinds that are spelled as words, end as words do, or begin as words or
// blanks do.
fn with_odd_words(edit rng: Rng, take language: Language) -> Language {
  word = token(edit rng, "aeX1")
  match rng.below(14) {
    0 | 1 => language.operators.push(word)
    2 => language.operators += [word, word + token(edit rng, "+. ")]
    3 => language.operators.push(pick(edit rng, [" ", " a", "\t+"]))
    4 => language.punctuation.push(word)
    5 => language.line_comments.push(word)
    6 => language.strings.push(StringForm { open: word + "'", close: "'" })
    7 => language.strings.push(StringForm {
      open: "%",
      close: "%",
      embeds: [Pair { open: "<", close: word }],
    })
    8 => language.identifier.first = "_ " + language.identifier.first
    9 => language.operators += ["-", "-" + word]
    10 => language.punctuation.push("." + token(edit rng, "aé_"))
    11 => language.brackets.push(Pair { open: "(" + word, close: ")" + word })
    else => {}
  }

  language
}

// Its marks open strings, and are tangled with its names, its numbers and one another.
pub fn quoting_language(edit rng: Rng) -> Language {
  opens = List.filled_by(3, _ => token(edit rng, "'ae1"))
  Language {
    name: "Sample",
    identifier: Identifier {
      first: pick(edit rng, ["a-z", "a-z1'"]),
      rest: pick(edit rng, ["a-z1", "a-z'", "a"]),
    },
    ignores_case: rng.chance(0.25),
    keywords: tokens(edit rng, "'ae", 1),
    operators: tokens(edit rng, "'ae1+", 2),
    numbers: List.filled_by(rng.below(3), _ => NumberForm {
      ..number_form(edit rng),
      prefix: token(edit rng, "'ae"),
    }),
    strings: opens[..2].map(open => StringForm { open, close: token(edit rng, "'aX1") }),
    marks: styled(edit rng, opens),
  }
}

// Half of these color names.
pub fn any_language(edit rng: Rng) -> Language {
  if rng.chance(0.5) { return sample_language(edit rng) }

  plain = if rng.chance(0.2) { quoting_language(edit rng) } else { sample_language(edit rng) }
  with_names(edit rng, plain)
}

const escape_chars = `aab1Xé}\'`

// Its string's long escapes overlap with one another, and with the string's other tokens.
pub fn escaping_language(edit rng: Rng) -> Language {
  mark = pick(edit rng, ['\\', '\\', '\\', 'x'])
  starts = List.filled_by(3, _ => "{mark}" + token(edit rng, escape_chars))
  close = pick(edit rng, ["'", "'", "'a", "B1"])
  quoting = ["a", "}", "{mark}", "éa"].map(start => start + close.lower_ascii())
  listed = some_of(edit rng, [starts[0], starts[0] + "aab"], 1) + some_of(edit rng, quoting, 1)
  Language {
    name: "Sample",
    identifier: pick(edit rng, identifiers),
    ignores_case: rng.chance(0.25),
    strings: [
      StringForm {
        open: "<",
        close,
        escape: mark,
        other_escapes: listed.filter(text => text != starts[1]),
        is_multiline: rng.chance(0.5),
        embeds: some_of(edit rng, [starts[1]], 1).map(open => Pair { open, close: "}" }),
        variable_marks: some_of(edit rng, ["{mark}", "{mark}", "{mark}a", starts[2], "$"], 2),
        long_escapes: List.filled_by(1 + rng.below(4), _ => long_escape(edit rng)),
      },
    ],
  }
}

fn long_escape(edit rng: Rng) -> LongEscape {
  LongEscape {
    lead: pick(edit rng, ["", "", "a", "a", token(edit rng, escape_chars)]),
    set: pick(edit rng, ["a", "ab", "a-z", "b1}", "0-9a", "!-~", `a\`, `\`, "'", "Xa{non_ascii}"]),
    most: if rng.chance(0.5) { pick(edit rng, [1, 1, 2, 3, 4, 8]) } else { none },
    tail: pick(edit rng, ["", "", "", "}", "b", token(edit rng, escape_chars)]),
  }
}

// A string of that language, with many things that are long escapes or nearly so.
pub fn escaping_text(edit rng: Rng, language: Language) -> Text {
  form = language.strings[0]
  mark = "{form.escape else panic("it has long escapes")}"
  var starts = form.other_escapes + form.variable_marks + form.embeds.map(embed => embed.open)
  for escape in form.long_escapes { starts += List.filled(3, mark + escape.lead) }

  var text = form.open
  for _ in 0..4 {
    chars = pick(edit rng, ["a", "ab", "ab1", "aA}", "a{mark}", escape_chars]).char_list()
    text += pick(edit rng, starts)
    for _ in 0..1 + rng.below(3) {
      text += List.filled_by(rng.below(6), _ => "{pick(edit rng, chars)}").join("")
      text += pick(edit rng, form.long_escapes).tail
    }

    text += pick(edit rng, ["", "", " ", "\n", mark]) + pick(edit rng, ["", form.close + form.open])
  }

  text
}

fn some_of(edit rng: Rng, texts: [Text], most: Int) -> List<Text> {
  if texts.is_empty() { return [] }

  List.filled_by(rng.below(most + 1), _ => pick(edit rng, texts))
}

fn styled(edit rng: Rng, texts: [Text]) -> List<Styled> {
  texts.map(text => Styled { text, style: pick(edit rng, NameStyle.all) })
}

// Has as many words as a large standard library, and many are the start of another.
pub fn large_language(edit rng: Rng) -> Language {
  words = List.filled_by(2000, _ => token(edit rng, "abcdef") + token(edit rng, "abcdef_1"))
  Language {
    name: "Sample",
    keywords: words.filter(word => word.size % 2 == 0),
    builtins: words.filter(word => word.size % 2 == 1),
    operators: List.filled_by(200, _ => token(edit rng, "+-*<>=!&|")),
    numbers: [NumberForm { suffixes: ["u"] }, NumberForm { point: :may_lead, exponent: "e" }],
    strings: [StringForm { open: "'", close: "'", embeds: [Pair { open: `${`, close: "}" }] }],
  }
}

// Between them, these have every ASCII symbol alone, at each end of a token and in a set. Each one
// means something to some engine, and the made-up languages have only a few.
pub fn symbol_languages() -> List<Language> {
  "!\"#$%&'()*+,-./:;<=>?@[\\]^_`\{|}~\t".chars.map(c => Language {
    name: "Sample",
    identifier: Identifier { first: "a-z", rest: "a-z{c}" },
    keywords: ["a"],
    operators: ["{c}", "{c}{c}1", "1{c}"],
    brackets: [],
    strings: [StringForm { open: "é", close: "{c}", escape: 'x' }],
  })
}

// Each of these combines with the character before it.
const marks = "\u{301}\u{93e}\u{e49}\u{fe0f}"

// Its tokens and names may have combining marks anywhere but at the start. It has no numbers, since
// Vim can't be made to end one at a mark between two digits.
pub fn marked_language(edit rng: Rng) -> Language {
  plain = sample_language(edit rng)
  Language {
    ..plain,
    identifier: Identifier { first: "a-zéक", rest: "a-z0-9éक{marks}" },
    keywords: tokens(edit rng, "aeéक", 4).map(word => with_marks(edit rng, word)),
    operators: tokens(edit rng, "+<➡", 4).map(operator => with_marks(edit rng, operator)),
    numbers: [],
    strings: plain.strings.map(form => StringForm {
      ..form,
      open: with_marks(edit rng, form.open),
      close: with_marks(edit rng, form.close),
    }),
  }
}

// Puts combining marks after some of the characters.
pub fn with_marks(edit rng: Rng, text: Str) -> Text {
  text.char_list()
    .map(c => "{c}" + if rng.chance(0.2) { token(edit rng, marks) } else { "" })
    .join("")
}

// Made-up brackets often share a half, and a half may be a word or the start of another.
fn sample_brackets(edit rng: Rng) -> List<Pair> {
  if rng.chance(0.3) { return Language { name: "Usual" }.brackets }

  List.filled_by(rng.below(5), _ => Pair {
    open: pick(edit rng, ["(", "(", "#(", "((", "[", "\{", "|", "Xa"]),
    close: pick(edit rng, [")", ")", ")", "))", "]", "])", "}", "|", "aX"]),
  })
}

fn number_form(edit rng: Rng) -> NumberForm {
  prefix = pick(edit rng, ["", "", "0", "0x", "$", "#e"])
  radix = pick(edit rng, [2, 10, 10, 16])
  suffixes = pick(edit rng, [List<Text>(), [], ["x"], ["x", "x1", "é"], ["#", "-x"]])
  NumberForm {
    is_signed: rng.chance(0.25),
    prefix,
    radix,
    separators: pick(edit rng, ["", "", "_", "'"]),
    point: pick(edit rng, Point.all),
    exponent: pick(edit rng, ["", if radix == 16 { "^" } else { "e" }]),
    suffixes,
    needs_suffix: not suffixes.is_empty() and rng.chance(0.3),
  }
}

const number_chars = "019aeE.+-x"

// Any character of these may be in any part, so many run together and should be refused.
pub fn odd_number_form(edit rng: Rng) -> NumberForm {
  suffixes = tokens(edit rng, number_chars, 2)
  NumberForm {
    is_signed: rng.chance(0.5),
    prefix: odd_part(edit rng),
    radix: pick(edit rng, [2, 10, 11]),
    separators: odd_part(edit rng),
    point: pick(edit rng, Point.all),
    exponent: odd_part(edit rng),
    suffixes,
    needs_suffix: not suffixes.is_empty() and rng.chance(0.3),
  }
}

fn odd_part(edit rng: Rng) -> Text {
  if rng.chance(0.5) { "" } else { "{pick(edit rng, number_chars.char_list())}" }
}

pub fn odd_number(edit rng: Rng, form: NumberForm) -> Text {
  var pieces: List<Text> = ["1", "1", ".", "+", form.separators, form.exponent, form.exponent + "1"]
  pieces += form.suffixes + [token(edit rng, number_chars)]
  rest = List.filled_by(rng.below(7), _ => pick(edit rng, pieces)).join("")
  pick(edit rng, ["", "", "-", "+"]) + form.prefix + pick(edit rng, ["1", "1", ""]) + rest
}

fn block_comment(edit rng: Rng) -> BlockComment {
  Pair { open, close } = pair(edit rng)
  BlockComment { open, close, nests: rng.chance(0.5) }
}

fn string_form(edit rng: Rng, brackets: [Pair]) -> StringForm {
  Pair { open, close } = pair(edit rng)
  StringForm {
    open,
    close,
    escape: if rng.chance(0.75) { pick(edit rng, ['\\', '\\', '^', 'x']) } else { none },
    other_escapes: if rng.chance(0.3) {
      [close.repeat(2)]
    } else {
      tokens(edit rng, symbol_chars, 1)
    },
    is_multiline: rng.chance(0.5),
    embeds: List.filled_by(rng.below(3), _ => embed_pair(edit rng, brackets)),
    embeds_without_line_comments: List.filled_by(rng.below(2), _ => embed_pair(edit rng, brackets)),
    variable_marks: tokens(edit rng, symbol_chars, 1),
  }
}

// Brackets only matter to code whose end begins like one of them.
fn embed_pair(edit rng: Rng, brackets: [Pair]) -> Pair {
  Pair { open, close } = pair(edit rng)
  if brackets.is_empty() or rng.chance(0.5) { return Pair { open, close } }

  half = pick(edit rng, brackets).close
  Pair { open, close: pick(edit rng, [half, half, half.lower_ascii(), half + half, half + close]) }
}

fn pair(edit rng: Rng) -> Pair {
  Pair { open: token(edit rng, symbol_chars), close: token(edit rng, "{symbol_chars}})a") }
}

fn tokens(edit rng: Rng, chars: Str, most: Int) -> List<Text> {
  List.filled_by(rng.below(most + 1), _ => token(edit rng, chars))
}

pub fn token(edit rng: Rng, chars: Str) -> Text {
  List.filled_by(1 + rng.below(3), _ => "{pick(edit rng, chars.char_list())}").join("")
}

// Runs together a language's own tokens, pieces of numbers and stray characters.
pub fn sample_text(edit rng: Rng, language: Language) -> Text {
  var pieces = language.keywords + language.types + language.constants + language.builtins
  pieces += language.operators + language.punctuation + language.line_comments
  pieces += language.brackets.flat_map(pair => [pair.open, pair.close])
  pieces += ["0", "1", "1.", ".1", "1e1", "e-1", "\n"]
  for form in language.numbers {
    pieces += ["{form.prefix}1{form.separators}"] + form.suffixes
  }

  for mark in language.marks {
    marked = mark.text + name(edit rng, language)
    pieces += [mark.text, marked] + language.strings.map(form => marked + form.close)
  }

  calls = language.call_characters.map(c => "{c}")
  for call in calls { pieces.push(name(edit rng, language) + call) }
  endings = calls + ["", " "]
  for mark in language.member_marks {
    pieces += List.filled_by(3, _ => mark + name(edit rng, language) + pick(edit rng, endings))
  }

  for keyword in language.defining_keywords {
    for gap in ["", " ", " ", "\t "] { pieces.push(keyword.text + gap + name(edit rng, language)) }
  }

  for comment in language.block_comments { pieces += [comment.open, comment.close, comment.close] }
  for form in language.strings {
    pieces += [form.open, form.open, form.close] + form.other_escapes + form.variable_marks
    for embed in embeds_of(form) {
      start = form.open + embed.open
      pieces += [embed.open, start, embed.close] + language.line_comments.map(mark => start + mark)
      pieces += language.brackets.map(pair => start + pair.open + pair.close)
    }

    if form.escape is some(mark) { pieces += ["{mark}", "{mark}{form.close}", "{mark}\n"] }
  }

  List
    .filled_by(rng.below(30), _ => {
      if rng.chance(0.7) {
        pick(edit rng, pieces)
      } else {
        "{pick(edit rng, text_chars.char_list())}"
      }
    })
    .join("")
}

// It's often an identifier, or begins like one.
fn name(edit rng: Rng, language: Language) -> Text {
  var words = language.keywords + language.builtins + language.operators + language.line_comments
  words += language.strings.flat_map(form => embeds_of(form)).map(embed => embed.close)
  pick(edit rng, words + ["a", "e1", "Xa", token(edit rng, "aeX1é")])
}

pub fn embeds_of(form: StringForm) -> List<Pair> { form.embeds + form.embeds_without_line_comments }

pub fn pick<T: Copy>(edit rng: Rng, choices: [T]) -> T { choices[rng.below(choices.size)] }
