// Tries made-up languages against the plain scanner, and against the harms that must never happen.

import random { Rng }
import ../coloring { Coloring, Span, Style, non_ascii }
import ../language { Identifier, Language, Pair, StringForm }
import ./helpers { accepted_language, styles }
import ./samples { embeds_of, sample_text }
import ./scanner { is_identifier, same, scan }

test "the first rule to match colors a text as the longest token does" (seed: u64) {
  var rng = random.new(seed)
  (language, coloring) = accepted_language(edit rng)
  for _ in 0..20 {
    text = sample_text(edit rng, language)
    expect styles(coloring, text) == scan(language, text)
  }
}

test "no part of a longer identifier is colored as a keyword" (seed: u64) {
  var rng = random.new(seed)
  (language, coloring) = accepted_language(edit rng)
  keywords = language.keywords.map(keyword => keyword.lower_ascii())
  for keyword in language.keywords {
    for word in [keyword + "e", keyword + "1", "a" + keyword, "a1" + keyword, keyword + keyword] {
      if is_identifier(language, word) and not keywords.has(word.lower_ascii()) {
        expect not styles(coloring, word).has(:keyword)
      }
    }
  }
}

test "no keyword, operator, punctuation or bracket takes the first letters of a name" (seed: u64) {
  var rng = random.new(seed)
  start = word(edit rng, 1)
  name = start + word(edit rng, 1)
  token = each("!", "-", "-!", "! ") + start
  plain = Language { name: "L", identifier: Identifier { first: "aeé1_", rest: "aeé1_-" } }
  coloring = Coloring(
    each(
      Language { ..plain, keywords: [token] },
      Language { ..plain, operators: [token] },
      Language { ..plain, punctuation: [token] },
      Language { ..plain, brackets: [Pair { open: token, close: ")" }] },
      Language { ..plain, brackets: [Pair { open: "(", close: token }] },
    )
  )

  expect not styles(coloring, token).has(:plain)
  expect styles(coloring, token.trim_suffix(start) + name).all(style => style is :plain)
}

// Which of the characters may continue an identifier, going by whether a keyword ends before them.
fn continuing(rest: Str, chars: [Char]) -> List<Char> {
  identifier = Identifier { first: "k", rest }
  coloring = Coloring(Language { name: "L", identifier, keywords: ["k"] })
  chars.filter(c => styles(coloring, "k{c}")[0] is :plain)
}

test "non_ascii adds to any field just the characters outside ASCII" {
  field = each("", "-", "_", "_-", "-_", "a-z", "a-z-", "+--") + each("", "-", "0-9", "~-", "é")
  ascii = List.filled_by(128, code => Char(u8(code)))
  others = "\u{80}\u{81}é😀\u{10ffff}".char_list()
  before = continuing(field, ascii) catch :bad_identifier(_) { return }
  expect continuing(each(field + non_ascii, non_ascii + field), ascii + others) == before + others
}

// A tab is in no token, so its style shows which state the text before it ended in.
fn style_after(coloring: Coloring, text: Str) -> Style? { styles(coloring, "{text}\t").last() }

test "a string is ended by its closer, but not by one that's escaped" (seed: u64) {
  var rng = random.new(seed)
  (language, coloring) = accepted_language(edit rng)
  for form in language.strings {
    expect style_after(coloring, form.open) == :string
    expect style_after(coloring, "{form.open}\t{form.close}") == :plain

    mark = form.escape else continue
    escaped = styles(coloring, "{form.open}\t{mark}{form.close}")[form.open.size + 2]
    expect escaped is :escape | :embedding
  }
}

test "comments and embedded code can be left too" (seed: u64) {
  var rng = random.new(seed)
  (language, coloring) = accepted_language(edit rng)
  for open in language.line_comments { expect style_after(coloring, "{open}\t\n") == :plain }
  for comment in language.block_comments {
    expect style_after(coloring, comment.open) == :comment
    expect style_after(coloring, "{comment.open}\t{comment.close}") == :plain
  }

  for form in language.strings {
    for embed in embeds_of(form) {
      expect style_after(coloring, "{form.open}\t{embed.open}") == :plain
      expect style_after(coloring, "{form.open}\t{embed.open}\t{embed.close}") == :string
    }
  }
}

// A tab follows each opener, and the gap follows each closer.
fn balanced(edit rng: Rng, pairs: [Pair], gap: Str) -> Text {
  var text = "", closers = List<Text>()
  for _ in 0..8 {
    if rng.chance(0.4) and closers.pop() is some(close) {
      text += close + gap
    } else if rng.choice(pairs) is some(pair) {
      text += "{pair.open}\t"
      closers.push(pair.close)
    }
  }

  text + closers.reversed().map(close => close + gap).join("")
}

// Nobody could tell whether a half opens or closes if it may do both.
fn has_clear_halves(language: Language, pair: Pair, end: Str) -> Bool {
  not same(language, pair.open, end) and not language.brackets.any(other => {
    same(language, pair.open, other.close) or same(language, pair.close, other.open)
  })
}

test "balanced brackets neither end embedded code nor keep it from ending" (seed: u64) {
  var rng = random.new(seed)
  (language, coloring) = accepted_language(edit rng)
  for form in language.strings {
    for embed in embeds_of(form) {
      pairs = language.brackets.filter(pair => has_clear_halves(language, pair, embed.close))
      code = "{form.open}\t{embed.open}\t" + balanced(edit rng, pairs, "\t")
      expect not styles(coloring, code)[form.open.size + 1..].has(:string)
      expect style_after(coloring, code + embed.close) == :string
    }
  }
}

// Many of these begin with one another.
fn sample_closer(edit rng: Rng) -> Text {
  (if rng.chance(0.7) { ")" } else { "]" }).repeat(1 + rng.below(3)) + "!".repeat(rng.below(2))
}

test "nor do balanced brackets whose closers run together" (seed: u64) {
  var rng = random.new(seed)
  brackets = ["(", "((", "[", "#("].map(open => Pair { open, close: sample_closer(edit rng) })
  end = sample_closer(edit rng)
  coloring = Coloring(Language {
    name: "L",
    brackets,
    punctuation: List.filled(rng.below(2), brackets[0].close),
    strings: [StringForm { open: "'", close: "'", embeds: [Pair { open: "$", close: end }] }],
  })

  for _ in 0..10 {
    code = balanced(edit rng, brackets, "")
    expect coloring.preview("'$" + code + end + "'").last_items(2)
      == [Span { text: end, style: :embedding }, Span { text: "'", style: :string }]
  }
}

test "code has a line comment, however deep in its brackets, just if it's said to" (seed: u64) {
  var rng = random.new(seed)
  brackets = ["(", "((", "[", "#("].map(open => Pair { open, close: sample_closer(edit rng) })
  coloring = Coloring(Language {
    name: "L",
    brackets,
    line_comments: ["#", "rem"],
    strings: [
      StringForm {
        open: "'",
        close: "'",
        embeds: [Pair { open: "+", close: sample_closer(edit rng) }],
        embeds_without_line_comments: [Pair { open: "-", close: sample_closer(edit rng) }],
      },
    ],
  })

  var text = ""
  for _ in 0..4 {
    has_line_comments = rng.chance(0.5)
    text += if has_line_comments { "'+" } else { "'-" }
    for _ in 0..4 {
      for mark in ["#", "rem"] {
        expect (style_after(coloring, text + mark) == :comment) == has_line_comments
      }

      text += "{brackets[rng.below(brackets.size)].open}\t"
    }
  }
}

fn word(edit rng: Rng, least: Int) -> Text {
  letters = "aeé1_".char_list()
  List.filled_by(least + rng.below(3), _ => "{letters[rng.below(letters.size)]}").join("")
}

test "a closer that begins like a word doesn't cut a name that it isn't in" (seed: u64) {
  var rng = random.new(seed)
  close = word(edit rng, 1) + each("", `"`)
  name = word(edit rng, 1)
  if name.contains(close) { return }

  coloring = Coloring(Language {
    name: "L",
    identifier: Identifier { first: "a-zé1_", rest: "a-zé1_" },
    strings: [StringForm { open: "<", close, variable_marks: ["$"] }],
  })

  expect coloring.preview("<$" + name)[1..] == [Span { text: "$" + name, style: :embedding }]
}

// Its names may have every character of its string's marks and starts of code.
fn with_starts(starts: [Text]) -> Language {
  chars = "a-zé1_$@#«"
  Language {
    name: "L",
    identifier: Identifier { first: chars, rest: chars },
    strings: [
      StringForm {
        open: "<",
        close: ">",
        variable_marks: ["%", starts[0]],
        embeds: [Pair { open: starts[1] + "(", close: ")" }],
        embeds_without_line_comments: [Pair { open: starts[2] + "[", close: "]" }],
      },
    ],
  }
}

test "a variable leaves alone a mark or a start of code that begins with a symbol" (seed: u64) {
  var rng = random.new(seed)
  symbols = "$@#«".char_list()
  starts = List.filled_by(3, _ => "{symbols[rng.below(symbols.size)]}" + word(edit rng, 0))
  coloring = Coloring(with_starts(starts))
  variable = "%" + word(edit rng, 1)
  for next in [starts[0], starts[0] + "a", starts[1] + "(a)", starts[2] + "[a]"] {
    expect styles(coloring, "<{variable}{next}>").last_items(next.char_count() + 1)
      == styles(coloring, "<{next}>")[1..]
  }
}

test "a mark or a start of code that begins like a word cuts no name" (seed: u64) {
  var rng = random.new(seed)
  coloring = Coloring(with_starts(List.filled_by(3, _ => word(edit rng, 1))))
  variable = "%" + word(edit rng, 1) + "$"
  expect coloring.preview("<" + variable)[1..] == [Span { text: variable, style: :embedding }]
}
