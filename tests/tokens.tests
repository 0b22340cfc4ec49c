// Tries the tokens of made-up languages against the plain scanner, and against the harms that must
// never happen to a name.

import random
import ../coloring { Coloring, non_ascii }
import ../language { Identifier, Language, Pair }
import ./helpers { accepted_language, styles }
import ./samples { sample_text, short_name }
import ./scanner { is_identifier, scan }

test "the first rule to match colors a text as the longest token does" (seed: u64) {
  var rng = random.new(seed)
  (language, coloring) = accepted_language(edit rng)
  for _ in 0..20 {
    text = sample_text(edit rng, language)
    expect styles(coloring, text) == scan(language, text)
  }
}

test "no part of a longer identifier is colored as a keyword" (seed: u64) {
  var rng = random.new(seed)
  (language, coloring) = accepted_language(edit rng)
  keywords = language.keywords.map(keyword => keyword.lower_ascii())
  for keyword in language.keywords {
    for word in [keyword + "e", keyword + "1", "a" + keyword, "a1" + keyword, keyword + keyword] {
      if is_identifier(language, word) and not keywords.has(word.lower_ascii()) {
        expect not styles(coloring, word).has(:keyword)
      }
    }
  }
}

test "no keyword, operator, punctuation or bracket takes the first letters of a name" (seed: u64) {
  var rng = random.new(seed)
  start = short_name(edit rng, 1)
  name = start + short_name(edit rng, 1)
  token = each("!", "-", "-!", "! ") + start
  plain = Language { name: "L", identifier: Identifier { first: "aeé1_", rest: "aeé1_-" } }
  coloring = Coloring(
    each(
      Language { ..plain, keywords: [token] },
      Language { ..plain, operators: [token] },
      Language { ..plain, punctuation: [token] },
      Language { ..plain, brackets: [Pair { open: token, close: ")" }] },
      Language { ..plain, brackets: [Pair { open: "(", close: token }] },
    )
  )

  expect not styles(coloring, token).has(:plain)
  expect styles(coloring, token.trim_suffix(start) + name).all(style => style is :plain)
}

// Which of the characters may continue an identifier, going by whether a keyword ends before them.
fn continuing(rest: Str, chars: [Char]) -> List<Char> {
  identifier = Identifier { first: "k", rest }
  coloring = Coloring(Language { name: "L", identifier, keywords: ["k"] })
  chars.filter(c => styles(coloring, "k{c}")[0] is :plain)
}

test "non_ascii adds to any field just the characters outside ASCII" {
  field = each("", "-", "_", "_-", "-_", "a-z", "a-z-", "+--") + each("", "-", "0-9", "~-", "é")
  ascii = List.filled_by(128, code => Char(u8(code)))
  others = "\u{80}\u{81}é😀\u{10ffff}".char_list()
  before = continuing(field, ascii) catch :bad_identifier(_) { return }
  expect continuing(each(field + non_ascii, non_ascii + field), ascii + others) == before + others
}
