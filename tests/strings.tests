// Tries made-up strings and their variables against the harms that must never happen.

import random
import ../coloring { Coloring, Span }
import ../language { Identifier, Language, Pair, StringForm }
import ./helpers { accepted_language, style_after, styles }
import ./samples { short_name }

test "a string is ended by its closer, but not by one that's escaped" (seed: u64) {
  var rng = random.new(seed)
  (language, coloring) = accepted_language(edit rng)
  for form in language.strings {
    expect style_after(coloring, form.open) == :string
    expect style_after(coloring, "{form.open}\t{form.close}") == :plain

    escape_mark = form.escape else continue
    escaped = styles(coloring, "{form.open}\t{escape_mark}{form.close}")[form.open.size + 2]
    expect escaped is :escape | :embedding
  }
}

test "a closer that begins like a word doesn't cut a name that it isn't in" (seed: u64) {
  var rng = random.new(seed)
  close = short_name(edit rng, 1) + each("", `"`)
  name = short_name(edit rng, 1)
  if name.contains(close) { return }

  coloring = Coloring(Language {
    name: "L",
    identifier: Identifier { first: "a-zé1_", rest: "a-zé1_" },
    strings: [StringForm { open: "<", close, variable_marks: ["$"] }],
  })

  expect coloring.preview("<$" + name)[1..] == [Span { text: "$" + name, style: :embedding }]
}

// Its names may have every character of its string's variable marks and starts of code.
fn with_starts(starts: [Text]) -> Language {
  chars = "a-zé1_$@#«"
  Language {
    name: "L",
    identifier: Identifier { first: chars, rest: chars },
    strings: [
      StringForm {
        open: "<",
        close: ">",
        variable_marks: ["%", starts[0]],
        embeds: [Pair { open: starts[1] + "(", close: ")" }],
        embeds_without_line_comments: [Pair { open: starts[2] + "[", close: "]" }],
      },
    ],
  }
}

test "a name leaves alone a variable mark or a start of code that begins with a symbol" (
  seed: u64,
) {
  var rng = random.new(seed)
  symbols = "$@#«".char_list()
  starts = List.filled_by(3, _ => "{symbols[rng.below(symbols.size)]}" + short_name(edit rng, 0))
  coloring = Coloring(with_starts(starts))
  variable = "%" + short_name(edit rng, 1)
  for next in [starts[0], starts[0] + "a", starts[1] + "(a)", starts[2] + "[a]"] {
    expect styles(coloring, "<{variable}{next}>").last_items(next.char_count() + 1)
      == styles(coloring, "<{next}>")[1..]
  }
}

test "a variable mark or a start of code that begins like a word cuts no name" (seed: u64) {
  var rng = random.new(seed)
  coloring = Coloring(with_starts(List.filled_by(3, _ => short_name(edit rng, 1))))
  variable = "%" + short_name(edit rng, 1) + "$"
  expect coloring.preview("<" + variable)[1..] == [Span { text: variable, style: :embedding }]
}
