// Tries made-up embedded code, with its brackets and comments, against the harms that must never
// happen.

import random { Rng }
import ../coloring { Coloring, Span }
import ../language { Language, Pair, StringForm }
import ./helpers { accepted_language, style_after, styles }
import ./samples { embeds_of }
import ./scanner { same }

test "comments and embedded code can be left too" (seed: u64) {
  var rng = random.new(seed)
  (language, coloring) = accepted_language(edit rng)
  for open in language.line_comments { expect style_after(coloring, "{open}\t\n") == :plain }
  for comment in language.block_comments {
    expect style_after(coloring, comment.open) == :comment
    expect style_after(coloring, "{comment.open}\t{comment.close}") == :plain
  }

  for form in language.strings {
    for embed in embeds_of(form) {
      expect style_after(coloring, "{form.open}\t{embed.open}") == :plain
      expect style_after(coloring, "{form.open}\t{embed.open}\t{embed.close}") == :string
    }
  }
}

// A tab follows each opener, and the gap follows each closer.
fn balanced(edit rng: Rng, pairs: [Pair], gap: Str) -> Text {
  var text = "", closers = List<Text>()
  for _ in 0..8 {
    if rng.chance(0.4) and closers.pop() is some(close) {
      text += close + gap
    } else if rng.choice(pairs) is some(pair) {
      text += "{pair.open}\t"
      closers.push(pair.close)
    }
  }

  text + closers.reversed().map(close => close + gap).join("")
}

// Nobody could tell whether a half opens or closes if it may do both.
fn has_clear_halves(language: Language, pair: Pair, end: Str) -> Bool {
  not same(language, pair.open, end) and not language.brackets.any(other => {
    same(language, pair.open, other.close) or same(language, pair.close, other.open)
  })
}

test "balanced brackets neither end embedded code nor keep it from ending" (seed: u64) {
  var rng = random.new(seed)
  (language, coloring) = accepted_language(edit rng)
  for form in language.strings {
    for embed in embeds_of(form) {
      pairs = language.brackets.filter(pair => has_clear_halves(language, pair, embed.close))
      code = "{form.open}\t{embed.open}\t" + balanced(edit rng, pairs, "\t")
      expect not styles(coloring, code)[form.open.size + 1..].has(:string)
      expect style_after(coloring, code + embed.close) == :string
    }
  }
}

// Many of these begin with one another.
fn sample_closer(edit rng: Rng) -> Text {
  (if rng.chance(0.7) { ")" } else { "]" }).repeat(1 + rng.below(3)) + "!".repeat(rng.below(2))
}

test "nor do balanced brackets whose closers run together" (seed: u64) {
  var rng = random.new(seed)
  brackets = ["(", "((", "[", "#("].map(open => Pair { open, close: sample_closer(edit rng) })
  end = sample_closer(edit rng)
  coloring = Coloring(Language {
    name: "L",
    brackets,
    punctuation: List.filled(rng.below(2), brackets[0].close),
    strings: [StringForm { open: "'", close: "'", embeds: [Pair { open: "$", close: end }] }],
  })

  for _ in 0..10 {
    code = balanced(edit rng, brackets, "")
    expect coloring.preview("'$" + code + end + "'").last_items(2)
      == [Span { text: end, style: :embedding }, Span { text: "'", style: :string }]
  }
}

test "code has a line comment, however deep in its brackets, just if it's said to" (seed: u64) {
  var rng = random.new(seed)
  brackets = ["(", "((", "[", "#("].map(open => Pair { open, close: sample_closer(edit rng) })
  coloring = Coloring(Language {
    name: "L",
    brackets,
    line_comments: ["#", "rem"],
    strings: [
      StringForm {
        open: "'",
        close: "'",
        embeds: [Pair { open: "+", close: sample_closer(edit rng) }],
        embeds_without_line_comments: [Pair { open: "-", close: sample_closer(edit rng) }],
      },
    ],
  })

  var text = ""
  for _ in 0..4 {
    has_line_comments = rng.chance(0.5)
    text += if has_line_comments { "'+" } else { "'-" }
    for _ in 0..4 {
      for open in ["#", "rem"] {
        expect (style_after(coloring, text + open) == :comment) == has_line_comments
      }

      text += "{brackets[rng.below(brackets.size)].open}\t"
    }
  }
}
