// Languages and texts with combining marks, or with sets that meet the surrogates.

part of samples

// Each of these combines with the character before it.
const combining_marks = "\u{301}\u{93e}\u{e49}\u{fe0f}"

// Its tokens and names may have combining marks anywhere but at the start. It has no numbers, since
// Vim can't be made to end one at a combining mark between two digits.
pub fn combining_language(edit rng: Rng) -> Language {
  plain = sample_language(edit rng)
  Language {
    ..plain,
    identifier: Identifier { first: "a-zéक", rest: "a-z0-9éक{combining_marks}" },
    keywords: tokens(edit rng, "aeéक", 4).map(word => with_combining_marks(edit rng, word)),
    operators: tokens(edit rng, "+<➡", 4).map(operator => with_combining_marks(edit rng, operator)),
    numbers: [],
    strings: plain.strings.map(form => StringForm {
      ..form,
      open: with_combining_marks(edit rng, form.open),
      close: with_combining_marks(edit rng, form.close),
    }),
  }
}

// Puts combining marks after some of the characters.
pub fn with_combining_marks(edit rng: Rng, text: Str) -> Text {
  text.char_list()
    .map(c => "{c}" + if rng.chance(0.2) { token(edit rng, combining_marks) } else { "" })
    .join("")
}

// Its tokens of every kind end in words, and its texts have combining marks anywhere in them. Vim
// reads a name on past one, so no token begins with a letter that's further on in another.
pub fn accented_trial(edit rng: Rng) -> Trial {
  words = "bcdfghjklm".chars.map(first => {
    ending = pick(edit rng, ["", token(edit rng, "aeo1"), token(edit rng, "aeo1"), "a\te", "o e"])
    pick(edit rng, ["", "", "", "!"]) + "{first}{ending}"
  })

  language = Language {
    name: "Sample",
    identifier: Identifier { rest: "A-Za-z0-9" + pick(edit rng, ["", "", "!-", non_ascii]) },
    ignores_case: rng.chance(0.75),
    keywords: words[..2],
    operators: [words[2], "!"],
    punctuation: [words[3]],
    brackets: [Pair { open: words[4], close: words[5] }],
    line_comments: [words[6]],
    block_comments: [BlockComment { open: words[7], close: ">" }],
    strings: [
      StringForm { open: words[8], close: ">", embeds: [Pair { open: "<", close: words[9] }] },
    ],
  }

  tokens = words + [words[8] + "<", ">"]
  texts = List.filled_by(10, _ => {
    pieces = List.filled_by(8, _ => {
      word = pick(edit rng, tokens) + pick(edit rng, ["", "", "", "a"])
      with_combining_marks(edit rng, if rng.chance(0.3) { word.upper_ascii() } else { word })
    })

    pieces.join(" ")
  })

  Trial { language, texts }
}

const around_surrogates: List<Text> = [
  "\u{d7ff}",
  "\u{e000}",
  "\u{d7ff}\u{e000}",
  "\u{d7ff}-\u{e000}",
  "\u{80}-\u{d7ff}\u{e000}-\u{10ffff}",
  non_ascii,
]

// Each of its sets stops at the surrogates or goes across them, and its tokens lie next to them.
pub fn surrogate_trial(edit rng: Rng) -> Trial {
  sets = List.filled_by(5, _ => pick(edit rng, ["", "a"]) + pick(edit rng, around_surrogates))
  ends = List.filled_by(3, _ => pick(edit rng, ["'", "\u{d7ff}", "\u{e000}"]))
  language = Language {
    name: "Sample",
    identifier: Identifier { first: sets[0], rest: sets[1] },
    operators: ["."],
    strings: [
      StringForm {
        open: "<",
        close: ends[0],
        other_escapes: [ends[1] + ends[0]],
        // A variable mark is refused if every name would begin as the closer does.
        variable_marks: if sets[0] == ends[0] { [] } else { [`\`, ends[2] + "$"] },
        long_escapes: sets[2..4].map(set => LongEscape {
          set,
          most: RunLimit.of(rng.below(3)),
          tail: pick(edit rng, ["", ends[2]]),
        }),
      },
    ],
    marks: [Styled { text: "<", style: :attribute }],
    member_marks: ["."],
    initials: [Styled { text: sets[4], style: :variable }],
  }

  chars = "<<.$\\\\' aé\u{d7ff}\u{d7ff}\u{e000}\u{e000}"
  texts = List.filled_by(10, _ => List.filled_by(6, _ => token(edit rng, chars)).join(""))
  Trial { language, texts }
}
