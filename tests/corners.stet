// Descriptions and texts in which two features meet. Each has to be colored rightly by `preview`
// and by the three editors.

import random { Rng }
import ../language {
  BlockComment, Identifier, Language, LongEscape, NumberForm, Pair, Point, RunLimit, StringForm,
  Styled, non_ascii,
}
import ./samples { pick, sample_language, sample_text, token, with_marks, with_names }

// A made-up language, and texts to color in it.
pub data Trial { language: Language, texts: List<Text> }

// Its tokens of every kind end in words, and its texts have combining marks anywhere in them. Vim
// reads a name on past a mark, so no token begins with a letter that's further on in another.
pub fn accented_trial(edit rng: Rng) -> Trial {
  words = "bcdfghjklm".chars.map(first => {
    ending = pick(edit rng, ["", token(edit rng, "aeo1"), token(edit rng, "aeo1"), "a\te", "o e"])
    pick(edit rng, ["", "", "", "!"]) + "{first}{ending}"
  })

  language = Language {
    name: "Sample",
    identifier: Identifier { rest: "A-Za-z0-9" + pick(edit rng, ["", "", "!-", non_ascii]) },
    ignores_case: rng.chance(0.75),
    keywords: words[..2],
    operators: [words[2], "!"],
    punctuation: [words[3]],
    brackets: [Pair { open: words[4], close: words[5] }],
    line_comments: [words[6]],
    block_comments: [BlockComment { open: words[7], close: ">" }],
    strings: [
      StringForm { open: words[8], close: ">", embeds: [Pair { open: "<", close: words[9] }] },
    ],
  }

  tokens = words + [words[8] + "<", ">"]
  texts = List.filled_by(10, _ => {
    pieces = List.filled_by(8, _ => {
      word = pick(edit rng, tokens) + pick(edit rng, ["", "", "", "a"])
      with_marks(edit rng, if rng.chance(0.3) { word.upper_ascii() } else { word })
    })

    pieces.join(" ")
  })

  Trial { language, texts }
}

const around_surrogates: List<Text> = [
  "\u{d7ff}",
  "\u{e000}",
  "\u{d7ff}\u{e000}",
  "\u{d7ff}-\u{e000}",
  "\u{80}-\u{d7ff}\u{e000}-\u{10ffff}",
  non_ascii,
]

// Each of its sets stops at the surrogates or goes across them, and its tokens lie next to them.
pub fn surrogate_trial(edit rng: Rng) -> Trial {
  sets = List.filled_by(5, _ => pick(edit rng, ["", "a"]) + pick(edit rng, around_surrogates))
  ends = List.filled_by(3, _ => pick(edit rng, ["'", "\u{d7ff}", "\u{e000}"]))
  language = Language {
    name: "Sample",
    identifier: Identifier { first: sets[0], rest: sets[1] },
    operators: ["."],
    strings: [
      StringForm {
        open: "<",
        close: ends[0],
        other_escapes: [ends[1] + ends[0]],
        // A variable mark is refused if every name would begin as the closer does.
        variable_marks: if sets[0] == ends[0] { [] } else { [`\`, ends[2] + "$"] },
        long_escapes: sets[2..4].map(set => LongEscape {
          set,
          most: RunLimit.of(rng.below(3)),
          tail: pick(edit rng, ["", ends[2]]),
        }),
      },
    ],
    marks: [Styled { text: "<", style: :attribute }],
    member_marks: ["."],
    initials: [Styled { text: sets[4], style: :variable }],
  }

  chars = "<<.$\\\\' aé\u{d7ff}\u{d7ff}\u{e000}\u{e000}"
  texts = List.filled_by(10, _ => List.filled_by(6, _ => token(edit rng, chars)).join(""))
  Trial { language, texts }
}

// Many or all of its identifiers are also numbers or other tokens. It may contradict itself.
pub fn crowded_trial(edit rng: Rng) -> Trial {
  plain = sample_language(edit rng)
  crowded = Language {
    ..plain,
    identifier: Identifier {
      first: pick(edit rng, ["0-9", "1", "1", "1a"]),
      rest: pick(edit rng, ["0-9", "0-9", "", "1e"]),
    },
    keywords: ["let"] + List.filled_by(rng.below(3), _ => token(edit rng, "1a")),
    operators: plain.operators + ["="],
    numbers: [NumberForm { point: pick(edit rng, Point.all) }] + plain.numbers,
  }

  var language = with_names(edit rng, crowded)
  language.member_marks.push("=")
  language.defining_keywords.push(Styled { text: "let", style: :variable })
  Trial { language, texts: List.filled_by(10, _ => sample_text(edit rng, language)) }
}
