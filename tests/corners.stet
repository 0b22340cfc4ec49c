// Descriptions and texts in which two features meet. Each has to be colored rightly by `preview`
// and by the three editors.

import random { Rng }
import ../language {
  BlockComment, Identifier, Language, LongEscape, NumberForm, Pair, Point, RunLimit, StringForm,
  Styled, non_ascii,
}
import ./samples { Example, pick, sample_language, sample_text, token, with_marks, with_names }

const quoted = StringForm { open: `"`, close: `"` }
const embedding = StringForm { ..quoted, embeds: [Pair { open: `${`, close: "}" }] }

// Its operators end as names begin.
pub const negating = Language {
  name: "Sample",
  keywords: ["if"],
  constants: ["null"],
  operators: ["!", "!in", "!is"],
  strings: [embedding],
  call_characters: ['('],
}

const hyphenated = Language {
  name: "Sample",
  identifier: Identifier { rest: "A-Za-z0-9_-" },
  keywords: ["if"],
  operators: ["-", "<-", "-eq"],
  brackets: [Pair { open: "@do", close: "@end" }],
  line_comments: ["#c"],
}

// Its names may have the first character of its listed escape.
const namespaced = Language {
  name: "Sample",
  identifier: Identifier { rest: `A-Za-z0-9_\` },
  keywords: ["if"],
  strings: [StringForm { ..quoted, escape: none, other_escapes: [`\"`], variable_marks: ["$"] }],
}

// So may its long escape's set.
const careted = Language {
  name: "Sample",
  identifier: Identifier { rest: "A-Za-z0-9_^" },
  keywords: ["if"],
  strings: [
    StringForm {
      ..quoted,
      other_escapes: [`^"`],
      variable_marks: ["$"],
      long_escapes: [LongEscape { lead: "c", set: "!-~", most: 1 }],
    },
  ],
}

// Every identifier is also a number.
const numbered = Language {
  name: "Sample",
  identifier: Identifier { first: "0-9", rest: "0-9" },
  keywords: ["let"],
  constants: ["0"],
  operators: ["="],
  numbers: [NumberForm { point: :between_digits }],
  strings: [quoted],
  defining_keywords: [Styled { text: "let", style: :variable }],
}

pub const corner_examples: List<Example> = [
  Example {
    language: negating,
    text: "if (!isEmpty(x)) !isnull !initialized",
    shown: "<keyword if> <punctuation (><operator !><function isEmpty><punctuation (>x"
      + "<punctuation ))> <operator !>isnull <operator !>initialized",
  },
  Example {
    language: negating,
    text: "a !in b !is(c) !is",
    shown: "a <operator !in> b <operator !is><punctuation (>c<punctuation )> <operator !is>",
  },
  Example {
    language: negating,
    text: `"${!inside}" if`,
    shown: `<string "><embedding ${><operator !>inside<embedding }><string "> <keyword if>`,
  },
  Example {
    language: hyphenated,
    text: "1 -eq 2 -equal",
    shown: "1 <operator -eq> 2 <operator ->equal",
  },
  Example { language: hyphenated, text: "x<-y", shown: "x<operator <->y" },
  Example {
    language: hyphenated,
    text: "@do @endif @end",
    shown: "<punctuation @do> @endif <punctuation @end>",
  },
  Example { language: hyphenated, text: "#cat if", shown: "<comment #cat if>" },
  Example {
    language: Language {
      ..hyphenated,
      strings: [StringForm { open: "%q", close: "%", embeds: [Pair { open: "<", close: "@end" }] }],
    },
    text: "%qa<@do @endif @end @endif% if",
    shown: "<string %qa><embedding <><punctuation @do> @endif <punctuation @end> <embedding @end>"
      + "<string if%> <keyword if>",
  },
  Example {
    language: namespaced,
    text: `"\"$b\" c" if`,
    shown: `<string "><escape \"><embedding $b><escape \"><string  c"> <keyword if>`,
  },
  Example {
    language: namespaced,
    text: `"$a\b" if`,
    shown: `<string "><embedding $a><string \b"> <keyword if>`,
  },
  Example { language: namespaced, text: `a\if`, shown: `a\if` },
  Example {
    language: careted,
    text: `"$b^" c" if`,
    shown: `<string "><embedding $b><escape ^"><string  c"> <keyword if>`,
  },
  Example {
    language: careted,
    text: `"\c^" \cA" if`,
    shown: `<string "><escape \c^"><string  ><escape \cA><string "> <keyword if>`,
  },
  Example {
    language: careted,
    text: `"\^" if`,
    shown: `<string "><escape \^><string "> <keyword if>`,
  },
  Example {
    language: Language { name: "Sample", ignores_case: true, keywords: ["select", "role"] },
    text: "SELECT ro\u{302}le, se\u{301}lect, Role",
    shown: "<keyword SELECT> ro\u{302}le, se\u{301}lect, <keyword Role>",
  },
  Example {
    language: Language {
      name: "Sample",
      identifier: Identifier { first: "a-z{non_ascii}", rest: "a-z{non_ascii}" },
      operators: ["."],
      member_marks: ["."],
      initials: [Styled { text: "a-z\u{80}-\u{d7ff}\u{e000}-\u{10ffff}", style: :variable }],
    },
    text: "a.b",
    shown: "<variable a><operator .><variable b>",
  },
  Example {
    language: Language { name: "A".repeat(100), keywords: ["if"], strings: [embedding] },
    text: `if "a${if}"`,
    shown: `<keyword if> <string "a><embedding ${><keyword if><embedding }><string ">`,
  },
  Example {
    language: numbered,
    text: `let = "a"`,
    shown: `<keyword let> <operator => <string "a">`,
  },
  Example {
    language: numbered,
    text: "let 12 = 0",
    shown: "<keyword let> <number 12> <operator => <constant 0>",
  },
  Example { language: numbered, text: "let let", shown: "<keyword let> <keyword let>" },
  Example {
    language: Language { ..numbered, member_marks: ["="] },
    text: `=0 =12 ="a"`,
    shown: `<operator =>0 <operator =><number 12> <operator =><string "a">`,
  },
]

// A made-up language, and texts to color in it.
pub data Trial { language: Language, texts: List<Text> }

// Its tokens of every kind end in words, and its texts have combining marks anywhere in them. Vim
// reads a name on past a mark, so no token begins with a letter that's further on in another.
pub fn accented_trial(edit rng: Rng) -> Trial {
  words = "bcdfghjklm".chars.map(first => {
    ending = pick(edit rng, ["", token(edit rng, "aeo1"), token(edit rng, "aeo1"), "a\te", "o e"])
    pick(edit rng, ["", "", "", "!"]) + "{first}{ending}"
  })

  language = Language {
    name: "Sample",
    identifier: Identifier { rest: "A-Za-z0-9" + pick(edit rng, ["", "", "!-", non_ascii]) },
    ignores_case: rng.chance(0.75),
    keywords: words[..2],
    operators: [words[2], "!"],
    punctuation: [words[3]],
    brackets: [Pair { open: words[4], close: words[5] }],
    line_comments: [words[6]],
    block_comments: [BlockComment { open: words[7], close: ">" }],
    strings: [
      StringForm { open: words[8], close: ">", embeds: [Pair { open: "<", close: words[9] }] },
    ],
  }

  tokens = words + [words[8] + "<", ">"]
  texts = List.filled_by(10, _ => {
    pieces = List.filled_by(8, _ => {
      word = pick(edit rng, tokens) + pick(edit rng, ["", "", "", "a"])
      with_marks(edit rng, if rng.chance(0.3) { word.upper_ascii() } else { word })
    })

    pieces.join(" ")
  })

  Trial { language, texts }
}

const around_surrogates: List<Text> = [
  "\u{d7ff}",
  "\u{e000}",
  "\u{d7ff}\u{e000}",
  "\u{d7ff}-\u{e000}",
  "\u{80}-\u{d7ff}\u{e000}-\u{10ffff}",
  non_ascii,
]

// Each of its sets stops at the surrogates or goes across them, and its tokens lie next to them.
pub fn surrogate_trial(edit rng: Rng) -> Trial {
  sets = List.filled_by(5, _ => pick(edit rng, ["", "a"]) + pick(edit rng, around_surrogates))
  ends = List.filled_by(3, _ => pick(edit rng, ["'", "\u{d7ff}", "\u{e000}"]))
  language = Language {
    name: "Sample",
    identifier: Identifier { first: sets[0], rest: sets[1] },
    operators: ["."],
    strings: [
      StringForm {
        open: "<",
        close: ends[0],
        other_escapes: [ends[1] + ends[0]],
        // A variable mark is refused if every name would begin as the closer does.
        variable_marks: if sets[0] == ends[0] { [] } else { [`\`, ends[2] + "$"] },
        long_escapes: sets[2..4].map(set => LongEscape {
          set,
          most: RunLimit.of(rng.below(3)),
          tail: pick(edit rng, ["", ends[2]]),
        }),
      },
    ],
    marks: [Styled { text: "<", style: :attribute }],
    member_marks: ["."],
    initials: [Styled { text: sets[4], style: :variable }],
  }

  chars = "<<.$\\\\' aé\u{d7ff}\u{d7ff}\u{e000}\u{e000}"
  texts = List.filled_by(10, _ => List.filled_by(6, _ => token(edit rng, chars)).join(""))
  Trial { language, texts }
}

// Many or all of its identifiers are also numbers or other tokens. It may contradict itself.
pub fn crowded_trial(edit rng: Rng) -> Trial {
  plain = sample_language(edit rng)
  crowded = Language {
    ..plain,
    identifier: Identifier {
      first: pick(edit rng, ["0-9", "1", "1", "1a"]),
      rest: pick(edit rng, ["0-9", "0-9", "", "1e"]),
    },
    keywords: ["let"] + List.filled_by(rng.below(3), _ => token(edit rng, "1a")),
    operators: plain.operators + ["="],
    numbers: [NumberForm { point: pick(edit rng, Point.all) }] + plain.numbers,
  }

  var language = with_names(edit rng, crowded)
  language.member_marks.push("=")
  language.defining_keywords.push(Styled { text: "let", style: :variable })
  Trial { language, texts: List.filled_by(10, _ => sample_text(edit rng, language)) }
}
