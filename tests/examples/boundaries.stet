// Where a keyword, an operator or another token of code may end.

part of examples

// Its operators end as names begin.
pub const negating = Language {
  name: "Sample",
  keywords: ["if"],
  constants: ["null"],
  operators: ["!", "!in", "!is"],
  strings: [embedding],
  call_characters: ['('],
}

const hyphenated = Language {
  name: "Sample",
  identifier: Identifier { rest: "A-Za-z0-9_-" },
  keywords: ["if"],
  operators: ["-", "<-", "-eq"],
  brackets: [Pair { open: "@do", close: "@end" }],
  line_comments: ["#c"],
}

const boundary_examples: List<Example> = [
  Example {
    language: negating,
    text: "if (!isEmpty(x)) !isnull !initialized",
    shown: "<keyword if> <punctuation (><operator !><function isEmpty><punctuation (>x"
      + "<punctuation ))> <operator !>isnull <operator !>initialized",
  },
  Example {
    language: negating,
    text: "a !in b !is(c) !is",
    shown: "a <operator !in> b <operator !is><punctuation (>c<punctuation )> <operator !is>",
  },
  Example {
    language: negating,
    text: `"${!inside}" if`,
    shown: `<string "><embedding ${><operator !>inside<embedding }><string "> <keyword if>`,
  },
  Example {
    language: hyphenated,
    text: "1 -eq 2 -equal",
    shown: "1 <operator -eq> 2 <operator ->equal",
  },
  Example { language: hyphenated, text: "x<-y", shown: "x<operator <->y" },
  Example {
    language: hyphenated,
    text: "@do @endif @end",
    shown: "<punctuation @do> @endif <punctuation @end>",
  },
  Example { language: hyphenated, text: "#cat if", shown: "<comment #cat if>" },
  Example {
    language: Language {
      ..hyphenated,
      strings: [StringForm { open: "%q", close: "%", embeds: [Pair { open: "<", close: "@end" }] }],
    },
    text: "%qa<@do @endif @end @endif% if",
    shown: "<string %qa><embedding <><punctuation @do> @endif <punctuation @end> <embedding @end>"
      + "<string if%> <keyword if>",
  },
]
