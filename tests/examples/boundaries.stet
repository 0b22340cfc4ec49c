// Where a keyword, an operator or another token of code may end.

part of examples

// Its operators end as names begin.
pub const negating = Language {
  name: "Sample",
  keywords: ["if"],
  constants: ["null"],
  operators: ["!", "!in", "!is"],
  strings: [embedding],
  call_characters: ['('],
}

const hyphenated = Language {
  name: "Sample",
  identifier: Identifier { rest: "A-Za-z0-9_-" },
  keywords: ["if"],
  operators: ["-", "<-", "-eq"],
  brackets: [Pair { open: "@do", close: "@end" }],
  line_comments: ["#c"],
}

const phrased = Language { name: "Sample", keywords: ["order by", "by"] }

const boundary_examples: List<Example> = [
  Example {
    language: negating,
    text: "if (!isEmpty(x)) !isnull !initialized",
    shown: "<keyword if> <punctuation (><operator !><function isEmpty><punctuation (>x"
      + "<punctuation ))> <operator !>isnull <operator !>initialized",
  },
  Example {
    language: negating,
    text: "a !in b !is(c) !is",
    shown: "a <operator !in> b <operator !is><punctuation (>c<punctuation )> <operator !is>",
  },
  Example {
    language: negating,
    text: `"${!inside}" if`,
    shown: `<string "><embedding ${><operator !>inside<embedding }><string "> <keyword if>`,
  },
  Example {
    language: hyphenated,
    text: "1 -eq 2 -equal",
    shown: "1 <operator -eq> 2 <operator ->equal",
  },
  Example { language: hyphenated, text: "x<-y", shown: "x<operator <->y" },
  Example {
    language: hyphenated,
    text: "@do @endif @end",
    shown: "<punctuation @do> @endif <punctuation @end>",
  },
  Example { language: hyphenated, text: "#cat if", shown: "<comment #cat if>" },
  Example {
    language: Language {
      ..hyphenated,
      strings: [StringForm { open: "%q", close: "%", embeds: [Pair { open: "<", close: "@end" }] }],
    },
    text: "%qa<@do @endif @end @endif% if",
    shown: "<string %qa><embedding <><punctuation @do> @endif <punctuation @end> <embedding @end>"
      + "<string if%> <keyword if>",
  },

  // A capital may begin a name here but not continue one, so `#I` and `!I` have no boundary.
  Example {
    language: Language {
      name: "Sample",
      identifier: Identifier { first: "A-Z", rest: "a-z" },
      keywords: ["#I", "If"],
      operators: ["!", "!I", "!It"],
    },
    text: "#Is !Is !It !Its If Ifs",
    shown: "<keyword #I>s <operator !I>s <operator !It> <operator !I>ts <keyword If> Ifs",
  },
  Example {
    language: Language {
      name: "Sample",
      keywords: ["if", "in"],
      numbers: [NumberForm { suffixes: ["m"] }],
    },
    text: "1if 10min 10mind x1if",
    shown: "<number 1><keyword if> <number 10m><keyword in> <number 10m>ind x1if",
  },
  Example { language: phrased, text: "order by", shown: "<keyword order by>" },
  Example { language: phrased, text: "order  by", shown: "order  <keyword by>" },
  Example { language: phrased, text: "order\tby", shown: "order\t<keyword by>" },
  Example { language: phrased, text: "order bye", shown: "order bye" },
  Example {
    language: Language {
      name: "Sample",
      identifier: Identifier { first: "a-z{non_ascii}", rest: "a-z{non_ascii}" },
      operators: ["!", "!é", "!→"],
    },
    text: "!é !éa !→a",
    shown: "<operator !é> <operator !>éa <operator !→>a",
  },
]
