// Characters beyond ASCII, such as combining marks and those next to the surrogates.

part of examples

// Hindi, Thai and many emoji are written with combining marks, which Vim treats as part of the
// character before them.
const combining = Language {
  name: "Sample",
  identifier: Identifier { first: "a-z{non_ascii}", rest: "a-z{non_ascii}" },
  keywords: ["कर", "ถ้า", "↩\u{fe0f}", "if"],
  strings: [StringForm { open: "'", close: "'" }],
}

const unicode_examples: List<Example> = [
  Example { language: combining, text: "कर करें", shown: "<keyword कर> करें" },
  Example { language: combining, text: "ถ้า x", shown: "<keyword ถ้า> x" },
  Example { language: combining, text: "↩\u{fe0f} x", shown: "<keyword ↩\u{fe0f}> x" },
  Example { language: combining, text: "'\u{93e}' if", shown: "<string '\u{93e}'> <keyword if>" },
  Example {
    language: Language { name: "Sample", ignores_case: true, keywords: ["select", "role"] },
    text: "SELECT ro\u{302}le, se\u{301}lect, Role",
    shown: "<keyword SELECT> ro\u{302}le, se\u{301}lect, <keyword Role>",
  },
  Example {
    language: Language {
      name: "Sample",
      identifier: Identifier { first: "a-z{non_ascii}", rest: "a-z{non_ascii}" },
      operators: ["."],
      member_marks: ["."],
      initials: [Styled { text: "a-z\u{80}-\u{d7ff}\u{e000}-\u{10ffff}", style: :variable }],
    },
    text: "a.b",
    shown: "<variable a><operator .><variable b>",
  },
]
