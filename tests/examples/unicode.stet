// Characters beyond ASCII, such as combining marks and those next to the surrogates.

part of examples

const unicode_examples: List<Example> = [
  Example {
    language: Language { name: "Sample", ignores_case: true, keywords: ["select", "role"] },
    text: "SELECT ro\u{302}le, se\u{301}lect, Role",
    shown: "<keyword SELECT> ro\u{302}le, se\u{301}lect, <keyword Role>",
  },
  Example {
    language: Language {
      name: "Sample",
      identifier: Identifier { first: "a-z{non_ascii}", rest: "a-z{non_ascii}" },
      operators: ["."],
      member_marks: ["."],
      initials: [Styled { text: "a-z\u{80}-\u{d7ff}\u{e000}-\u{10ffff}", style: :variable }],
    },
    text: "a.b",
    shown: "<variable a><operator .><variable b>",
  },
]
