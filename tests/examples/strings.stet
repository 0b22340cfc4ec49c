// Variables and listed escapes, and where a string that has them ends.

part of examples

// Its names may have the first character of its listed escape.
const namespaced = Language {
  name: "Sample",
  identifier: Identifier { rest: `A-Za-z0-9_\` },
  keywords: ["if"],
  strings: [StringForm { ..quoted, escape: none, other_escapes: [`\"`], variable_marks: ["$"] }],
}

// So may its long escape's set.
const careted = Language {
  name: "Sample",
  identifier: Identifier { rest: "A-Za-z0-9_^" },
  keywords: ["if"],
  strings: [
    StringForm {
      ..quoted,
      other_escapes: [`^"`],
      variable_marks: ["$"],
      long_escapes: [LongEscape { lead: "c", set: "!-~", most: 1 }],
    },
  ],
}

// A word closes its string.
const heredoc = Language {
  name: "Sample",
  keywords: ["if"],
  strings: [StringForm { open: "<<", close: "END", variable_marks: ["$"] }],
}

// Its listed escape begins with a letter.
const lettered = Language {
  name: "Sample",
  keywords: ["if"],
  strings: [StringForm { ..quoted, other_escapes: [`q"`], variable_marks: ["$"] }],
}

const string_examples: List<Example> = [
  Example {
    language: namespaced,
    text: `"\"$b\" c" if`,
    shown: `<string "><escape \"><embedding $b><escape \"><string  c"> <keyword if>`,
  },
  Example {
    language: namespaced,
    text: `"$a\b" if`,
    shown: `<string "><embedding $a><string \b"> <keyword if>`,
  },
  Example { language: namespaced, text: `a\if`, shown: `a\if` },
  Example {
    language: careted,
    text: `"$b^" c" if`,
    shown: `<string "><embedding $b><escape ^"><string  c"> <keyword if>`,
  },
  Example {
    language: careted,
    text: `"\c^" \cA" if`,
    shown: `<string "><escape \c^"><string  ><escape \cA><string "> <keyword if>`,
  },
  Example {
    language: careted,
    text: `"\^" if`,
    shown: `<string "><escape \^><string "> <keyword if>`,
  },
  Example { language: heredoc, text: "<<BACKEND if", shown: "<string <<BACKEND> <keyword if>" },
  Example {
    language: heredoc,
    text: "<<$BACKEND if",
    shown: "<string <<><embedding $BACKEND><string  if>",
  },
  Example {
    language: lettered,
    text: `"aq" b" if`,
    shown: `<string "a><escape q"><string  b"> <keyword if>`,
  },
  Example {
    language: lettered,
    text: `"$aq" if`,
    shown: `<string "><embedding $aq><string "> <keyword if>`,
  },
]
