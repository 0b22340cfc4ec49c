// Escapes that take more than one character.

part of examples

const hexadecimal = "0-9A-Fa-f"

// Only its first string has long escapes.
pub const escaping = Language {
  name: "Sample",
  keywords: ["if"],
  strings: [
    StringForm {
      open: `"`,
      close: `"`,
      embeds: [Pair { open: `${`, close: "}" }],
      long_escapes: [
        LongEscape { lead: "x", set: hexadecimal, most: 2 },
        LongEscape { lead: "u", set: hexadecimal, most: 4 },
        LongEscape { lead: `u{`, set: hexadecimal, most: 6, tail: "}" },
        LongEscape { set: "0-7", most: 3 },
        LongEscape { lead: `N{`, set: "A-Z ", most: none, tail: "}" },
        LongEscape { lead: "c", set: "!-~", most: 1 },
      ],
    },
    StringForm { open: "'", close: "'" },
  ],
}

// The same, with other long escapes in its first string.
pub fn with_escapes(long_escapes: [LongEscape]) -> Language {
  Language {
    ..escaping,
    strings: [StringForm { ..escaping.strings[0], long_escapes }, escaping.strings[1]],
  }
}

const long_escape_examples: List<Example> = [
  Example {
    language: escaping,
    text: `"\x41B \x4g \u00e9f" if`,
    shown: `<string "><escape \x41><string B ><escape \x4><string g ><escape \u00e9><string f"> `
      + "<keyword if>",
  },
  Example {
    language: escaping,
    text: `"\1012 \08 \9"`,
    shown: `<string "><escape \101><string 2 ><escape \0><string 8 ><escape \9><string ">`,
  },
  Example {
    language: escaping,
    text: `"\u{1F600}a \N{EM DASH}b"`,
    shown: `<string "><escape \u{1F600}><string a ><escape \N{EM DASH}><string b">`,
  },
  Example {
    language: escaping,
    text: `"\N{EM` + "\nDASH} if",
    shown: `<string "><escape \N><string {EM>` + "\nDASH<punctuation }> <keyword if>",
  },
  Example {
    language: escaping,
    text: `"\xg \u{} \u{1F600 \u{1234567}" if`,
    shown: `<string "><escape \x><string g ><escape \u><string {} ><escape \u><string {1F600 >`
      + `<escape \u><string {1234567}"> <keyword if>`,
  },
  Example {
    language: escaping,
    text: `"\cAb \c[ \c" if`,
    shown: `<string "><escape \cA><string b ><escape \c[><string  ><escape \c><string "> `
      + "<keyword if>",
  },
  Example {
    language: escaping,
    text: `"\\x41 ${"\x41"} \x4${if}"`,
    shown: `<string "><escape \\><string x41 ><embedding ${><string "><escape \x41><string ">`
      + `<embedding }><string  ><escape \x4><embedding ${><keyword if><embedding }><string ">`,
  },
  Example {
    language: escaping,
    text: `'\x41' \x41`,
    shown: `<string '><escape \x><string 41'> \x41`,
  },
  Example { language: escaping, text: `"\X41"`, shown: `<string "><escape \X><string 41">` },
  Example {
    language: Language { ..escaping, ignores_case: true },
    text: `"\X41"`,
    shown: `<string "><escape \X41><string ">`,
  },
  Example {
    language: escaping,
    text: `"\c\" if \c\\" if`,
    shown: `<string "><escape \c\"><string  if ><escape \c\\><string "> <keyword if>`,
  },
  Example {
    language: escaping,
    text: `"\c\a \c\\\" \c\${if}"`,
    shown: `<string "><escape \c\><string a ><escape \c\\\"><string  ><escape \c\><embedding ${>`
      + `<keyword if><embedding }><string ">`,
  },
  Example {
    language: with_escapes([
      LongEscape { lead: "Q", set: "!-~", most: 8 },
      LongEscape { lead: `N{`, set: `a-z\`, most: 8, tail: "}" },
    ]),
    text: `"\Qa\bc \N{a\b\} \Qab\" \Qab\\" if`,
    shown: `<string "><escape \Qa\bc><string  ><escape \N{a\b\}><string  ><escape \Qab\">`
      + `<string  ><escape \Qab\\><string "> <keyword if>`,
  },
  Example {
    language: with_escapes([
      LongEscape { lead: "Q", set: "!-~", most: none, tail: "}" },
      LongEscape { lead: "Q", set: "a-z]}", most: none, tail: "a}]" },
      LongEscape { lead: "Q", set: "!-~", most: none, tail: ")" },
    ]),
    text: `"\Qa}b}c \Qa)aaaaaaaaa}]b \Qaaaaaaaaa}+)a}]b \Qaaaaaaaaa)}" if`,
    shown: `<string "><escape \Qa}b}><string c ><escape \Qa)aaaaaaaaa}><string ]b >`
      + `<escape \Qaaaaaaaaa}+)a}><string ]b ><escape \Qaaaaaaaaa)}><string "> <keyword if>`,
  },
]
