// Code inside a string, and where it ends.

part of examples

// Some of its tokens begin as the ends of its embedded code do.
pub const shell = Language {
  name: "Sample",
  keywords: ["if"],
  line_comments: ["#"],
  brackets: [
    Pair { open: "(", close: ")" },
    Pair { open: `{`, close: "}" },
    Pair { open: "((", close: "))" },
  ],
  strings: [
    StringForm {
      open: `"`,
      close: `"`,
      is_multiline: true,
      embeds: [Pair { open: "$(", close: ")" }, Pair { open: `${`, close: "}" }],
    },
  ],
}

// Here "${#x}" is a length.
pub const shell_with_lengths = Language {
  ..shell,
  strings: [
    StringForm {
      ..shell.strings[0],
      embeds: [Pair { open: "$(", close: ")" }],
      embeds_without_line_comments: [Pair { open: `${`, close: "}" }],
    },
  ],
}

// Its variable mark is also in its names, and begins its embedded code.
pub const shell_with_variables = Language {
  ..shell,
  identifier: Identifier { first: "A-Za-z_$", rest: "A-Za-z0-9_$" },
  strings: [StringForm { ..shell.strings[0], variable_marks: ["$"] }],
}

const braced = Language { name: "Sample", keywords: ["if"], strings: [embedding] }

const embedded_code_examples: List<Example> = [
  // No language has a longer name, and Vim's groups all begin with it.
  Example {
    language: Language { ..braced, name: "A".repeat(100) },
    text: `if "a${if}"`,
    shown: `<keyword if> <string "a><embedding ${><keyword if><embedding }><string ">`,
  },
  Example {
    language: braced,
    text: `"${[}" if`,
    shown: `<string "><embedding ${><punctuation [><embedding }><string "> <keyword if>`,
  },
  Example {
    language: braced,
    text: `"${{}" if`,
    shown: `<string "><embedding ${><punctuation {}><string " if>`,
  },
]
