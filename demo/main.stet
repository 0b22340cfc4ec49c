// Describes a small language, and writes its definitions for four editors into tmp/kelp.

import coloring { BlockComment, Coloring, Language, NumberForm, Pair, StringForm }
import io
import ./pocket

const kelp = Language {
  name: "Kelp",
  extensions: ["kelp"],
  keywords: ["let", "fn", "if", "else", "for", "in", "return"],
  types: ["int", "text"],
  constants: ["true", "false"],
  builtins: ["print"],
  operators: ["=", "==", "=>", "+", "+=", "-", "*", "/", "<", "<=", ".", ".."],
  punctuation: [",", ":"],
  numbers: [
    NumberForm { separators: "_", point: :between_digits, exponent: "e" },
    NumberForm { prefix: "0x", radix: 16 },
  ],
  line_comments: ["//"],
  block_comments: [BlockComment { open: "/*", close: "*/", nests: true }],
  strings: [StringForm { open: `"`, close: `"`, embeds: [Pair { open: `${`, close: "}" }] }],
}

fn main() {
  colors = Coloring(kelp)
  for span in colors.preview(`for index in 1..0xF { print("\"${index}\"") }`) {
    if not span.text.is_blank() {
      Console.print("{span.style.name.pad_end(12)}{span.text.trim()}")
    }
  }

  io.make_folders("tmp/kelp")
  for editor in [coloring.textmate(), coloring.vim(), coloring.pygments(), pocket.editor()] {
    definition = colors.definition(editor)
    io.save("tmp/kelp/{definition.file.name}", definition.file.text)
    Console.print("\nWrote tmp/kelp/{definition.file.name}")
    for omission in definition.omissions { Console.print("  {omission}") }
  }
}
