// What the files look like. The scripts in test/ load such files into the editors' own engines.

import coloring { Coloring, File, Language, Pair, StringForm }

const small = Language {
  name: "Small",
  extensions: ["sm"],
  keywords: ["if", "in"],
  operators: ["<", "<="],
  brackets: [],
  strings: [StringForm { open: "'", close: "'", other_escapes: ["''"] }],
}

const golden = embed "golden/"

fn is_golden(file: File) -> Bool {
  golden.any(((name, bytes)) => name == file.name and bytes == file.text.bytes)
}

test "a lexer for Pygments" {
  expect is_golden(Coloring(small).definition(coloring.pygments()).file)
}

test "a TextMate grammar" {
  expect is_golden(Coloring(small).definition(coloring.textmate()).file)
}
