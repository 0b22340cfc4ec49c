// What the files look like. The scripts in test/ load such files into the editors' own engines.

import coloring { Coloring, File, Language, Pair, StringForm }

const small = Language {
  name: "Small",
  extensions: ["sm"],
  keywords: ["if", "in"],
  operators: ["<", "<="],
  brackets: [],
  strings: [StringForm { open: "'", close: "'", other_escapes: ["''"] }],
}

const golden = embed "golden/"

test "each editor's file for a small language" {
  (editor, name) = each(
    (coloring.pygments(), "small_lexer.py"),
    (coloring.textmate(), "small.tmLanguage.json"),
    (coloring.vim(), "small.vim"),
  )

  (_, expected) = golden.first_where(pair => pair.0 == name) else panic("it's in golden/")
  expect Coloring(small).definition(editor).file == File { name, text: expected.utf8_lossy() }
}
