// What the files look like. The scripts in test/ load such files into the editors' own engines.

import coloring { Coloring, Editor, Entry, File, Language, Pair, Sheet, StringForm }
import json
import random
import ./helpers { accepted_language }
import ./plain_editor { sheet_for }

const small = Language {
  name: "Small",
  extensions: ["sm"],
  keywords: ["if", "in"],
  operators: ["<", "<="],
  brackets: [],
  strings: [StringForm { open: "'", close: "'", other_escapes: ["''"] }],
}

// Its string has code in it, which has strings and brackets.
const nested = Language {
  name: "Nested",
  identifier: coloring.Identifier { first: "a", rest: "" },
  brackets: [Pair { open: "(", close: ")" }],
  strings: [
    StringForm {
      open: "'",
      close: "'",
      escape: none,
      is_multiline: true,
      embeds: [Pair { open: "#", close: ")" }],
    },
  ],
}

const golden = embed "golden/"

test "each editor's file for a small language" {
  language = each(small, nested)
  (editor, ending) = each(
    (coloring.pygments(), "_lexer.py"),
    (coloring.textmate(), ".tmLanguage.json"),
    (coloring.vim(), ".vim"),
  )

  name = language.name.lower_ascii() + ending
  (_, expected) = golden.first_where(pair => pair.0 == name) else panic("it's in golden/")
  expect Coloring(language).definition(editor).file == File { name, text: expected.utf8_lossy() }
}

test "each built-in editor has a name for every style" {
  editor = each(coloring.pygments(), coloring.textmate(), coloring.vim())
  for style in coloring.Style.all { expect editor.styles.has(style) == (style is not :plain) }
}

test "Vim is given a backslash before each symbol that's special to it" {
  language = Language { name: "L", operators: [`!"#$%&'()*+,-./:;<=>?@[\]^_{|}~`] }
  expect Coloring(language)
    .definition(coloring.vim()).file.text
    .contains(`/\v!"#\$\%\&'\(\)\*\+,-\.\/:;\<\=\>\?\@\[\\\]\^_\{\|\}\~%C*/`)
}

// The closure returns what the file for a made-up language has to hold, in order.
fn expect_in_order(seed: u64, editor: Editor, pieces_of: fn(Sheet) -> List<Text>) {
  var rng = random.new(seed)
  (language, colors) = accepted_language(edit rng)
  limited = Editor { ..editor, nests_states: rng.chance(0.7) }
  sheet = sheet_for(language, limited)
  definition = colors.definition(limited)
  expect definition.omissions == sheet.omissions

  var rest = definition.file.text[..]
  for piece in pieces_of(sheet) {
    (_, after) = rest.cut_text(piece)
    rest = after else panic("{piece} is missing or out of turn in\n{definition.file.text}")
  }
}

fn exits(sheet: Sheet, entry: Entry) -> List<Text> {
  :enter(index) = entry.action else return []
  sheet.sections[index].entries.filter(exit => exit.action is :leave).map(exit => exit.regex)
}

test "a Pygments lexer has each omission, and each entry in its turn" (seed: u64) {
  expect_in_order(seed, coloring.pygments(), sheet => {
    entries = sheet.sections.flat_map(section => section.entries)
    sheet.omissions.map(omission => "# - {omission}\n")
      + entries.map(entry => "({json.quote(entry.regex)}, Token.{entry.style else "Text"}")
  })
}

test "a TextMate grammar has each omission, and each entry with its state's ends" (seed: u64) {
  expect_in_order(seed, coloring.textmate(), sheet => {
    var pieces = sheet.omissions.map(omission => json.quote("- {omission}"))
    for entry in sheet.sections.flat_map(section => section.entries) {
      if entry.action is :leave { continue }
      pieces.push(json.quote(entry.regex))
      ends = exits(sheet, entry).map(exit => "({exit})").join("|")
      if not ends.is_empty() { pieces.push(json.quote(ends)) }
    }

    pieces
  })
}

test "a Vim file has each omission, and each state's entries from last to first" (seed: u64) {
  expect_in_order(seed, coloring.vim(), sheet => {
    var pieces = sheet.omissions.map(omission => "\" - {omission}\n")
    for entry in sheet.sections.flat_map(section => section.entries.reversed()) {
      if entry.action is :leave { continue }
      pieces.push("/{entry.regex}/")
      pieces += exits(sheet, entry).map(exit => " end=/{exit}/")
    }

    pieces
  })
}

// A longer name is the error E1249.
const longest_vim_group = 200

test "whatever a language is called, Vim can take the name of each group in its file" (seed: u64) {
  var rng = random.new(seed)
  (language, _) = accepted_language(edit rng)
  name = "A".repeat(1 + rng.below(2 * longest_vim_group))
  colors = Coloring(Language { ..language, name }) catch _ {
    expect name.size > 100
    return
  }

  text = colors.definition(coloring.vim()).file.text
  for word in text.split_in(ascii_set(" \n=,@")) {
    expect not word.starts_with(name.lower_ascii() + "_") or word.size <= longest_vim_group
  }
}
