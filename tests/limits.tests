// Editors that can't represent everything.

import coloring {
  BlockComment, Coloring, Dialect, Editor, File, Language, Omission, Pair, Sheet, StringForm,
}
import ./examples { negating, script }
import ./plain_editor { capable, without_lookahead }

const language = Language {
  name: "L",
  extensions: ["l"],
  identifier: coloring.Identifier { first: "a-z", rest: "a-z" },
  keywords: ["if"],
  brackets: [],
  block_comments: [BlockComment { open: "<", close: ">", nests: true }],
  strings: [
    StringForm { open: "'", close: "'", escape: '%', embeds: [Pair { open: "#", close: "end" }] },
  ],
}

fn omissions(editor: Editor) -> List<Omission> { Coloring(language).definition(editor).omissions }

fn lines(editor: Editor) -> List<Text> {
  Coloring(language).definition(editor).file.text.lines().map(line => copy line)
}

test "a capable editor loses nothing" {
  expect omissions(capable()) == []
  expect lines(capable()).size == 4
}

test "without lookahead, a keyword is left out, and so is code that a word would have to end" {
  editor = without_lookahead()
  expect omissions(editor)
    == [:lookahead(`the keyword "if"`), :lookahead(`the start of embedded code "#"`)]
  expect lines(editor) == [
    "main: <=comment '=string [a-z]+=plain",
    "comment1: >=comment <=comment",
    `string2: '=string %[^\x0a]=escape %\n=escape \n=plain`,
  ]
}

test "so is an operator that ends in a letter, but not its prefix" {
  definition = Coloring(negating).definition(without_lookahead())
  expect definition.omissions.has(:lookahead(each(`the operator "!in"`, `the operator "!is"`)))
  expect not definition.omissions.has(:lookahead(`the operator "!"`))
  expect definition.file.text.contains(" !=operator")
}

test "without nesting, only the main state enters others" {
  editor = Editor { ..capable(), nests_states: false }
  expect omissions(editor)
    == [:nesting(`the comment opener "<"`), :nesting(`the start of embedded code "#"`)]
  expect lines(editor)[1..]
    == ["comment1: >=comment", `string2: '=string %[^\x0a]=escape %\n=escape \n=plain`]
}

test "an editor that forgets its state at each line loses what spans lines" {
  expect omissions(Editor { ..capable(), spans_lines: false }) == [
    :line_span(`the comment opener "<"`),
    :line_span(`the start of embedded code "#"`),
    :line_span(`a line break after the escape mark "%"`),
  ]
}

test "a string of many lines is listed, even though an escape in it can take a line break" {
  form = StringForm { open: "'", close: "'", is_multiline: true }
  editor = Editor { ..capable(), spans_lines: false }
  expect Coloring(Language { name: "L", strings: [form] }).definition(editor).omissions
    == [:line_span(`the string opener "'"`), :line_span(`a line break after the escape mark "\\"`)]
}

test "what only embedded code loses is listed" {
  form = StringForm {
    open: "'",
    close: "'",
    escape: none,
    embeds: [Pair { open: "#(", close: ")" }],
  }

  editor = Editor { ..capable(), spans_lines: false }
  expect Coloring(Language { name: "L", strings: [form] }).definition(editor).omissions
    == [:line_span(`the start of embedded code "#("`), :line_span(`the bracket "("`)]
}

test "an escape with no style of its own still keeps its string open" {
  var editor = capable()
  editor.styles.retain((style, _) => style != :escape)
  expect omissions(editor) == [:style(:escape)]
  expect lines(editor)[2].contains(`%[^\x0a]=string`)
}

test "what's left out is listed in the file too" {
  editor = Editor { ..coloring.pygments(), lists_extensions: false, nests_states: false }
  definition = Coloring(language).definition(editor)
  expect definition.omissions.last() == :extensions
  for omission in definition.omissions { expect definition.file.text.contains("# - {omission}\n") }
}

test "a closer that's tried first gives way to a doubled one, or else its string is left out" {
  form = StringForm { open: "'", close: "'", escape: none, other_escapes: ["''"] }
  doubled = Coloring(Language { name: "L", strings: [form] })
  editor = Editor { ..capable(), tries_closers_first: true }
  expect doubled.definition(editor).file.text.contains("(?!'')'=string")

  blind = Editor { ..without_lookahead(), tries_closers_first: true }
  single = Coloring(Language { name: "L", strings: [StringForm { ..form, other_escapes: [] }] })
  expect single.definition(blind).omissions == []
  expect doubled.definition(blind).omissions == [:lookahead(`the string opener "'"`)]
}

test "a style for names is listed only if the language asks for it" {
  var editor = capable()
  editor.styles.retain((style, _) => style != :attribute)
  expect Coloring(script).definition(editor).omissions == [:style(:attribute)]

  name_marks = script.marks.filter(name_mark => name_mark.style != :attribute)
  expect Coloring(Language { ..script, marks: name_marks }).definition(editor).omissions == []
}

test "without lookahead, only a mark that opens a string is left out" {
  editor = without_lookahead()
  named = Language {
    name: "L",
    strings: script.strings[2..],
    marks: script.marks,
    initials: script.initials,
  }

  expect Coloring(named).definition(editor).omissions == [:lookahead(`a name after the mark "'"`)]
}

test "members, definitions and calls need lookahead, but no editor that spans lines" {
  words = Language { ..script, strings: [], line_comments: [] }
  expect Coloring(words)
      .definition(Editor { ..capable(), spans_lines: false, nests_states: false }).omissions
    == []

  blind = without_lookahead()
  expect Coloring(words)
    .definition(blind).omissions
    .has(
      :lookahead(
        each(
          `the color of a word after the operator "."`,
          `the color of a word after the keyword "def"`,
          "the color of a name before a call character",
        )
      )
    )
}
