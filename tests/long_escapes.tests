// Tries made-up long escapes against the plain scanner, and against the harms that must never
// happen.

import random
import ../coloring {
  Coloring, Dialect, Editor, Identifier, Language, LongEscape, RunLimit, StringForm,
}
import ./examples { escaping }
import ./helpers { expect_scanned, styles }
import ./plain_editor { PlainEditor, sheet_for, without_lookahead }
import ./samples { escaping_language, escaping_text }
import ./scanner { scan }

test "the preview and an editor that can't look ahead color as the scanner does" (seed: u64) {
  set_time_limit(120s)
  var rng = random.new(seed)
  language = escaping_language(edit rng)
  coloring = Coloring(language)
  abilities = Editor { ..without_lookahead(), tries_closers_first: rng.chance(0.5) }
  sheet = sheet_for(language, abilities)
  expect sheet.omissions == []

  editor = PlainEditor(abilities, sheet)
  for _ in 0..10 {
    text = escaping_text(edit rng, language)
    expected = scan(language, text)
    expect styles(coloring, text) == expected
    expect editor.color(text) == expected.map(style => "{style}")
  }
}

test "an editor that can't look ahead omits no long escape" {
  sheet = sheet_for(escaping, without_lookahead())
  expect sheet.omissions == [:lookahead(`the keyword "if"`)]

  text = `"\x41B \u{1F600}a"`
  expect PlainEditor(without_lookahead(), sheet).color(text)
    == styles(Coloring(escaping), text).map(style => "{style}")
}

// The example at the top of rules/stretch.stet. Returns all of its expressions.
fn worked_example(variable_marks: [Text]) -> Text {
  long_escapes = ["a", "bb"].map(tail => LongEscape { set: "ab", most: none, tail })
  language = Language {
    name: "L",
    identifier: Identifier { first: "a", rest: "a" },
    strings: [StringForm { open: "<", close: ">", escape: '%', variable_marks, long_escapes }],
  }

  expect_scanned(language, all_texts("ab", 9).map(run => "<%{run}>"))
  Coloring(language).definition(without_lookahead()).file.text
}

test "two runs that take each other's tails share a body, and its endings are equally wide" {
  expressions = worked_example([])
  expect expressions.contains("(?:%[ab][ab][ab][ab][ab]+(?:[ab]a|bb)|")
  expect expressions.contains(each("|%[ab]a|", "|%[ab]bb|", "|%[ab][ab]a|"))
}

test "a body that's also a variable loses the ending that the variable has" {
  expect worked_example(["%"]).contains("|%aaaaa+(?:ba|bb)|")
}

// Every text of these characters that's no longer than this.
fn all_texts(chars: Str, most: Int) -> List<Text> {
  var texts: List<Text> = [""]
  for _ in 0..most {
    texts = [""] + chars.char_list().flat_map(c => texts.map(rest => "{c}{rest}"))
  }

  texts
}

// So an escaped quotation mark never ends it, and any other does.
test "long escapes that don't spell out an escape mark or a closer never move a string's end" {
  form = StringForm { open: "<", close: "'" }
  escape = LongEscape {
    lead: each("", "c"),
    set: "!-~",
    most: each(1, 2, 3, none),
    tail: each("", "c"),
  }

  before = Coloring(Language { name: "L", strings: [form] })
  after = Coloring(Language { name: "L", strings: [StringForm { ..form, long_escapes: [escape] }] })
  for rest in all_texts(`c\'`, 7) {
    expect styles(after, "<{rest} ").find(:plain) == styles(before, "<{rest} ").find(:plain)
  }
}

// How many characters the string at the start of a text has.
fn string_size(coloring: Coloring, text: Str) -> Int {
  styles(coloring, text).find(:plain) else text.char_count()
}

test "no variable or long escape frees the quotation mark of a listed escape" (seed: u64) {
  var rng = random.new(seed)
  listed = each(`^'`, `\'`, `''`, `«c'`, `$'c`)
  form = StringForm { open: "<", close: "'", escape: each('\\', none), other_escapes: [listed] }
  chars = `c^\'«$`
  escape = LongEscape {
    lead: if rng.chance(0.5) { "c" } else { "" },
    set: chars,
    most: RunLimit.of(rng.below(4)),
    tail: if rng.chance(0.3) { "c" } else { "" },
  }

  long_escapes: List<LongEscape> = if form.escape is none { [] } else { [escape] }
  language = Language {
    name: "L",
    identifier: Identifier { first: chars, rest: chars },
    strings: [form],
  }

  before = Coloring(language)
  after = Coloring(Language {
    ..language,
    strings: [StringForm { ..form, variable_marks: ["%"], long_escapes }],
  })

  pieces: List<Text> = [listed, listed, "%", "%c", `\c`, `\`, "c", "^", "'"]
  for _ in 0..5 {
    text = "<" + List.filled_by(6, _ => copy pieces[rng.below(pieces.size)]).join("") + " "
    expect string_size(after, text) >= string_size(before, text) > 1
  }
}
