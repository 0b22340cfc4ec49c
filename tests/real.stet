// Checks that a real editor colors made-up texts in made-up languages as `preview` does.

import exec
import io
import json
import random { Rng }
import ../coloring { Coloring, Editor, File, Identifier, Language, StringForm, non_ascii }
import ./examples { all_examples, escaping, shell, shell_with_lengths, shell_with_variables }
import ./samples {
  Trial, accented_trial, crowded_trial, surrogate_trial, escaping_language, escaping_text,
  large_language, marked_language, quoting_language, sample_language, sample_text, symbol_languages,
  with_marks, with_names,
}

// Each character has the editor's name for its style, which is empty for plain text.
data Sample { text: Text, styles: List<Text> }

data Case is json.Json { file: File, samples: List<Sample> }

// What a command exits with if this machine doesn't have the engine.
const missing = 77

// Hindi, Thai and many emoji are written with combining marks, which Vim treats as part of the
// character before them.
const marked = Language {
  name: "Sample",
  identifier: Identifier { first: "a-z{non_ascii}", rest: "a-z{non_ascii}" },
  keywords: ["कर", "ถ้า", "↩\u{fe0f}", "if"],
  strings: [StringForm { open: "'", close: "'" }],
}

const marked_texts: List<Text> = ["कर करें", "ถ้า x", "↩\u{fe0f} x", "'\u{93e}' if"]

const shell_texts: List<Text> = [
  `"$(f(x))" if`,
  `"$(f((x)))" if`,
  `"${#x}" if`,
  `"${#x} $(a #b)` + "\n" + `)" if`,
  `"${ {#} }" #c`,
  `"${"$(#)` + "\n" + `)"}" if`,
  `"$a$b${f("x")}" if`,
  `"$${b}"`,
  "a$if",
]

// The command runs tests/engines.py, and has to name the same file of cases.
pub fn compare(editor: Editor, cases_file: Path, command: exec.Command) -> u8 {
  var rng = random.new(0), cases = List<Case>()
  cases.push(case(editor, marked, marked_texts))
  for language in [shell, shell_with_lengths, shell_with_variables] {
    cases.push(case(editor, language, shell_texts))
  }

  cases.push(made_up_case(editor, large_language(edit rng), edit rng))
  for language in symbol_languages() { cases.push(made_up_case(editor, language, edit rng)) }
  for _ in 0..400 {
    language = sample_language(edit rng)
    cases.push(made_up_case(editor, language, edit rng) catch :conflict(_, _) { continue })
  }

  for _ in 0..100 {
    language = marked_language(edit rng)
    texts = List.filled_by(25, _ => with_marks(edit rng, sample_text(edit rng, language)))
    cases.push(case(editor, language, texts) catch :conflict(_, _) { continue })
  }

  run(cases_file, json.encode(cases), command)
}

pub fn compare_long_escapes(editor: Editor, cases_file: Path, command: exec.Command) -> u8 {
  var rng = random.new(0)
  var cases = List<Case>()

  // These nearly reach the last column that Vim colors.
  name = `"\N{` + "A".repeat(2900)
  cases.push(case(editor, escaping, [name + `}" if`, name + `" if`]))
  for _ in 0..100 {
    language = escaping_language(edit rng)
    texts = List.filled_by(10, _ => escaping_text(edit rng, language))
    cases.push(case(editor, language, texts))
  }

  run(cases_file, json.encode(cases), command)
}

pub fn compare_corners(editor: Editor, cases_file: Path, command: exec.Command) -> u8 {
  var rng = random.new(0)
  var cases = all_examples.map(example => case(editor, example.language, [example.text]))
  for _ in 0..60 {
    for trial in [accented_trial(edit rng), surrogate_trial(edit rng)] {
      cases.push(case(editor, trial.language, trial.texts))
    }

    Trial { language, texts } = crowded_trial(edit rng)
    cases.push(case(editor, language, texts) catch :conflict(_, _) | :two_styles(_) { continue })
  }

  run(cases_file, json.encode(cases), command)
}

pub fn compare_names(editor: Editor, cases_file: Path, command: exec.Command) -> u8 {
  var rng = random.new(0)
  var cases = List<Case>()
  for round in 0..400 {
    combines = round % 5 == 0
    plain = match round % 5 {
      0 => marked_language(edit rng)
      1 => quoting_language(edit rng)
      else => sample_language(edit rng)
    }

    language = with_names(edit rng, plain)
    var texts = List.filled_by(25, _ => sample_text(edit rng, language))
    if combines { texts = texts.map(text => with_marks(edit rng, text)) }
    cases.push(case(editor, language, texts) catch :conflict(_, _) | :two_styles(_) { continue })
  }

  run(cases_file, json.encode(cases), command)
}

// Saves the cases for a command to read, and returns what a script should exit with.
pub fn run(cases_file: Path, cases: Str, command: exec.Command) -> u8 {
  io.make_folders("tmp")
  io.save(cases_file, cases)
  result = exec.run(command, timeout: 10m)
  Console.print(result.unchecked_output.utf8_lossy() + result.error.utf8_lossy())
  if result.code() == missing and Env.get("SKIP_FILE") is some(skip_file) {
    io.save("{skip_file}", result.unchecked_output)
    return 0
  }

  if result.code() == 0 { 0 } else { 1 }
}

fn made_up_case(editor: Editor, language: Language, edit rng: Rng) -> Case {
  case(editor, language, List.filled_by(25, _ => sample_text(edit rng, language)))
}

fn case(editor: Editor, language: Language, texts: [Text]) -> Case {
  coloring = Coloring(language)
  samples = texts.map(unended => {
    text = unended + "\n"
    styles = coloring.preview(text).flat_map(span => {
      List.filled(span.text.char_count(), copy (editor.styles.get(span.style) else ""))
    })

    Sample { text, styles }
  })

  Case { file: coloring.definition(editor).file, samples }
}
