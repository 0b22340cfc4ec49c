// Checks that Vim, Oniguruma and Pygments color texts as `preview` does. The scripts in test/
// choose the languages and the texts, and there's one for each subject.

import exec
import io
import json
import ../coloring { Coloring, Editor, File, Language }

// A language that was accepted, and texts to color in it.
pub type Case { colors: Coloring, texts: List<Text> }

pub fn Case.new(language: Language, texts: [Text]) -> Case {
  Case { colors: Coloring(language), texts: texts.map(text => text + "\n") }
}

// Each character has the editor's name for its style, which is empty for plain text.
data Sample { text: Text, styles: List<Text> }

// A case in one editor's terms.
data Job is json.Json { engine: Text, file: File, samples: List<Sample> }

// What a command exits with if this machine doesn't have an engine.
const missing = 77

// The command runs tests/engines.py, and has to name the same file.
pub fn compare(cases: [Case], file: Path, command: exec.Command) -> u8 {
  jobs = cases.map(case => case.job("vim", coloring.vim()))
    + cases.map(case => case.job("textmate", coloring.textmate()))
    + cases.map(case => case.job("pygments", coloring.pygments()))
  run(file, json.encode(jobs), command)
}

fn Case.job(self, engine: Str, editor: Editor) -> Job {
  samples = @texts.map(text => {
    styles = @colors.preview(text).flat_map(span => {
      List.filled(span.text.char_count(), copy (editor.styles.get(span.style) else ""))
    })

    Sample { text, styles }
  })

  Job { engine, file: @colors.definition(editor).file, samples }
}

// Saves the input for a command to read, and returns what a script should exit with.
pub fn run(file: Path, input: Str, command: exec.Command) -> u8 {
  io.make_folders("tmp")
  io.save(file, input)
  result = exec.run(command, timeout: 10m)
  Console.print(result.unchecked_output.utf8_lossy() + result.error.utf8_lossy())
  if result.code() == missing and Env.get("SKIP_FILE") is some(skip_file) {
    io.save("{skip_file}", result.unchecked_output)
    return 0
  }

  if result.code() == 0 { 0 } else { 1 }
}
