// Checks that a real editor colors made-up texts in made-up languages as `preview` does.

import exec
import io
import json
import random
import /coloring { Coloring, Editor, File }
import ./samples { sample_language, sample_text }

// Each character has the editor's name for its style, which is empty for plain text.
data Sample { text: Text, styles: List<Text> }

data Case is json.Json { seed: Int, file: File, samples: List<Sample> }

// What tests/engines.py exits with if this machine doesn't have the engine.
const missing = 77

// The command runs tests/engines.py, and has to name the same file of cases.
pub fn compare(editor: Editor, cases_file: Path, command: exec.Command) -> u8 {
  io.make_folders("tmp")
  io.save(
    cases_file,
    json.encode(List.filled_by(400, seed => seed).filter_map(seed => case(editor, seed))),
  )

  result = exec.run(command, timeout: 10m)
  Console.print(result.unchecked_output.utf8_lossy() + result.error.utf8_lossy())
  if result.code() == missing and Env.get("SKIP_FILE") is some(skip_file) {
    io.save("{skip_file}", result.unchecked_output)
    return 0
  }

  if result.code() == 0 { 0 } else { 1 }
}

fn case(editor: Editor, seed: Int) -> Case? {
  var rng = random.new(u64(seed))
  language = sample_language(edit rng)
  coloring = Coloring(language) catch :conflict(_, _) { return none }
  samples = List.filled_by(25, _ => {
    text = sample_text(edit rng, language) + "\n"
    styles = coloring.preview(text).flat_map(span => {
      List.filled(span.text.char_count(), copy (editor.styles.get(span.style) else ""))
    })

    Sample { text, styles }
  })

  Case { seed, file: coloring.definition(editor).file, samples }
}
