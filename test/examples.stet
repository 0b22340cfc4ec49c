// Runs the worked examples through the real engines.

import ../tests/examples { all_examples, shell, shell_with_lengths, shell_with_variables }
import ../tests/real { Case, compare }

// Each of the shells has its own reading of these.
const shell_texts: List<Text> = [
  `"$(f(x))" if`,
  `"$(f((x)))" if`,
  `"${#x}" if`,
  `"${#x} $(a #b)` + "\n" + `)" if`,
  `"${ {#} }" #c`,
  `"${"$(#)` + "\n" + `)"}" if`,
  `"$a$b${f("x")}" if`,
  `"$${b}"`,
  "a$if",
]

fn main() -> u8 {
  var cases = all_examples.map(example => Case(example.language, [example.text]))
  for language in [shell, shell_with_lengths, shell_with_variables] {
    cases.push(Case(language, shell_texts))
  }

  compare(cases, "tmp/examples.json", "python3 tests/engines.py tmp/examples.json")
}
