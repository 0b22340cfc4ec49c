// Runs strings that have long escapes through the real engines.

import random
import ../tests/examples { escaping }
import ../tests/real { Case, compare }
import ../tests/samples { escaping_language, escaping_text }

fn main() -> u8 {
  var rng = random.new(0), cases = List<Case>()

  // These nearly reach the last column that Vim colors.
  name = `"\N{` + "A".repeat(2900)
  cases.push(Case(escaping, [name + `}" if`, name + `" if`]))
  for _ in 0..100 {
    language = escaping_language(edit rng)
    cases.push(Case(language, List.filled_by(10, _ => escaping_text(edit rng, language))))
  }

  compare(cases, "tmp/long_escapes.json", "python3 tests/engines.py tmp/long_escapes.json")
}
