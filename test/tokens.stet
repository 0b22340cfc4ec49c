// Runs made-up languages whose tokens overlap in every way through the real engines.

import random { Rng }
import ../language { Language }
import ../tests/real { Case, compare }
import ../tests/samples { large_language, sample_language, sample_text, symbol_languages }

fn main() -> u8 {
  var rng = random.new(0), cases = List<Case>()
  cases.push(with_texts(large_language(edit rng), edit rng))
  for language in symbol_languages() { cases.push(with_texts(language, edit rng)) }
  for _ in 0..400 {
    language = sample_language(edit rng)
    cases.push(with_texts(language, edit rng) catch :conflict(_, _) { continue })
  }

  compare(cases, "tmp/tokens.json", "python3 tests/engines.py tmp/tokens.json")
}

fn with_texts(language: Language, edit rng: Rng) -> Case {
  Case(language, List.filled_by(25, _ => sample_text(edit rng, language)))
}
