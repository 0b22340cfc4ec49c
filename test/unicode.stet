// Runs made-up languages with combining marks, or with sets that meet the surrogates, through the
// real engines.

import random
import ../tests/real { Case, compare }
import ../tests/samples {
  accented_trial, combining_language, sample_text, surrogate_trial, with_combining_marks,
}

fn main() -> u8 {
  var rng = random.new(0), cases = List<Case>()
  for _ in 0..60 {
    for trial in [accented_trial(edit rng), surrogate_trial(edit rng)] {
      cases.push(Case(trial.language, trial.texts))
    }
  }

  for _ in 0..110 {
    language = combining_language(edit rng)
    texts = List.filled_by(25, _ => with_combining_marks(edit rng, sample_text(edit rng, language)))
    cases.push(Case(language, texts) catch :conflict(_, _) { continue })
  }

  compare(cases, "tmp/unicode.json", "python3 tests/engines.py tmp/unicode.json")
}
