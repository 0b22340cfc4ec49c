// Runs made-up languages that color names through the real engines.

import random
import ../tests/real { Case, compare }
import ../tests/samples {
  Trial, crowded_trial, combining_language, quoting_language, sample_language, sample_text,
  with_combining_marks, with_names,
}

fn main() -> u8 {
  var rng = random.new(0), cases = List<Case>()
  for round in 0..400 {
    combines = round % 5 == 0
    plain = match round % 5 {
      0 => combining_language(edit rng)
      1 => quoting_language(edit rng)
      else => sample_language(edit rng)
    }

    language = with_names(edit rng, plain)
    var texts = List.filled_by(25, _ => sample_text(edit rng, language))
    if combines {
      texts = texts.map(text => with_combining_marks(edit rng, text))
    }

    cases.push(Case(language, texts) catch :conflict(_, _) | :two_styles(_) { continue })
  }

  for _ in 0..60 {
    Trial { language, texts } = crowded_trial(edit rng)
    cases.push(Case(language, texts) catch :conflict(_, _) | :two_styles(_) { continue })
  }

  compare(cases, "tmp/names.json", "python3 tests/engines.py tmp/names.json")
}
