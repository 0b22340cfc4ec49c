// Forms of number, and numbers.

part of samples

fn number_form(edit rng: Rng) -> NumberForm {
  prefix = pick(edit rng, ["", "", "0", "0x", "$", "#e"])
  radix = pick(edit rng, [2, 10, 10, 16])
  suffixes = pick(edit rng, [List<Text>(), [], ["x"], ["x", "x1", "é"], ["#", "-x"]])
  NumberForm {
    is_signed: rng.chance(0.25),
    prefix,
    radix,
    separators: pick(edit rng, ["", "", "_", "'"]),
    point: pick(edit rng, Point.all),
    exponent: pick(edit rng, ["", if radix == 16 { "^" } else { "e" }]),
    suffixes,
    needs_suffix: not suffixes.is_empty() and rng.chance(0.3),
  }
}

const number_chars = "019aeE.+-x"

// Any character of these may be in any part, so many run together and should be refused.
pub fn odd_number_form(edit rng: Rng) -> NumberForm {
  suffixes = tokens(edit rng, number_chars, 2)
  NumberForm {
    is_signed: rng.chance(0.5),
    prefix: odd_part(edit rng),
    radix: pick(edit rng, [2, 10, 11]),
    separators: odd_part(edit rng),
    point: pick(edit rng, Point.all),
    exponent: odd_part(edit rng),
    suffixes,
    needs_suffix: not suffixes.is_empty() and rng.chance(0.3),
  }
}

fn odd_part(edit rng: Rng) -> Text {
  if rng.chance(0.5) { "" } else { "{pick(edit rng, number_chars.char_list())}" }
}

pub fn odd_number(edit rng: Rng, form: NumberForm) -> Text {
  var pieces: List<Text> = ["1", "1", ".", "+", form.separators, form.exponent, form.exponent + "1"]
  pieces += form.suffixes + [token(edit rng, number_chars)]
  rest = List.filled_by(rng.below(7), _ => pick(edit rng, pieces)).join("")
  pick(edit rng, ["", "", "-", "+"]) + form.prefix + pick(edit rng, ["1", "1", ""]) + rest
}
