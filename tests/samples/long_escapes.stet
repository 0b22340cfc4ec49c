// Strings that have long escapes.

part of samples

const escape_chars = `aab1Xé}\'`

// Its string's long escapes overlap with one another, and with the string's other tokens.
pub fn escaping_language(edit rng: Rng) -> Language {
  escape_mark = pick(edit rng, ['\\', '\\', '\\', 'x'])
  starts = List.filled_by(3, _ => "{escape_mark}" + token(edit rng, escape_chars))
  close = pick(edit rng, ["'", "'", "'a", "B1"])
  quoting = ["a", "}", "{escape_mark}", "éa"].map(start => start + close.lower_ascii())
  listed = some_of(edit rng, [starts[0], starts[0] + "aab"], 1) + some_of(edit rng, quoting, 1)
  Language {
    name: "Sample",
    identifier: pick(edit rng, identifiers),
    ignores_case: rng.chance(0.25),
    strings: [
      StringForm {
        open: "<",
        close,
        escape: escape_mark,
        other_escapes: listed.filter(text => text != starts[1]),
        is_multiline: rng.chance(0.5),
        embeds: some_of(edit rng, [starts[1]], 1).map(open => Pair { open, close: "}" }),
        variable_marks: some_of(
          edit rng,
          ["{escape_mark}", "{escape_mark}", "{escape_mark}a", starts[2], "$"],
          2,
        ),
        long_escapes: List.filled_by(1 + rng.below(4), _ => long_escape(edit rng)),
      },
    ],
  }
}

fn long_escape(edit rng: Rng) -> LongEscape {
  LongEscape {
    lead: pick(edit rng, ["", "", "a", "a", token(edit rng, escape_chars)]),
    set: pick(edit rng, ["a", "ab", "a-z", "b1}", "0-9a", "!-~", `a\`, `\`, "'", "Xa{non_ascii}"]),
    most: if rng.chance(0.5) { pick(edit rng, [1, 1, 2, 3, 4, 8]) } else { none },
    tail: pick(edit rng, ["", "", "", "}", "b", token(edit rng, escape_chars)]),
  }
}

// A string of that language, with many things that are long escapes or nearly so.
pub fn escaping_text(edit rng: Rng, language: Language) -> Text {
  form = language.strings[0]
  escape_mark = "{form.escape else panic("it has long escapes")}"
  var starts = form.other_escapes + form.variable_marks + form.embeds.map(embed => embed.open)
  for escape in form.long_escapes { starts += List.filled(3, escape_mark + escape.lead) }

  var text = form.open
  for _ in 0..4 {
    chars = pick(edit rng, ["a", "ab", "ab1", "aA}", "a{escape_mark}", escape_chars]).char_list()
    text += pick(edit rng, starts)
    for _ in 0..1 + rng.below(3) {
      text += List.filled_by(rng.below(6), _ => "{pick(edit rng, chars)}").join("")
      text += pick(edit rng, form.long_escapes).tail
    }

    text += pick(edit rng, ["", "", " ", "\n", escape_mark])
      + pick(edit rng, ["", form.close + form.open])
  }

  text
}
