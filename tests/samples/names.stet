// Languages that color names.

part of samples

// Adds ways to color names. Its name marks are often other tokens too, or begin as those do.
pub fn with_names(edit rng: Rng, base: Language) -> Language {
  plain = with_odd_words(edit rng, base)
  var starts = plain.operators + plain.keywords + plain.line_comments
  starts += plain.numbers.map(form => form.prefix).filter(prefix => prefix != "")
  starts += plain.strings.flat_map(form => [form.open, form.open])
  starts += starts.map(start => "{start.char_list()[0]}")
  starts += ["a", "$", "$$", "$a", token(edit rng, symbol_chars)]
  name_marks = some_of(edit rng, starts, 3)
  defining = some_of(edit rng, plain.keywords + plain.types + plain.constants + plain.builtins, 3)
  initials = some_of(edit rng, ["A-Z", "a", "e", "x-z", "0-9é", "$+-", non_ascii], 2)
  Language {
    ..plain,
    marks: plain.marks + styled(edit rng, name_marks),
    member_marks: some_of(edit rng, plain.operators + plain.punctuation, 3),
    defining_keywords: styled(edit rng, defining),
    initials: styled(edit rng, initials),
    call_characters: some_of(edit rng, starts + ["(", "(", " ", "X"], 2)
      .map(text => text.char_list()[0]),
  }
}

pub fn without_recoloring(language: Language) -> Language {
  Language {
    ..language,
    member_marks: [],
    defining_keywords: [],
    initials: [],
    call_characters: [],
  }
}

// Adds tokens of other kinds that are spelled as words, end as words do, or begin as words or
// blanks do.
fn with_odd_words(edit rng: Rng, take language: Language) -> Language {
  word = token(edit rng, "aeX1")
  match rng.below(14) {
    0 | 1 => language.operators.push(word)
    2 => language.operators += [word, word + token(edit rng, "+. ")]
    3 => language.operators.push(pick(edit rng, [" ", " a", "\t+"]))
    4 => language.punctuation.push(word)
    5 => language.line_comments.push(word)
    6 => language.strings.push(StringForm { open: word + "'", close: "'" })
    7 => language.strings.push(StringForm {
      open: "%",
      close: "%",
      embeds: [Pair { open: "<", close: word }],
    })
    8 => language.identifier.first = "_ " + language.identifier.first
    9 => language.operators += ["-", "-" + word]
    10 => language.punctuation.push("." + token(edit rng, "aé_"))
    11 => language.brackets.push(Pair { open: "(" + word, close: ")" + word })
    else => {}
  }

  language
}

// Its name marks open strings, and are tangled with its names, its numbers and one another.
pub fn quoting_language(edit rng: Rng) -> Language {
  opens = List.filled_by(3, _ => token(edit rng, "'ae1"))
  Language {
    name: "Sample",
    identifier: Identifier {
      first: pick(edit rng, ["a-z", "a-z1'"]),
      rest: pick(edit rng, ["a-z1", "a-z'", "a"]),
    },
    ignores_case: rng.chance(0.25),
    keywords: tokens(edit rng, "'ae", 1),
    operators: tokens(edit rng, "'ae1+", 2),
    numbers: List.filled_by(rng.below(3), _ => NumberForm {
      ..number_form(edit rng),
      prefix: token(edit rng, "'ae"),
    }),
    strings: opens[..2].map(open => StringForm { open, close: token(edit rng, "'aX1") }),
    marks: styled(edit rng, opens),
  }
}

fn styled(edit rng: Rng, texts: [Text]) -> List<Styled> {
  texts.map(text => Styled { text, style: pick(edit rng, NameStyle.all) })
}

// Many or all of its identifiers are also numbers or other tokens. It may contradict itself.
pub fn crowded_trial(edit rng: Rng) -> Trial {
  plain = sample_language(edit rng)
  crowded = Language {
    ..plain,
    identifier: Identifier {
      first: pick(edit rng, ["0-9", "1", "1", "1a"]),
      rest: pick(edit rng, ["0-9", "0-9", "", "1e"]),
    },
    keywords: ["let"] + List.filled_by(rng.below(3), _ => token(edit rng, "1a")),
    operators: plain.operators + ["="],
    numbers: [NumberForm { point: pick(edit rng, Point.all) }] + plain.numbers,
  }

  var language = with_names(edit rng, crowded)
  language.member_marks.push("=")
  language.defining_keywords.push(Styled { text: "let", style: :variable })
  Trial { language, texts: List.filled_by(10, _ => sample_text(edit rng, language)) }
}
