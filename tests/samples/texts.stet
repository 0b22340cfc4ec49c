// Texts to color in any language.

part of samples

const text_chars = "aeExX019fé_ \n\n()[]\{}😀{symbol_chars}"

// Runs together a language's own tokens, pieces of numbers and stray characters.
pub fn sample_text(edit rng: Rng, language: Language) -> Text {
  var pieces = language.keywords + language.types + language.constants + language.builtins
  pieces += language.operators + language.punctuation + language.line_comments
  pieces += language.brackets.flat_map(pair => [pair.open, pair.close])
  pieces += ["0", "1", "1.", ".1", "1e1", "e-1", "\n"]
  for form in language.numbers {
    pieces += ["{form.prefix}1{form.separators}"] + form.suffixes
  }

  for name_mark in language.marks {
    marked_name = name_mark.text + name(edit rng, language)
    pieces += [name_mark.text, marked_name] + language.strings.map(form => marked_name + form.close)
  }

  calls = language.call_characters.map(c => "{c}")
  for call in calls { pieces.push(name(edit rng, language) + call) }
  endings = calls + ["", " "]
  for member_mark in language.member_marks {
    pieces += List.filled_by(
      3,
      _ => member_mark + name(edit rng, language) + pick(edit rng, endings),
    )
  }

  for keyword in language.defining_keywords {
    for gap in ["", " ", " ", "\t "] { pieces.push(keyword.text + gap + name(edit rng, language)) }
  }

  for comment in language.block_comments { pieces += [comment.open, comment.close, comment.close] }
  for form in language.strings {
    pieces += [form.open, form.open, form.close] + form.other_escapes + form.variable_marks
    for embed in embeds_of(form) {
      start = form.open + embed.open
      pieces += [embed.open, start, embed.close] + language.line_comments.map(open => start + open)
      pieces += language.brackets.map(pair => start + pair.open + pair.close)
    }

    if form.escape is some(escape_mark) {
      pieces += ["{escape_mark}", "{escape_mark}{form.close}", "{escape_mark}\n"]
    }
  }

  List
    .filled_by(rng.below(30), _ => {
      if rng.chance(0.7) {
        pick(edit rng, pieces)
      } else {
        "{pick(edit rng, text_chars.char_list())}"
      }
    })
    .join("")
}

// It's often an identifier, or begins like one.
fn name(edit rng: Rng, language: Language) -> Text {
  var words = language.keywords + language.builtins + language.operators + language.line_comments
  words += language.strings.flat_map(form => embeds_of(form)).map(embed => embed.close)
  pick(edit rng, words + ["a", "e1", "Xa", token(edit rng, "aeX1é")])
}

// A few letters, digits or _, and no fewer than `least`.
pub fn short_name(edit rng: Rng, least: Int) -> Text {
  letters = "aeé1_".char_list()
  List.filled_by(least + rng.below(3), _ => "{letters[rng.below(letters.size)]}").join("")
}
