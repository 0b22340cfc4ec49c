// What the rules for escapes and variables match.

part of strings

pub spec fn spares_escapes(rule: Rule, form: StringForm, spelling: Spelling) -> Bool {
  every text: [Char] {
    every length in 0..=text.size {
      if rule.matches(text, length) {
        text.first() != '\n' and spares_escapes_in(text, length, form, spelling)
      }
    }
  }
}

pub spec fn takes_escapes(rules: [Rule], escape_mark: Char, spelling: Spelling) -> Bool {
  every text: [Char] {
    if text.size >= 2 and spelling.folded(text[0]) == spelling.folded(escape_mark) {
      any rule in rules { rule.matches(text, 2) }
    }
  }
}

// Nothing that ends the string begins with the escape mark.
pub spec fn is_no_end(escape_mark: Char, form: StringForm, spelling: Spelling) -> Bool {
  escape_mark != '\n' and spelling.key_of(form.close).first() != spelling.folded(escape_mark)
}

proof fn escape_matches(
  spelling: Spelling,
  rule: Rule,
  opening: [Piece],
  escape_mark: Char,
  escaped: CharSet,
) {
  require spelling.is_pattern_for(opening, [spelling.folded(escape_mark)])
  require rule.pattern == opening + [Piece.one(escaped)] and rule.matcher.boundary.is_empty()

  claim every text: [Char] {
    every length in 0..=text.size {
      rule.matches(text, length)
        == (length == 2
          and spelling.folded(text[0]) == spelling.folded(escape_mark)
          and escaped.has(code_at(text, 1)))
    }
  } by {
    spans_last_piece(opening, Piece.one(escaped), text, length)
    prove if length == 2 {
      spans(opening, text, 0, 1) == (spelling.folded(text[0]) == spelling.folded(escape_mark))
    }
  }
}

proof fn variable_spares_escapes(
  rule: Rule,
  form: StringForm,
  spelling: Spelling,
  names: Spelling,
  variable_mark: Text,
  opening: [Piece],
  identifier: [Piece],
) {
  require rule.pattern == opening + identifier and form.variable_marks.has(variable_mark)
  require spelling.is_pattern_for(opening, spelling.key_of(variable_mark))
    and is_on_one_line(spelling.key_of(variable_mark))
  require every text: [Char] {
    every from in 0..=text.size {
      every to in 0..=text.size {
        spans(identifier, text, from, to) == names.is_identifier(text, from, to)
      }
    }
  }

  require every c: Char {
    if may_escape(c, form, spelling) { not names.is_word_char(Int(c)) }
  }

  claim spares_escapes(rule, form, spelling)

  spec key = spelling.key_of(variable_mark)
  prove fixed_texts(form).has(variable_mark)
  prove every text: [Char] {
    every length in 0..=text.size {
      if rule.matches(text, length) {
        spelling.begins(text, key) and names.is_identifier(text, key.size, length)
      }
    }
  } by {
    spans_joined(opening, identifier, text, 0, length)
  }
}
