// Makes the rules of a string that aren't for one fixed text.

part proofs/strings

import ../language { Problem, StringForm, all_embeds }
import ../rules/chars { CharSet, code_at }
import ../rules/pattern { Piece, spans, spans_joined, spans_last_piece }
import ../rules/rule { Rule, Token }
import ./spelling { Spelling, is_on_one_line, is_symbol, label, refuse_bad_text }
import ./stops { closer_and_escape_stops, variable_stops }

// An escape takes the character after the escape mark, so no other rule ever sees that character.
pub fn escape_rules(form: StringForm, spelling: Spelling) -> List<Rule> fails Problem {
  claim if succeeds {
    every rule in result {
      rule.token.is_minor() and spares_escapes(rule, form, spelling)
    }
  }

  claim if succeeds and form.escape is some(c) {
    takes_escapes(result, c, spelling) and is_no_end(c, form, spelling)
  }

  c = form.escape else return []
  escape_mark = "{c}"
  opening = spelling.pattern("escape mark", escape_mark)

  // Such a closer could be read as an escape. A doubled quotation mark goes in other_escapes.
  if spelling.key(form.close).starts_with(spelling.key(escape_mark)) {
    fail :conflict(label("escape mark", escape_mark), label("string closer", form.close))
  }

  // An escape would always be longer, so such code could never begin.
  if all_embeds(form).any(embed => spelling.key(embed.open) == spelling.key(escape_mark)) {
    fail :conflict(label("escape mark", escape_mark), label("start of embedded code", escape_mark))
  }

  // An escaped line break has its own rule, since not every editor can go on to the next line.
  escape = Token { label: label("escape mark", escape_mark), style: :escape, rank: :general }
  line_break = Token { ..escape, label: "a line break after {escape.label}" }
  spec first = opening
  rules: List<Rule> = [
    Rule(escape, opening + [:one(CharSet.only('\n').complement())]),
    Rule(line_break, opening + [:one(CharSet.only('\n'))]),
  ]

  proof escape_matches(spelling, rules[0], first, c, CharSet.only('\n').complement())
  proof escape_matches(spelling, rules[1], first, c, CharSet.only('\n'))
  rules
}

// A variable is a variable mark and then an identifier that has none of the string's stops.
pub fn variable_rules(form: StringForm, spelling: Spelling) -> List<Rule> fails Problem {
  claim if succeeds {
    every rule in result {
      rule.token.is_minor() and spares_escapes(rule, form, spelling)
    }
  }

  refuse_unusable_variable_marks(form, spelling)

  // Where every name begins with a stop, the string has no variables.
  names = spelling.without(variable_stops(form, spelling))
  if names.word_first.is_empty() { return [] }

  identifier = names.identifier()
  var rules = List<Rule>()
  for variable_mark in form.variable_marks {
    token = Token {
      label: label("variable mark", variable_mark),
      style: :embedding,
      rank: :specific,
    }

    opening = spelling.pattern("variable mark", variable_mark)
    spec pieces = (opening, identifier)
    rule = Rule(token, opening + identifier)
    proof variable_spares_escapes(rule, form, spelling, names, variable_mark, pieces.0, pieces.1)
    rules.push(rule)
  }

  rules
}

// A string can't have variable marks if every name would begin as its closer or its escape mark
// does. Names that only give way to its other tokens are no reason to refuse it.
fn refuse_unusable_variable_marks(form: StringForm, spelling: Spelling) fails Problem {
  first = form.variable_marks.first() else return
  if spelling.word_first.without(closer_and_escape_stops(form, spelling)).is_empty() {
    fail :empty("the set of names that may follow {label("variable mark", first)}")
  }

  for variable_mark in form.variable_marks { refuse_bad_text("variable mark", variable_mark) }
}

// An escape mark, or a symbol that begins a listed escape, can be in the middle of a token only if
// it's escaped itself, or the description put it there.
pub spec fn spares_escapes_in(
  text: [Char],
  length: Int,
  form: StringForm,
  spelling: Spelling,
) -> Bool {
  every at in 1..min(length, text.size) {
    if may_escape(text[at], form, spelling) {
      (at == 1
          and form.escape is some(escape_mark)
          and spelling.folded(text[0]) == spelling.folded(escape_mark))
        or any token in fixed_texts(form) {
          spelling.begins(text, spelling.key_of(token)) and at < spelling.key_of(token).size
        }
    }
  }
}

spec fn may_escape(c: Char, form: StringForm, spelling: Spelling) -> Bool {
  (form.escape is some(escape_mark) and spelling.folded(c) == spelling.folded(escape_mark))
    or (is_symbol(c) and any listed in form.other_escapes { listed.chars.remaining().first() == c })
}

pub spec fn fixed_texts(form: StringForm) -> [Text] {
  [form.close]
    + form.other_escapes
    + form.variable_marks
    + form.embeds.map(pair => pair.open)
    + form.embeds_without_line_comments.map(pair => pair.open)
}
