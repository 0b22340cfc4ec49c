// Makes the rules of a string that aren't for one fixed text.

import ../language { Problem, StringForm }
import ../rules/chars { CharSet }
import ../rules/pattern { literal, spans_single_characters }
import ../rules/rule { Rule, Token }
import ./spelling { Spelling, label }

// Ends a line comment, or a string that wasn't closed.
pub fn line_end() -> Rule {
  claim result.leaves() and result.token.rank is :closer
  claim every text: [Char] {
    every length in 0..=text.size {
      result.matches(text, length) == (length == 1 and text[0] == '\n')
    }
  }

  token = Token { label: "the end of a line", style: :plain, rank: :closer, action: :leave }
  rule = Rule(token, [:one(CharSet.only('\n'))])
  prove every text: [Char] {
    every length in 0..=text.size {
      rule.matches(text, length) == (length == 1 and text[0] == '\n')
    }
  } by {
    unfold rule.matcher.runs(rule.pattern)
    spans_single_characters(rule.pattern, text, 0, length)
  }

  rule
}

// An escape takes the character after its mark, so no other rule ever sees that character.
pub fn escape_rules(form: StringForm, spelling: Spelling) -> List<Rule> fails Problem {
  claim if succeeds {
    every rule in result { rule.token.is_minor() }
  }

  mark = "{form.escape else return []}"
  opening = spelling.pattern("escape mark", mark)

  // Such a closer could be read as an escape. A doubled quotation mark goes in other_escapes.
  if spelling.key(form.close).starts_with(spelling.key(mark)) {
    fail :conflict(label("escape mark", mark), label("string closer", form.close))
  }

  // An escape would always be longer, so such code could never begin.
  if form.embeds.any(embed => spelling.key(embed.open) == spelling.key(mark)) {
    fail :conflict(label("escape mark", mark), label("start of embedded code", mark))
  }

  // An escaped line break has its own rule, since not every editor can go on to the next line.
  escape = Token { label: label("escape mark", mark), style: :escape, rank: :general }
  line_break = Token { ..escape, label: "a line break after {escape.label}" }
  [
    Rule(escape, opening + [:one(CharSet.only('\n').complement())]),
    Rule(line_break, opening + literal("\n")),
  ]
}

// A variable's name stops at the string's closer or an escape, even if an identifier wouldn't.
pub fn variable_rules(form: StringForm, spelling: Spelling) -> List<Rule> fails Problem {
  claim if succeeds {
    every rule in result { rule.token.is_minor() }
  }

  var stops = form.close.chars.list().first_items(1).map(c => "{c}")
  if form.escape is some(mark) { stops.push("{mark}") }

  names = spelling.without(stops.join(""))
  form.variable_marks.map(mark => {
    name = label("variable mark", mark)
    if names.word_first.is_empty() {
      fail Problem.empty("the set of names that may follow {name}")
    }

    token = Token { label: name, style: :embedding, rank: :specific }
    Rule(token, spelling.pattern("variable mark", mark) + names.identifier())
  })
}
