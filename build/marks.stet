// Makes the rules for names that have a mark, such as @end.

import ../language { Language, Problem }
import ../rules/chars { CharSet }
import ../rules/rule { Rule, Token }
import ./names { refuse_closing_role, refuse_two_styles, style_of }
import ./spelling { Spelling, label }
import ./stops { marked_name_stops }

pub fn mark_rules(language: Language, spelling: Spelling) -> List<Rule> fails Problem {
  claim if succeeds {
    every rule in result { rule.token.is_minor() }
  }

  marks = language.marks
  refuse_two_styles("mark", marks, spelling)
  var rules = List<Rule>()
  for mark in marks {
    opening = spelling.pattern("mark", mark.text)
    refuse_closing_role("mark", mark.text, language, spelling)
    token = Token {
      label: "a name after {label("mark", mark.text)}",
      style: style_of(mark.style),
      rank: :marked(marks.count(other => other.text.char_count() > opening.size)),
    }

    // The boundary keeps the rule from settling for the part of a name that's before a stop.
    stops = marked_name_stops(mark.text, language, spelling)
    boundary = if stops.is_empty() { CharSet.empty() } else { stops.union(spelling.word_rest) }
    names = spelling.without(stops)
    if not names.word_first.is_empty() {
      rules.push(Rule(token, opening + names.identifier(), boundary))
    }
  }

  rules
}
