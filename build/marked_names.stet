// Makes the rules for marked names, such as @end. Its @ is a name mark, which a description lists
// under `marks`.

import ../language { Language, Problem }
import ../rules/chars { CharSet }
import ../rules/rule { Rule, Token }
import ./names { refuse_closing_role, refuse_two_styles, style_of }
import ./spelling { Spelling, label }
import ./stops { marked_name_stops }

pub fn marked_name_rules(language: Language, spelling: Spelling) -> List<Rule> fails Problem {
  claim if succeeds {
    every rule in result { rule.token.is_minor() }
  }

  name_marks = language.marks
  refuse_two_styles("mark", name_marks, spelling)
  var rules = List<Rule>()
  for name_mark in name_marks {
    opening = spelling.pattern("mark", name_mark.text)
    refuse_closing_role("mark", name_mark.text, language, spelling)
    token = Token {
      label: "a name after {label("mark", name_mark.text)}",
      style: style_of(name_mark.style),
      rank: :marked_name(name_marks.count(other => other.text.char_count() > opening.size)),
    }

    // The boundary keeps the rule from settling for the part of a name that's before a stop.
    stops = marked_name_stops(name_mark.text, language, spelling)
    boundary = if stops.is_empty() { CharSet.empty() } else { stops.union(spelling.word_rest) }
    names = spelling.without(stops)
    if not names.word_first.is_empty() {
      rules.push(Rule(token, opening + names.identifier(), boundary))
    }
  }

  rules
}
