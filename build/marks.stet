// Makes the rules for names that have a mark, such as @end.

import ../language { Language, Problem }
import ../rules/rule { Rule, Token }
import ./spelling { Spelling, label, style_of }
import ./strings { all_embeds }

pub fn mark_rules(language: Language, spelling: Spelling) -> List<Rule> fails Problem {
  claim if succeeds {
    every rule in result { rule.token.is_minor() }
  }

  marks = language.marks
  _ = spelling.styles_by_key("mark", marks)
  var rules = List<Rule>()
  for mark in marks {
    opening = spelling.pattern("mark", mark.text)
    refuse_closing_role("mark", mark.text, language, spelling)
    token = Token {
      label: "a name after {label("mark", mark.text)}",
      style: style_of(mark.style),
      rank: :marked(marks.count(other => other.text.char_count() > opening.size)),
    }

    rules.push(Rule(token, opening + spelling.identifier()))
  }

  rules
}

// Brackets and ends decide where embedded code ends, so they can have no second job.
pub fn refuse_closing_role(role: Str, text: Str, language: Language, spelling: Spelling)
    fails Problem {
  key = spelling.key(text)
  for pair in language.brackets {
    if spelling.key(pair.open) == key or spelling.key(pair.close) == key {
      fail :conflict(label(role, text), label("bracket", text))
    }
  }

  for embed in language.strings.flat_map(form => all_embeds(form)) {
    if spelling.key(embed.close) == key {
      fail :conflict(label(role, text), label("end of embedded code", text))
    }
  }
}
