// A coloring state: the rules that an editor tries while it's in code, a string or a comment.

import ./order { is_ordered, may_precede }
import ./rule { Rule, Style }
import ./untangle { untangle }

// Text that no rule matches gets the state's own style, one character at a time.
pub type State {
  pub readonly name: Text,
  pub readonly style: Style,
  pub readonly rules: List<Rule>,
}
  claim is_ordered(@rules)

pub fn State.new(name: Str, style: Style, rules: [Rule]) -> State {
  State { name, style, rules: untangle(rules) }
}

pub data Match { rule: Size, length: Size }

// Does what an editor does: it takes the first rule that matches, and never looks at the others.
pub fn State.first_match(self, text: [Char]) -> Match? {
  for index, rule in @rules {
    if rule.matcher.longest_match(text) is some(length) { return Match { rule: index, length } }
  }

  none
}
