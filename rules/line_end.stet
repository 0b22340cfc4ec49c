// The rule that leaves a state at the end of a line.

import ./chars { CharSet }
import ./rule { Rule, Token }

// Ends a line comment, a string that wasn't closed, or the state of an announced word.
pub fn line_end() -> Rule {
  claim is_line_end(result)

  token = Token { label: "the end of a line", style: :plain, rank: :closer, action: :leave }
  rule = Rule(token, [:one(CharSet.only('\n'))])
  prove every text: [Char] {
    every length in 0..=text.size {
      rule.matches(text, length) == (length == 1 and text[0] == '\n')
    }
  }

  rule
}

pub spec fn is_line_end(rule: Rule) -> Bool {
  rule.leaves() and every text: [Char] {
    every length in 0..=text.size {
      rule.matches(text, length) == (length == 1 and text[0] == '\n')
    }
  }
}
