// A coloring state: the rules that an editor tries while it's in code, a string or a comment.

import ./order { first_place, is_ordered }
import ./rule { Rule, Style, Token, has_exit }
import ./untangle { untangle }

// Text that no rule matches gets the state's own style, one character at a time.
pub type State {
  pub readonly name: Text,
  pub readonly style: Style,
  pub readonly rules: List<Rule>,
}
  claim is_ordered(@rules)

pub fn State.new(name: Str, style: Style, rules: [Rule]) -> State {
  claim if has_exit(rules) { result.can_be_left() }
  claim result.style == style and result.scans(rules)

  State { name, style, rules: untangle(rules) }
}

// Adds a narrower copy of one of its rules. That goes before every rule that it can.
pub fn State.add(edit self, take rule: Rule) {
  claim every kept in old @rules { @rules.has(kept) }

  place = first_place(@rules, rule)
  @rules.insert(place, rule)
}

// An editor finds what a scanner would with the given rules, however they were ordered or divided.
pub spec fn State.scans(self, given: [Rule]) -> Bool {
  opaque

  every text: [Char] { @scans_text(given, text) }
}

pub spec fn State.scans_text(self, given: [Rule], text: [Char]) -> Bool {
  (token, length) = @token_at(text) else return every rule in given {
    every length in 0..=text.size { not rule.matches(text, length) }
  }

  (any rule in given { rule.matches(text, length) and rule.token.is_like(token) })
    and every rule in given {
      every other in 0..=text.size {
        if rule.matches(text, other) {
          other < length or (other == length and token.rank.place() <= rule.token.rank.place())
        }
      }
    }
}

// The token that an editor takes from the start of a text, and its length.
pub spec fn State.token_at(self, text: [Char]) -> (Token, Int)? {
  found = try @first_match(text)
  (@rules[found.rule].token, found.length)
}

pub fn State.can_be_left(self) -> Bool { has_exit(@rules) }

pub data Match { rule: Size, length: Size }

// Does what an editor does: it takes the first rule that matches, and never looks at the others.
pub fn State.first_match(self, text: [Char]) -> Match? {
  claim if result is some(found) {
    found.rule < @rules.size and @rules[found.rule].matcher.matches(text, found.length)
  }

  // Yet it finds what a scanner would: no rule has a longer match, or a better rank for one as
  // long.
  claim every rule in @rules {
    every length in 0..=text.size {
      if rule.matcher.matches(text, length) {
        result is some(found)
          and length <= found.length
          and not (length == found.length and rule.outranks(@rules[found.rule]))
      }
    }
  }

  for index, rule in @rules {
    if rule.matcher.longest_match(text) is some(length) { return Match { rule: index, length } }
  }

  none
}
