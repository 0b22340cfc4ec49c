// Some rules can't be ordered as they stand. With "1e5" and "1.5", each of two number forms can
// have the longer match. Such rules are replaced by narrower ones that can be.

import ./divide { are_parts_of, covers, divide, wins }
import ./order { is_ordered, order }
import ./pattern { spans }
import ./rule { Rule, Token }

// A rule that can't be divided has to match texts of one length only, or else be a bounded name.
pub fn untangle(given: [Rule]) -> List<Rule> {
  claim is_ordered(result)
  claim every rule in given { is_replaceable(rule) or result.has(rule) }
  claim stands_in(result, given)

  // Each round compares every pair of rules, so it takes on all the cycles that it finds.
  var tangled = List<Rule>()
  loop {
    parts = divide(tangled)
    spec divided = parts
    pieces = tangled.filter(rule => rule.is_bounded_name()).flat_map(name => cut(name, tangled))
    rules = given.filter(rule => not (is_replaceable(rule) and tangled.has(rule))) + parts + pieces
    ordered = order(rules) catch cycles {
      members = cycles.members.map(index => rules[index])
      added = members.filter(rule => given.has(rule) and not tangled.has(rule))
      if added.is_empty() { panic("the parts of divided rules can always be ordered") }
      tangled += added
      continue
    }

    proof parts_stand_in(ordered, given, tangled, divided)
    return ordered
  }
}

fn is_replaceable(rule: Rule) -> Bool { rule.is_divisible() or rule.is_bounded_name() }

// Cuts a name's rule wherever one of the others has a match. Each piece keeps the boundary.
fn cut(name: Rule, others: [Rule]) -> List<Rule> {
  // A rule that leaves is never divided, and only marks where a part must end.
  stops = others
    .filter(other => other != name)
    .map(other => Rule(Token { ..other.token, action: :leave }, other.pattern))
  parts = divide([Rule(name.token, name.pattern)] + stops)
  parts.map(part => Rule(name.token, part.pattern, name.matcher.boundary))
}

// No match is lost or ranked lower, and none is made up.
pub spec fn stands_in(rules: [Rule], given: [Rule]) -> Bool {
  opaque

  every text: [Char] {
    every length in 0..=text.size {
      (every rule in given {
        if rule.matches(text, length) {
          any kept in rules { kept.matches(text, length) and not rule.outranks(kept) }
        }
      })
        and every kept in rules {
          if kept.matches(text, length) {
            any rule in given {
              rule.matches(text, length) and rule.token.is_like(kept.token)
            }
          }
        }
    }
  }
}

proof fn parts_stand_in(rules: [Rule], given: [Rule], tangled: [Rule], parts: [Rule]) {
  require every rule in tangled { given.has(rule) }
  require every rule in given {
    rules.has(rule) or (rule.is_divisible() and tangled.has(rule))
  }

  require every rule in rules { given.has(rule) or parts.has(rule) }
  require every part in parts { rules.has(part) }
  require are_parts_of(parts, tangled) and covers(parts, tangled)

  claim stands_in(rules, given)

  prove every text: [Char] {
    every length in 0..=text.size {
      every part in parts {
        part.matches(text, length) == spans(part.pattern, text, 0, length)
          and if part.matches(text, length) { wins(part.token, tangled, text, length) }
      }
    }
  }
}
