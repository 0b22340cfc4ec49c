// Some rules can't be ordered as they stand. With "1e5" and "1.5", each of two number forms can
// have the longer match. Such rules are replaced by narrower ones that can be.

import ./divide { are_parts_of, covers, divide, wins }
import ./order { is_ordered, order }
import ./pattern { spans }
import ./rule { Rule }

// A rule that can't be divided has to match texts of one length only.
pub fn untangle(given: [Rule]) -> List<Rule> {
  claim is_ordered(result)
  claim every rule in given { rule.is_divisible() or result.has(rule) }
  claim stands_in(result, given)

  // Each round compares every pair of rules, so it takes on all the cycles that it finds.
  var tangled = List<Rule>()
  loop {
    parts = divide(tangled)
    spec divided = parts
    rules = given.filter(rule => not (rule.is_divisible() and tangled.has(rule))) + parts
    ordered = order(rules) catch cycles {
      members = cycles.members.map(index => rules[index])
      added = members.filter(rule => given.has(rule) and not tangled.has(rule))
      if added.is_empty() { panic("the parts of divided rules can always be ordered") }
      tangled += added
      continue
    }

    proof parts_stand_in(ordered, given, tangled, divided)
    return ordered
  }
}

// No match is lost or ranked lower, and none is made up.
pub spec fn stands_in(rules: [Rule], given: [Rule]) -> Bool {
  opaque

  every text: [Char] {
    every length in 0..=text.size {
      (every rule in given {
        if rule.matches(text, length) {
          any kept in rules { kept.matches(text, length) and not rule.outranks(kept) }
        }
      })
        and every kept in rules {
          if kept.matches(text, length) {
            any rule in given {
              rule.matches(text, length) and rule.token.is_like(kept.token)
            }
          }
        }
    }
  }
}

proof fn parts_stand_in(rules: [Rule], given: [Rule], tangled: [Rule], parts: [Rule]) {
  require every rule in tangled { given.has(rule) }
  require every rule in given {
    rules.has(rule) or (rule.is_divisible() and tangled.has(rule))
  }

  require every rule in rules { given.has(rule) or parts.has(rule) }
  require every part in parts { rules.has(part) }
  require are_parts_of(parts, tangled) and covers(parts, tangled)

  claim stands_in(rules, given)

  prove every text: [Char] {
    every length in 0..=text.size {
      every part in parts {
        part.matches(text, length) == spans(part.pattern, text, 0, length)
          and if part.matches(text, length) { wins(part.token, tangled, text, length) }
      }
    }
  }
}
