// Some rules can't be ordered as they stand. With "1e5" and "1.5", each of two number forms can
// have the longer match. Such rules are replaced by narrower ones that can be.

import ./divide { divide }
import ./order { is_ordered, order }
import ./rule { Rule }

// A rule that can't be divided has to match texts of one length only.
pub fn untangle(given: [Rule]) -> List<Rule> {
  claim is_ordered(result)
  claim every rule in given { rule.is_divisible() or result.has(rule) }

  var tangled = List<Rule>()
  loop {
    rules = given.filter(rule => not (rule.is_divisible() and tangled.has(rule))) + divide(tangled)
    return order(rules) catch cycle {
      members = cycle.members.map(index => rules[index])
      added = members.filter(rule => given.has(rule) and not tangled.has(rule))
      if added.is_empty() { panic("the parts of divided rules can always be ordered") }
      tangled += added
      continue
    }
  }
}
