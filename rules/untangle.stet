// Some rules can't be ordered as they stand. With "1e5" and "1.5", each of two number forms can
// have the longer match. Such rules are replaced by narrower ones that can be.

import ./divide { are_parts_of, covers, divide, divide_alone, lanes_for, wins }
import ./order { is_ordered, order }
import ./pattern { spans }
import ./rule { Rule, Token }

// A rule that stays whole has to match texts of one length only.
pub fn untangle(given: [Rule]) -> List<Rule> {
  claim is_ordered(result)
  claim every rule in given { not rule.stays_whole() or result.has(rule) }
  claim stands_in(result, given)

  // Each round compares every pair of rules, so it takes on all the cycles that it finds.
  var tangled = List<Rule>()
  loop {
    parts = divide(lanes_for(tangled))
    spec divided = parts
    pieces = divide_marked_names(tangled)
    spec named = pieces
    rules = given.filter(rule => rule.stays_whole() or not tangled.has(rule)) + parts + pieces
    ordered = order(rules) catch cycles {
      members = cycles.members.map(index => rules[index])
      added = members.filter(rule => given.has(rule) and not tangled.has(rule))
      if added.is_empty() { panic("the parts of divided rules can always be ordered") }
      tangled += added
      continue
    }

    proof parts_stand_in(ordered, given, tangled, divided, named)
    return ordered
  }
}

fn divide_marked_names(tangled: [Rule]) -> List<Rule> {
  claim stand_for_names(result, tangled)

  var pieces = List<Rule>()
  for at, rule in tangled {
    invariant stand_for_names(pieces, tangled[..at])

    if rule.divides_alone() {
      pieces += divide_alone(rule, tangled.filter(other => other != rule))
    }
  }

  pieces
}

// The pieces match just what the marked names among the rules do, and as the same tokens.
spec fn stand_for_names(pieces: [Rule], rules: [Rule]) -> Bool {
  every text: [Char] {
    every length in 0..=text.size {
      (every rule in rules {
        if rule.divides_alone() and rule.matches(text, length) {
          any piece in pieces { piece.token == rule.token and piece.matches(text, length) }
        }
      })
        and every piece in pieces {
          if piece.matches(text, length) {
            any rule in rules { piece.token == rule.token and rule.matches(text, length) }
          }
        }
    }
  }
}

// No match is lost or ranked lower, and none is made up.
pub spec fn stands_in(rules: [Rule], given: [Rule]) -> Bool {
  opaque

  every text: [Char] {
    every length in 0..=text.size {
      (every rule in given {
        if rule.matches(text, length) {
          any kept in rules { kept.matches(text, length) and not rule.outranks(kept) }
        }
      })
        and every kept in rules {
          if kept.matches(text, length) {
            any rule in given {
              rule.matches(text, length) and rule.token.is_like(kept.token)
            }
          }
        }
    }
  }
}

proof fn parts_stand_in(
  rules: [Rule],
  given: [Rule],
  tangled: [Rule],
  parts: [Rule],
  pieces: [Rule],
) {
  require every rule in tangled { given.has(rule) }
  require every rule in given {
    rules.has(rule) or (not rule.stays_whole() and tangled.has(rule))
  }

  require every rule in rules { given.has(rule) or parts.has(rule) or pieces.has(rule) }
  require stand_for_names(pieces, tangled) and every piece in pieces { rules.has(piece) }
  require every part in parts { rules.has(part) }
  require are_parts_of(parts, lanes_for(tangled)) and covers(parts, lanes_for(tangled))

  claim stands_in(rules, given)

  prove every text: [Char] {
    every length in 0..=text.size {
      every part in parts {
        part.matches(text, length) == spans(part.pattern, text, 0, length)
          and if part.matches(text, length) { wins(part.token, lanes_for(tangled), text, length) }
      }
    }
  }
}
