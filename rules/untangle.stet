// Some rules can't be ordered as they stand. With "1e5" and "1.5", each of two number forms can
// have the longer match. This divides such rules into narrower ones, and gives them boundaries,
// until there is an order. The longest match in any text stays what it was.

import ./chars { CharSet }
import ./matcher { Matcher, Move, start, stuck }
import ./order { is_ordered, order }
import ./pattern { Pattern, Piece }
import ./rule { Rule }

// The labels of rules that no order suits, and that couldn't be divided any further.
pub data Tangle { labels: List<Text> }

pub fn untangle(given: [Rule]) -> List<Rule> fails Tangle {
  claim if succeeds { is_ordered(result) }

  var rules = copy given
  loop {
    return order(rules) catch cycle {
      (index, parts) = divide_one(rules, cycle.members)
        else fail Tangle { labels: cycle.members.map(member => rules[member].token.label) }

      rules = rules[..index] + parts + rules[index + 1..]
      continue
    }
  }
}

// Returns the index of a member of the cycle, and the rules to put in its place.
fn divide_one(rules: [Rule], members: [Size]) -> (Size, List<Rule>)? {
  for index in members {
    if expand_optional(rules[index]) is some(parts) { return (index, parts) }
  }

  // The best rank goes first, so that a keyword or a number gets a boundary and identifiers stay
  // whole.
  for index in members.sorted_by(member => Int(rules[member].token.rank)) {
    for rival in members {
      parts = divide_by(rules[index], rules[rival].matcher)
      if rival != index and parts != [rules[index]] { return (index, parts) }
    }
  }

  none
}

// Makes a rule for each choice of the first optional piece, and one that does without it.
fn expand_optional(rule: Rule) -> List<Rule>? {
  for at, piece in rule.pattern {
    :optional(choices) = piece else continue
    return (choices + [Pattern()]).map(choice => {
      Rule(rule.token, rule.pattern[..at] + choice + rule.pattern[at + 1..], rule.matcher.boundary)
    })
  }

  none
}

// A pattern that's partly divided, and the node that its rival is at after the part that's done.
data Division { done: Pattern, at: Size, node: Int }

// Makes a rule for each path that the rival takes while it reads this rule's text. Where the rival
// gets stuck, the new rule is always the longer. Where the rival could go on, the new rule gets a
// boundary, so that it gives way. Neither rule may have an optional piece.
fn divide_by(rule: Rule, rival: Matcher) -> List<Rule> {
  var parts = List<Rule>(), pending: List<Division> = [Division { done: [], at: 0, node: start }]
  while pending.pop() is some(division) {
    Division { done, at, node } = division
    if node == stuck {
      parts.push(Rule(rule.token, done + rule.pattern[at..], rule.matcher.boundary))
      continue
    }

    repeated = repeated_chars(rival, node)
    match rule.pattern.get(at) {
      none => {
        boundary = if rival.accepts(node) { repeated } else { CharSet.empty() }
        parts.push(Rule(rule.token, done, rule.matcher.boundary.union(boundary)))
      }
      some(:one(chars)) => for move in moves_on(rival, node, chars) {
        pending.push(Division { done: done + [:one(move.chars)], at: at + 1, node: move.target })
      }
      some(:run(chars)) => {
        staying = chars.within(repeated)
        stayed = if staying.is_empty() { done } else { done + [:run(staying)] }
        pending.push(Division { done: stayed, at: at + 1, node })
        for move in moves_on(rival, node, chars.without(repeated)) {
          pending.push(Division { done: stayed + [:one(move.chars)], at, node: move.target })
        }
      }
      some(:optional(_)) => panic("optional pieces are expanded first")
    }
  }

  parts
}

// The characters that leave a matcher at the same node.
fn repeated_chars(matcher: Matcher, node: Int) -> CharSet {
  var chars = CharSet.empty()
  for move in matcher.moves(node) {
    if move.target == node { chars = chars.union(move.chars) }
  }

  chars
}

// Divides a set of characters by where they take a matcher.
fn moves_on(matcher: Matcher, node: Int, chars: CharSet) -> List<Move> {
  var moves = List<Move>(), refused = chars
  for move in matcher.moves(node) {
    moves.push(Move { chars: chars.within(move.chars), target: move.target })
    refused = refused.without(move.chars)
  }

  moves.push(Move { chars: refused, target: stuck })
  moves.filter(move => not move.chars.is_empty())
}
