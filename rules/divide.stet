// Runs several rules side by side, and makes a rule for each way through them. Two such parts match
// the same text only if one continues the other, so putting the deeper one first always suits them.
// The longest match in any text stays what it was.

import ./chars { CharSet }
import ./matcher { start, stuck }
import ./pattern { Pattern, Piece }
import ./rule { Rule, Token }

// The node that each rule's matcher is at.
type Place = List<Int>

data Exit { chars: CharSet, place: Place }

// Some text that leads to a place.
data Path { pattern: Pattern, place: Place }

// Returns the parts of those rules that are divisible. The others only mark where a part must end.
pub fn divide(rules: [Rule]) -> List<Rule> {
  var parts = List<Rule>()
  var pending = onward(rules, Path { pattern: [], place: List.filled(rules.size, start) })
  while pending.pop() is some(path) {
    match winner(rules, path.place) {
      some(token) if not is_cut(rules, path.place) => {
        parts.push(Rule(token, path.pattern + endings(rules, token, path, edit pending)))
      }
      some(token) => {
        parts.push(Rule(token, path.pattern))
        pending += onward(rules, path)
      }
      none => pending += onward(rules, path)
    }
  }

  parts
}

// What may follow a path in the same part. A way that leads to another kind of token is left in
// pending, to be a part of its own.
// allow(may-not-terminate): each call is further on, as in onward.
fn endings(rules: [Rule], token: Token, path: Path, edit pending: List<Path>) -> Pattern {
  var choices = List<Pattern>()
  for next in onward(rules, path) {
    if not is_cut(rules, next.place)
        and winner(rules, next.place) is some(other)
        and other.is_like(token) {
      choices.push(next.pattern[path.pattern.size..] + endings(rules, token, next, edit pending))
    } else {
      pending.push(next)
    }
  }

  if choices.is_empty() { [] } else { [:optional(choices)] }
}

// Extends a path in every way, as far as the next place where some rule has a match.
// allow(may-not-terminate): a matcher never returns to a node that it has left.
fn onward(rules: [Rule], path: Path) -> List<Path> {
  var found = List<Path>()
  for Exit { chars, place } in exits(rules, path.place) {
    if place == path.place { continue }

    var next = Path { pattern: path.pattern + [Piece.one(chars)], place }
    if exits(rules, place).first_where(exit => exit.place == place) is some(staying) {
      next.pattern.push(:run(staying.chars))
    }

    found += if accepting(rules, place).is_empty() { onward(rules, next) } else { [next] }
  }

  found
}

// Groups the characters that some rule can take next by the place that they lead to.
fn exits(rules: [Rule], place: Place) -> List<Exit> {
  var groups: List<Exit> = [Exit { chars: CharSet.empty().complement(), place: [] }]
  for index, rule in rules {
    var divided = List<Exit>()
    for group in groups {
      var refused = group.chars
      for move in rule.matcher.moves(place[index]) {
        divided.push(Exit {
          chars: group.chars.within(move.chars),
          place: group.place + [move.target],
        })

        refused = refused.without(move.chars)
      }

      divided.push(Exit { chars: refused, place: group.place + [stuck] })
    }

    groups = divided.filter(group => not group.chars.is_empty())
  }

  var chars_to = Map<Place, CharSet>()
  for group in groups {
    if group.place.all(node => node == stuck) { continue }
    chars_to[group.place] = group.chars.union(chars_to.get(group.place) else CharSet.empty())
  }

  chars_to.map((next, chars) => Exit { chars, place: next })
}

// The token of the best divisible rule that has a match here.
fn winner(rules: [Rule], place: Place) -> Token? {
  candidates = accepting(rules, place).filter(index => rules[index].is_divisible())
  rules[try candidates.min_by(index => Int(rules[index].token.rank))].token
}

// A rule that stays whole has to go between the parts that are shorter and those that are longer.
fn is_cut(rules: [Rule], place: Place) -> Bool {
  accepting(rules, place).any(index => not rules[index].is_divisible())
}

fn accepting(rules: [Rule], place: Place) -> List<Size> {
  var found = List<Size>()
  for index, rule in rules {
    if rule.matcher.accepts(place[index]) { found.push(index) }
  }

  found
}
