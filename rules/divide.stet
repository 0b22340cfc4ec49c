// Runs several rules side by side, and makes a rule for each way through them. Two such parts match
// the same text only if one continues the other, so putting the deeper one first always suits them.
// The longest match in any text stays what it was.

part proofs/divide

import ./chars { CharSet, code_at, code_limit, is_surrogate }
import ./matcher { Matcher, start, stuck }
import ./pattern { Pattern, Piece, spans, spans_joined, spans_last_piece }
import ./rule { Rule, Token }

// The node that each rule's matcher is at.
type Place = List<Int>

data Exit { chars: CharSet, place: Place }

// Some text that leads to a place.
data Path { pattern: Pattern, place: Place }

// Returns the parts of those rules that are divisible. The others only mark where a part must end.
pub fn divide(rules: [Rule]) -> List<Rule> {
  claim are_parts_of(result, rules) and covers(result, rules)
  claim every part in result { part.token.action is :stay }

  var parts = List<Rule>()
  var pending: List<Path> = [Path(rules, [], List.filled(rules.size, start))]
  proof begins_everything(rules, pending)
  while not pending.is_empty() {
    invariant are_right(pending, rules) and are_parts_of(parts, rules)

    // Each match of the given rules is spanned by a part, or begun by a pending path.
    invariant nothing_is_lost(rules, parts, pending)

    spec before = (parts, pending)
    path = pending.remove(pending.size - 1)
    spec var taken = path.pattern
    match winner(rules, path.place) {
      some(token) if not is_cut(rules, path.place) => {
        pattern = path.pattern + endings(rules, token, path, edit pending)
        spec taken = pattern
        parts.push(Rule(token, pattern))
      }
      some(token) => {
        proof path_is_part(rules, path, token)
        parts.push(Rule(token, path.pattern))
        pending += onward(rules, path)
      }
      none => pending += onward(rules, path)
    }

    proof still_nothing_is_lost(rules, before.0, before.1, taken, parts, pending)
  }

  parts
}

// Each text that a divisible rule matches is spanned by a part.
pub spec fn covers(parts: [Rule], rules: [Rule]) -> Bool {
  every text: [Char] {
    every length in 0..=text.size {
      if is_wanted(rules, text, length) {
        any part in parts { spans(part.pattern, text, 0, length) }
      }
    }
  }
}

pub spec fn is_wanted(rules: [Rule], text: [Char], length: Int) -> Bool {
  any rule in rules { rule.divides_with_others() and rule.matches(text, length) }
}

pub spec fn are_parts_of(parts: [Rule], rules: [Rule]) -> Bool {
  every part in parts {
    is_part_of(part.token, part.pattern, rules) and part.matcher.boundary.is_empty()
  }
}

// Each text that the pattern spans would have been such a token before the rules were divided.
pub spec fn is_part_of(token: Token, pattern: [Piece], rules: [Rule]) -> Bool {
  opaque

  every text: [Char] {
    every length in 0..=text.size {
      if spans(pattern, text, 0, length) { wins(token, rules, text, length) }
    }
  }
}

pub spec fn wins(token: Token, rules: [Rule], text: [Char], length: Int) -> Bool {
  (any rule in rules { rule.matches(text, length) and rule.token.is_like(token) })
    and every rule in rules {
      if rule.divides_with_others() and rule.matches(text, length) {
        token.rank.place() <= rule.token.rank.place()
      }
    }
}

// A path takes every character that keeps it at its place.
fn Path.new(rules: [Rule], take pattern: Pattern, take place: Place) -> Path {
  proved require leads_to(rules, pattern, place)

  claim result.is_right(rules) and result.place == place
  claim pattern.is_prefix_of(result.pattern) and includes(result.pattern, pattern)

  spec arrival = pattern
  var path = Path { pattern, place }
  all = exits(rules, path.place)
  if all.first_where(exit => exit.place == path.place) is some(staying) {
    path.pattern.push(:run(staying.chars))
    proof stays_in_run(rules, arrival, staying, path)
  } else {
    proof never_stays(rules, path, all)
  }

  path
}

// What may follow a path in the same part. A way that leads to another kind of token is left in
// pending, to be a part of its own.
// allow(may-not-terminate): each call is further on, as in onward.
fn endings(rules: [Rule], token: Token, path: Path, edit pending: List<Path>) -> Pattern {
  proved require path.is_right(rules) and are_right(pending, rules)
  proved require is_best(token, rules, path.place)

  claim (old pending).is_prefix_of(pending) and are_right(pending, rules)
  claim is_part_of(token, path.pattern + result, rules)
  claim hands_on(rules, [path], [path.pattern + result], pending)

  var choices = List<Pattern>()
  spec var wholes: [Pattern] = []
  nexts = onward(rules, path)
  for at, next in nexts {
    // The wholes are the path followed by each choice. A match that none spans is still pending.
    invariant hands_on(rules, nexts[..at], wholes, pending)

    spec before = pending
    if not is_cut(rules, next.place)
        and winner(rules, next.place) is some(other)
        and other.is_like(token) {
      rest = endings(rules, token, next, edit pending)
      proof hands_on_one_more(rules, nexts, at, wholes, before, [next.pattern + rest], pending)
      spec wholes = wholes + [next.pattern + rest]
      choices.push(next.pattern[path.pattern.size..] + rest)
    } else {
      pending.push(next)
      proof hands_on_one_more(rules, nexts, at, wholes, before, [], pending)
    }
  }

  spec listed = choices
  ending: Pattern = if choices.is_empty() { [] } else { [:optional(choices)] }
  proof ending_is_right(rules, token, path, nexts, listed, wholes, ending, pending)
  ending
}

// Extends a path in every way, as far as the next place where some rule has a match.
// allow(may-not-terminate): a matcher never returns to a node that it has left.
fn onward(rules: [Rule], path: Path) -> List<Path> {
  proved require path.is_right(rules)

  claim extend(result, path, rules) and hands_on(rules, [path], [path.pattern], result)

  var found = List<Path>()
  all = exits(rules, path.place)
  for at, exit in all {
    if exit.place == path.place { continue }

    proof exit_leads_on(rules, path, exit)
    next = Path(rules, path.pattern + [Piece.one(exit.chars)], exit.place)
    spec reached = next
    further = if accepting(rules, exit.place).is_empty() { onward(rules, next) } else { [next] }
    proof exit_is_followed(rules, path, exit, reached, further)
    proof one_more_exit_is_followed(rules, path, all, at, found, further)
    found += further
  }

  proof all_exits_are_followed(rules, path, all, found)
  found
}

// Groups the characters that some rule can take next by the place that they lead to.
fn exits(rules: [Rule], place: Place) -> List<Exit> {
  claim are_exits(result, rules, place)

  var groups: List<Exit> = [Exit { chars: CharSet.empty().complement(), place: [] }]
  for index, rule in rules {
    invariant all_leave(groups, rules[..index], place) and has_every_code(groups)

    var divided = List<Exit>()
    for at, group in groups {
      invariant all_leave(divided, rules[..index + 1], place)
      invariant every code in 0..code_limit {
        not has_code(groups[..at], code) or has_code(divided, code)
      }

      divided += group.divided_by(rule.matcher, place[index])
    }

    groups = divided.filter(group => not group.chars.is_empty())
  }

  found = joined(groups)
  proof groups_make_exits(rules, place, groups, found)
  found
}

// Adds one more matcher's next node to the place.
fn Exit.divided_by(self, matcher: Matcher, node: Int) -> List<Exit> {
  claim every part in result { part.narrows(self, matcher, node) }
  claim every code in 0..code_limit { not @chars.has(code) or has_code(result, code) }

  var divided = List<Exit>(), refused = @chars
  moves = matcher.moves(node)
  for at, move in moves {
    // Each part narrows this exit, and what's refused is all that no move so far has taken.
    invariant every part in divided { part.narrows(self, matcher, node) }
    invariant every code in 0..code_limit {
      refused.has(code) == (@chars.has(code) and every i in 0..at { not moves[i].chars.has(code) })
        and (refused.has(code) or not @chars.has(code) or has_code(divided, code))
    }

    divided.push(Exit { chars: refused.within(move.chars), place: @place + [move.target] })
    refused = refused.without(move.chars)
  }

  divided.push(Exit { chars: refused, place: @place + [stuck] })
  divided
}

// Joins the groups that lead to the same place, and drops those that no rule can take.
fn joined(groups: [Exit]) -> List<Exit> {
  claim every exit in result { gathers(groups, exit.place, exit.chars) }
  claim every group in groups {
    not is_alive(group.place) or result.any(exit => exit.place == group.place)
  }

  var chars_to = Map<Place, CharSet>()
  for at, group in groups {
    invariant every done in groups[..at] { is_alive(done.place) == chars_to.has(done.place) }
    invariant every next, chars in chars_to {
      is_alive(next) and gathers(groups[..at], next, chars)
    }

    if group.place.all(node => node == stuck) { continue }
    chars_to[group.place] = group.chars.union(chars_to.get(group.place) else CharSet.empty())
  }

  chars_to.map((next, chars) => Exit { chars, place: next })
}

// The token of the best divisible rule that has a match here.
fn winner(rules: [Rule], place: Place) -> Token? {
  proved require place.size == rules.size

  claim if result is some(token) {
    is_best(token, rules, place)
  } else {
    has_no_winner(rules, place)
  }

  candidates = accepting(rules, place).filter(index => rules[index].divides_with_others())
  rules[try candidates.min_by(index => rules[index].token.rank.place())].token
}

// A rule that stays whole has to go between the parts that are shorter and those that are longer.
fn is_cut(rules: [Rule], place: Place) -> Bool {
  proved require place.size == rules.size

  accepting(rules, place).any(index => not rules[index].divides_with_others())
}

fn accepting(rules: [Rule], place: Place) -> List<Size> {
  proved require place.size == rules.size

  claim every index in result {
    index < rules.size and rules[index].matcher.accepts(place[index])
  }

  claim every index, rule in rules {
    if rule.matcher.accepts(place[index]) { result.has(index) }
  }

  var found = List<Size>()
  for index, rule in rules {
    if rule.matcher.accepts(place[index]) { found.push(index) }
  }

  found
}
