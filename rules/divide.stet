// Runs several rules side by side, and makes a rule for each way through them. Two such parts match
// the same text only if one continues the other, so putting the deeper one first always suits them.
// The longest match in any text stays what it was.

part proofs/divide

import ./chars { CharSet, code_at, code_limit, is_surrogate }
import ./matcher { Matcher, start, stuck }
import ./pattern { Pattern, Piece, spans, spans_joined, spans_last_piece }
import ./rule { Rule, Token }

// One of the rules that are run. A stop gets no parts. It stays whole, and goes between the parts
// that are shorter than its match and those that are longer, so a part has to end where it matches.
pub type Lane { pub readonly rule: read Rule, pub readonly is_stop: Bool }
  claim @is_stop or @rule.divides_with_others()

// A rule that can't be divided with the others is a stop for them.
pub fn lanes_for(rules: [Rule]) -> List<Lane> {
  rules.map(rule => Lane { rule, is_stop: not rule.divides_with_others() })
}

// The node that each lane's matcher is at.
type Place = List<Int>

data Exit { chars: CharSet, place: Place }

// Some text that leads to a place.
data Path { pattern: Pattern, place: Place }

// Returns the parts of the rules that aren't stops.
pub fn divide(lanes: [Lane]) -> List<Rule> {
  claim are_parts_of(result, lanes) and covers(result, lanes)
  claim every part in result { part.token.action is :stay }

  var parts = List<Rule>()
  var pending: List<Path> = [Path(lanes, [], List.filled(lanes.size, start))]
  proof begins_everything(lanes, pending)
  while not pending.is_empty() {
    invariant are_right(pending, lanes) and are_parts_of(parts, lanes)

    // Each match of the given rules is spanned by a part, or begun by a pending path.
    invariant nothing_is_lost(lanes, parts, pending)

    spec before = (parts, pending)
    path = pending.remove(pending.size - 1)
    spec var taken = path.pattern
    match winner(lanes, path.place) {
      some(token) if not is_at_stop(lanes, path.place) => {
        pattern = path.pattern + endings(lanes, token, path, edit pending)
        spec taken = pattern
        parts.push(Rule(token, pattern))
      }
      some(token) => {
        proof path_is_part(lanes, path, token)
        parts.push(Rule(token, path.pattern))
        pending += onward(lanes, path)
      }
      none => pending += onward(lanes, path)
    }

    proof still_nothing_is_lost(lanes, before.0, before.1, taken, parts, pending)
  }

  parts
}

// Divides one rule by itself, so that each stop's pattern matches all of a part's texts or none of
// them. Each part keeps the rule's token and boundary.
//
// With the stop 'h, a rule for ' and then letters becomes one for 'h, one for the longer names that
// begin with 'h, and one for the other names.
pub fn divide_alone(rule: Rule, stops: [Rule]) -> List<Rule> {
  proved require rule.token.is_inert()

  claim every part in result {
    part.token == rule.token and part.matcher.boundary == rule.matcher.boundary
  }

  claim every text: [Char] {
    every length in 0..=text.size {
      rule.matches(text, length) == any part in result { part.matches(text, length) }
    }
  }

  unbounded = Rule(rule.token, rule.pattern)
  var lanes: List<Lane> = [Lane { rule: unbounded, is_stop: false }]
  for stop in stops { lanes.push(Lane { rule: stop, is_stop: true }) }
  divide(lanes).map(part => Rule(rule.token, part.pattern, rule.matcher.boundary))
}

// Each text that one of the divided rules matches is spanned by a part.
pub spec fn covers(parts: [Rule], lanes: [Lane]) -> Bool {
  every text: [Char] {
    every length in 0..=text.size {
      if is_wanted(lanes, text, length) {
        any part in parts { spans(part.pattern, text, 0, length) }
      }
    }
  }
}

pub spec fn is_wanted(lanes: [Lane], text: [Char], length: Int) -> Bool {
  any lane in lanes { not lane.is_stop and lane.rule.matches(text, length) }
}

pub spec fn are_parts_of(parts: [Rule], lanes: [Lane]) -> Bool {
  every part in parts {
    is_part_of(part.token, part.pattern, lanes) and part.matcher.boundary.is_empty()
  }
}

// Each text that the pattern spans would have been such a token before the rules were divided.
pub spec fn is_part_of(token: Token, pattern: [Piece], lanes: [Lane]) -> Bool {
  opaque

  every text: [Char] {
    every length in 0..=text.size {
      if spans(pattern, text, 0, length) { wins(token, lanes, text, length) }
    }
  }
}

pub spec fn wins(token: Token, lanes: [Lane], text: [Char], length: Int) -> Bool {
  (any lane in lanes {
    not lane.is_stop and lane.rule.matches(text, length) and lane.rule.token.is_like(token)
  })
    and every lane in lanes {
      if not lane.is_stop and lane.rule.matches(text, length) {
        token.rank.place() <= lane.rule.token.rank.place()
      }
    }
}

// A path takes every character that keeps it at its place.
fn Path.new(lanes: [Lane], take pattern: Pattern, take place: Place) -> Path {
  proved require leads_to(lanes, pattern, place)

  claim result.is_right(lanes) and result.place == place
  claim pattern.is_prefix_of(result.pattern) and includes(result.pattern, pattern)

  spec arrival = pattern
  var path = Path { pattern, place }
  all = exits(lanes, path.place)
  if all.first_where(exit => exit.place == path.place) is some(staying) {
    path.pattern.push(:run(staying.chars))
    proof stays_in_run(lanes, arrival, staying, path)
  } else {
    proof never_stays(lanes, path, all)
  }

  path
}

// What may follow a path in the same part. A way that leads to another kind of token is left in
// pending, to be a part of its own.
// allow(may-not-terminate): each call is further on, as in onward.
fn endings(lanes: [Lane], token: Token, path: Path, edit pending: List<Path>) -> Pattern {
  proved require path.is_right(lanes) and are_right(pending, lanes)
  proved require is_best(token, lanes, path.place)

  claim (old pending).is_prefix_of(pending) and are_right(pending, lanes)
  claim is_part_of(token, path.pattern + result, lanes)
  claim hands_on(lanes, [path], [path.pattern + result], pending)

  var choices = List<Pattern>()
  spec var wholes: [Pattern] = []
  nexts = onward(lanes, path)
  for at, next in nexts {
    // The wholes are the path followed by each choice. A match that none spans is still pending.
    invariant hands_on(lanes, nexts[..at], wholes, pending)

    spec before = pending
    if not is_at_stop(lanes, next.place)
        and winner(lanes, next.place) is some(other)
        and other.is_like(token) {
      rest = endings(lanes, token, next, edit pending)
      proof hands_on_one_more(lanes, nexts, at, wholes, before, [next.pattern + rest], pending)
      spec wholes = wholes + [next.pattern + rest]
      choices.push(next.pattern[path.pattern.size..] + rest)
    } else {
      pending.push(next)
      proof hands_on_one_more(lanes, nexts, at, wholes, before, [], pending)
    }
  }

  spec listed = choices
  ending: Pattern = if choices.is_empty() { [] } else { [:optional(choices)] }
  proof ending_is_right(lanes, token, path, nexts, listed, wholes, ending, pending)
  ending
}

// Extends a path in every way, as far as the next place where some rule has a match.
// allow(may-not-terminate): a matcher never returns to a node that it has left.
fn onward(lanes: [Lane], path: Path) -> List<Path> {
  proved require path.is_right(lanes)

  claim extend(result, path, lanes) and hands_on(lanes, [path], [path.pattern], result)

  var found = List<Path>()
  all = exits(lanes, path.place)
  for at, exit in all {
    if exit.place == path.place { continue }

    proof exit_leads_on(lanes, path, exit)
    next = Path(lanes, path.pattern + [Piece.one(exit.chars)], exit.place)
    spec reached = next
    further = if accepting(lanes, exit.place).is_empty() { onward(lanes, next) } else { [next] }
    proof exit_is_followed(lanes, path, exit, reached, further)
    proof one_more_exit_is_followed(lanes, path, all, at, found, further)
    found += further
  }

  proof all_exits_are_followed(lanes, path, all, found)
  found
}

// Groups the characters that some rule can take next by the place that they lead to.
fn exits(lanes: [Lane], place: Place) -> List<Exit> {
  claim are_exits(result, lanes, place)

  var groups: List<Exit> = [Exit { chars: CharSet.empty().complement(), place: [] }]
  for index, lane in lanes {
    invariant all_leave(groups, lanes[..index], place) and has_every_code(groups)

    var divided = List<Exit>()
    for at, group in groups {
      invariant all_leave(divided, lanes[..index + 1], place)
      invariant every code in 0..code_limit {
        not has_code(groups[..at], code) or has_code(divided, code)
      }

      divided += group.divided_by(lane.rule.matcher, place[index])
    }

    groups = divided.filter(group => not group.chars.is_empty())
  }

  found = joined(groups)
  proof groups_make_exits(lanes, place, groups, found)
  found
}

// Adds one more matcher's next node to the place.
fn Exit.divided_by(self, matcher: Matcher, node: Int) -> List<Exit> {
  claim every part in result { part.narrows(self, matcher, node) }
  claim every code in 0..code_limit { not @chars.has(code) or has_code(result, code) }

  var divided = List<Exit>(), refused = @chars
  moves = matcher.moves(node)
  for at, move in moves {
    // Each part narrows this exit, and what's refused is all that no move so far has taken.
    invariant every part in divided { part.narrows(self, matcher, node) }
    invariant every code in 0..code_limit {
      refused.has(code) == (@chars.has(code) and every i in 0..at { not moves[i].chars.has(code) })
        and (refused.has(code) or not @chars.has(code) or has_code(divided, code))
    }

    divided.push(Exit { chars: refused.within(move.chars), place: @place + [move.target] })
    refused = refused.without(move.chars)
  }

  divided.push(Exit { chars: refused, place: @place + [stuck] })
  divided
}

// Joins the groups that lead to the same place, and drops those that no rule can take.
fn joined(groups: [Exit]) -> List<Exit> {
  claim every exit in result { gathers(groups, exit.place, exit.chars) }
  claim every group in groups {
    not is_alive(group.place) or result.any(exit => exit.place == group.place)
  }

  var chars_to = Map<Place, CharSet>()
  for at, group in groups {
    invariant every done in groups[..at] { is_alive(done.place) == chars_to.has(done.place) }
    invariant every next, chars in chars_to {
      is_alive(next) and gathers(groups[..at], next, chars)
    }

    if group.place.all(node => node == stuck) { continue }
    chars_to[group.place] = group.chars.union(chars_to.get(group.place) else CharSet.empty())
  }

  chars_to.map((next, chars) => Exit { chars, place: next })
}

// The token of the best lane that has a match here, and is no stop.
fn winner(lanes: [Lane], place: Place) -> Token? {
  proved require place.size == lanes.size

  claim if result is some(token) {
    is_best(token, lanes, place)
  } else {
    has_no_winner(lanes, place)
  }

  candidates = accepting(lanes, place).filter(index => not lanes[index].is_stop)
  lanes[try candidates.min_by(index => lanes[index].rule.token.rank.place())].rule.token
}

fn is_at_stop(lanes: [Lane], place: Place) -> Bool {
  proved require place.size == lanes.size

  accepting(lanes, place).any(index => lanes[index].is_stop)
}

fn accepting(lanes: [Lane], place: Place) -> List<Size> {
  proved require place.size == lanes.size

  claim every index in result {
    index < lanes.size and lanes[index].rule.matcher.accepts(place[index])
  }

  claim every index, lane in lanes {
    if lane.rule.matcher.accepts(place[index]) { result.has(index) }
  }

  var found = List<Size>()
  for index, lane in lanes {
    if lane.rule.matcher.accepts(place[index]) { found.push(index) }
  }

  found
}
