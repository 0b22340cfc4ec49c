// Why the parts of divided rules match just what those rules did.

part of divide

// `every text` covers the lists that a program can hold, but a lemma could be given a longer one.
const longest_text = 1 << 48

spec fn is_at(lanes: [Lane], place: [Int], text: [Char], length: Int) -> Bool {
  place.size == lanes.size
    and every index, lane in lanes { place[index] == lane.rule.matcher.node_after(text, length) }
}

spec fn is_alive(place: [Int]) -> Bool {
  any node in place { node != stuck }
}

// The ways out of a place.

spec fn moves_to(lanes: [Lane], place: [Int], code: Int, next: [Int]) -> Bool {
  next.size == lanes.size and every index, lane in lanes {
    place.get(index) is some(node) and next[index] == lane.rule.matcher.step(node, code)
  }
}

spec fn Exit.leaves(self, lanes: [Lane], place: [Int]) -> Bool {
  @place.size == lanes.size and every code in 0..code_limit {
    if @chars.has(code) { moves_to(lanes, place, code, @place) }
  }
}

spec fn Exit.is_exact(self, lanes: [Lane], place: [Int]) -> Bool {
  @place.size == lanes.size and every code in 0..code_limit {
    is_surrogate(code) or @chars.has(code) == moves_to(lanes, place, code, @place)
  }
}

spec fn has_code(all: [Exit], code: Int) -> Bool {
  any exit in all { exit.chars.has(code) }
}

spec fn has_every_code(all: [Exit]) -> Bool {
  every code in 0..code_limit { is_surrogate(code) or has_code(all, code) }
}

spec fn all_leave(all: [Exit], lanes: [Lane], place: [Int]) -> Bool {
  every exit in all { exit.leaves(lanes, place) }
}

spec fn Exit.narrows(self, group: Exit, matcher: Matcher, node: Int) -> Bool {
  @place.size == group.place.size + 1
    and group.place.is_prefix_of(@place)
    and every code in 0..code_limit {
      if @chars.has(code) {
        group.chars.has(code) and @place.last() == matcher.step(node, code)
      }
    }
}

// These are the characters of the groups that lead to the place, and there is such a group.
spec fn gathers(groups: [Exit], place: [Int], chars: CharSet) -> Bool {
  (any group in groups { group.place == place }) and every code in 0..code_limit {
    chars.has(code) == any group in groups { group.place == place and group.chars.has(code) }
  }
}

spec fn are_exits(all: [Exit], lanes: [Lane], place: [Int]) -> Bool {
  (every exit in all { exit.is_exact(lanes, place) }) and every code in 0..code_limit {
    if can_take(lanes, place, code) { is_surrogate(code) or has_code(all, code) }
  }
}

spec fn can_take(lanes: [Lane], place: [Int], code: Int) -> Bool {
  any index, lane in lanes {
    place.get(index) is some(node) and lane.rule.matcher.step(node, code) != stuck
  }
}

proof fn moves_to_one_place(lanes: [Lane], place: [Int], code: Int, a: [Int], b: [Int]) {
  require moves_to(lanes, place, code, a) and moves_to(lanes, place, code, b)

  claim a == b
}

proof fn groups_make_exits(lanes: [Lane], place: [Int], groups: [Exit], all: [Exit]) {
  require all_leave(groups, lanes, place) and has_every_code(groups)
  require every exit in all { gathers(groups, exit.place, exit.chars) }
  require every group in groups {
    not is_alive(group.place) or all.any(exit => exit.place == group.place)
  }

  claim are_exits(all, lanes, place)

  prove every exit in all {
    every code in 0..code_limit {
      if moves_to(lanes, place, code, exit.place) { is_surrogate(code) or exit.chars.has(code) }
    }
  } by {
    if groups.first_where(group => group.chars.has(code)) is some(group) {
      moves_to_one_place(lanes, place, code, group.place, exit.place)
    }
  }
}

proof fn takes_a_character(lanes: [Lane], place: [Int], next: [Int], text: [Char], at: Int) {
  require is_at(lanes, place, text, at) and 0 <= at < text.size

  claim 0 <= code_at(text, at) < code_limit and not is_surrogate(code_at(text, at))
  claim is_at(lanes, next, text, at + 1) == moves_to(lanes, place, code_at(text, at), next)
}

proof fn stays_stuck(matcher: Matcher, text: [Char], from: Int, to: Int) {
  require 0 <= from <= to and matcher.node_after(text, from) == stuck

  claim matcher.node_after(text, to) == stuck

  if from < to { stays_stuck(matcher, text, from, to - 1) }
}

// Paths.

spec fn leads_to(lanes: [Lane], pattern: [Piece], place: [Int]) -> Bool {
  opaque

  place.size == lanes.size and every text: [Char] {
    every length in 0..=text.size {
      if spans(pattern, text, 0, length) { is_at(lanes, place, text, length) }
    }
  }
}

spec fn includes(wider: [Piece], pattern: [Piece]) -> Bool {
  every text: [Char] {
    every length in 0..=text.size {
      if spans(pattern, text, 0, length) { spans(wider, text, 0, length) }
    }
  }
}

// Its texts lead to its place, and it takes any further character that would stay there.
spec fn Path.is_right(self, lanes: [Lane]) -> Bool {
  @place.size == lanes.size and leads_to(lanes, @pattern, @place) and @takes_stays(lanes)
}

spec fn are_right(paths: [Path], lanes: [Lane]) -> Bool {
  every path in paths { path.is_right(lanes) }
}

spec fn extend(paths: [Path], stem: Path, lanes: [Lane]) -> Bool {
  every path in paths {
    path.is_right(lanes) and stem.pattern.is_prefix_of(path.pattern)
  }
}

spec fn Path.takes_stays(self, lanes: [Lane]) -> Bool {
  opaque

  every text: [Char] {
    every at in 0..text.size {
      if spans(@pattern, text, 0, at) and is_alive(@place) and is_at(lanes, @place, text, at + 1) {
        spans(@pattern, text, 0, at + 1)
      }
    }
  }
}

// Each character of the run leads back to the same place.
proof fn stays_at(lanes: [Lane], staying: Exit, text: [Char], from: Int, to: Int) {
  require staying.is_exact(lanes, staying.place) and 0 <= from <= to <= text.size
  require is_at(lanes, staying.place, text, from) and Piece.run(staying.chars).spans(text, from, to)

  claim is_at(lanes, staying.place, text, to)

  if from < to { stays_at(lanes, staying, text, from, to - 1) }
}

proof fn stays_in_run(lanes: [Lane], arrival: [Piece], staying: Exit, path: Path) {
  spec run = Piece.run(staying.chars)

  require leads_to(lanes, arrival, path.place) and path.pattern == arrival + [run]
  require staying.place == path.place and staying.is_exact(lanes, path.place)

  claim path.is_right(lanes) and includes(path.pattern, arrival)

  prove every text: [Char] {
    every length in 0..=text.size {
      if spans(path.pattern, text, 0, length) { is_at(lanes, path.place, text, length) }
    }
  } by {
    spans_last_piece(arrival, run, text, length)
    prove every middle in 0..=length {
      if spans(arrival, text, 0, middle) and run.spans(text, middle, length) {
        is_at(lanes, path.place, text, length)
      }
    } by {
      // The arrival leads to the place, and the run never leaves it.
      stays_at(lanes, staying, text, middle, length)
    }
  }

  prove every text: [Char] {
    every at in 0..text.size {
      if spans(path.pattern, text, 0, at) and is_at(lanes, path.place, text, at + 1) {
        spans(path.pattern, text, 0, at + 1)
      }
    }
  } by {
    takes_a_character(lanes, path.place, path.place, text, at)
    spans_last_piece(arrival, run, text, at)
  }
}

proof fn never_stays(lanes: [Lane], path: Path, all: [Exit]) {
  require leads_to(lanes, path.pattern, path.place) and are_exits(all, lanes, path.place)
  require every exit in all { exit.place != path.place }

  claim path.is_right(lanes)

  prove every text: [Char] {
    every at in 0..text.size {
      if spans(path.pattern, text, 0, at) and is_alive(path.place) {
        not is_at(lanes, path.place, text, at + 1)
      }
    }
  } by {
    spec code = code_at(text, at)
    if moves_to(lanes, path.place, code, path.place) {
      if all.first_where(exit => exit.chars.has(code)) is some(exit) {
        moves_to_one_place(lanes, path.place, code, exit.place, path.place)
      }
    }
  }
}

proof fn exit_leads_on(lanes: [Lane], path: Path, exit: Exit) {
  require path.is_right(lanes) and exit.is_exact(lanes, path.place)

  claim leads_to(lanes, path.pattern + [Piece.one(exit.chars)], exit.place)

  prove every text: [Char] {
    every length in 0..=text.size {
      if spans(path.pattern + [Piece.one(exit.chars)], text, 0, length) {
        is_at(lanes, exit.place, text, length)
      }
    }
  } by {
    spans_last_piece(path.pattern, Piece.one(exit.chars), text, length)
  }
}

// Who wins at a place.

spec fn is_best(token: Token, lanes: [Lane], place: [Int]) -> Bool {
  place.size == lanes.size
    and (any index, lane in lanes {
      not lane.is_stop
        and lane.rule.matcher.accepts(place[index])
        and lane.rule.token.is_like(token)
    })
    and every index, lane in lanes {
      if not lane.is_stop and lane.rule.matcher.accepts(place[index]) {
        token.rank.place() <= lane.rule.token.rank.place()
      }
    }
}

spec fn has_no_winner(lanes: [Lane], place: [Int]) -> Bool {
  place.size == lanes.size
    and every index, lane in lanes { lane.is_stop or not lane.rule.matcher.accepts(place[index]) }
}

proof fn path_is_part(lanes: [Lane], path: Path, token: Token) {
  require path.is_right(lanes) and is_best(token, lanes, path.place)

  claim is_part_of(token, path.pattern, lanes)
}

spec fn spans_no_match(lanes: [Lane], pattern: [Piece]) -> Bool {
  every text: [Char] {
    every length in 0..=text.size {
      not (spans(pattern, text, 0, length) and is_wanted(lanes, text, length))
    }
  }
}

proof fn path_is_no_match(lanes: [Lane], path: Path) {
  require path.is_right(lanes)

  claim if has_no_winner(lanes, path.place) { spans_no_match(lanes, path.pattern) }
}

// No match is lost on the way.

spec fn Path.begins(self, text: [Char], length: Int) -> Bool {
  any at in 0..=length { spans(@pattern, text, 0, at) }
}

spec fn reach(paths: [Path], text: [Char], length: Int) -> Bool {
  any path in paths { path.begins(text, length) }
}

// Each match that one of the paths begins is spanned by a pattern, or begun by a later path.
spec fn hands_on(lanes: [Lane], paths: [Path], patterns: [Pattern], later: [Path]) -> Bool {
  every text: [Char] {
    every length in 0..=text.size {
      if is_wanted(lanes, text, length) and reach(paths, text, length) {
        (any pattern in patterns { spans(pattern, text, 0, length) }) or reach(later, text, length)
      }
    }
  }
}

spec fn follows_exit(lanes: [Lane], path: Path, exit: Exit, found: [Path]) -> Bool {
  opaque

  every text: [Char] {
    every length in 0..=text.size {
      every at in 0..length {
        if is_wanted(lanes, text, length)
            and spans(path.pattern, text, 0, at)
            and exit.chars.has(code_at(text, at)) {
          reach(found, text, length)
        }
      }
    }
  }
}

proof fn exit_is_followed(lanes: [Lane], path: Path, exit: Exit, next: Path, further: [Path]) {
  require next.is_right(lanes) and includes(next.pattern, path.pattern + [Piece.one(exit.chars)])
  require further == [next]
    or (has_no_winner(lanes, next.place) and hands_on(lanes, [next], [next.pattern], further))

  claim follows_exit(lanes, path, exit, further)

  path_is_no_match(lanes, next)
  prove every text: [Char] {
    every length in 0..=text.size {
      every at in 0..length {
        if is_wanted(lanes, text, length)
            and spans(path.pattern, text, 0, at)
            and exit.chars.has(code_at(text, at)) {
          reach(further, text, length)
        }
      }
    }
  } by {
    spans_last_piece(path.pattern, Piece.one(exit.chars), text, at + 1)
    prove spans(next.pattern, text, 0, at + 1)
  }
}

spec fn follow_exits(lanes: [Lane], path: Path, all: [Exit], found: [Path]) -> Bool {
  every exit in all {
    exit.place == path.place or follows_exit(lanes, path, exit, found)
  }
}

proof fn one_more_exit_is_followed(
  lanes: [Lane],
  path: Path,
  all: [Exit],
  at: Int,
  found: [Path],
  further: [Path],
) {
  require 0 <= at < all.size and follow_exits(lanes, path, all[..at], found)
  require follows_exit(lanes, path, all[at], further)

  claim follow_exits(lanes, path, all[..at + 1], found + further)
}

proof fn leaves_by_an_exit(
  lanes: [Lane],
  path: Path,
  all: [Exit],
  found: [Path],
  text: [Char],
  at: Int,
  length: Int,
) {
  require path.is_right(lanes) and are_exits(all, lanes, path.place)
  require every exit in all {
    exit.place == path.place or follows_exit(lanes, path, exit, found)
  }

  require 0 <= at <= length <= text.size <= longest_text
  require is_wanted(lanes, text, length) and spans(path.pattern, text, 0, at)
  decreases length - at

  claim spans(path.pattern, text, 0, length) or reach(found, text, length)

  if at == length { return }

  spec code = code_at(text, at)
  takes_a_character(lanes, path.place, path.place, text, at)
  prove every index, lane in lanes {
    if lane.rule.matches(text, length) { lane.rule.matcher.step(path.place[index], code) != stuck }
  } by {
    if lane.rule.matcher.node_after(text, at + 1) == stuck {
      stays_stuck(lane.rule.matcher, text, at + 1, length)
    }
  }

  if all.first_where(exit => exit.chars.has(code)) is some(exit) {
    if exit.place == path.place {
      leaves_by_an_exit(lanes, path, all, found, text, at + 1, length)
    }
  }
}

proof fn all_exits_are_followed(lanes: [Lane], path: Path, all: [Exit], found: [Path]) {
  require path.is_right(lanes) and are_exits(all, lanes, path.place)
  require every exit in all {
    exit.place == path.place or follows_exit(lanes, path, exit, found)
  }

  claim hands_on(lanes, [path], [path.pattern], found)

  prove every text: [Char] {
    every length in 0..=text.size {
      every at in 0..=length {
        if is_wanted(lanes, text, length) and spans(path.pattern, text, 0, at) {
          spans(path.pattern, text, 0, length) or reach(found, text, length)
        }
      }
    }
  } by {
    leaves_by_an_exit(lanes, path, all, found, text, at, length)
  }
}

proof fn hands_on_one_more(
  lanes: [Lane],
  paths: [Path],
  at: Int,
  patterns: [Pattern],
  earlier: [Path],
  added: [Pattern],
  later: [Path],
) {
  require 0 <= at < paths.size and earlier.is_prefix_of(later)
  require hands_on(lanes, paths[..at], patterns, earlier)
  require later.has(paths[at]) or hands_on(lanes, [paths[at]], added, later)

  claim hands_on(lanes, paths[..at + 1], patterns + added, later)
}

proof fn spans_ending(
  first: [Piece],
  ending: [Piece],
  choices: [Pattern],
  text: [Char],
  length: Int,
) {
  require ending == if choices.size == 0 { [] } else { [Piece.optional(choices)] }
  require length >= 0

  claim spans(first + ending, text, 0, length)
    == (spans(first, text, 0, length)
      or any choice in choices { spans(first + choice, text, 0, length) })

  if choices.size == 0 {} else {
    spans_last_piece(first, Piece.optional(choices), text, length)
    prove every choice in choices {
      spans(first + choice, text, 0, length) == any middle in 0..=length {
        spans(first, text, 0, middle) and spans(choice, text, middle, length)
      }
    } by {
      spans_joined(first, choice, text, 0, length)
    }
  }
}

// The wholes are the path's pattern with each of the choices after it.
spec fn continue_part(
  token: Token,
  lanes: [Lane],
  path: Path,
  choices: [Pattern],
  wholes: [Pattern],
) -> Bool {
  wholes.size == choices.size and every i, whole in wholes {
    whole == path.pattern + choices[i] and is_part_of(token, whole, lanes)
  }
}

proof fn ending_is_right(
  lanes: [Lane],
  token: Token,
  path: Path,
  nexts: [Path],
  choices: [Pattern],
  wholes: [Pattern],
  ending: [Piece],
  pending: [Path],
) {
  require ending == if choices.size == 0 { [] } else { [Piece.optional(choices)] }
  require is_part_of(token, path.pattern, lanes)
    and continue_part(token, lanes, path, choices, wholes)
  require hands_on(lanes, [path], [path.pattern], nexts) and hands_on(lanes, nexts, wholes, pending)

  claim is_part_of(token, path.pattern + ending, lanes)
  claim hands_on(lanes, [path], [path.pattern + ending], pending)

  prove every text: [Char] {
    every length in 0..=text.size {
      spans(path.pattern + ending, text, 0, length)
        == (spans(path.pattern, text, 0, length)
          or any whole in wholes { spans(whole, text, 0, length) })
    }
  } by {
    spans_ending(path.pattern, ending, choices, text, length)
  }
}

spec fn nothing_is_lost(lanes: [Lane], parts: [Rule], pending: [Path]) -> Bool {
  every text: [Char] {
    every length in 0..=text.size {
      if is_wanted(lanes, text, length) {
        (any part in parts { spans(part.pattern, text, 0, length) }) or reach(pending, text, length)
      }
    }
  }
}

proof fn begins_everything(lanes: [Lane], pending: [Path]) {
  require pending.size > 0 and includes(pending[0].pattern, [])

  claim nothing_is_lost(lanes, [], pending)
}

proof fn still_nothing_is_lost(
  lanes: [Lane],
  old_parts: [Rule],
  old_pending: [Path],
  taken: Pattern,
  parts: [Rule],
  pending: [Path],
) {
  require old_pending.size > 0 and nothing_is_lost(lanes, old_parts, old_pending)
  require old_parts.is_prefix_of(parts)
    and old_pending[..old_pending.size - 1].is_prefix_of(pending)
  require hands_on(lanes, [old_pending[old_pending.size - 1]], [taken], pending)
  require spans_no_match(lanes, taken) or any part in parts { part.pattern == taken }

  claim nothing_is_lost(lanes, parts, pending)
}
