// Decides whether one rule can steal another's text, by running both on all texts at once.

import ./chars { code_at, code_limit, end_of_text }
import ./matcher { Matcher, start, stuck }

// Two rules, in the order in which an editor would try them.
pub data Contest { earlier: read Matcher, later: read Matcher, later_wins_ties: Bool }

// How far the two have got in some text.
data Position { earlier: Int, later: Int, earlier_has_matched: Bool }

const opening = Position { earlier: start, later: start, earlier_has_matched: false }

// Returns false only if the earlier rule never takes text that the later one should have.
pub fn Contest.allows_theft(self) -> Bool {
  claim result or is_fair(@earlier, @later, @later_wins_ties)

  var positions: List<Position> = [opening], done = 0
  while positions.get(done) is some(position) {
    invariant every i in 0..done { @is_settled(positions[i], code_limit, positions) }

    // One character stands for all those up to the next edge, since neither rule tells them apart.
    var code = end_of_text
    while code < code_limit {
      invariant @is_settled(position, code, positions)

      if @is_theft(position, code) { return true }
      next = @advance(position, code)
      if next.is_open() { positions.push_unique(next) }
      code = @next_edge(position, code)
    }

    done += 1
  }

  proof settled_is_fair(self, positions)
  false
}

// Whether the later rule has a match that ends here, and that beats all of the earlier one's so
// far.
fn Contest.is_theft(self, position: Position, next: Int) -> Bool {
  if not @later.can_end(position.later, next) { return false }
  if @earlier.can_end(position.earlier, next) {
    @later_wins_ties
  } else {
    position.earlier_has_matched
  }
}

fn Contest.advance(self, position: Position, code: Int) -> Position {
  Position {
    earlier: @earlier.step(position.earlier, code),
    later: @later.step(position.later, code),
    earlier_has_matched: position.earlier_has_matched or @earlier.can_end(position.earlier, code),
  }
}

fn Contest.next_edge(self, position: Position, code: Int) -> Int {
  min(@earlier.next_edge(position.earlier, code), @later.next_edge(position.later, code))
}

// Whether both rules can still end up with a match.
fn Position.is_open(self) -> Bool {
  @later != stuck and (@earlier != stuck or @earlier_has_matched)
}

// Whenever both rules match, the later one's match is shorter, or else the earlier one has one just
// as long and may win the tie.
pub spec fn is_fair(earlier: Matcher, later: Matcher, later_wins_ties: Bool) -> Bool {
  every text: [Char] {
    every long in 0..=text.size {
      every short in 0..=long {
        if earlier.matches(text, short) and later.matches(text, long) {
          earlier.matches(text, long) and not later_wins_ties
        }
      }
    }
  }
}

// No character below the limit shows a theft at this position, or leads to an unlisted one.
spec fn Contest.is_settled(self, position: Position, limit: Int, listed: [Position]) -> Bool {
  every code in end_of_text..limit {
    not @is_theft(position, code)
      and (not @advance(position, code).is_open() or listed.has(@advance(position, code)))
  }
}

spec fn Contest.position_after(self, text: [Char], length: Int) -> Position {
  if length <= 0 { return opening }
  @advance(@position_after(text, length - 1), code_at(text, length - 1))
}

proof fn follows_text(contest: Contest, listed: [Position], text: [Char], length: Int) {
  require listed.has(opening) and 0 <= length <= text.size
  require every position in listed { contest.is_settled(position, code_limit, listed) }

  spec position = contest.position_after(text, length)

  claim position.earlier == contest.earlier.node_after(text, length)
  claim position.later == contest.later.node_after(text, length)
  claim every short in 0..length {
    if contest.earlier.matches(text, short) { position.earlier_has_matched }
  }

  claim if position.is_open() { listed.has(position) }

  if length > 0 { follows_text(contest, listed, text, length - 1) }
}

proof fn settled_is_fair(contest: Contest, listed: [Position]) {
  require listed.has(opening)
  require every position in listed { contest.is_settled(position, code_limit, listed) }

  claim is_fair(contest.earlier, contest.later, contest.later_wins_ties)

  prove every text: [Char] {
    every long in 0..=text.size {
      every short in 0..=long {
        if contest.earlier.matches(text, short) and contest.later.matches(text, long) {
          contest.earlier.matches(text, long) and not contest.later_wins_ties
        }
      }
    }
  } by {
    follows_text(contest, listed, text, long)
  }
}
