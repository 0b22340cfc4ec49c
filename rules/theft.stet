// Decides whether one rule can steal another's text, by running both on all texts at once.

import ./chars { code_limit, end_of_text }
import ./matcher { Matcher, code_at, start, stuck }

// Two rules, in the order in which an editor would try them.
pub data Contest { earlier: read Matcher, later: read Matcher, later_wins_ties: Bool }

// How far the two have got in some text.
data Position { earlier: Int, later: Int, earlier_has_matched: Bool }

const opening = Position { earlier: start, later: start, earlier_has_matched: false }

// Returns false only if the earlier rule never takes text that the later one should have.
pub fn Contest.allows_theft(self) -> Bool {
  var positions: List<Position> = [opening], done = 0
  while positions.get(done) is some(position) {
    // One character stands for all those up to the next edge, since neither rule tells them apart.
    var code = end_of_text
    while code < code_limit {
      if @is_theft(position, code) { return true }
      next = @advance(position, code)
      if next.is_open() { positions.push_unique(next) }
      code = @next_edge(position, code)
    }

    done += 1
  }

  false
}

// Whether the later rule has a match that ends here, and that beats all of the earlier one's so
// far.
fn Contest.is_theft(self, position: Position, next: Int) -> Bool {
  if not @later.can_end(position.later, next) { return false }
  if @earlier.can_end(position.earlier, next) {
    @later_wins_ties
  } else {
    position.earlier_has_matched
  }
}

fn Contest.advance(self, position: Position, code: Int) -> Position {
  Position {
    earlier: @earlier.step(position.earlier, code),
    later: @later.step(position.later, code),
    earlier_has_matched: position.earlier_has_matched or @earlier.can_end(position.earlier, code),
  }
}

fn Contest.next_edge(self, position: Position, code: Int) -> Int {
  min(@earlier.next_edge(position.earlier, code), @later.next_edge(position.later, code))
}

// Whether both rules can still end up with a match.
fn Position.is_open(self) -> Bool {
  @later != stuck and (@earlier != stuck or @earlier_has_matched)
}
