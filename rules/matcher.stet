// A pattern as a deterministic automaton, which is the form in which rules are run and compared.

import ./chars { CharSet, code_limit, end_of_text }
import ./pattern { Pattern, Piece, Step, first_steps, may_be_empty }

pub const start = 0

// Where a matcher is once it has read a character that it can't take. It stays there.
pub const stuck = -1

pub data Move { chars: CharSet, target: Int }

type Node { moves: List<Move>, accepts: Bool }

// A match doesn't count if the character after it is in the boundary.
pub type Matcher { nodes: List<Node>, pub readonly boundary: CharSet }

pub fn Matcher.new(pattern: [Piece], boundary: CharSet = CharSet.empty()) -> Matcher {
  // An editor would never get past a rule that matches no text.
  require not may_be_empty(pattern)

  // Each node stands for all that may be left of the pattern at that point.
  var remainders: List<List<Pattern>> = [[copy pattern]], nodes = List<Node>()
  while remainders.get(nodes.size) is some(rests) {
    var node = Node { moves: [], accepts: rests.any(rest => may_be_empty(rest)) }
    for branch in branches(rests.flat_map(rest => first_steps(rest))) {
      target = remainders.find(branch.rests) else remainders.size
      if target == remainders.size { remainders.push(branch.rests) }
      node.moves.push(Move { chars: branch.chars, target })
    }

    nodes.push(node)
  }

  Matcher { nodes, boundary }
}

data Branch { chars: CharSet, rests: List<Pattern> }

// Regroups steps so that no character is in two groups.
fn branches(steps: [Step]) -> List<Branch> {
  var groups = List<Branch>()
  for step in steps {
    var divided = List<Branch>(), unseen = step.chars
    for group in groups {
      var rests = group.rests
      rests.push_unique(step.rest)
      divided.push(Branch { chars: group.chars.within(step.chars), rests })
      divided.push(Branch { chars: group.chars.without(step.chars), rests: group.rests })
      unseen = unseen.without(group.chars)
    }

    divided.push(Branch { chars: unseen, rests: [step.rest] })
    groups = divided.filter(group => not group.chars.is_empty())
  }

  groups
}

pub fn Matcher.moves(self, node: Int) -> [Move] {
  if @nodes.get(node) is some(found) { found.moves } else { [] }
}

pub fn Matcher.accepts(self, node: Int) -> Bool {
  @nodes.get(node) is some(found) and found.accepts
}

pub fn Matcher.step(self, node: Int, code: Int) -> Int {
  @moves(node).first_where(move => move.chars.has(code))?.target else stuck
}

// Whether a match can end at this node, when the given character comes next.
pub fn Matcher.can_end(self, node: Int, next: Int) -> Bool {
  @accepts(node) and not @boundary.has(next)
}

// Returns the first code after this one that a node may treat differently, or else code_limit.
pub fn Matcher.next_edge(self, node: Int, code: Int) -> Int {
  require code < code_limit

  claim code < result <= code_limit
  claim every other in code..result {
    @step(node, other) == @step(node, code) and @can_end(node, other) == @can_end(node, code)
  }

  var edge = if @accepts(node) { @boundary.next_edge(code) } else { code_limit }
  moves = @moves(node)
  for at, move in moves {
    invariant code < edge <= code_limit
    invariant every other in code..edge { @can_end(node, other) == @can_end(node, code) }
    invariant every i in 0..at {
      every other in code..edge { moves[i].chars.has(other) == moves[i].chars.has(code) }
    }

    edge = min(edge, move.chars.next_edge(code))
  }

  edge
}

// Returns the length of the longest match at the start of a text.
pub fn Matcher.longest_match(self, text: [Char]) -> Size? {
  var node = start, longest: Size? = none
  for at, c in text {
    if @can_end(node, Int(c)) { longest = at }
    node = @step(node, Int(c))
    if node == stuck { return longest }
  }

  if @can_end(node, end_of_text) { text.size } else { longest }
}

// Whether the first characters of a text are a match. All claims about rules rest on this.
pub spec fn Matcher.matches(self, text: [Char], length: Int) -> Bool {
  0 <= length <= text.size and @can_end(@node_after(text, length), code_at(text, length))
}

pub spec fn Matcher.node_after(self, text: [Char], length: Int) -> Int {
  if length <= 0 {
    start
  } else {
    @step(@node_after(text, length - 1), code_at(text, length - 1))
  }
}

pub spec fn code_at(text: [Char], at: Int) -> Int {
  if 0 <= at < text.size { Int(text[at]) } else { end_of_text }
}
