// A pattern as a deterministic automaton, which is the form in which rules are run and compared.

part proofs/matcher

import ./chars { CharSet, code_at, code_limit, end_of_text }
import ./pattern { Pattern, Piece, may_be_empty, spans }

pub const start = 0

// Where a matcher is once it has read a character that it can't take. It stays there.
pub const stuck = -1

pub data Move { chars: CharSet, target: Int }

type Node { moves: List<Move>, accepts: Bool }

// A match doesn't count if the character after it is in the boundary.
pub type Matcher { nodes: List<Node>, pub readonly boundary: CharSet }

pub fn Matcher.new(pattern: [Piece], boundary: CharSet = CharSet.empty()) -> Matcher {
  // An editor would never get past a rule that matches no text.
  require not may_be_empty(pattern)

  claim result.boundary == boundary and result.runs(pattern)

  var steps: List<Step> = [Step { chars: CharSet.empty(), next: [] }]
  first = add_steps(edit steps, pattern, [finish])

  // Each node stands for the set of steps that may come next.
  var node_of = Map.of_pairs([(first, start)]), step_sets: List<List<Size>> = [first]
  var nodes = List<Node>()
  while step_sets.get(nodes.size) is some(step_set) {
    invariant every set, index in node_of { step_sets.get(index) == set }
    invariant every index, node in nodes { node.stands_for(step_sets[index], steps, step_sets) }

    spec current = step_set
    var node = Node { moves: [], accepts: step_set.has(finish) }
    groups = without_overlap(step_set.map(index => steps[index]))
    for at, step in groups {
      invariant node.accepts == current.has(finish) and node.moves.size == at
      invariant every i, move in node.moves {
        move.chars == groups[i].chars and step_sets.get(move.target) == groups[i].next
      }

      target = node_of.get_or_insert(step.next, step_sets.size)
      if target == step_sets.size { step_sets.push(step.next) }
      node.moves.push(Move { chars: step.chars, target })
    }

    proof node_is_made(node, current, groups, steps, step_sets)

    nodes.push(node)
  }

  matcher = Matcher { nodes, boundary }
  proof nodes_run_pattern(matcher, pattern, steps, step_sets)
  matcher
}

// It matches just the texts that have the pattern's shape, and that its boundary doesn't follow.
pub spec fn Matcher.runs(self, pattern: [Piece]) -> Bool {
  opaque

  every text: [Char] {
    every length in 0..=text.size {
      @matches(text, length)
        == (spans(pattern, text, 0, length) and not @boundary.has(code_at(text, length)))
    }
  }
}

// A place where a pattern takes a character, and the indexes of the steps that may follow it.
data Step { chars: CharSet, next: List<Size> }

// The step that stands for the end of the pattern.
const finish: Size = 0

// Returns the steps that may come first, given those that follow the whole pattern.
fn add_steps(edit steps: List<Step>, pattern: [Piece], after: [Size]) -> List<Size> {
  proved require steps.size > finish

  claim (old steps).is_prefix_of(steps) and encodes(steps, result, pattern, after)

  var next = copy after
  for at, piece in reverse pattern {
    // Starting at `next` takes the pieces that are done, and then goes on at `after`.
    invariant (old steps).is_prefix_of(steps) and encodes(steps, next, pattern[at..], after)

    spec earlier = steps
    following = copy next
    match piece {
      :one(chars) => {
        steps.push(Step { chars, next })
        next = [steps.size - 1]
      }
      :run(chars) => {
        next.push(steps.size)
        steps.push(Step { chars, next })
        proof encodes_run(steps, next, chars, following)
      }
      :optional(choices) | :either(choices) => {
        if piece is :either(_) { next = [] }
        for done, choice in choices {
          spec before = steps
          spec others = next
          added = add_steps(edit steps, choice, following)
          next = merged(next, added)
          proof encodes_choice(before, steps, others, added, next, piece, choices, done, following)
        }
      }
    }

    proof encodes_sequence(earlier, steps, next, following, pattern[at..], after)
  }

  next
}

// Regroups steps so that no character is in two of them.
fn without_overlap(steps: [Step]) -> List<Step> {
  claim regroups(result, steps)

  var groups = List<Step>()
  for at, step in steps {
    invariant regroups(groups, steps[..at])

    var divided = List<Step>(), unseen = step.chars
    for done, group in groups {
      invariant every part in divided { part.sums_up(steps[..at + 1]) }
      invariant every code: Int {
        unseen.has(code) == (step.chars.has(code) and not takes(groups[..done], code))
      }

      invariant every code: Int {
        if takes(groups[..done], code) { takes(divided, code) }
      }

      divided.push(Step {
        chars: group.chars.within(step.chars),
        next: merged(group.next, step.next),
      })

      divided.push(Step { chars: group.chars.without(step.chars), next: group.next })
      unseen = unseen.without(group.chars)
    }

    divided.push(Step { chars: unseen, next: step.next })
    groups = divided.filter(group => not group.chars.is_empty())
  }

  groups
}

fn merged(a: [Size], b: [Size]) -> List<Size> {
  claim every index: Size { result.has(index) == (a.has(index) or b.has(index)) }

  Set.of(a + b).keys().sorted()
}

pub fn Matcher.moves(self, node: Int) -> [Move] {
  if @nodes.get(node) is some(found) { found.moves } else { [] }
}

pub fn Matcher.accepts(self, node: Int) -> Bool {
  @nodes.get(node) is some(found) and found.accepts
}

pub fn Matcher.step(self, node: Int, code: Int) -> Int {
  @moves(node).first_where(move => move.chars.has(code))?.target else stuck
}

// Whether a match can end at this node, when the given character comes next.
pub fn Matcher.can_end(self, node: Int, next: Int) -> Bool {
  @accepts(node) and not @boundary.has(next)
}

// Returns the first code after this one that a node may treat differently, or else code_limit.
pub fn Matcher.next_edge(self, node: Int, code: Int) -> Int {
  require code < code_limit

  claim code < result <= code_limit
  claim every other in code..result {
    @step(node, other) == @step(node, code) and @can_end(node, other) == @can_end(node, code)
  }

  var edge = if @accepts(node) { @boundary.next_edge(code) } else { code_limit }
  moves = @moves(node)
  for at, move in moves {
    invariant every other in code..edge { @can_end(node, other) == @can_end(node, code) }
    invariant every i in 0..at {
      every other in code..edge { moves[i].chars.has(other) == moves[i].chars.has(code) }
    }

    edge = min(edge, move.chars.next_edge(code))
  }

  edge
}

// Returns the length of the longest match at the start of a text.
pub fn Matcher.longest_match(self, text: [Char]) -> Size? {
  claim if result is some(length) { @matches(text, length) }
  claim every length in 0..=text.size {
    if @matches(text, length) { result is some(longest) and length <= longest }
  }

  var node = start, longest: Size? = none
  for at, c in text {
    invariant node == @node_after(text, at)
    invariant every length in 0..at {
      if @matches(text, length) { longest is some(best) and length <= best }
    }

    if @can_end(node, Int(c)) { longest = at }
    node = @step(node, Int(c))
    if node == stuck {
      prove every length in at + 1..=text.size { @node_after(text, length) == stuck }

      return longest
    }
  }

  if @can_end(node, end_of_text) { text.size } else { longest }
}

// Whether the first characters of a text are a match. All claims about rules rest on this.
pub spec fn Matcher.matches(self, text: [Char], length: Int) -> Bool {
  0 <= length <= text.size and @can_end(@node_after(text, length), code_at(text, length))
}

pub spec fn Matcher.node_after(self, text: [Char], length: Int) -> Int {
  if length <= 0 {
    start
  } else {
    @step(@node_after(text, length - 1), code_at(text, length - 1))
  }
}
