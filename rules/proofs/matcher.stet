// Why a matcher matches what its pattern spans. A pattern becomes steps, and steps become nodes.

part of matcher

// The steps once they're all made, and a text with the place where a match should end.
spec data Trial { steps: List<Step>, text: List<Char>, to: Int }

// Whether some way through the steps, from one of the first, takes the rest of that match.
spec fn Trial.leads(self, first: [Size], from: Int) -> Bool {
  decreases @to - from

  if from >= @to { return from == @to and first.has(finish) }

  any index in first {
    @steps.get(index) is some(step)
      and step.chars.has(code_at(@text, from))
      and @leads(step.next, from + 1)
  }
}

// Starting at `first` is the same as taking the pattern and going on at `after`, whatever steps are
// added later.
spec fn encodes(steps: [Step], first: [Size], pattern: [Piece], after: [Size]) -> Bool {
  opaque

  every trial: Trial {
    every from in 0..=trial.to {
      if steps.is_prefix_of(trial.steps) {
        trial.leads(first, from) == trial.goes_on(pattern, after, from)
      }
    }
  }
}

spec fn Trial.goes_on(self, pattern: [Piece], after: [Size], from: Int) -> Bool {
  any middle in from..=@to {
    spans(pattern, @text, from, middle) and @leads(after, middle)
  }
}

proof fn encodes_run(steps: [Step], first: [Size], chars: CharSet, after: [Size]) {
  require steps.size > 1 and first == after + [steps.size - 1]
  require steps[steps.size - 1].chars == chars and steps[steps.size - 1].next == first

  claim encodes(steps, first, [Piece.run(chars)], after)

  prove every trial: Trial {
    every from in 0..=trial.to {
      if steps.is_prefix_of(trial.steps) {
        trial.leads(first, from) == trial.goes_on([Piece.run(chars)], after, from)
      }
    }
  } by {
    run_leads(trial, steps.size - 1, first, chars, after, from)
  }
}

proof fn run_leads(
  trial: Trial,
  index: Size,
  first: [Size],
  chars: CharSet,
  after: [Size],
  from: Int,
) {
  require finish < index < trial.steps.size and first == after + [index] and from <= trial.to
  require trial.steps[index].chars == chars and trial.steps[index].next == first
  decreases trial.to - from

  claim trial.leads(first, from) == any middle in from..=trial.to {
    Piece.run(chars).spans(trial.text, from, middle) and trial.leads(after, middle)
  }

  prove Piece.run(chars).spans(trial.text, from, from)

  if from < trial.to { run_leads(trial, index, first, chars, after, from + 1) }
}

// The same kind of piece, with these choices.
spec fn with_choices(piece: Piece, choices: [Pattern]) -> Piece {
  if piece is :either(_) { :either(choices) } else { :optional(choices) }
}

proof fn encodes_choice(
  before: [Step],
  steps: [Step],
  others: [Size],
  added: [Size],
  first: [Size],
  piece: Piece,
  choices: [Pattern],
  done: Size,
  after: [Size],
) {
  require done < choices.size and before.is_prefix_of(steps)
  require encodes(before, others, [with_choices(piece, choices[..done])], after)
  require encodes(steps, added, choices[done], after)
  require every index: Size { first.has(index) == (others.has(index) or added.has(index)) }

  spec more = with_choices(piece, choices[..done + 1])

  claim encodes(steps, first, [more], after)

  prove every trial: Trial {
    every from in 0..=trial.to {
      if steps.is_prefix_of(trial.steps) {
        trial.leads(first, from) == trial.goes_on([more], after, from)
      }
    }
  } by {
    try_encoding(steps, added, choices[done], after, trial, from)
    prove trial.leads(first, from) == (trial.leads(others, from) or trial.leads(added, from))
  }
}

proof fn try_encoding(
  steps: [Step],
  first: [Size],
  pattern: [Piece],
  after: [Size],
  trial: Trial,
  from: Int,
) {
  require encodes(steps, first, pattern, after)
  require steps.is_prefix_of(trial.steps) and 0 <= from <= trial.to

  claim trial.leads(first, from) == trial.goes_on(pattern, after, from)
}

proof fn encodes_sequence(
  earlier: [Step],
  steps: [Step],
  first: [Size],
  second: [Size],
  pattern: [Piece],
  after: [Size],
) {
  require pattern.size > 0 and earlier.is_prefix_of(steps)
  require encodes(steps, first, [pattern[0]], second)
  require encodes(earlier, second, pattern[1..], after)

  claim encodes(steps, first, pattern, after)

  prove every trial: Trial {
    every from in 0..=trial.to {
      if steps.is_prefix_of(trial.steps) {
        trial.leads(first, from) == trial.goes_on(pattern, after, from)
      }
    }
  } by {
    try_encoding(steps, first, [pattern[0]], second, trial, from)
    prove every middle in from..=trial.to {
      trial.leads(second, middle) == trial.goes_on(pattern[1..], after, middle)
    }
  }
}

// From steps to nodes.

spec fn takes(steps: [Step], code: Int) -> Bool {
  any step in steps { step.chars.has(code) }
}

// These are all the steps that may come next, once one of the given ones has taken the character.
spec fn follows(next: [Size], steps: [Step], code: Int) -> Bool {
  every index: Size {
    next.has(index) == any step in steps { step.chars.has(code) and step.next.has(index) }
  }
}

spec fn Step.sums_up(self, steps: [Step]) -> Bool {
  every code: Int {
    if @chars.has(code) { follows(@next, steps, code) }
  }
}

spec fn regroups(groups: [Step], steps: [Step]) -> Bool {
  (every group in groups { group.sums_up(steps) }) and every code: Int {
    if takes(steps, code) { takes(groups, code) }
  }
}

// Each character moves the node to the one for the steps that follow it, if there are any.
spec fn Node.stands_for(self, set: [Size], steps: [Step], step_sets: [List<Size>]) -> Bool {
  opaque

  @accepts == set.has(finish)
    and (every index in set { index < steps.size })
    and (every move in @moves {
      step_sets.get(move.target) is some(next) and every code: Int {
        if move.chars.has(code) { follows(next, set.map(index => steps[index]), code) }
      }
    })
    and every code: Int {
      if takes(set.map(index => steps[index]), code) {
        any move in @moves { move.chars.has(code) }
      }
    }
}

proof fn node_is_made(
  node: Node,
  set: [Size],
  groups: [Step],
  steps: [Step],
  step_sets: [List<Size>],
) {
  require every index in set { index < steps.size }
  require regroups(groups, set.map(index => steps[index]))
  require node.accepts == set.has(finish) and node.moves.size == groups.size
  require every i, move in node.moves {
    move.chars == groups[i].chars and step_sets.get(move.target) == groups[i].next
  }

  claim node.stands_for(set, steps, step_sets)
}

spec fn Matcher.stands_for(self, steps: [Step], step_sets: [List<Size>]) -> Bool {
  0 < @nodes.size == step_sets.size
    and every index, node in @nodes { node.stands_for(step_sets[index], steps, step_sets) }
}

// Whether a match can be finished from a node.
spec fn Trial.leads_from(self, node: Int, step_sets: [List<Size>], from: Int) -> Bool {
  step_sets.get(node) is some(set) and @leads(set, from)
}

proof fn takes_a_step(
  matcher: Matcher,
  step_sets: [List<Size>],
  trial: Trial,
  node: Int,
  from: Int,
) {
  require matcher.stands_for(trial.steps, step_sets) and 0 <= from < trial.to

  spec code = code_at(trial.text, from)

  claim trial.leads_from(node, step_sets, from)
    == trial.leads_from(matcher.step(node, code), step_sets, from + 1)

  if step_sets.get(node) is some(set) {
    spec current = set.map(index => trial.steps[index])

    // The node leads to a match just if one of its steps takes this character and then does.
    prove trial.leads(set, from)
      == any step in current { step.chars.has(code) and trial.leads(step.next, from + 1) }
    if matcher.moves(node).first_where(move => move.chars.has(code)) is some(move) {
      follows_on(trial, step_sets[move.target], current, code, from + 1)
    }
  }
}

proof fn follows_on(trial: Trial, next: [Size], steps: [Step], code: Int, from: Int) {
  require follows(next, steps, code)

  claim trial.leads(next, from)
    == any step in steps { step.chars.has(code) and trial.leads(step.next, from) }
}

proof fn follows_steps(matcher: Matcher, step_sets: [List<Size>], trial: Trial, length: Int) {
  require matcher.stands_for(trial.steps, step_sets) and 0 <= length <= trial.to

  claim trial.leads(step_sets[start], 0)
    == trial.leads_from(matcher.node_after(trial.text, length), step_sets, length)

  if length > 0 {
    follows_steps(matcher, step_sets, trial, length - 1)
    takes_a_step(matcher, step_sets, trial, matcher.node_after(trial.text, length - 1), length - 1)
  }
}

proof fn nodes_run_pattern(
  matcher: Matcher,
  pattern: [Piece],
  steps: [Step],
  step_sets: [List<Size>],
) {
  require matcher.stands_for(steps, step_sets)
    and encodes(steps, step_sets[start], pattern, [finish])
  require steps.size > finish and steps[finish].chars.is_empty()

  claim matcher.runs(pattern)

  prove every text: [Char] {
    every length in 0..=text.size {
      matcher.accepts(matcher.node_after(text, length)) == spans(pattern, text, 0, length)
    }
  } by {
    spec trial = Trial { steps, text, to: length }
    follows_steps(matcher, step_sets, trial, length)
    try_encoding(steps, step_sets[start], pattern, [finish], trial, 0)
  }
}
