// Orders rules so that the first one to match is the one with the longest match.

import ./rule { Rule }
import ./theft { Contest, is_fair }

// All the rules that no order suits. Each would steal from a rule that would steal from it,
// directly or by way of others.
pub data Cycles { members: List<Size> }

// No rule steals text from one that comes after it.
pub spec fn is_ordered(rules: [Rule]) -> Bool {
  every later in 0..rules.size {
    every earlier in 0..later { may_precede(rules[earlier], rules[later]) }
  }
}

pub spec fn may_precede(earlier: Rule, later: Rule) -> Bool {
  is_fair(earlier.matcher, later.matcher, later.outranks(earlier))
}

// Moves a rule back only as far as it has to go, so that rules of a kind mostly stay together.
pub fn order(rules: [Rule]) -> List<Rule> fails Cycles {
  claim if succeeds { is_ordered(result) }
  claim if succeeds {
    every rule in rules { result.has(rule) }
  }

  claim if succeeds {
    every rule in result { rules.has(rule) }
  }

  victims_of = List.filled_by(rules.size, index => victims(rules, index))
  victims_first(victims_of).map(index => rules[index])
}

// Returns each index once, after all of its victims.
fn victims_first(victims_of: [List<Size>]) -> List<Size> fails Cycles {
  claim if succeeds {
    every index in 0..victims_of.size { result.has(index) }
  }

  claim if succeeds {
    every index in result { index < victims_of.size }
  }

  claim if succeeds { respects(victims_of, result) }

  var is_placed = List.filled(victims_of.size, false), placed = List<Size>()
  while is_placed.has(false) {
    // No rule that's been placed comes before one of its victims.
    invariant is_placed.size == victims_of.size and respects(victims_of, placed)
    invariant every index in 0..is_placed.size {
      if is_placed[index] { placed.has(index) }
    }

    invariant every index in placed {
      index < is_placed.size and is_placed[index] and is_ready(victims_of[index], is_placed)
    }

    next = first_ready(victims_of, is_placed) else fail find_cycles(victims_of, is_placed)
    is_placed[next] = true
    placed.push(next)
  }

  placed
}

spec fn respects(victims_of: [List<Size>], placed: [Size]) -> Bool {
  every later in 0..placed.size {
    every earlier in 0..later {
      placed[earlier] != placed[later]
        and victims_of.get(placed[earlier]) is some(others)
        and not others.has(placed[later])
    }
  }
}

// Returns the rules that this one would steal from if it came before them.
fn victims(rules: [Rule], thief: Size) -> List<Size> {
  require thief < rules.size

  claim every other in 0..rules.size {
    other == thief or result.has(other) or may_precede(rules[thief], rules[other])
  }

  var found = List<Size>()
  for index, rule in rules {
    if index != thief and would_steal(rules[thief], rule) { found.push(index) }
  }

  found
}

pub fn would_steal(earlier: Rule, later: Rule) -> Bool {
  claim result or may_precede(earlier, later)

  contest = Contest {
    earlier: earlier.matcher,
    later: later.matcher,
    later_wins_ties: later.outranks(earlier),
  }

  contest.allows_theft()
}

// Whether both have a match at the start of some text.
pub fn may_both_match(a: Rule, b: Rule) -> Bool {
  Contest { earlier: a.matcher, later: b.matcher, later_wins_ties: true }.allows_theft()
    or Contest { earlier: b.matcher, later: a.matcher, later_wins_ties: true }.allows_theft()
}

// The first place among ordered rules where one more can go. There is one for a narrower copy of
// any of them.
pub fn first_place(rules: [Rule], added: Rule) -> Size {
  claim result <= rules.size
  claim every at, rule in rules {
    if at < result { may_precede(rule, added) } else { may_precede(added, rule) }
  }

  place = rules.find_last_where(rule => would_steal(added, rule)).map(at => at + 1) else 0
  if rules[..place].any(rule => would_steal(rule, added)) { panic("a copy can always be placed") }
  place
}

fn first_ready(victims_of: [List<Size>], is_placed: [Bool]) -> Size? {
  for index, others in victims_of {
    if not is_placed[index] and is_ready(others, is_placed) { return index }
  }

  none
}

fn is_ready(others: [Size], is_placed: [Bool]) -> Bool {
  others.all(other => is_placed.get(other) == true)
}

// Each rule that's left waits for another that's left, so some of them have to be in a cycle.
fn find_cycles(victims_of: [List<Size>], is_placed: [Bool]) -> Cycles {
  var members = List<Size>()
  for index, placed in is_placed {
    if not placed and waits_for_itself(victims_of, index) { members.push(index) }
  }

  Cycles { members }
}

fn waits_for_itself(victims_of: [List<Size>], rule: Size) -> Bool {
  var is_seen = List.filled(victims_of.size, false), pending: List<Size> = [rule]
  while pending.pop() is some(thief) {
    for victim in victims_of[thief] {
      if victim == rule { return true }
      if not is_seen[victim] { pending.push(victim) }
      is_seen[victim] = true
    }
  }

  false
}
