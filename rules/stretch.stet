// Makes the rules for tokens that have a run of characters between a head and a tail.
//
// `untangle` can't divide such a token if its run has no limit and may take its tail, since its
// matcher then goes round in a circle. So those rules are made in a form that never needs dividing.

import ./chars { CharSet }
import ./order { may_both_match, would_steal }
import ./pattern { Pattern, Piece }
import ./rule { Rule, Token }
import ./untangle { cut }

// The head and the tail have a set for each character. The run may take none of its own, and has no
// limit if it has no most.
pub data Stretch { head: List<CharSet>, run: CharSet, most: Size?, tail: List<CharSet> }

// Each of the state's other rules has to match one length only, or be a name that ends in a run and
// wins a tie with this token.
pub fn stretch_rules(token: Token, given: [Stretch], others: [Rule]) -> List<Rule> {
  stretches = given.filter(stretch => is_possible(stretch.head + stretch.tail))
  all = others + rules_for(token, stretches.flat_map(stretch => stretch.patterns()))
  var patterns = List<Pattern>(), tangled = List<Stretch>()
  for stretch in stretches {
    // A rule that steals from no other can go first.
    if stretch.most is none and steals(Rule(token, stretch.endless()), all) {
      tangled.push(stretch)
    } else {
      patterns += stretch.patterns()
    }
  }

  if not tangled.is_empty() {
    names = others.filter(rule => rule.is_divisible() and rule.pattern.last() is some(:run(_)))
    patterns += aligned(token, tangled, reach(token, tangled, all), names)
  }

  rules_for(token, patterns)
}

fn rules_for(token: Token, patterns: [Pattern]) -> List<Rule> {
  patterns.map(pattern => Rule(token, pattern))
}

fn steals(rule: Rule, all: [Rule]) -> Bool { all.any(other => would_steal(rule, other)) }

// With a limit, each length gets its own rule, since such rules can always be ordered.
fn Stretch.patterns(self) -> List<Pattern> {
  if @most is some(most) { @shorter_than(most + 1) } else { [@endless()] }
}

fn Stretch.endless(self) -> Pattern { in_turn(@head) + [Piece.run(@run)] + in_turn(@tail) }

// A pattern for each length of run that's under the limit, with the longest first.
fn Stretch.shorter_than(self, limit: Size) -> List<Pattern> {
  List.filled_by(limit, count => in_turn(@head + List.filled(count, @run) + @tail)).reversed()
}

// A length that's beyond every head, and every rule that competes with these, but for its run.
fn reach(token: Token, stretches: [Stretch], all: [Rule]) -> Size {
  var longest = 0
  for stretch in stretches {
    rule = Rule(token, stretch.endless())
    longest = max(longest, stretch.head.size)
    for other in all {
      if may_both_match(rule, other) { longest = max(longest, other.pattern.size) }
    }
  }

  longest + 1
}

// Each short match gets a rule for its length. Any other is taken as a body of at least `depth`
// characters, and then an ending that's as wide as the widest tail. So the longest body has the
// longest match, and the bodies can be divided, since they have no tails.
fn aligned(token: Token, stretches: [Stretch], depth: Size, names: [Rule]) -> List<Pattern> {
  width = stretches.map(stretch => stretch.tail.size).max() else panic("there are some")
  rivals = rules_for(token, stretches.map(stretch => stretch.body(depth))) + names
  var short = List<Pattern>(), endings_after = Map<Pattern, List<Pattern>>()
  for stretch in stretches {
    short += stretch.shorter_than(depth - stretch.head.size + width - stretch.tail.size)
    for part in cut(Rule(token, stretch.body(depth)), rivals) {
      endings_after.get_or_insert(part.pattern, []).push_unique(stretch.ending(width))
    }
  }

  // A name wins wherever it takes the ending too, and is shorter everywhere else.
  for name in names {
    :run(chars) = name.pattern[name.pattern.size - 1] else panic("a name ends in a run")
    for part in cut(name, rivals) {
      if edit endings_after.get(part.pattern) is some(endings) {
        endings = endings.flat_map(ending => not_only(chars, ending))
      }
    }
  }

  endings_after.retain((_, endings) => not endings.is_empty())
  endings_after.map((body, endings) => body + [Piece.either(endings)]) + short
}

fn Stretch.body(self, depth: Size) -> Pattern {
  in_turn(@head + List.filled(depth - @head.size, @run)) + [Piece.run(@run)]
}

fn Stretch.ending(self, width: Size) -> Pattern {
  in_turn(List.filled(width - @tail.size, @run) + @tail)
}

// Narrows an ending to the texts that have some character outside the set.
fn not_only(chars: CharSet, ending: Pattern) -> List<Pattern> {
  var narrowed = List<Pattern>()
  for at, piece in ending {
    if piece is :one(set) and not set.without(chars).is_empty() {
      narrowed.push_unique(ending[..at] + [Piece.one(set.without(chars))] + ending[at + 1..])
    }
  }

  narrowed
}

fn in_turn(sets: [CharSet]) -> Pattern { sets.map(chars => Piece.one(chars)) }

// Engines disagree on an empty set.
fn is_possible(sets: [CharSet]) -> Bool { not sets.any(chars => chars.is_empty()) }
