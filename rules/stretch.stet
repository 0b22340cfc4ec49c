// Makes the rules for tokens that have a run of characters between a head and a tail.
//
// Where a run may take its own tail, `untangle` would make a part for each way to read the run, and
// with no limit it would never finish. So these rules are made in forms that can be ordered whole.

import ./chars { CharSet }
import ./order { may_both_match, would_steal }
import ./pattern { Pattern, Piece }
import ./rule { Rule, Token }
import ./untangle { cut }

// A set for each character of a text.
pub type Sets = List<CharSet>

// The run may take no characters, and has no limit if it has no most.
pub data Stretch { head: Sets, run: CharSet, most: Size?, tail: Sets }

// Each of the state's other rules has to match one length only, or else be a name: a head and a run
// that win a tie with this token. What a name matches is left to it, and it's then shorter than any
// of these that matches.
pub fn stretch_rules(token: Token, given: [Stretch], others: [Rule]) -> List<Rule> {
  stretches = given.filter(stretch => is_possible(stretch.head + stretch.tail))
  all = others + rules_for(token, stretches.flat_map(stretch => stretch.patterns()))
  names = others.filter_map(rule => as_name(rule.pattern))
  var patterns = List<Pattern>(), tangled = List<Stretch>()
  for stretch in stretches {
    if stretch.most is some(most) {
      patterns += by_length(stretch, most + 1, names)
    } else if steals(Rule(token, stretch.endless()), all) {
      tangled.push(stretch)
    } else {
      patterns.push(stretch.endless())
    }
  }

  rules_for(token, patterns + aligned(token, tangled, reach(token, tangled, all), names))
}

fn rules_for(token: Token, patterns: [Pattern]) -> List<Rule> {
  patterns.map(pattern => Rule(token, pattern))
}

// A rule that steals from no other can go first.
fn steals(rule: Rule, all: [Rule]) -> Bool { all.any(other => would_steal(rule, other)) }

fn Stretch.patterns(self) -> List<Pattern> {
  if @most is some(most) { by_length(self, most + 1, []) } else { [@endless()] }
}

fn Stretch.endless(self) -> Pattern { in_turn(@head) + [Piece.run(@run)] + in_turn(@tail) }

fn as_name(pattern: Pattern) -> Stretch? {
  :run(run) = try pattern.last() else return none
  head = pattern.filter_map(piece => if piece is :one(chars) { chars } else { none })
  name = Stretch { head, run, most: none, tail: [] }
  if name.endless() == pattern { name } else { none }
}

// A pattern for each length of run that's under the limit. Such rules can always be ordered.
fn by_length(stretch: Stretch, limit: Size, names: [Stretch]) -> List<Pattern> {
  var patterns = List<Pattern>()
  for count in reverse 0..limit {
    sets = stretch.with_run_of(count)
    var choices: List<Sets> = [sets]
    for name in names {
      if name.head.size <= sets.size { choices = unlike(choices, name.padded_head(sets.size)) }
    }

    if not choices.is_empty() { patterns.push(one_of(choices)) }
  }

  patterns
}

// A length that's beyond every head, and every rule that competes with these, but for its run.
fn reach(token: Token, stretches: [Stretch], all: [Rule]) -> Size {
  var longest = 0
  for stretch in stretches {
    rule = Rule(token, stretch.endless())
    longest = max(longest, stretch.head.size)
    for other in all {
      if may_both_match(rule, other) { longest = max(longest, other.pattern.size) }
    }
  }

  longest + 1
}

// Each short match gets a rule for its length. Any other is taken as a body of at least `depth`
// characters, and then an ending that's as wide as the widest tail. So the longest body has the
// longest match, and the bodies can be divided, since they have no tails.
fn aligned(token: Token, stretches: [Stretch], depth: Size, names: [Stretch]) -> List<Pattern> {
  width = stretches.map(stretch => stretch.tail.size).max() else return []
  rivals = rules_for(
    token,
    stretches.map(stretch => stretch.body(depth)) + names.map(name => name.endless()),
  )
  var short = List<Pattern>(), endings_after = Map<Pattern, List<Sets>>()
  for stretch in stretches {
    short += by_length(stretch, depth - stretch.head.size + width - stretch.tail.size, names)
    for part in cut(Rule(token, stretch.body(depth)), rivals) {
      endings_after.get_or_insert(part.pattern, []).push_unique(stretch.padded_tail(width))
    }
  }

  for name in names {
    for part in cut(Rule(token, name.endless()), rivals) {
      if edit endings_after.get(part.pattern) is some(endings) {
        endings = unlike(endings, name.padded_tail(width))
      }
    }
  }

  endings_after.retain((_, endings) => not endings.is_empty())
  endings_after.map((body, endings) => body + one_of(endings)) + short
}

fn Stretch.with_run_of(self, count: Size) -> Sets { @head + List.filled(count, @run) + @tail }

fn Stretch.body(self, depth: Size) -> Pattern { in_turn(@padded_head(depth)) + [Piece.run(@run)] }

fn Stretch.padded_head(self, size: Size) -> Sets { @head + List.filled(size - @head.size, @run) }

fn Stretch.padded_tail(self, size: Size) -> Sets { List.filled(size - @tail.size, @run) + @tail }

// Narrows the choices to the texts that don't fit the unwanted sets, which are as many as theirs.
fn unlike(choices: [Sets], unwanted: Sets) -> List<Sets> {
  choices.flat_map(sets => {
    List.filled_by(sets.size, at => first_differing_at(at, sets, unwanted)).filter(is_possible)
  })
}

fn first_differing_at(place: Size, sets: Sets, unwanted: Sets) -> Sets {
  List.filled_by(sets.size, at => {
    if at < place {
      sets[at].within(unwanted[at])
    } else if at == place {
      sets[at].without(unwanted[at])
    } else {
      sets[at]
    }
  })
}

fn one_of(choices: [Sets]) -> Pattern {
  if choices is [only] { in_turn(only) } else { [:either(choices.map(sets => in_turn(sets)))] }
}

fn in_turn(sets: [CharSet]) -> Pattern { sets.map(chars => Piece.one(chars)) }

// Engines disagree on an empty set.
fn is_possible(sets: Sets) -> Bool { not sets.any(chars => chars.is_empty()) }
