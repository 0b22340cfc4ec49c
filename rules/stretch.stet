// Makes the rules for tokens that have a run of characters between a head and a tail.
//
// Where a run may take its own tail, `untangle` would make a part for each way to read the run, and
// with no limit it would never finish. So these rules are made in forms that can be ordered whole.

part proofs/stretch

import ./chars { CharSet, code_at }
import ./divide { divide_alone }
import ./order { may_both_match, would_steal }
import ./pattern { Pattern, Piece, spans, spans_joined, spans_last_piece, spans_single_characters }
import ./rule { Rule, Token }

// A set for each character of a text.
pub type Sets = List<CharSet>

pub spec fn fits(sets: [CharSet], text: [Char], from: Int) -> Bool {
  every at, chars in sets { chars.has(code_at(text, from + at)) }
}

// The run may take no characters, and has no limit if it has no most.
pub data Stretch { head: Sets, run: CharSet, most: Size?, tail: Sets }

pub spec fn Stretch.matches(self, text: [Char], length: Int) -> Bool {
  end = length - @tail.size
  @head.size <= end
    and not (@most is some(most) and end - @head.size > most)
    and fits(@head, text, 0)
    and (every at in @head.size..end { @run.has(code_at(text, at)) })
    and fits(@tail, text, end)
}

pub spec fn any_matches(stretches: [Stretch], text: [Char], length: Int) -> Bool {
  any stretch in stretches { stretch.matches(text, length) }
}

// Each of the state's other rules has to match one length only, or else be a name: a head and a run
// that win a tie with this token. What a name matches is left to it, so it's never the longer one.
pub fn stretch_rules(token: Token, given: [Stretch], others: [Rule]) -> List<Rule> {
  proved require token.is_inert()

  claim every rule in result { rule.token == token }
  claim every text: [Char] {
    every length in 0..=text.size {
      if any rule in result { rule.matches(text, length) } {
        any_matches(given, text, length)
      } else {
        not any_matches(given, text, length) or any other in others { other.matches(text, length) }
      }
    }
  }

  stretches = given.filter(stretch => is_possible(stretch.head) and is_possible(stretch.tail))
  all = others + rules_for(token, each_alone(stretches, []))
  names = others.filter_map(as_name)
  tangled = stretches.filter(stretch => stretch.is_tangled(token, all))
  rest = stretches.filter(stretch => not tangled.has(stretch))
  patterns = each_alone(rest, names)
  more = aligned(token, tangled, reach(token, tangled, all), names)
  proof stand_together(patterns, rest, more, tangled, given, names)
  proof names_are_rules(names, others)
  rules_for(token, patterns + more)
}

fn rules_for(token: Token, patterns: [Pattern]) -> List<Rule> {
  claim every rule in result { rule.token == token }
  claim every text: [Char] {
    every length in 0..=text.size {
      any_spans(patterns, text, length) == any rule in result { rule.matches(text, length) }
    }
  }

  patterns.map(pattern => Rule(token, pattern))
}

fn as_name(rule: Rule) -> Stretch? {
  claim if result is some(name) { are_names([name]) and is_rule_for(rule, name) }

  :run(run) = try rule.pattern.last() else return none
  head = rule.pattern.filter_map(piece => if piece is :one(chars) { chars } else { none })
  name = Stretch { head, run, most: none, tail: [] }
  if name.endless() == rule.pattern and not rule.looks_ahead() { name } else { none }
}

// Rules that match one length can always be ordered, and one that steals from no other can go
// first.
fn Stretch.is_tangled(self, token: Token, all: [Rule]) -> Bool {
  claim if result { @most is none }

  if @most is not none { return false }

  rule = Rule(token, @endless())
  all.any(other => would_steal(rule, other))
}

fn each_alone(stretches: [Stretch], names: [Stretch]) -> List<Pattern> {
  proved require are_names(names)

  claim stand_for(result, stretches, names)

  var patterns = List<Pattern>()
  for stretch in stretches {
    if stretch.most is some(most) {
      patterns += stretch.by_length(most + 1, names)
    } else {
      patterns.push(stretch.endless())
    }
  }

  patterns
}

fn Stretch.endless(self) -> Pattern {
  proved require @most is none

  claim is_pattern_for(result, self)

  head = in_turn(@head)
  tail = in_turn(@tail)
  proof spans_stretch(self, head, tail)
  head + [Piece.run(@run)] + tail
}

// A pattern for each length of run that's under the limit.
fn Stretch.by_length(self, limit: Size, names: [Stretch]) -> List<Pattern> {
  proved require are_names(names) and not (@most is some(most) and limit > most + 1)

  spec around = @head.size + @tail.size

  claim take_lengths(result, [self], names, 0, around + limit)

  var patterns = List<Pattern>()
  for count in reverse 0..limit {
    invariant take_lengths(patterns, [self], names, around + count, around + limit)

    choices = apart_from(names, @with_run_of(count))
    if not choices.is_empty() { patterns.push(one_of(choices)) }
  }

  patterns
}

fn Stretch.with_run_of(self, count: Size) -> Sets {
  proved require not (@most is some(most) and count > most)

  claim result.size == @head.size + count + @tail.size
  claim every text: [Char] { fits(result, text, 0) == @matches(text, result.size) }

  @head + List.filled(count, @run) + @tail
}

// The ways to fit the sets without being a name.
fn apart_from(names: [Stretch], sets: Sets) -> List<Sets> {
  proved require are_names(names)

  claim avoid(result, names, sets)

  var choices: List<Sets> = [sets]
  for at, name in names {
    invariant avoid(choices, names[..at], sets)

    if name.head.size <= sets.size {
      choices = unlike(choices, name.with_run_of(sets.size - name.head.size))
    }
  }

  choices
}

// A length that's beyond every head, and every rule that competes with these, but for its run.
fn reach(token: Token, stretches: [Stretch], all: [Rule]) -> Size {
  proved require every stretch in stretches { stretch.most is none }

  claim every stretch in stretches { stretch.head.size <= result }

  var longest = 0
  for stretch in stretches {
    rule = Rule(token, stretch.endless())
    longest = max(longest, stretch.head.size)
    for other in all {
      if may_both_match(rule, other) { longest = max(longest, other.pattern.size) }
    }
  }

  longest + 1
}

// The endings that may follow each body.
type Endings = Map<Pattern, List<Sets>>

// Each short match gets a rule for its length. Any other is taken as a body of at least `depth`
// characters, and then an ending that's as wide as the widest tail. So the longest body has the
// longest match, and the bodies can be divided, since they have no tails.
fn aligned(token: Token, stretches: [Stretch], depth: Size, names: [Stretch]) -> List<Pattern> {
  proved require token.is_inert() and are_names(names)
  proved require every stretch in stretches { stretch.most is none and stretch.head.size <= depth }

  claim stand_for(result, stretches, names)

  width = stretches.map(stretch => stretch.tail.size).max() else return []
  bodies = stretches.map(stretch => stretch.body(depth)) + names
  rivals = rules_for(token, bodies.map(body => body.endless()))
  var short = List<Pattern>(), endings_after = Endings()
  for at, stretch in stretches {
    invariant take_lengths(short, stretches[..at], names, 0, depth + width)
    invariant take_from(endings_after, stretches[..at], depth, width)

    short += stretch.by_length(depth - stretch.head.size + width - stretch.tail.size, names)
    body = stretch.body(depth)
    ending = stretch.ending(width)
    proof body_and_ending(stretch, body, ending)
    add_ending(edit endings_after, divided(token, body, rivals), ending)
  }

  spec whole = endings_after
  for name in names {
    invariant lack_only_names(endings_after, whole, names, width)

    ending = name.ending(width)
    proof name_goes_on(name, ending)
    remove_ending(edit endings_after, divided(token, name, rivals), ending)
  }

  joined(endings_after, width) + short
}

fn Stretch.body(self, depth: Size) -> Stretch {
  Stretch { ..self, head: @head + List.filled(depth - @head.size, @run), tail: [] }
}

fn Stretch.ending(self, width: Size) -> Sets { List.filled(width - @tail.size, @run) + @tail }

// Cuts a body into parts, so that each rival matches all of a part's texts or none of them.
fn divided(token: Token, body: Stretch, rivals: [Rule]) -> List<Pattern> {
  proved require token.is_inert() and body.most is none

  claim stand_for(result, [body], [])

  divide_alone(Rule(token, body.endless()), rivals).map(part => part.pattern)
}

fn add_ending(edit endings_after: Endings, bodies: [Pattern], ending: Sets) {
  proved require have_width(endings_after, ending.size)

  claim add_up(endings_after, old endings_after, bodies, ending)

  for at, body in bodies {
    invariant add_up(endings_after, old endings_after, bodies[..at], ending)

    endings_after.get_or_insert(body, []).push_unique(ending)
  }
}

fn remove_ending(edit endings_after: Endings, bodies: [Pattern], ending: Sets) {
  proved require have_width(endings_after, ending.size)

  claim lack_only(endings_after, old endings_after, bodies, ending)

  for body in bodies {
    if edit endings_after.get(body) is some(endings) { endings = unlike(endings, ending) }
  }
}

fn joined(endings_after: Endings, width: Size) -> List<Pattern> {
  proved require have_width(endings_after, width)

  claim every text: [Char] {
    every length in 0..=text.size {
      any_spans(result, text, length)
        == (length >= width and meet_at(endings_after, text, length - width))
    }
  }

  endings_after.filter_map((body, endings) => {
    if endings.is_empty() { none } else { ended(body, endings) }
  })
}

fn ended(body: Pattern, endings: [Sets]) -> Pattern {
  claim every text: [Char] {
    every length in 0..=text.size {
      spans(result, text, 0, length) == any sets in endings {
        length >= sets.size
          and spans(body, text, 0, length - sets.size)
          and fits(sets, text, length - sets.size)
      }
    }
  } by {
    spans_joined(body, one_of(endings), text, 0, length)
  }

  body + one_of(endings)
}

// Narrows the choices to the texts that don't fit the unwanted sets.
fn unlike(choices: [Sets], unwanted: Sets) -> List<Sets> {
  proved require have_size(choices, unwanted.size)

  claim narrow(result, choices, unwanted)

  choices.flat_map(sets => differing(sets, unwanted))
}

// Has a choice for each place where a text may first differ, so that no text fits two of them.
fn differing(sets: Sets, unwanted: Sets) -> List<Sets> {
  proved require sets.size == unwanted.size

  claim narrow(result, [sets], unwanted)

  var choices = List<Sets>(), alike = copy sets
  for at, chars in unwanted {
    invariant have_size(choices, sets.size) and alike.size == sets.size
    invariant share_out(sets, unwanted[..at], alike, choices)

    var choice = copy alike
    choice[at] = alike[at].without(chars)
    spec before = alike
    alike[at] = alike[at].within(chars)
    proof splits_at(before, at, chars, alike, choice)
    if is_possible(choice) { choices.push(choice) }
  }

  choices
}

fn one_of(choices: [Sets]) -> Pattern {
  claim takes_one_of(result, choices)

  if choices is [only] { in_turn(only) } else { [:either(choices.map(sets => in_turn(sets)))] }
}

fn in_turn(sets: [CharSet]) -> Pattern {
  claim takes_in_turn(result, sets)

  pattern = sets.map(chars => Piece.one(chars))
  proof spans_sets(pattern, sets)
  pattern
}

// Engines disagree on an empty set.
fn is_possible(sets: Sets) -> Bool {
  claim result or never_fit(sets)

  not sets.any(chars => chars.is_empty())
}
