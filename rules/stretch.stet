// Makes the rules for tokens that have a run of characters between a head and a tail.
//
// Where a run may take its own tail, `untangle` would make a part for each way to read the run, and
// with no limit it would never finish. So these rules are made in forms that can be ordered whole.
//
// For example, take the escape mark % and two long escapes whose set is ab and that have no limit.
// One has the tail a, and the other has bb. A run takes at least one character, so the head of each
// stretch is %[ab], and as patterns they're %[ab][ab]*a and %[ab][ab]*bb. Neither can go first,
// since the first would take just %aa from %aabb, and the second just %abb from %abba.
//
// 1. `body_depth` picks a length beyond the fixed pieces of every rule that competes. It's 6 here,
//    since the longer pattern has 5 pieces.
// 2. `ending` pads each tail with its run's set until it's as wide as the widest. That gives [ab]a
//    and bb.
// 3. `body` drops the tail, and pads the head with the run's set to the depth. That gives
//    %[ab]{5}[ab]* for both.
// 4. `with_aligned_endings` joins each body with all the endings that may follow it, which gives
//    %[ab]{5}[ab]*([ab]a|bb). An engine gives back as little of a run as it can, and the endings
//    are equally wide, so its first match of that is the longest.
// 5. That pattern takes 8 characters or more. Each shorter match gets a pattern for its one length,
//    such as %[ab]a, %[ab]bb and %[ab][ab]a, and those can always be ordered.
//
// A string's variables compete too, and win a tie. Say that % is also a variable mark, and a name
// has only the letter a. Then the body is divided by the variable %aa*, and the part that has only
// that letter, %a{5}a*, loses the ending aa. It keeps ba and bb. Each short pattern leaves out the
// variables too. tests/long_escapes.tests checks both examples.

part proofs/stretch

import ./chars { CharSet, code_at }
import ./divide { divide_alone }
import ./order { may_both_match, would_steal }
import ./pattern { Pattern, Piece, spans, spans_joined, spans_last_piece, spans_single_characters }
import ./rule { Rule, Token }

// A set for each character of a text.
pub type Sets = List<CharSet>

pub spec fn fits(sets: [CharSet], text: [Char], from: Int) -> Bool {
  every at, chars in sets { chars.has(code_at(text, from + at)) }
}

// The run may take no characters, and has no limit if it has no most.
pub data Stretch { head: Sets, run: CharSet, most: Size?, tail: Sets }

pub spec fn Stretch.matches(self, text: [Char], length: Int) -> Bool {
  end = length - @tail.size
  @head.size <= end
    and not (@most is some(most) and end - @head.size > most)
    and fits(@head, text, 0)
    and (every at in @head.size..end { @run.has(code_at(text, at)) })
    and fits(@tail, text, end)
}

pub spec fn any_matches(stretches: [Stretch], text: [Char], length: Int) -> Bool {
  any stretch in stretches { stretch.matches(text, length) }
}

// Each of the state's other rules has to match one length only, or else be one of the string's
// variables: a head and a run that win a tie with this token. What a variable matches is left to
// it, so it's never the longer one.
pub fn stretch_rules(token: Token, given: [Stretch], others: [Rule]) -> List<Rule> {
  proved require token.is_inert()

  claim every rule in result { rule.token == token }
  claim every text: [Char] {
    every length in 0..=text.size {
      if any rule in result { rule.matches(text, length) } {
        any_matches(given, text, length)
      } else {
        not any_matches(given, text, length) or any other in others { other.matches(text, length) }
      }
    }
  }

  stretches = given.filter(stretch => is_possible(stretch.head) and is_possible(stretch.tail))
  all = others + rules_for(token, each_alone(stretches, []))
  variables = others.filter_map(as_variable)
  tangled = stretches.filter(stretch => stretch.is_tangled(token, all))
  rest = stretches.filter(stretch => not tangled.has(stretch))
  patterns = each_alone(rest, variables)
  more = with_aligned_endings(token, tangled, body_depth(token, tangled, all), variables)
  proof stand_together(patterns, rest, more, tangled, given, variables)
  proof variables_are_rules(variables, others)
  rules_for(token, patterns + more)
}

fn rules_for(token: Token, patterns: [Pattern]) -> List<Rule> {
  claim every rule in result { rule.token == token }
  claim every text: [Char] {
    every length in 0..=text.size {
      any_spans(patterns, text, length) == any rule in result { rule.matches(text, length) }
    }
  }

  patterns.map(pattern => Rule(token, pattern))
}

// Reads a rule as a stretch with no tail, if it's a variable's.
fn as_variable(rule: Rule) -> Stretch? {
  claim if result is some(variable) { are_variables([variable]) and is_rule_for(rule, variable) }

  :run(run) = try rule.pattern.last() else return none
  head = rule.pattern.filter_map(piece => if piece is :one(chars) { chars } else { none })
  variable = Stretch { head, run, most: none, tail: [] }
  if variable.endless() == rule.pattern and not rule.looks_ahead() { variable } else { none }
}

// Rules that match one length can always be ordered, and one that steals from no other can go
// first.
fn Stretch.is_tangled(self, token: Token, all: [Rule]) -> Bool {
  claim if result { @most is none }

  if @most is not none { return false }

  rule = Rule(token, @endless())
  all.any(other => would_steal(rule, other))
}

fn each_alone(stretches: [Stretch], variables: [Stretch]) -> List<Pattern> {
  proved require are_variables(variables)

  claim stand_for(result, stretches, variables)

  var patterns = List<Pattern>()
  for stretch in stretches {
    if stretch.most is some(most) {
      patterns += stretch.by_length(most + 1, variables)
    } else {
      patterns.push(stretch.endless())
    }
  }

  patterns
}

fn Stretch.endless(self) -> Pattern {
  proved require @most is none

  claim is_pattern_for(result, self)

  head = in_turn(@head)
  tail = in_turn(@tail)
  proof spans_stretch(self, head, tail)
  head + [Piece.run(@run)] + tail
}

// A pattern for each length of run that's under the limit.
fn Stretch.by_length(self, limit: Size, variables: [Stretch]) -> List<Pattern> {
  proved require are_variables(variables) and not (@most is some(most) and limit > most + 1)

  spec around = @head.size + @tail.size

  claim take_lengths(result, [self], variables, 0, around + limit)

  var patterns = List<Pattern>()
  for count in reverse 0..limit {
    invariant take_lengths(patterns, [self], variables, around + count, around + limit)

    choices = apart_from(variables, @with_run_of(count))
    if not choices.is_empty() { patterns.push(one_of(choices)) }
  }

  patterns
}

fn Stretch.with_run_of(self, count: Size) -> Sets {
  proved require not (@most is some(most) and count > most)

  claim result.size == @head.size + count + @tail.size
  claim every text: [Char] { fits(result, text, 0) == @matches(text, result.size) }

  @head + List.filled(count, @run) + @tail
}

// The ways to fit the sets without being a variable.
fn apart_from(variables: [Stretch], sets: Sets) -> List<Sets> {
  proved require are_variables(variables)

  claim avoid(result, variables, sets)

  var choices: List<Sets> = [sets]
  for at, variable in variables {
    invariant avoid(choices, variables[..at], sets)

    if variable.head.size <= sets.size {
      choices = unlike(choices, variable.with_run_of(sets.size - variable.head.size))
    }
  }

  choices
}

// The least length of a body. It's beyond every head, and every rule that competes with these, but
// for its run. So a rule of one length is shorter than any match that has a body.
fn body_depth(token: Token, stretches: [Stretch], all: [Rule]) -> Size {
  proved require every stretch in stretches { stretch.most is none }

  claim every stretch in stretches { stretch.head.size <= result }

  var longest = 0
  for stretch in stretches {
    rule = Rule(token, stretch.endless())
    longest = max(longest, stretch.head.size)
    for other in all {
      if may_both_match(rule, other) { longest = max(longest, other.pattern.size) }
    }
  }

  longest + 1
}

// The endings that may follow each body.
type Endings = Map<Pattern, List<Sets>>

// Each short match gets a rule for its length. Any other is taken as a body of at least `depth`
// characters, and then an ending that's as wide as the widest tail. So the longest body has the
// longest match, and the bodies can be divided, since they have no tails.
fn with_aligned_endings(
  token: Token,
  stretches: [Stretch],
  depth: Size,
  variables: [Stretch],
) -> List<Pattern> {
  proved require token.is_inert() and are_variables(variables)
  proved require every stretch in stretches { stretch.most is none and stretch.head.size <= depth }

  claim stand_for(result, stretches, variables)

  width = stretches.map(stretch => stretch.tail.size).max() else return []
  bodies = stretches.map(stretch => stretch.body(depth)) + variables
  rivals = rules_for(token, bodies.map(body => body.endless()))
  var short = List<Pattern>(), endings_after = Endings()
  for at, stretch in stretches {
    invariant take_lengths(short, stretches[..at], variables, 0, depth + width)
    invariant take_from(endings_after, stretches[..at], depth, width)

    short += stretch.by_length(depth - stretch.head.size + width - stretch.tail.size, variables)
    body = stretch.body(depth)
    ending = stretch.ending(width)
    proof body_and_ending(stretch, body, ending)
    add_ending(edit endings_after, divided(token, body, rivals), ending)
  }

  spec whole = endings_after
  for variable in variables {
    invariant lack_only_variables(endings_after, whole, variables, width)

    ending = variable.ending(width)
    proof variable_goes_on(variable, ending)
    remove_ending(edit endings_after, divided(token, variable, rivals), ending)
  }

  joined(endings_after, width) + short
}

// What comes before the ending, in a match that's long enough to have one.
fn Stretch.body(self, depth: Size) -> Stretch {
  Stretch { ..self, head: @head + List.filled(depth - @head.size, @run), tail: [] }
}

// The last `width` characters of such a match, which are the end of its run and then its tail.
fn Stretch.ending(self, width: Size) -> Sets { List.filled(width - @tail.size, @run) + @tail }

// Cuts a body into parts, so that each rival matches all of a part's texts or none of them. The
// rivals are all the bodies and the variables, so a part that two of them share is the same pattern
// for both, and collects the endings of both.
fn divided(token: Token, body: Stretch, rivals: [Rule]) -> List<Pattern> {
  proved require token.is_inert() and body.most is none

  claim stand_for(result, [body], [])

  divide_alone(Rule(token, body.endless()), rivals).map(part => part.pattern)
}

fn add_ending(edit endings_after: Endings, bodies: [Pattern], ending: Sets) {
  proved require have_width(endings_after, ending.size)

  claim add_up(endings_after, old endings_after, bodies, ending)

  for at, body in bodies {
    invariant add_up(endings_after, old endings_after, bodies[..at], ending)

    endings_after.get_or_insert(body, []).push_unique(ending)
  }
}

fn remove_ending(edit endings_after: Endings, bodies: [Pattern], ending: Sets) {
  proved require have_width(endings_after, ending.size)

  claim lack_only(endings_after, old endings_after, bodies, ending)

  for body in bodies {
    if edit endings_after.get(body) is some(endings) { endings = unlike(endings, ending) }
  }
}

fn joined(endings_after: Endings, width: Size) -> List<Pattern> {
  proved require have_width(endings_after, width)

  claim every text: [Char] {
    every length in 0..=text.size {
      any_spans(result, text, length)
        == (length >= width and meet_at(endings_after, text, length - width))
    }
  }

  endings_after.filter_map((body, endings) => {
    if endings.is_empty() { none } else { ended(body, endings) }
  })
}

fn ended(body: Pattern, endings: [Sets]) -> Pattern {
  claim every text: [Char] {
    every length in 0..=text.size {
      spans(result, text, 0, length) == any sets in endings {
        length >= sets.size
          and spans(body, text, 0, length - sets.size)
          and fits(sets, text, length - sets.size)
      }
    }
  } by {
    spans_joined(body, one_of(endings), text, 0, length)
  }

  body + one_of(endings)
}

// Narrows the choices to the texts that don't fit the unwanted sets.
fn unlike(choices: [Sets], unwanted: Sets) -> List<Sets> {
  proved require have_size(choices, unwanted.size)

  claim narrow(result, choices, unwanted)

  choices.flat_map(sets => differing(sets, unwanted))
}

// Has a choice for each place where a text may first differ, so that no text fits two of them.
fn differing(sets: Sets, unwanted: Sets) -> List<Sets> {
  proved require sets.size == unwanted.size

  claim narrow(result, [sets], unwanted)

  var choices = List<Sets>(), alike = copy sets
  for at, chars in unwanted {
    invariant have_size(choices, sets.size) and alike.size == sets.size
    invariant share_out(sets, unwanted[..at], alike, choices)

    var choice = copy alike
    choice[at] = alike[at].without(chars)
    spec before = alike
    alike[at] = alike[at].within(chars)
    proof splits_at(before, at, chars, alike, choice)
    if is_possible(choice) { choices.push(choice) }
  }

  choices
}

fn one_of(choices: [Sets]) -> Pattern {
  claim takes_one_of(result, choices)

  if choices is [only] { in_turn(only) } else { [:either(choices.map(sets => in_turn(sets)))] }
}

fn in_turn(sets: [CharSet]) -> Pattern {
  claim takes_in_turn(result, sets)

  pattern = sets.map(chars => Piece.one(chars))
  proof spans_sets(pattern, sets)
  pattern
}

// Engines disagree on an empty set.
fn is_possible(sets: Sets) -> Bool {
  claim result or never_fit(sets)

  not sets.any(chars => chars.is_empty())
}
