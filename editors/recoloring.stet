// An editor can't recolor a word after it has read it, as `preview` does. So it's given more rules.
// Each is a narrower copy of one of the grammar's own, and goes before that one.

import ../rules/chars { CharSet }
import ../rules/grammar { Grammar }
import ../rules/line_end { line_end }
import ../rules/naming { Naming, blanks }
import ../rules/order { would_steal }
import ../rules/pattern { Pattern, Piece }
import ../rules/rule { Announcement, Rule, Style, Token }
import ../rules/sequel { Choice, Sequel, Shape }
import ../rules/state { State }

// An announced word is read in a state of its own, which it then leaves. Those states come last.
type Recolorer { grammar: read Grammar, announced: List<Announcement> = [] }

pub fn with_recoloring(grammar: Grammar) -> Grammar {
  claim keeps_rules(result.main, grammar.main)
  claim every at, state in grammar.inner {
    result.inner.get(at) is some(recolored) and keeps_rules(recolored, state)
  }

  var recolorer = Recolorer { grammar }
  main = recolorer.recolored(grammar.main)
  var inner = List<State>()
  for state in grammar.inner { inner.push(recolorer.recolored(state)) }
  for announced in recolorer.announced {
    inner.push(word_state(announced, inner.size + 1, grammar.naming))
  }

  Grammar(main, inner, grammar.naming)
}

spec fn keeps_rules(recolored: State, state: State) -> Bool {
  every rule in state.rules { recolored.rules.has(rule) }
}

// Only code has words, so a string or a comment gets no more rules.
fn Recolorer.recolored(edit self, state: State) -> State {
  claim keeps_rules(result, state)

  var added = List<Rule>()
  for identifier in state.rules.filter(rule => rule.token.is_identifier()) {
    // What's added later goes earlier, so an initial wins over a call.
    if call_rule(identifier, @grammar.naming) is some(call) { added.push(call) }
    added += initial_rules(identifier, @grammar.naming)
  }

  member_marks = state.rules.filter(rule => rule.token.announces is :member)
  if not member_marks.is_empty() and word_ahead(state.rules) is some(word) {
    added += @announcing(member_marks, word)
  }

  // Those that define alike are kept together, so that they share their long lookahead.
  definers = state.rules.filter(rule => rule.token.announces is :definition(_))
  if not definers.is_empty() and identifier_ahead(state.rules) is some(identifier) {
    together = definers.group_by(rule => rule.token.announces).values().flat_map(alike => alike)
    added += @announcing(together, identifier)
  }

  var recolored = copy state
  for rule in take added { recolored.add(rule) }
  recolored
}

// Each copy enters the word's state, but only where the word is sure to be the next token.
fn Recolorer.announcing(edit self, announcers: [Rule], word: Sequel) -> List<Rule> {
  var copies = List<Rule>()
  for rule in announcers {
    @announced.push_unique(rule.token.announces)
    at = @announced.find(rule.token.announces) else panic("it was just listed")
    token = Token {
      ..recoloring(rule.token, "a word after {rule.token.label}", rule.token.style),
      action: :enter(@grammar.inner.size + at),
    }

    copies.push(Rule(token, rule.pattern, rule.matcher.boundary).followed_by(word))
  }

  copies
}

// A keyword is spelled as an identifier, so it needs a choice of its own only where it beats
// something that would beat an identifier, such as a number. Returns none if no token is a
// word.
fn word_ahead(rules: [Rule]) -> Sequel? {
  others = rules.filter(rule => not (rule.token.is_identifier() or rule.token.may_be_member))
  words = rules.filter(rule => {
    rule.token.is_identifier()
      or (rule.token.may_be_member and others.any(other => would_steal(other, rule)))
  })

  if words.is_empty() { return none }
  Sequel { choices: words.map(word => unbeaten(word, others)) }
}

// A space or a tab is passed over only where no token begins with it. Returns none if no token is
// an identifier, as where each would be a number.
fn identifier_ahead(rules: [Rule]) -> Sequel? {
  others = rules.filter(rule => not rule.token.is_identifier())
  identifiers = rules.filter(rule => rule.token.is_identifier())
  if identifiers.is_empty() { return none }

  stray = Token { label: "a blank", style: :plain, rank: :general }
  Sequel {
    gaps: blanks.chars.map(c => unbeaten(Rule(stray, [:one(CharSet.only(c))]), others)),
    choices: identifiers.map(identifier => unbeaten(identifier, others)),
  }
}

// Matches where the rule does, and none of the others would go before it.
fn unbeaten(rule: Rule, others: [Rule]) -> Choice {
  rivals = others.filter(other => would_steal(rule, other))
  Choice { shape: shape(rule), rivals: rivals.map(rival => shape(rival)) }
}

fn shape(rule: Rule) -> Shape {
  Shape { pattern: rule.pattern, boundary: rule.matcher.boundary }
}

const word_end = Token { label: "a word", style: :plain, rank: :general, action: :leave }

fn word_state(announced: Announcement, number: Int, naming: Naming) -> State {
  ends: List<Rule> = if announced is :definition(style) {
    [Rule(Token { ..word_end, style }, naming.identifier)]
  } else {
    member_rules(naming)
  }

  // The word always comes first. But with this end, the state needs no editor that spans lines.
  State("word{number}", :plain, ends + [line_end()])
}

// No two of these give one word different styles, since editors don't agree on which of two ends
// goes first.
fn member_rules(naming: Naming) -> List<Rule> {
  var rules = initial_rules(Rule(word_end, naming.identifier), naming)
  var others = CharSet.empty().complement()
  for initials in naming.initials { others = others.without(initials.chars) }
  if beginning_with(naming.identifier, others) is some(pattern) {
    if call_rule(Rule(word_end, pattern), naming) is some(call) { rules.push(call) }
    rules.push(Rule(word_end, pattern, naming.word_rest.union(naming.calls)))
  }

  rules
}

fn initial_rules(identifier: Rule, naming: Naming) -> List<Rule> {
  naming.initials.filter_map(initials => {
    token = recoloring(identifier.token, "a name with an initial", initials.style)
    Rule(token, try beginning_with(identifier.pattern, initials.chars))
  })
}

fn call_rule(identifier: Rule, naming: Naming) -> Rule? {
  if naming.calls.is_empty() { return none }

  token = recoloring(identifier.token, "a name before a call character", :function)
  call = Choice { shape: Shape { pattern: [:one(naming.calls)] } }
  Rule(token, identifier.pattern).followed_by(Sequel { choices: [call] })
}

fn recoloring(token: Token, word: Str, style: Style) -> Token {
  Token { ..token, label: "the color of {word}", style, only_colors: token.action is :stay }
}

// Returns none if no such identifier begins with one of the characters.
fn beginning_with(identifier: [Piece], chars: CharSet) -> Pattern? {
  [:one(first), ..] = identifier else panic("an identifier begins with a character")
  if first.overlaps(chars) { [Piece.one(first.within(chars))] + identifier[1..] } else { none }
}
