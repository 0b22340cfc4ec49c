// An editor can't recolor a word after it has read it, as `preview` does. So it's given more rules.
// Each is a narrower copy of one of the grammar's own, and goes before that one.

import ../rules/chars { CharSet }
import ../rules/grammar { Grammar }
import ../rules/naming { Naming }
import ../rules/pattern { Pattern, Piece }
import ../rules/rule { Rule, Style, Token }
import ../rules/sequel { Sequel, Shape }
import ../rules/state { State }

pub fn with_recoloring(grammar: Grammar) -> Grammar {
  inner = grammar.inner.map(state => recolored(state, grammar))
  Grammar(recolored(grammar.main, grammar), inner, grammar.naming)
}

// Only code has identifiers, so a string or a comment gets no more rules.
fn recolored(take state: State, grammar: Grammar) -> State {
  identifiers = state.rules.filter(rule => rule.token.is_identifier())
  for rule in identifiers {
    // What's added later goes earlier, so an initial wins over a call.
    if call_rule(rule, grammar.naming) is some(call) { state.add(call) }
    for narrower in initial_rules(rule, grammar.naming) { state.add(narrower) }
  }

  state
}

fn initial_rules(identifier: Rule, naming: Naming) -> List<Rule> {
  naming.initials.filter_map(initials => {
    token = recoloring(identifier.token, "a name with an initial", initials.style)
    Rule(token, try beginning_with(identifier.pattern, initials.chars))
  })
}

fn call_rule(identifier: Rule, naming: Naming) -> Rule? {
  if naming.calls.is_empty() { return none }

  token = recoloring(identifier.token, "a name before a call character", :function)
  call = Shape { pattern: [:one(naming.calls)] }
  Rule(token, identifier.pattern).followed_by(Sequel { choices: [call] })
}

fn recoloring(token: Token, word: Str, style: Style) -> Token {
  Token { ..token, label: "the color of {word}", style, only_colors: true }
}

// Returns none if no such identifier begins with one of the characters.
fn beginning_with(identifier: [Piece], chars: CharSet) -> Pattern? {
  [:one(first), ..] = identifier else panic("an identifier begins with a character")
  if first.overlaps(chars) { [Piece.one(first.within(chars))] + identifier[1..] } else { none }
}
