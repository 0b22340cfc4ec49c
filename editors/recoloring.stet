// An editor can't recolor a word after it has read it, as `preview` does. So it's given more rules.
// Each is a narrower copy of one of the grammar's own, and goes before that one.

import ../rules/chars { CharSet }
import ../rules/grammar { Grammar }
import ../rules/naming { Initials, Naming }
import ../rules/pattern { Pattern, Piece }
import ../rules/rule { Rule, Style, Token }
import ../rules/state { State }

pub fn with_recoloring(grammar: Grammar) -> Grammar {
  inner = grammar.inner.map(state => recolored(state, grammar))
  Grammar(recolored(grammar.main, grammar), inner, grammar.naming)
}

// Only code has identifiers, so a string or a comment gets no more rules.
fn recolored(take state: State, grammar: Grammar) -> State {
  identifiers = state.rules.filter(rule => rule.token.is_identifier())
  for rule in identifiers {
    for narrower in initial_rules(rule, grammar.naming) { state.add(narrower) }
  }

  state
}

fn initial_rules(identifier: Rule, naming: Naming) -> List<Rule> {
  naming.initials.filter_map(initials => {
    token = Token {
      ..identifier.token,
      label: "initials",
      style: initials.style,
      only_colors: true,
    }

    Rule(token, try beginning_with(identifier.pattern, initials.chars))
  })
}

// Returns none if no such identifier begins with one of the characters.
fn beginning_with(identifier: [Piece], chars: CharSet) -> Pattern? {
  [:one(first), ..] = identifier else panic("an identifier begins with a character")
  if first.overlaps(chars) { [Piece.one(first.within(chars))] + identifier[1..] } else { none }
}
