// Decides what an editor has to do without.

import ../rules/grammar { Grammar }
import ../rules/rule { Rule, Style, has_exit }
import ../rules/state { State }
import ../rules/theft { Contest }
import ./editor { Editor }

// A feature that an editor can't represent. A Text names a token, as in: the keyword "if".
pub type Omission = lookahead(Text) | nesting(Text) | line_span(Text) | style(Style) | extensions

Omission is Shown {
  fn text(self) -> Text {
    match self {
      :lookahead(token) => "{token} is left out, since the editor can't look ahead in the text"
      :nesting(token) =>
        "{token} means nothing inside a string or a comment, since the editor can't nest states"
      :line_span(token) => "{token} has no effect on the next line, since every state ends there"
      :style(style) => "the editor has no {style} style, so such text looks like what's around it"
      :extensions => "the file can't list extensions, so the editor has to be told which to color"
    }
  }
}

// The rules of a state that an editor can follow, in their order, and what that loses.
pub data Fit { rules: List<Rule>, omissions: List<Omission> }

// A rule that leaves is always kept. If an editor can't follow it, nothing may enter its state.
pub fn fit(state: State, grammar: Grammar, editor: Editor) -> Fit {
  claim if state.can_be_left() { has_exit(result.rules) }
  claim every rule in state.rules {
    result.rules.has(rule) or result.omissions.any(omission => omission.is_about(rule))
  }

  is_nested = state.can_be_left()
  var fitted = Fit { rules: [], omissions: [] }
  for at, rule in state.rules {
    invariant every done in state.rules[..at] {
      fitted.rules.has(done)
        or (not done.leaves() and fitted.omissions.any(omission => omission.is_about(done)))
    }

    if not rule.leaves() and obstacle(rule, is_nested, grammar, editor) is some(omission) {
      fitted.omissions.push(omission)
    } else {
      fitted.rules.push(rule)
      fitted.omissions += shortfalls(rule, grammar, editor)
    }
  }

  fitted
}

spec fn Omission.is_about(self, rule: Rule) -> Bool {
  self is :lookahead(token) | :nesting(token) | :line_span(token) and token == rule.token.label
}

// Why a rule has to be left out. Keeping it in part would color text that it shouldn't.
fn obstacle(rule: Rule, is_nested: Bool, grammar: Grammar, editor: Editor) -> Omission? {
  claim if result is some(omission) { omission.is_about(rule) }

  label = rule.token.label
  can_look_ahead = editor.dialect.not_before is not none
  if not can_look_ahead and not rule.matcher.boundary.is_empty() { return :lookahead(label) }
  if not editor.spans_lines and rule.takes_line_break() { return :line_span(label) }

  :enter(index) = rule.token.action else return none
  if is_nested and not editor.nests_states { return :nesting(label) }
  if not can_look_ahead and looks_ahead_to_leave(grammar.inner[index], editor) {
    return :lookahead(label)
  }

  none
}

// What's lost even though a rule is kept.
fn shortfalls(rule: Rule, grammar: Grammar, editor: Editor) -> List<Omission> {
  var lost = List<Omission>()
  style = rule.token.style
  if style is not :plain and not editor.styles.has(style) { lost.push(:style(style)) }
  if not editor.spans_lines
      and rule.token.action is :enter(index)
      and not grammar.inner[index].rules.any(inner => inner.leaves() and inner.takes_line_break()) {
    lost.push(:line_span(rule.token.label))
  }

  lost
}

fn looks_ahead_to_leave(state: State, editor: Editor) -> Bool {
  state.rules.any(rule => {
    has_boundary = not rule.matcher.boundary.is_empty()
    rule.leaves() and (has_boundary or not rivals(rule, state.rules, editor).is_empty())
  })
}

// The rules that this one would steal from because the editor tries it out of its turn, as a
// string's closer would from a doubled quotation mark.
pub fn rivals(rule: Rule, all: [Rule], editor: Editor) -> List<Rule> {
  if not (editor.tries_closers_first and rule.leaves()) { return [] }

  all.filter(other => {
    contest = Contest { earlier: rule.matcher, later: other.matcher, later_wins_ties: false }
    contest.allows_theft()
  })
}
