// Decides what an editor has to do without.

import ../rules/grammar { Grammar }
import ../rules/order { is_ordered }
import ../rules/rule { Rule, Style, has_exit }
import ../rules/state { State }
import ../rules/theft { Contest, is_fair }
import ./editor { Editor }

// A feature that an editor can't represent. A Text names a token, as in: the keyword "if".
pub type Omission = lookahead(Text) | nesting(Text) | line_span(Text) | style(Style) | extensions

Omission is Shown {
  fn text(self) -> Text {
    match self {
      :lookahead(token) => "{token} is left out, since the editor can't look ahead in the text"
      :nesting(token) =>
        "{token} means nothing inside a string or a comment, since the editor can't nest states"
      :line_span(token) => "{token} has no effect on the next line, since every state ends there"
      :style(style) => "the editor has no {style} style, so such text looks like what's around it"
      :extensions => "the file can't list extensions, so the editor has to be told which to color"
    }
  }
}

// The rules of a state that an editor can follow, in their order, and what that loses.
pub data Fit { rules: List<Rule>, omissions: List<Omission> }

// A rule that leaves is always kept. If an editor can't follow it, nothing may enter its state.
pub fn fit(state: State, grammar: Grammar, editor: Editor) -> Fit {
  claim if state.can_be_left() { has_exit(result.rules) }
  claim is_fit(result.rules, state, grammar, editor)
  claim lists_losses(result.omissions, result.rules, state, grammar, editor)
  claim every omission in result.omissions { omission.is_due_to(editor) }

  is_nested = state.can_be_left()
  var fitted = Fit { rules: [], omissions: [] }
  for at, rule in state.rules {
    invariant is_ordered(fitted.rules)
      and every kept in fitted.rules { state.rules[..at].has(kept) }

    invariant every done in state.rules[..at] {
      fitted.rules.has(done)
        or (may_leave_out(done, is_nested, editor)
          and fitted.omissions.any(omission => omission.is_about(done)))
    }

    if not rule.leaves() and obstacle(rule, is_nested, grammar, editor) is some(omission) {
      fitted.omissions.push(omission)
    } else {
      fitted.rules.push(rule)
      fitted.omissions += shortfalls(rule, grammar, editor)
    }
  }

  fitted
}

// The kept rules are still in order, and are all that the editor can follow.
pub spec fn is_fit(kept: [Rule], state: State, grammar: Grammar, editor: Editor) -> Bool {
  is_ordered(kept)
    and (every rule in kept {
      state.rules.has(rule)
        and (rule.leaves() or can_follow(rule, state.can_be_left(), grammar, editor))
    })
    and every rule in state.rules {
      kept.has(rule) or may_leave_out(rule, state.can_be_left(), editor)
    }
}

spec fn can_follow(rule: Rule, is_nested: Bool, grammar: Grammar, editor: Editor) -> Bool {
  can_look_ahead = editor.dialect.not_before is not none
  (can_look_ahead or not rule.looks_ahead())
    and (editor.spans_lines or not rule.takes_line_break())
    and if rule.token.action is :enter(index) {
      (editor.nests_states or not is_nested)
        and (can_look_ahead
          or grammar.inner.get(index) is some(target)
            and every exit in target.rules { not exit.leaves() or not exit.looks_ahead() })
    }
}

spec fn may_leave_out(rule: Rule, is_nested: Bool, editor: Editor) -> Bool {
  enters = rule.token.action is :enter(_)
  not rule.leaves()
    and ((editor.dialect.not_before is none and (enters or rule.looks_ahead()))
      or (not editor.spans_lines and rule.takes_line_break())
      or (not editor.nests_states and is_nested and enters))
}

// Nothing is left out silently.
pub spec fn lists_losses(
  omissions: [Omission],
  kept: [Rule],
  state: State,
  grammar: Grammar,
  editor: Editor,
) -> Bool {
  (every rule in state.rules {
    kept.has(rule) or omissions.any(omission => omission.is_about(rule))
  }) and every rule in kept { lists_shortfalls(omissions, rule, grammar, editor) }
}

// A rule that's kept may still lose its style, or have its state cut short at the end of a line.
spec fn lists_shortfalls(
  omissions: [Omission],
  rule: Rule,
  grammar: Grammar,
  editor: Editor,
) -> Bool {
  style = rule.token.style
  (style is :plain or editor.styles.has(style) or omissions.has(:style(style)))
    and if rule.token.action is :enter(index) and not editor.spans_lines {
      omissions.has(:line_span(rule.token.label))
        or grammar.inner.get(index) is some(target)
          and any exit in target.rules { exit.leaves() and exit.takes_line_break() }
    }
}

pub spec fn Omission.is_due_to(self, editor: Editor) -> Bool {
  match self {
    :lookahead(_) => editor.dialect.not_before is none
    :nesting(_) => not editor.nests_states
    :line_span(_) => not editor.spans_lines
    :style(style) => not editor.styles.has(style)
    :extensions => not editor.lists_extensions
  }
}

spec fn Omission.is_about(self, rule: Rule) -> Bool {
  self is :lookahead(token) | :nesting(token) | :line_span(token) and token == rule.token.label
}

// Why a rule has to be left out. Keeping it in part would color text that it shouldn't.
fn obstacle(rule: Rule, is_nested: Bool, grammar: Grammar, editor: Editor) -> Omission? {
  claim if result is some(omission) {
    omission.is_about(rule)
      and omission.is_due_to(editor)
      and (rule.leaves() or may_leave_out(rule, is_nested, editor))
  } else {
    can_follow(rule, is_nested, grammar, editor)
  }

  label = rule.token.label
  can_look_ahead = editor.dialect.not_before is not none
  if not can_look_ahead and rule.looks_ahead() { return :lookahead(label) }
  if not editor.spans_lines and rule.takes_line_break() { return :line_span(label) }

  :enter(index) = rule.token.action else return none
  if is_nested and not editor.nests_states { return :nesting(label) }
  if not can_look_ahead and looks_ahead_to_leave(grammar.inner[index], editor) {
    return :lookahead(label)
  }

  none
}

// What's lost even though a rule is kept.
fn shortfalls(rule: Rule, grammar: Grammar, editor: Editor) -> List<Omission> {
  claim lists_shortfalls(result, rule, grammar, editor)
  claim every omission in result { omission.is_due_to(editor) }

  var lost = List<Omission>()
  style = rule.token.style
  if style is not :plain and not editor.styles.has(style) { lost.push(:style(style)) }
  if not editor.spans_lines
      and rule.token.action is :enter(index)
      and not grammar.inner[index].rules.any(inner => inner.leaves() and inner.takes_line_break()) {
    lost.push(:line_span(rule.token.label))
  }

  lost
}

fn looks_ahead_to_leave(state: State, editor: Editor) -> Bool {
  claim result or every rule in state.rules { not rule.leaves() or not rule.looks_ahead() }

  state.rules.any(rule => {
    rule.leaves() and (rule.looks_ahead() or not rivals(rule, state.rules, editor).is_empty())
  })
}

// The rules that this one would steal from because the editor tries it out of its turn, as a
// string's closer would from a doubled quotation mark.
pub fn rivals(rule: Rule, all: [Rule], editor: Editor) -> List<Rule> {
  claim if editor.tries_closers_first and rule.leaves() {
    every other in all {
      result.has(other) or is_fair(rule.matcher, other.matcher, false)
    }
  } else {
    result.is_empty()
  }

  if not (editor.tries_closers_first and rule.leaves()) { return [] }

  var found = List<Rule>()
  for other in all {
    contest = Contest { earlier: rule.matcher, later: other.matcher, later_wins_ties: false }
    if contest.allows_theft() { found.push(other) }
  }

  found
}
