// A language's coloring states, in one editor's terms. All that's left is to lay them out.

import ../rules/chars { CharSet }
import ../rules/grammar { Grammar }
import ../rules/rule { Action, Rule, Style }
import ../rules/state { State }
import ./editor { Editor }
import ./limits { Omission, fit, rivals }

// The first section is the one that an editor begins in.
pub data Sheet {
  name: Text,
  extensions: List<Text>,
  sections: List<Section>,
  omissions: List<Omission>,
} where can_leave_all(sections)

// One state. Its name has only letters and digits, and its style is for text that no entry
// matches. A style is none for plain text.
pub data Section { name: Text, style: Text?, entries: List<Entry> }

// One rule, or several that do the same thing. An entry that enters a state holds the index of its
// section.
pub data Entry { regex: Text, style: Text?, action: Action }

// The lines of a comment to begin the file with.
pub fn Sheet.notes(self) -> List<Text> {
  var lines: List<Text> = [
    "Generated from a description of {@name}'s tokens. The order of the rules matters.",
  ]

  if not @omissions.is_empty() { lines.push("Not represented:") }
  lines + @omissions.map(omission => "- {omission}")
}

fn can_leave_all(sections: [Section]) -> Bool {
  sections.all(section => section.entries.all(entry => {
    :enter(index) = entry.action else return true
    sections.get(index) is some(target) and target.entries.any(exit => exit.action is :leave)
  }))
}

// Keeps the lines of a file short enough to read.
const most_choices = 12

// An inner state gets a section only once some entry enters it.
type Translator {
  grammar: read Grammar,
  editor: read Editor,
  entered: List<Size> = [],
  omissions: Set<Omission> = Set(),
}

pub fn translate(name: Str, extensions: [Text], grammar: Grammar, editor: Editor) -> Sheet {
  var translator = Translator { grammar, editor }
  var sections: List<Section> = [translator.section(grammar.main)]
  while translator.entered.get(sections.size - 1) is some(index) {
    sections.push(translator.section(grammar.inner[index]))
  }

  var omissions = translator.omissions.keys()
  if not editor.lists_extensions and not extensions.is_empty() { omissions.push(:extensions) }
  Sheet { name, extensions, sections, omissions }
}

fn Translator.section(edit self, state: State) -> Section {
  fitted = fit(state, @grammar, @editor)
  @omissions.extend(fitted.omissions)

  var entries = List<Entry>()
  for run in fitted.rules.chunks_by(effect) {
    for rules in run.chunks(if run[0].leaves() { 1 } else { most_choices }) {
      entries.push(@entry(rules, rivals(rules[0], fitted.rules, @editor), state.style))
    }
  }

  Section { name: state.name, style: @editor.styles.get(state.style), entries }
}

// Neighbors that agree in these can share an entry. Vim goes on to the next line after any match of
// an expression that could take a line break, so a rule that does is kept apart.
fn effect(rule: Rule) -> (Style, Action, CharSet, Bool) {
  (rule.token.style, rule.token.action, rule.matcher.boundary, rule.takes_line_break())
}

// The entry gives way wherever one of its rivals matches.
fn Translator.entry(edit self, rules: [Rule], gives_way_to: [Rule], surrounding: Style) -> Entry {
  token = rules[0].token
  var action = token.action
  if action is :enter(index) {
    @entered.push_unique(index)
    action = :enter(1 + (@entered.find(index) else panic("it was just listed")))
  }

  is_known = token.style is :plain or @editor.styles.has(token.style)
  dialect = @editor.dialect
  guards = gives_way_to.map(
    rival => dialect.unless(dialect.spell([rival.pattern], rival.matcher.boundary))
  )
  regex = dialect.spell(rules.map(rule => rule.pattern), rules[0].matcher.boundary)
  Entry {
    regex: dialect.prefix + guards.join("") + regex,
    style: @editor.styles.get(if is_known { token.style } else { surrounding }),
    action,
  }
}
