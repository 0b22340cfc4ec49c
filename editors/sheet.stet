// A language's coloring states, in one editor's terms. All that's left is to lay them out.

part promises, proofs/sheet

import ../rules/chars { CharSet }
import ../rules/grammar { Grammar }
import ../rules/rule { Action, Rule, Style }
import ../rules/sequel { Sequel }
import ../rules/state { State }
import ./editor { Editor }
import ./limits { Omission, fit, is_fit, lists_losses, rivals }
import ./regex { Dialect }

// The first section is the one that an editor begins in.
pub data Sheet {
  name: Text,
  extensions: List<Text>,
  sections: List<Section>,
  omissions: List<Omission>,
} where can_leave_all(sections)

// One state. Its name has only letters and digits, and its style is for text that no entry
// matches. A style is none for plain text.
pub data Section { name: Text, style: Text?, entries: List<Entry> }

// One rule, or several that do the same thing. An entry that enters a state holds the index of its
// section.
pub data Entry {
  regex: Text,
  style: Text?,
  action: Action,

  // Whether it only colors a word, so that without it every token would end at the same place.
  is_skippable: Bool = false,
}

// The lines of a comment to begin the file with.
pub fn Sheet.notes(self) -> List<Text> {
  var lines: List<Text> = [
    "Generated from a description of {@name}'s tokens. The order of the rules matters.",
  ]

  if not @omissions.is_empty() { lines.push("Not represented:") }
  lines + @omissions.map(omission => "- {omission}")
}

fn can_leave_all(sections: [Section]) -> Bool {
  sections.all(section => section.entries.all(entry => {
    :enter(index) = entry.action else return true
    sections.get(index) is some(target) and target.entries.any(exit => exit.action is :leave)
  }))
}

// Keeps the lines of a file short enough to read.
const most_choices = 12

// An inner state gets a section only once some entry enters it.
type Translator {
  grammar: read Grammar,
  editor: read Editor,
  entered: List<Size> = [],
  omissions: Set<Omission> = Set(),
}
  claim every omission in @omissions { omission.is_due_to(@editor) }

pub fn translate(name: Str, extensions: [Text], grammar: Grammar, editor: Editor) -> Sheet {
  claim keeps_promises(result, grammar, editor)
  claim result.omissions.has(:extensions) or editor.lists_extensions or extensions.is_empty()
  claim every omission in result.omissions { omission.is_due_to(editor) }

  var translator = Translator { grammar, editor }
  var sections: List<Section> = [translator.section(grammar.main)]
  while translator.entered.get(sections.size - 1) is some(index) {
    // Each section so far shows its state, and the omissions list all that it lost.
    invariant translator.layout().has_begun(sections)

    sections.push(translator.section(grammar.inner[index]))
  }

  var omissions = translator.omissions.keys()
  if not editor.lists_extensions and not extensions.is_empty() { omissions.push(:extensions) }

  spec layout = Layout { ..translator.layout(), omissions }
  proof has_still_begun(translator.layout(), layout, sections)

  // So the test of Sheet's `where` never fails.
  prove can_leave_all(sections) by { sections_can_be_left(layout, sections) }
  Sheet { name, extensions, sections, omissions }
}

fn Translator.section(edit self, state: State) -> Section {
  claim @extends(old self) and @layout().shows(result, state)

  fitted = fit(state, @grammar, @editor)
  @omissions.extend(fitted.omissions)
  spec listed = self

  var entries = List<Entry>()
  groups = share_entries(fitted.rules, @editor.skips_entries)
  for at, rules in groups {
    invariant @extends(listed) and entries.size == at
    invariant every i, entry in entries {
      @layout().joins(entry, groups[i], fitted.rules, state.style)
    }

    spec before = @layout()
    entry = @entry(rules, fitted.rules, state.style)
    prove every i, done in entries {
      @layout().joins(done, groups[i], fitted.rules, state.style)
    } by {
      still_joins(before, @layout(), done, groups[i], fitted.rules, state.style)
    }

    entries.push(entry)
  }

  section = Section { name: state.name, style: @editor.styles.get(state.style), entries }
  proof losses_stay_listed(fitted.omissions, @layout(), fitted.rules, state)
  prove @layout().shows_by(section, state, Grouping { kept: fitted.rules, groups })
  section
}

// Cuts the rules into the groups that share an entry.
fn share_entries(rules: [Rule], skips_entries: Bool) -> List<[Rule]> {
  claim result.flat_map(group => group) == rules
  claim every group in result { can_share(group) }

  var groups = List<[Rule]>()
  runs = rules.chunks_by(rule => (effect(rule), skips_entries and rule.token.only_colors))
  for at, run in runs {
    invariant groups.flat_map(group => group) == runs[..at].flat_map(done => done)
    invariant every group in groups { can_share(group) }

    for group in run.chunks(if run[0].leaves() { 1 } else { most_choices }) {
      invariant groups.flat_map(done => done) + _rest.remaining().flat_map(left => left)
        == runs[..at + 1].flat_map(done => done)
      invariant every done in groups { can_share(done) }

      groups.push(group)
    }
  }

  groups
}

// Neighbors that agree in these can share an entry. Vim goes on to the next line after any match of
// an expression that could take a line break, so a rule that does is kept apart.
fn effect(rule: Rule) -> (Style, Action, CharSet, Sequel?, Bool) {
  (rule.token.style, rule.token.action, rule.matcher.boundary, rule.sequel, rule.takes_line_break())
}

// The entry gives way wherever one of its rivals among the kept rules matches.
fn Translator.entry(edit self, rules: [Rule], kept: [Rule], surrounding: Style) -> Entry {
  proved require can_share(rules)

  claim @extends(old self) and @layout().joins(result, rules, kept, surrounding)

  token = rules[0].token
  var action = token.action
  if action is :enter(index) {
    @entered.push_unique(index)
    action = :enter(1 + (@entered.find(index) else panic("it was just listed")))
  }

  is_known = token.style is :plain or @editor.styles.has(token.style)
  dialect = @editor.dialect
  guards = giving_way(rivals(rules[0], kept, @editor), dialect)
  regex = dialect.spell(rules.map(rule => rule.pattern), rules[0].matcher.boundary, rules[0].sequel)
  Entry {
    regex: dialect.prefix + guards + regex,
    style: @editor.styles.get(if is_known { token.style } else { surrounding }),
    action,
    is_skippable: rules.all(rule => rule.token.only_colors),
  }
}

// Matches no text, and only where none of the rules matches.
fn giving_way(rules: [Rule], dialect: Dialect) -> Text {
  rules.map(rule => dialect.unless(dialect.spell([rule.pattern], rule.matcher.boundary))).join("")
}
