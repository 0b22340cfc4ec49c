// A language's coloring states, in one editor's terms. All that's left is to lay them out.

import /rules/grammar { Grammar }
import /rules/rule { Action, Rule, Style }
import ./editor { Editor }

// The first section is the one that an editor begins in.
pub data Sheet { name: Text, extensions: List<Text>, sections: List<Section> }

// One state. Its name has only letters and digits, and its style is for text that no entry
// matches. A style is none for plain text.
pub data Section { name: Text, style: Text?, entries: List<Entry> }

// One rule, or several that do the same thing. An entry that enters a state holds the index of its
// section.
pub data Entry { regex: Text, style: Text?, action: Action }

// Keeps the lines of a file short enough to read.
const most_choices = 12

pub fn translate(grammar: Grammar, editor: Editor) -> List<Section> {
  ([grammar.main] + grammar.inner).map(state => {
    runs =
      state.rules.chunks_by(rule => (rule.token.style, rule.token.action, rule.matcher.boundary))
    Section {
      name: state.name,
      style: editor.styles.get(state.style),
      entries: runs.flat_map(run => run.chunks(most_choices).map(rules => entry(rules, editor))),
    }
  })
}

fn entry(rules: [Rule], editor: Editor) -> Entry {
  token = rules[0].token
  regex = editor.dialect.spell(rules.map(rule => rule.pattern), rules[0].matcher.boundary)
  Entry {
    regex: editor.dialect.prefix + regex,
    style: editor.styles.get(token.style),
    action: if token.action is :enter(index) { :enter(index + 1) } else { token.action },
  }
}
