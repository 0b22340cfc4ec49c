// What an editor is given for a grammar. `translate` is proved to keep these promises.

part of sheet

pub spec fn keeps_promises(sheet: Sheet, grammar: Grammar, editor: Editor) -> Bool {
  any entered: List<Size> {
    sheet.sections.size == 1 + entered.size
      and Layout { grammar, editor, entered, omissions: sheet.omissions }.has_begun(sheet.sections)
  }
}

// The sections after the first are for the inner states that `entered` lists.
spec data Layout {
  grammar: Grammar,
  editor: Editor,
  entered: List<Size>,
  omissions: List<Omission>,
}

spec fn Layout.has_begun(self, sections: [Section]) -> Bool {
  1 <= sections.size <= 1 + @entered.size
    and @shows(sections[0], @grammar.main)
    and every at in 1..sections.size {
      @grammar.inner.get(@entered[at - 1]) is some(state) and @shows(sections[at], state)
    }
}

spec fn Layout.shows(self, section: Section, state: State) -> Bool {
  opaque

  any grouping: Grouping { @shows_by(section, state, grouping) }
}

// The rules of a state that are kept, and those of each entry.
spec data Grouping { kept: List<Rule>, groups: List<List<Rule>> }

// Each rule is in an entry, in its turn, or else is listed as left out.
spec fn Layout.shows_by(self, section: Section, state: State, grouping: Grouping) -> Bool {
  Grouping { kept, groups } = grouping
  is_fit(kept, state, @grammar, @editor)
    and lists_losses(@omissions, kept, state, @grammar, @editor)
    and groups.flat_map(group => group) == kept
    and section.style == @editor.styles.get(state.style)
    and section.entries.size == groups.size
    and every at, entry in section.entries { @joins(entry, groups[at], kept, state.style) }
}

// The entry is spelled from all of these rules' patterns, and does what each of them does.
spec fn Layout.joins(self, entry: Entry, rules: [Rule], kept: [Rule], surrounding: Style) -> Bool {
  can_share(rules)
    and @leads_to(entry.action, rules[0].token.action)
    and is_styled(entry, rules[0].token.style, surrounding, @editor)
    and is_spelled(entry.regex, rules, kept, @editor)
}

// A rule that leaves has an entry to itself, since it may have to give way to others.
spec fn can_share(rules: [Rule]) -> Bool {
  rules.size > 0 and (rules.size == 1 or not rules[0].leaves()) and every rule in rules {
    rule.token.style == rules[0].token.style
      and rule.token.action == rules[0].token.action
      and rule.matcher.boundary == rules[0].matcher.boundary
      and rule.sequel == rules[0].sequel
  }
}

spec fn Layout.leads_to(self, written: Action, action: Action) -> Bool {
  :enter(index) = action else return written == action
  written is :enter(section) and @entered.get(section - 1) == index
}

spec fn is_styled(entry: Entry, style: Style, surrounding: Style, editor: Editor) -> Bool {
  entry.style == editor.styles.get(
    if style is :plain or editor.styles.has(style) { style } else { surrounding }
  )
}

spec fn is_spelled(regex: Str, rules: [Rule], kept: [Rule], editor: Editor) -> Bool {
  if not (0 < rules.size <= Size.max_items() and kept.size <= Size.max_items()) { return false }

  dialect = editor.dialect
  patterns = rules.map(rule => rule.pattern)
  first = rules[0]
  rivals(first, kept, editor) returns _
    and giving_way(rivals(first, kept, editor), dialect) returns _
    and dialect.spell(patterns, first.matcher.boundary, first.sequel) returns _
    and regex
      == dialect.prefix
        + giving_way(rivals(first, kept, editor), dialect)
        + dialect.spell(patterns, first.matcher.boundary, first.sequel)
}
