// Why the translator keeps the promises.

part of sheet

spec fn Translator.layout(self) -> Layout {
  Layout { grammar: @grammar, editor: @editor, entered: @entered, omissions: @omissions.keys() }
}

spec fn Translator.extends(self, earlier: Translator) -> Bool {
  @layout().extends(earlier.layout())
}

spec fn Layout.extends(self, earlier: Layout) -> Bool {
  identical(@grammar, earlier.grammar)
    and identical(@editor, earlier.editor)
    and earlier.entered.is_prefix_of(@entered)
    and every omission in earlier.omissions { @omissions.has(omission) }
}

proof fn still_joins(
  earlier: Layout,
  later: Layout,
  entry: Entry,
  rules: [Rule],
  kept: [Rule],
  surrounding: Style,
) {
  require later.extends(earlier) and earlier.joins(entry, rules, kept, surrounding)

  claim later.joins(entry, rules, kept, surrounding)
}

proof fn losses_stay_listed(omissions: [Omission], layout: Layout, kept: [Rule], state: State) {
  require every omission in omissions { layout.omissions.has(omission) }
  require lists_losses(omissions, kept, state, layout.grammar, layout.editor)

  claim lists_losses(layout.omissions, kept, state, layout.grammar, layout.editor)
}

proof fn still_shows(earlier: Layout, later: Layout, section: Section, state: State) {
  require later.extends(earlier) and earlier.shows(section, state)

  claim later.shows(section, state)

  prove every grouping: Grouping {
    if earlier.shows_by(section, state, grouping) { later.shows_by(section, state, grouping) }
  } by {
    losses_stay_listed(earlier.omissions, later, grouping.kept, state)
  }
}

proof fn has_still_begun(earlier: Layout, later: Layout, sections: [Section]) {
  require later.extends(earlier) and earlier.has_begun(sections)

  claim later.has_begun(sections)

  still_shows(earlier, later, sections[0], later.grammar.main)
}

proof fn section_is_closed(layout: Layout, section: Section, state: State) {
  require layout.shows(section, state)

  claim every entry in section.entries {
    if entry.action is :enter(index) { 1 <= index <= layout.entered.size }
  }

  claim if state.can_be_left() {
    any entry in section.entries { entry.action is :leave }
  }
}

proof fn sections_can_be_left(layout: Layout, sections: [Section]) {
  require layout.has_begun(sections) and sections.size == 1 + layout.entered.size

  claim every section in sections {
    every entry in section.entries {
      if entry.action is :enter(index) {
        sections.get(index) is some(target) and any exit in target.entries { exit.action is :leave }
      }
    }
  }

  prove every at in 1..sections.size {
    (every entry in sections[at].entries {
      if entry.action is :enter(index) { 1 <= index < sections.size }
    }) and any entry in sections[at].entries { entry.action is :leave }
  } by {
    section_is_closed(layout, sections[at], layout.grammar.inner[layout.entered[at - 1]])
  }
}
