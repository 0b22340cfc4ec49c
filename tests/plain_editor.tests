// An editor that follows a sheet's entries, and has just the abilities that it's described with.

import ../build/states
import ../editors/editor { Editor, File }
import ../editors/recoloring { with_recoloring }
import ../editors/regex { Dialect }
import ../editors/sheet { Sheet, translate }
import ../language { Language }
import ../rules/rule { Style }
import ./backtracking { Regex, ends, parse }

// It can represent everything, and calls each style by its own name.
pub fn capable() -> Editor {
  Editor { styles: Map.of(Style.all, style => (style, "{style}")), write: outline }
}

pub fn without_lookahead() -> Editor {
  Editor { ..capable(), dialect: Dialect { not_before: none } }
}

// Writes a line for each state, with each rule's expression and style.
fn outline(sheet: Sheet) -> File {
  lines = sheet.sections.map(section => {
    entries = section.entries.map(entry => "{entry.regex}={entry.style else "plain"}")
    "{section.name}: {entries.join(" ")}"
  })

  File { name: "outline", text: lines.join("\n") }
}

// What the editor's `write` is given for a language.
pub fn sheet_for(language: Language, editor: Editor) -> Sheet {
  translate(language.name, language.extensions, with_recoloring(states.build(language)), editor)
}

// Holds the expression of each entry of each section.
pub type PlainEditor { abilities: Editor, sheet: Sheet, regexes: List<List<Regex>> }

pub fn PlainEditor.new(abilities: Editor, take sheet: Sheet) -> PlainEditor {
  regexes = sheet.sections.map(section => section.entries.map(entry => {
    if abilities.dialect.not_before is none and entry.regex.contains("(?!") {
      panic("it can't look ahead")
    }

    parse(entry.regex)
  }))

  PlainEditor { abilities, sheet, regexes }
}

// Returns the name of each character's style.
pub fn PlainEditor.color(self, text: Str) -> List<Text> {
  chars = text.char_list()
  var styles = List<Text>(), entered = List<Size>()
  while styles.size < chars.size {
    current = entered.last() else 0
    section = @sheet.sections[current]
    if @first_match(current, chars, styles.size) is some((index, end)) {
      entry = section.entries[index]
      styles.grow_to(end, entry.style else "plain")
      match entry.action {
        :stay => {}
        :enter(target) => entered.push(target)
        :leave => _ = entered.pop() else panic("the first state can't be left")
      }
    } else {
      styles.push(section.style else "plain")
    }

    if entered.size > 1 and not @abilities.nests_states { panic("it can't nest states") }
    if chars[styles.size - 1] == '\n' and not @abilities.spans_lines { entered.clear() }
  }

  styles
}

// Returns the entry that it takes, and where the match ends.
fn PlainEditor.first_match(self, section: Size, text: [Char], at: Int) -> (Int, Int)? {
  entries = @sheet.sections[section].entries
  var turns = List.filled_by(entries.size, index => index)
  if @abilities.tries_closers_first { turns.sort_by(index => entries[index].action is not :leave) }
  for index in turns {
    if ends(@regexes[section][index], text, at).first() is some(end) { return (index, end) }
  }

  none
}
