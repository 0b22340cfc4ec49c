// How an editor is described.

import ../rules/rule { Style }
import ./regex { Dialect }
import ./sheet { Sheet }

// The editor has to take the first rule that matches, and skip a character that none does.
pub data Editor {
  dialect: Dialect = Dialect {},

  // Its names for the styles. Plain text needs none.
  styles: Map<Style, Text>,

  // Whether a state that was entered can enter another, and be returned to.
  nests_states: Bool = true,

  // Otherwise the editor begins each line in its first state.
  spans_lines: Bool = true,

  // Whether it tries the rules that leave a state before the others, wherever they're listed.
  tries_closers_first: Bool = false,

  // Whether it skips some entries on lines that it doesn't show. The rules that it may skip then
  // get entries of their own.
  skips_entries: Bool = false,

  // Whether its file can say which files to color.
  lists_extensions: Bool = true,

  // Lays out its file.
  write: fn(Sheet) -> File,
}

pub data File { name: Text, text: Text }
