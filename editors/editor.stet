// How an editor is described.

import /rules/rule { Style }
import ./regex { Dialect }
import ./sheet { Sheet }

// The editor has to take the first rule that matches, and skip a character that none does.
pub data Editor {
  dialect: Dialect = Dialect {},

  // Its names for the styles. Plain text needs none.
  styles: Map<Style, Text>,

  // Lays out its file.
  write: fn(Sheet) -> File,
}

pub data File { name: Text, text: Text }
