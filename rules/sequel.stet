// What has to follow a rule's text. An editor looks ahead at it, and doesn't take it.

import ./chars { CharSet }
import ./pattern { Pattern }

// One of the choices has to match, after any number of the gaps. With none to choose from, an
// expression would match everywhere.
pub data Sequel { gaps: List<Choice> = [], choices: List<Choice> } where not choices.is_empty()

// It matches where its shape does, and none of its rivals do.
pub data Choice { shape: Shape, rivals: List<Shape> = [] }

// It doesn't match just before a character of the boundary.
pub data Shape { pattern: Pattern, boundary: CharSet = CharSet.empty() }
