// The shapes that tokens have: a small kind of regular expression that every editor can run.
//
// An editor's engine returns the first match that it finds, and not the longest. Whoever builds a
// pattern keeps the two the same: the characters of a run can't begin what follows it, and the
// choices of an optional piece are listed longest first.

import ./chars { CharSet }

pub type Pattern = List<Piece>

// A run takes any number of its characters, including none.
pub type Piece = one(CharSet) | run(CharSet) | optional(List<Pattern>)

pub fn literal(text: Str, ignores_case: Bool = false) -> Pattern {
  text.chars.map(c => {
    chars = CharSet.only(c)
    Piece.one(if ignores_case { chars.in_both_cases() } else { chars })
  })
}

pub fn may_be_empty(pattern: [Piece]) -> Bool { not pattern.any(piece => piece is :one(_)) }
