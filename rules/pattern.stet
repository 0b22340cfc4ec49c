// The shapes that tokens have: a small kind of regular expression that every editor can run.
//
// An editor's engine returns the first match that it finds, and not the longest. Whoever builds a
// pattern keeps the two the same: the characters of a run can't begin what follows it, and the
// choices of an optional piece are listed longest first.

import ./chars { CharSet, code_at }

pub type Pattern = List<Piece>

// A run takes any number of its characters, including none.
pub type Piece = one(CharSet) | run(CharSet) | optional(List<Pattern>)

// What a pattern means: whether the characters from one place to another have its shape.
pub spec fn spans(pattern: [Piece], text: [Char], from: Int, to: Int) -> Bool {
  if pattern.size == 0 { return from == to }

  any middle in from..=to {
    pattern[0].spans(text, from, middle) and spans(pattern[1..], text, middle, to)
  }
}

pub spec fn Piece.spans(self, text: [Char], from: Int, to: Int) -> Bool {
  match self {
    :one(chars) => to == from + 1 and chars.has(code_at(text, from))
    :run(chars) => every at in from..to { chars.has(code_at(text, at)) }
    :optional(choices) => from == to or any choice in choices { spans(choice, text, from, to) }
  }
}

pub fn literal(text: Str, ignores_case: Bool = false) -> Pattern {
  text.chars.map(c => {
    chars = CharSet.only(c)
    Piece.one(if ignores_case { chars.in_both_cases() } else { chars })
  })
}

pub fn may_be_empty(pattern: [Piece]) -> Bool { not pattern.any(piece => piece is :one(_)) }

pub proof fn spans_one_piece(piece: Piece, text: [Char], from: Int, to: Int) {
  require from <= to

  claim spans([piece], text, from, to) == piece.spans(text, from, to)

  prove spans([piece][1..], text, to, to)
}
