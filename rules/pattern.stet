// The shapes that tokens have: a small kind of regular expression that every editor can run.
//
// An editor's engine returns the first match that it finds, and not the longest. Whoever builds a
// pattern keeps the two the same: the characters of a run can't begin what follows it, and the
// choices of a piece are listed longest first. A pattern's last run is the exception, if all that
// may follow it has the same length, since an engine gives back as little of a run as it can.

import ./chars { CharSet, code_at, other_case }

pub type Pattern = List<Piece>

// A run takes any number of its characters, including none.
pub type Piece = one(CharSet) | run(CharSet) | optional(List<Pattern>) | either(List<Pattern>)

// What a pattern means: whether the characters from one place to another have its shape.
pub spec fn spans(pattern: [Piece], text: [Char], from: Int, to: Int) -> Bool {
  if pattern.size == 0 { return from == to }

  any middle in from..=to {
    pattern[0].spans(text, from, middle) and spans(pattern[1..], text, middle, to)
  }
}

pub spec fn Piece.spans(self, text: [Char], from: Int, to: Int) -> Bool {
  match self {
    :one(chars) => to == from + 1 and chars.has(code_at(text, from))
    :run(chars) => every at in from..to { chars.has(code_at(text, at)) }
    :optional(choices) => from == to or any choice in choices { spans(choice, text, from, to) }
    :either(choices) => any choice in choices { spans(choice, text, from, to) }
  }
}

pub fn literal(text: Str, ignores_case: Bool = false) -> Pattern {
  claim spells(result, text.chars.remaining(), ignores_case)

  var pattern = Pattern()
  for c in text.char_list() {
    only = CharSet.only(c)
    pattern.push(:one(if ignores_case { only.in_both_cases() } else { only }))
  }

  pattern
}

// Each piece takes one of the characters, in turn.
pub spec fn spells(pattern: [Piece], chars: [Char], ignores_case: Bool) -> Bool {
  pattern.size == chars.size and every at, piece in pattern {
    piece is :one(set) and every code: Int {
      set.has(code)
        == (code == Int(chars[at]) or (ignores_case and other_case(code) == Int(chars[at])))
    }
  }
}

pub fn may_be_empty(pattern: [Piece]) -> Bool {
  not takes_one(pattern) and not (pattern is [:either(choices)] and choices.all(takes_one))
}

fn takes_one(pattern: [Piece]) -> Bool { pattern.any(piece => piece is :one(_)) }

pub proof fn spans_joined(first: [Piece], second: [Piece], text: [Char], from: Int, to: Int) {
  claim spans(first + second, text, from, to) == any middle in from..=to {
    spans(first, text, from, middle) and spans(second, text, middle, to)
  }

  if first.size > 0 {
    prove every next in from..=to {
      spans(first[1..] + second, text, next, to) == any middle in next..=to {
        spans(first[1..], text, next, middle) and spans(second, text, middle, to)
      }
    } by {
      spans_joined(first[1..], second, text, next, to)
    }
  }
}

pub proof fn spans_last_piece(first: [Piece], last: Piece, text: [Char], to: Int) {
  claim spans(first + [last], text, 0, to) == any middle in 0..=to {
    spans(first, text, 0, middle) and last.spans(text, middle, to)
  }

  spans_joined(first, [last], text, 0, to)
}

pub proof fn spans_single_characters(pattern: [Piece], text: [Char], from: Int, to: Int) {
  require every piece in pattern { piece is :one(_) }

  claim spans(pattern, text, from, to)
    == (to == from + pattern.size
      and every at, piece in pattern { piece is :one(set) and set.has(code_at(text, from + at)) })

  if pattern.size > 0 { spans_single_characters(pattern[1..], text, from + 1, to) }
}
