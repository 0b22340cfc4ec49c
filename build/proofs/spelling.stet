// Why a pattern matches the text or the identifiers that it was made from.

part of spelling

pub spec fn is_on_one_line(key: [Char]) -> Bool { key.size > 0 and key[0] != '\n' }

pub spec fn Spelling.is_pattern_for(self, pattern: [Piece], key: [Char]) -> Bool {
  opaque

  every text: [Char] {
    every length in 0..=text.size {
      spans(pattern, text, 0, length) == (length == key.size and @begins(text, key))
    }
  }
}

pub spec fn Spelling.is_set_for(self, chars: CharSet, c: Char) -> Bool {
  every text: [Char] {
    every at: Int { chars.has(code_at(text, at)) == @has_at(text, at, c) }
  }
}

pub spec fn Spelling.are_sets_for(self, sets: [CharSet], token: Str) -> Bool {
  sets.size == token.chars.remaining().size and every text: [Char] {
    every from: Int { fits(sets, text, from) == @spells_at(text, from, token) }
  }
}

proof fn literal_is_pattern(spelling: Spelling, pattern: [Piece], token: Str) {
  spec chars = token.chars.remaining()

  require spells(pattern, chars, spelling.ignores_case)

  claim spelling.is_pattern_for(pattern, spelling.key_of(token))

  prove every text: [Char] {
    every length in 0..=text.size {
      spans(pattern, text, 0, length)
        == (length == chars.size and spelling.begins(text, spelling.key_of(token)))
    }
  } by {
    spans_single_characters(pattern, text, 0, length)
    if length == chars.size {
      prove every at, piece in pattern {
        (piece is :one(set) and set.has(code_at(text, at)))
          == (spelling.folded(text[at]) == spelling.key_of(token)[at])
      }
    }
  }
}

proof fn spans_identifier(spelling: Spelling, pattern: [Piece], text: [Char], from: Int, to: Int) {
  spec first = Piece.one(spelling.word_first)
  spec rest = Piece.run(spelling.word_rest)

  require pattern == [first, rest] or (pattern == [first] and spelling.word_rest.is_empty())

  claim spans(pattern, text, from, to) == spelling.is_identifier(text, from, to)

  prove spans(pattern, text, from, to)
    == (from < to and first.spans(text, from, from + 1) and spans(pattern[1..], text, from + 1, to))
}

pub spec fn Spelling.has_identifiers(self, rules: [Rule]) -> Bool {
  every text: [Char] {
    every length in 0..=text.size {
      if @is_identifier(text, 0, length) {
        any rule in rules { rule.matches(text, length) }
      }
    }
  }
}
