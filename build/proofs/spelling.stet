// Why a state reads the fixed tokens that it was made from.

part of spelling

pub spec fn is_on_one_line(key: [Char]) -> Bool { key.size > 0 and key[0] != '\n' }

pub spec fn Spelling.is_pattern_for(self, pattern: [Piece], key: [Char]) -> Bool {
  opaque

  every text: [Char] {
    every length in 0..=text.size {
      spans(pattern, text, 0, length) == (length == key.size and @begins(text, key))
    }
  }
}

pub spec fn Spelling.is_set_for(self, chars: CharSet, c: Char) -> Bool {
  every text: [Char] {
    every at: Int { chars.has(code_at(text, at)) == @has_at(text, at, c) }
  }
}

pub spec fn Spelling.are_sets_for(self, sets: [CharSet], token: Str) -> Bool {
  sets.size == token.chars.remaining().size and every text: [Char] {
    every from: Int { fits(sets, text, from) == @spells_at(text, from, token) }
  }
}

proof fn literal_is_pattern(spelling: Spelling, pattern: [Piece], token: Str) {
  spec chars = token.chars.remaining()

  require spells(pattern, chars, spelling.ignores_case)

  claim spelling.is_pattern_for(pattern, spelling.key_of(token))

  prove every text: [Char] {
    every length in 0..=text.size {
      spans(pattern, text, 0, length)
        == (length == chars.size and spelling.begins(text, spelling.key_of(token)))
    }
  } by {
    spans_single_characters(pattern, text, 0, length)
    if length == chars.size {
      prove every at, piece in pattern {
        (piece is :one(set) and set.has(code_at(text, at)))
          == (spelling.folded(text[at]) == spelling.key_of(token)[at])
      }
    }
  }
}

spec fn Spelling.is_same(self, a: Fixed, b: Fixed) -> Bool {
  @key_of(a.text) == @key_of(b.text) and a.style == b.style and a.action == b.action
}

// No text is two kinds of token.
spec fn Spelling.agree(self, tokens: [Fixed]) -> Bool {
  every a in tokens {
    every b in tokens {
      if @key_of(a.text) == @key_of(b.text) { @is_same(a, b) }
    }
  }
}

spec fn Spelling.sum_up(self, kept: [Fixed], tokens: [Fixed]) -> Bool {
  (every fixed in kept { tokens.has(fixed) }) and every fixed in tokens {
    any other in kept { @is_same(other, fixed) }
  }
}

pub spec fn Spelling.is_rule_for(self, rule: Rule, fixed: Fixed, is_code: Bool) -> Bool {
  rule.token.style == fixed.style
    and rule.token.action == fixed.action
    and rule.token.rank is :closer | :fixed
    and is_on_one_line(@key_of(fixed.text))
    and @matches_key(rule, @key_of(fixed.text), is_code)
}

pub spec fn Spelling.matches_key(self, rule: Rule, key: [Char], is_code: Bool) -> Bool {
  opaque

  every text: [Char] {
    every length in 0..=text.size {
      if rule.matches(text, length) {
        length == key.size and @begins(text, key)
      } else {
        length != key.size or not @begins(text, key) or (is_code and @splits_word(text, length))
      }
    }
  }
}

pub spec fn Spelling.are_rules_for(self, rules: [Rule], tokens: [Fixed], is_code: Bool) -> Bool {
  @agree(tokens)
    and (every fixed in tokens {
      any rule in rules { @is_rule_for(rule, fixed, is_code) }
    })
    and every rule in rules {
      any fixed in tokens { @is_rule_for(rule, fixed, is_code) }
    }
}

proof fn rule_is_for(spelling: Spelling, rule: Rule, fixed: Fixed, is_code: Bool) {
  spec chars = fixed.text.chars.remaining()
  spec key = spelling.key_of(fixed.text)

  require spelling.is_pattern_for(rule.pattern, key)
  require rule.matcher.boundary.is_empty()
    or (is_code
      and rule.matcher.boundary == spelling.word_rest
      and chars.last() is some(last)
      and spelling.is_word_char(Int(last)))

  claim spelling.matches_key(rule, key, is_code)

  prove every text: [Char] {
    if key.size > 0 and spelling.begins(text, key) {
      spelling.is_word_char(code_at(text, key.size - 1))
        == spelling.is_word_char(Int(chars[key.size - 1]))
    }
  }
}

// Whatever they match is a minor token.
pub spec fn are_minor(rules: [Rule]) -> Bool {
  every rule in rules {
    every text: [Char] {
      every length in 0..=text.size {
        if rule.matches(text, length) { rule.token.is_minor() }
      }
    }
  }
}

// It never wins a tie with a fixed token.
pub spec fn gives_way(rule: Rule) -> Bool {
  every text: [Char] {
    every length in 0..=text.size {
      if rule.matches(text, length) { rule.token.is_minor() or text.first() == '\n' }
    }
  }
}

proof fn one_key_begins(spelling: Spelling, text: [Char], a: [Char], b: [Char]) {
  claim if spelling.begins(text, a) and spelling.begins(text, b) and a.size == b.size { a == b }
}

pub proof fn reads_tokens(
  spelling: Spelling,
  state: State,
  rules: [Rule],
  others: [Rule],
  tokens: [Fixed],
) {
  require state.scans(rules + others) and every other in others { gives_way(other) }
  require spelling.are_rules_for(rules, tokens, state.style is :plain)

  claim every fixed in tokens {
    spelling.reads(state, spelling.key_of(fixed.text), fixed.style, fixed.action)
  } by {
    reads_token(spelling, state, rules, others, tokens, fixed)
  }
}

proof fn reads_token(
  spelling: Spelling,
  state: State,
  rules: [Rule],
  others: [Rule],
  tokens: [Fixed],
  fixed: Fixed,
) {
  spec key = spelling.key_of(fixed.text)
  spec is_code = state.style is :plain

  require state.scans(rules + others) and every other in others { gives_way(other) }
  require spelling.are_rules_for(rules, tokens, is_code) and tokens.has(fixed)

  claim spelling.reads(state, key, fixed.style, fixed.action)

  prove every text: [Char] {
    if spelling.begins(text, key) and not (is_code and spelling.splits_word(text, key.size)) {
      state.token_at(text) is some((token, length))
        and (length > key.size
          or (length == key.size and token.style == fixed.style and token.action == fixed.action))
    }
  } by {
    prove every rule in rules {
      if spelling.is_rule_for(rule, fixed, is_code) { rule.matches(text, key.size) }
    }

    prove every rule in rules {
      every other in tokens {
        if spelling.is_rule_for(rule, other, is_code) and rule.matches(text, key.size) {
          spelling.is_same(other, fixed)
        }
      }
    } by {
      one_key_begins(spelling, text, key, spelling.key_of(other.text))
    }

    prove every other in others {
      if other.matches(text, key.size) { other.token.is_minor() }
    }
  }
}

pub proof fn ignores_others(
  spelling: Spelling,
  state: State,
  rules: [Rule],
  others: [Rule],
  tokens: [Fixed],
  key: [Char],
) {
  require state.scans(rules + others) and are_minor(others)
  require spelling.are_rules_for(rules, tokens, true)

  claim if every fixed in tokens { spelling.key_of(fixed.text) != key } {
    spelling.ignores(state, key)
  }

  prove every text: [Char] {
    every fixed in tokens {
      if spelling.begins(text, key)
          and spelling.begins(text, spelling.key_of(fixed.text))
          and key.size == spelling.key_of(fixed.text).size {
        key == spelling.key_of(fixed.text)
      }
    }
  }
}

// Keywords and identifiers.

proof fn spans_identifier(spelling: Spelling, pattern: [Piece], text: [Char], from: Int, to: Int) {
  spec first = Piece.one(spelling.word_first)
  spec rest = Piece.run(spelling.word_rest)

  require pattern == [first, rest] or (pattern == [first] and spelling.word_rest.is_empty())

  claim spans(pattern, text, from, to) == spelling.is_identifier(text, from, to)

  prove spans(pattern, text, from, to)
    == (from < to and first.spans(text, from, from + 1) and spans(pattern[1..], text, from + 1, to))
}

pub spec fn Spelling.bounds_word(self, rule: Rule) -> Bool {
  every text: [Char] {
    every length in 0..=text.size {
      if rule.matches(text, length) {
        not (rule.token.style.is_keyword() and @is_mid_word(text, length))
          and not (rule.token.style is :operator | :punctuation and @cuts_name(text, length))
      }
    }
  }
}

spec fn Spelling.needs_boundary(self, style: Style, last: Char) -> Bool {
  @word_rest.has(Int(last))
    and (style.is_keyword() or (style is :operator | :punctuation and not is_symbol(last)))
}

proof fn word_is_bounded(spelling: Spelling, rule: Rule, token: Str) {
  spec chars = token.chars.remaining()
  spec key = spelling.key_of(token)

  require key.size > 0 and spelling.is_pattern_for(rule.pattern, key)
  require if spelling.needs_boundary(rule.token.style, chars[key.size - 1]) {
    rule.matcher.boundary == spelling.word_rest
  }

  claim spelling.bounds_word(rule)

  prove every text: [Char] {
    if spelling.begins(text, key) {
      spelling.word_rest.has(code_at(text, key.size - 1))
          == spelling.word_rest.has(Int(chars[key.size - 1]))
        and is_symbol(text[key.size - 1]) == is_symbol(chars[key.size - 1])
    }
  }
}

pub spec fn Spelling.has_identifiers(self, rules: [Rule]) -> Bool {
  every text: [Char] {
    every length in 0..=text.size {
      if @is_identifier(text, 0, length) {
        any rule in rules { rule.matches(text, length) }
      }
    }
  }
}
