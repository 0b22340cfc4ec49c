// Why a state reads the fixed tokens that it was made from.

part of fixed_tokens

spec fn is_same(a: Fixed, b: Fixed, spelling: Spelling) -> Bool {
  spelling.key_of(a.text) == spelling.key_of(b.text) and a.style == b.style and a.action == b.action
}

// No text is two kinds of token.
spec fn agree(tokens: [Fixed], spelling: Spelling) -> Bool {
  every a in tokens {
    every b in tokens {
      if spelling.key_of(a.text) == spelling.key_of(b.text) { is_same(a, b, spelling) }
    }
  }
}

spec fn sum_up(kept: [Fixed], tokens: [Fixed], spelling: Spelling) -> Bool {
  (every fixed in kept { tokens.has(fixed) }) and every fixed in tokens {
    any other in kept { is_same(other, fixed, spelling) }
  }
}

pub spec fn is_rule_for(rule: Rule, fixed: Fixed, is_code: Bool, spelling: Spelling) -> Bool {
  rule.token.style == fixed.style
    and rule.token.action == fixed.action
    and rule.token.rank is :closer | :fixed
    and is_on_one_line(spelling.key_of(fixed.text))
    and matches_key(rule, spelling.key_of(fixed.text), is_code, spelling)
}

pub spec fn matches_key(rule: Rule, key: [Char], is_code: Bool, spelling: Spelling) -> Bool {
  opaque

  every text: [Char] {
    every length in 0..=text.size {
      if rule.matches(text, length) {
        length == key.size and spelling.begins(text, key)
      } else {
        length != key.size
          or not spelling.begins(text, key)
          or (is_code and spelling.splits_word(text, length))
      }
    }
  }
}

pub spec fn are_rules_for(
  rules: [Rule],
  tokens: [Fixed],
  is_code: Bool,
  spelling: Spelling,
) -> Bool {
  agree(tokens, spelling)
    and (every fixed in tokens {
      any rule in rules { is_rule_for(rule, fixed, is_code, spelling) }
    })
    and every rule in rules {
      any fixed in tokens { is_rule_for(rule, fixed, is_code, spelling) }
    }
}

proof fn rule_is_for(spelling: Spelling, rule: Rule, fixed: Fixed, is_code: Bool) {
  spec chars = fixed.text.chars.remaining()
  spec key = spelling.key_of(fixed.text)

  require spelling.is_pattern_for(rule.pattern, key)
  require rule.matcher.boundary.is_empty()
    or (is_code
      and rule.matcher.boundary == spelling.word_rest
      and chars.last() is some(last)
      and spelling.is_word_char(Int(last)))

  claim matches_key(rule, key, is_code, spelling)

  prove every text: [Char] {
    if key.size > 0 and spelling.begins(text, key) {
      spelling.is_word_char(code_at(text, key.size - 1))
        == spelling.is_word_char(Int(chars[key.size - 1]))
    }
  }
}

// Whatever they match is a minor token.
pub spec fn are_minor(rules: [Rule]) -> Bool {
  every rule in rules {
    every text: [Char] {
      every length in 0..=text.size {
        if rule.matches(text, length) { rule.token.is_minor() }
      }
    }
  }
}

// It never wins a tie with a fixed token.
pub spec fn gives_way(rule: Rule) -> Bool {
  every text: [Char] {
    every length in 0..=text.size {
      if rule.matches(text, length) { rule.token.is_minor() or text.first() == '\n' }
    }
  }
}

proof fn one_key_begins(spelling: Spelling, text: [Char], a: [Char], b: [Char]) {
  claim if spelling.begins(text, a) and spelling.begins(text, b) and a.size == b.size { a == b }
}

pub proof fn reads_tokens(
  spelling: Spelling,
  state: State,
  rules: [Rule],
  others: [Rule],
  tokens: [Fixed],
) {
  require state.scans(rules + others) and every other in others { gives_way(other) }
  require are_rules_for(rules, tokens, state.style is :plain, spelling)

  claim every fixed in tokens {
    spelling.reads(state, spelling.key_of(fixed.text), fixed.style, fixed.action)
  } by {
    reads_token(spelling, state, rules, others, tokens, fixed)
  }
}

proof fn reads_token(
  spelling: Spelling,
  state: State,
  rules: [Rule],
  others: [Rule],
  tokens: [Fixed],
  fixed: Fixed,
) {
  spec key = spelling.key_of(fixed.text)
  spec is_code = state.style is :plain

  require state.scans(rules + others) and every other in others { gives_way(other) }
  require are_rules_for(rules, tokens, is_code, spelling) and tokens.has(fixed)

  claim spelling.reads(state, key, fixed.style, fixed.action)

  prove every text: [Char] {
    if spelling.begins(text, key) and not (is_code and spelling.splits_word(text, key.size)) {
      state.token_at(text) is some((token, length))
        and (length > key.size
          or (length == key.size and token.style == fixed.style and token.action == fixed.action))
    }
  } by {
    prove every rule in rules {
      if is_rule_for(rule, fixed, is_code, spelling) { rule.matches(text, key.size) }
    }

    prove every rule in rules {
      every other in tokens {
        if is_rule_for(rule, other, is_code, spelling) and rule.matches(text, key.size) {
          is_same(other, fixed, spelling)
        }
      }
    } by {
      one_key_begins(spelling, text, key, spelling.key_of(other.text))
    }

    prove every other in others {
      if other.matches(text, key.size) { other.token.is_minor() }
    }
  }
}

pub proof fn ignores_others(
  spelling: Spelling,
  state: State,
  rules: [Rule],
  others: [Rule],
  tokens: [Fixed],
  key: [Char],
) {
  require state.scans(rules + others) and are_minor(others)
  require are_rules_for(rules, tokens, true, spelling)

  claim if every fixed in tokens { spelling.key_of(fixed.text) != key } {
    spelling.ignores(state, key)
  }

  prove every text: [Char] {
    every fixed in tokens {
      if spelling.begins(text, key)
          and spelling.begins(text, spelling.key_of(fixed.text))
          and key.size == spelling.key_of(fixed.text).size {
        key == spelling.key_of(fixed.text)
      }
    }
  }
}

// Boundaries.

pub spec fn bounds_word(rule: Rule, spelling: Spelling) -> Bool {
  every text: [Char] {
    every length in 0..=text.size {
      if rule.matches(text, length) {
        not (rule.token.style.is_keyword() and spelling.is_mid_word(text, length))
          and not (rule.token.style is :operator | :punctuation
            and spelling.cuts_name(text, length))
      }
    }
  }
}

spec fn needs_boundary(style: Style, last: Char, spelling: Spelling) -> Bool {
  spelling.word_rest.has(Int(last))
    and (style.is_keyword() or (style is :operator | :punctuation and not is_symbol(last)))
}

proof fn word_is_bounded(spelling: Spelling, rule: Rule, token: Str) {
  spec chars = token.chars.remaining()
  spec key = spelling.key_of(token)

  require key.size > 0 and spelling.is_pattern_for(rule.pattern, key)
  require if needs_boundary(rule.token.style, chars[key.size - 1], spelling) {
    rule.matcher.boundary == spelling.word_rest
  }

  claim bounds_word(rule, spelling)

  prove every text: [Char] {
    if spelling.begins(text, key) {
      spelling.word_rest.has(code_at(text, key.size - 1))
          == spelling.word_rest.has(Int(chars[key.size - 1]))
        and is_symbol(text[key.size - 1]) == is_symbol(chars[key.size - 1])
    }
  }
}
