// What the states that are built from a description do, for every text. `build` is proved to keep
// these promises.

part of states

pub spec fn keeps_promises(grammar: Grammar, language: Language, spelling: Spelling) -> Bool {
  any plan: Plan {
    plan.language == language and plan.spelling == spelling and plan.is_followed_by(grammar)
  }
}

// The regions say what each inner state is for.
spec data Plan { language: Language, spelling: Spelling, regions: List<Region> }

spec fn Plan.is_followed_by(self, grammar: Grammar) -> Bool {
  @is_code(grammar.main, [], true)
    and grammar.inner.size == @regions.size
    and every index, state in grammar.inner { @serves(state, @regions[index]) }
}

spec fn Plan.serves(self, state: State, region: Region) -> Bool {
  match region {
    :line_comment => state.style is :comment and ends_with_line(state)
    :block_comment(comment) => @is_comment(state, comment)
    :string(form) => @is_string(state, form)
    :embedded(close, has_line_comments) =>
      @is_code(state, [close], has_line_comments) and @reads(state, close, :embedding, :leave)
    :bracketed(closers, has_line_comments) => @is_code(state, closers, has_line_comments)
      and every close in closers { @reads(state, close, :punctuation, :leave) }
  }
}

spec fn Plan.reads(self, state: State, token: Str, style: Style, action: Action) -> Bool {
  @spelling.reads(state, @spelling.key_of(token), style, action)
}

spec fn Plan.opens(self, state: State, token: Str, style: Style, region: Region) -> Bool {
  any index: Size {
    @regions.get(index) == region and @reads(state, token, style, :enter(index))
  }
}

// Code reads every token that was described, so a longer operator goes before its own prefix.
spec fn Plan.is_code(self, state: State, ends: [Text], has_line_comments: Bool) -> Bool {
  state.style is :plain
    and keeps_words_whole(state, @spelling)
    and (every style: Style {
      every token in described(@language, style) {
        @has_other_use(token, ends) or @reads(state, token, style, :stay)
      }
    })
    and (if has_line_comments {
      every token in @language.line_comments {
        @has_other_use(token, ends) or @opens(state, token, :comment, :line_comment)
      }
    } else {
      @begins_no_line_comment(state)
    })
    and (every comment in @language.block_comments {
      @has_other_use(comment.open, ends)
        or @opens(state, comment.open, :comment, :block_comment(comment))
    })
    and (every form in @language.strings {
      @has_other_use(form.open, ends) or @opens(state, form.open, :string, :string(form))
    })
    and @pairs_brackets(state, ends, has_line_comments)
    and @spares_ends(state, ends)
}

// Code without line comments never begins one, and nor does any bracket that it enters.
spec fn Plan.begins_no_line_comment(self, state: State) -> Bool {
  every index: Size {
    if may_enter(state, index) { @is_free_of_line_comments(index) }
  }
}

spec fn Plan.is_free_of_line_comments(self, index: Size) -> Bool {
  @regions.get(index) is some(:string(_) | :block_comment(_) | :bracketed(_, false))
}

spec fn may_enter(state: State, index: Size) -> Bool {
  opaque

  any text: [Char] {
    state.token_at(text) is some((token, _)) and token.action == :enter(index)
  }
}

// A keyword is never colored inside a longer identifier. No token ends within an identifier that
// begins where it does, so none begins there either. Nor does a keyword such as "#if" end mid-word,
// and nor does an operator, a punctuation mark or a bracket take the first letters of a name.
spec fn keeps_words_whole(state: State, spelling: Spelling) -> Bool {
  opaque

  every text: [Char] {
    if state.token_at(text) is some((token, length)) {
      (every longer in length + 1..=text.size { not spelling.is_identifier(text, 0, longer) })
        and not (token.is_keyword() and spelling.is_mid_word(text, length))
        and not (token.style is :operator | :punctuation and spelling.cuts_name(text, length))
    } else {
      every length in 0..=text.size { not spelling.is_identifier(text, 0, length) }
    }
  }
}

spec fn described(language: Language, style: Style) -> [Text] {
  match style {
    :keyword => language.keywords
    :type_name => language.types
    :constant => language.constants
    :builtin => language.builtins
    :operator => language.operators
    :punctuation => language.punctuation
      + language.brackets.map(pair => pair.open)
      + language.brackets.map(pair => pair.close)
    :plain | :number | :comment | :string | :escape | :embedding => []
    :function | :variable | :attribute => []
  }
}

// In embedded code, a token may be spelled like an end, like a closing bracket that would take one,
// or like a bracket that's paired there.
spec fn Plan.has_other_use(self, token: Str, ends: [Text]) -> Bool {
  @is_among(token, ends)
    or @is_overlong(token, ends)
    or any pair in @language.brackets { @could_end(pair, ends) and @is_same(token, pair.open) }
}

// Any of an opener's closers leaves its state, and not just the one that could end the code.
spec fn Plan.pairs_brackets(self, state: State, ends: [Text], has_line_comments: Bool) -> Bool {
  every pair in @language.brackets {
    if @could_end(pair, ends) and not @is_among(pair.open, ends) {
      @opens(state, pair.open, :punctuation, :bracketed(@closers(pair.open), has_line_comments))
    }
  }
}

// A longer closing bracket never takes an end, unless it's one of the ends itself.
spec fn Plan.spares_ends(self, state: State, ends: [Text]) -> Bool {
  every pair in @language.brackets {
    if @is_overlong(pair.close, ends) and not @is_among(pair.close, ends) {
      @spelling.ignores(state, @spelling.key_of(pair.close))
    }
  }
}

spec fn Plan.closers(self, open: Str) -> [Text] {
  @language.brackets.filter(pair => @is_same(pair.open, open)).map(pair => pair.close)
}

spec fn Plan.could_end(self, pair: Pair, ends: [Text]) -> Bool {
  any end in ends { @could_take(pair.close, end) }
}

// The closer, or a longer one that begins with it, could take some of the end's text.
spec fn Plan.could_take(self, close: Str, end: Str) -> Bool {
  @starts_with(end, close) or @starts_with(close, end) or any pair in @language.brackets {
    @starts_with(pair.close, close)
      and @spelling.key_of(end).first() is some(first)
      and @spelling.key_of(pair.close)[@spelling.key_of(close).size..].has(first)
  }
}

// It's a closing bracket, and no opener, that's longer than an end and begins with it.
spec fn Plan.is_overlong(self, token: Str, ends: [Text]) -> Bool {
  (any pair in @language.brackets { @is_same(token, pair.close) })
    and (every pair in @language.brackets { not @is_same(token, pair.open) })
    and any end in ends { @starts_with(token, end) and not @starts_with(end, token) }
}

spec fn Plan.starts_with(self, token: Str, start: Str) -> Bool {
  @spelling.key_of(start).is_prefix_of(@spelling.key_of(token))
}

spec fn Plan.is_among(self, token: Str, texts: [Text]) -> Bool {
  any text in texts { @is_same(token, text) }
}

spec fn Plan.is_same(self, a: Str, b: Str) -> Bool { @spelling.key_of(a) == @spelling.key_of(b) }

spec fn Plan.is_comment(self, state: State, comment: BlockComment) -> Bool {
  state.style is :comment
    and @reads(state, comment.close, :comment, :leave)
    and if comment.nests {
      @opens(state, comment.open, :comment, :block_comment(comment))
    }
}

spec fn Plan.is_string(self, state: State, form: StringForm) -> Bool {
  state.style is :string
    and @reads(state, form.close, :string, :leave)
    and keeps_escapes(state, form, @spelling)
    and takes_long_escapes(state, form, @spelling)
    and ends_only_at_closer(state, form, @spelling)
    and (form.is_multiline or ends_with_line(state))
    and (every escape in form.other_escapes { @reads(state, escape, :escape, :stay) })
    and (every pair in form.embeds {
      @opens(state, pair.open, :embedding, :embedded(pair.close, true))
    })
    and every pair in form.embeds_without_line_comments {
      @opens(state, pair.open, :embedding, :embedded(pair.close, false))
    }
}

// An escaped quotation mark never ends a string. The escape mark is taken along with whatever
// follows it, by a rule that doesn't leave. No earlier token takes that mark by accident, or the
// symbol that a listed escape begins with.
spec fn keeps_escapes(state: State, form: StringForm, spelling: Spelling) -> Bool {
  opaque

  every text: [Char] {
    (if form.escape is some(escape_mark)
        and text.size >= 2
        and spelling.folded(text[0]) == spelling.folded(escape_mark) {
      state.token_at(text) is some((token, length)) and length >= 2 and token.action is not :leave
    })
      and if state.token_at(text) is some((_, length)) {
        spares_escapes_in(text, length, form, spelling)
          or is_safe_long_escape(Content { text, form, spelling }, length)
      }
  }
}

// A long escape may have escape marks in it. But unless its tail was described that way, it never
// ends between one of them and the closer, or the second escape mark, that this escapes.
spec fn is_safe_long_escape(content: Content, length: Int) -> Bool {
  any escape in content.form.long_escapes {
    content.has_long_escape(escape, length)
      and (not escape.tail.chars.remaining().is_empty()
        or not is_escaped(content, length)
        or not (content.begins_closer(length) or content.has_escape_mark(length)))
  }
}

// An odd number of escape marks come just before it.
spec fn is_escaped(content: Content, at: Int) -> Bool {
  at > 0 and content.has_escape_mark(at - 1) and not is_escaped(content, at - 1)
}

// No shorter token goes before a long escape.
spec fn takes_long_escapes(state: State, form: StringForm, spelling: Spelling) -> Bool {
  opaque

  every text: [Char] {
    every length in 0..=text.size {
      if Content { text, form, spelling }.has_any_long_escape(form.long_escapes, length) {
        state.token_at(text) is some((_, taken)) and taken >= length
      }
    }
  }
}

spec fn ends_only_at_closer(state: State, form: StringForm, spelling: Spelling) -> Bool {
  opaque

  every text: [Char] {
    if state.token_at(text) is some((token, _)) and token.action is :leave {
      spelling.begins(text, spelling.key_of(form.close))
        or (text.first() == '\n' and not form.is_multiline)
    }
  }
}

spec fn ends_with_line(state: State) -> Bool {
  opaque

  every text: [Char] {
    if text.first() == '\n' {
      state.token_at(text) is some((token, 1)) and token.action is :leave
    }
  }
}
