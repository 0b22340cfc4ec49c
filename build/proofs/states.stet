// Why the builder keeps the promises.

part of states

spec fn Builder.plan(self) -> Plan {
  Plan { language: @language, spelling: @spelling, regions: @regions }
}

spec fn Builder.extends(self, earlier: Builder) -> Bool {
  @shapes == earlier.shapes and @plan().extends(earlier.plan())
}

spec fn Plan.extends(self, earlier: Plan) -> Bool {
  @language == earlier.language
    and @spelling == earlier.spelling
    and earlier.regions.is_prefix_of(@regions)
}

proof fn still_is_code(
  earlier: Plan,
  later: Plan,
  state: State,
  ends: [Text],
  has_line_comments: Bool,
) {
  require later.extends(earlier)

  claim if earlier.is_code(state, ends, has_line_comments) {
    later.is_code(state, ends, has_line_comments)
  }
}

proof fn still_serves(earlier: Plan, later: Plan, state: State, region: Region) {
  require later.extends(earlier) and earlier.serves(state, region)

  claim later.serves(state, region)

  // Both kinds of code rest on the same lemma.
  if region is :embedded(close, comments) {
    still_is_code(earlier, later, state, [close], comments)
  }

  if region is :bracketed(closers, comments) {
    still_is_code(earlier, later, state, closers, comments)
  }
}

spec fn lists(tokens: [Fixed], text: Str, style: Style, action: Action) -> Bool {
  any fixed in tokens {
    fixed.text == text and fixed.style == style and fixed.action == action
  }
}

spec fn lists_plain_tokens(tokens: [Fixed], language: Language) -> Bool {
  every style: Style {
    every text in described(language, style) { lists(tokens, text, style, :stay) }
  }
}

spec fn is_opener(
  fixed: Fixed,
  text: Str,
  style: Style,
  region: Region,
  regions: [Region],
) -> Bool {
  fixed.text == text
    and fixed.style == style
    and fixed.action is :enter(index)
    and regions.get(index) == region
}

spec fn Plan.lists_opener(self, tokens: [Fixed], text: Str, style: Style, region: Region) -> Bool {
  any fixed in tokens { is_opener(fixed, text, style, region, @regions) }
}

spec fn Plan.lists_openers(self, tokens: [Fixed], has_line_comments: Bool) -> Bool {
  (not has_line_comments or every text in @language.line_comments {
    @lists_opener(tokens, text, :comment, :line_comment)
  })
    and (every comment in @language.block_comments {
      @lists_opener(tokens, comment.open, :comment, :block_comment(comment))
    })
    and every form in @language.strings { @lists_opener(tokens, form.open, :string, :string(form)) }
}

spec fn Plan.lists_no_line_comment(self, tokens: [Fixed]) -> Bool {
  every fixed in tokens {
    if fixed.action is :enter(index) { @is_free_of_line_comments(index) }
  }
}

spec fn Plan.lists_counted(
  self,
  tokens: [Fixed],
  pairs: [Pair],
  ends: [Text],
  has_line_comments: Bool,
) -> Bool {
  (every pair in pairs {
    if @could_end(pair, ends) {
      @lists_opener(
        tokens,
        pair.open,
        :punctuation,
        :bracketed(@closers(pair.open), has_line_comments),
      )
    }
  })
    and every fixed in tokens {
      any pair in @language.brackets { @could_end(pair, ends) and fixed.text == pair.open }
    }
}

proof fn tokens_make_code(
  earlier: Plan,
  plan: Plan,
  state: State,
  ends: [Text],
  has_line_comments: Bool,
  usual: [Fixed],
  counted: [Fixed],
  tokens: [Fixed],
) {
  require plan.extends(earlier)
    and state.style is :plain
    and keeps_words_whole(state, plan.spelling)
    and plan.spares_ends(state, ends)
  require lists_plain_tokens(usual, plan.language)
    and earlier.lists_openers(usual, has_line_comments)
  require has_line_comments or plan.begins_no_line_comment(state)
  require every fixed in usual { tokens.has(fixed) or plan.has_other_use(fixed.text, ends) }

  require plan.lists_counted(counted, plan.language.brackets, ends, has_line_comments)
    and every fixed in counted { tokens.has(fixed) or plan.is_among(fixed.text, ends) }

  require every fixed in tokens { plan.reads(state, fixed.text, fixed.style, fixed.action) }

  claim plan.is_code(state, ends, has_line_comments)
}

proof fn ends_are_spared(
  plan: Plan,
  state: State,
  ends: [Text],
  rules: [Rule],
  shapes: [Rule],
  tokens: [Fixed],
) {
  require state.scans(rules + shapes) and are_minor(shapes)
  require are_rules_for(rules, tokens, true, plan.spelling)
  require every fixed in tokens {
    plan.is_among(fixed.text, ends) or not plan.is_overlong(fixed.text, ends)
  }

  claim plan.spares_ends(state, ends)

  prove every pair in plan.language.brackets {
    if plan.is_overlong(pair.close, ends) and not plan.is_among(pair.close, ends) {
      plan.spelling.ignores(state, plan.spelling.key_of(pair.close))
    }
  } by {
    ignores_others(plan.spelling, state, rules, shapes, tokens, plan.spelling.key_of(pair.close))
  }
}

proof fn no_comment_begins(
  plan: Plan,
  state: State,
  rules: [Rule],
  shapes: [Rule],
  tokens: [Fixed],
) {
  require state.scans(rules + shapes) and are_minor(shapes)
  require are_rules_for(rules, tokens, true, plan.spelling) and plan.lists_no_line_comment(tokens)

  claim plan.begins_no_line_comment(state)
}

proof fn words_are_whole(spelling: Spelling, state: State, rules: [Rule], shapes: [Rule]) {
  require state.scans(rules + shapes) and every rule in rules { bounds_word(rule, spelling) }
  require are_minor(shapes) and spelling.has_identifiers(shapes)

  claim keeps_words_whole(state, spelling)
}

proof fn line_ends_state(state: State, rules: [Rule]) {
  require state.scans(rules) and any rule in rules { is_line_end(rule) }
  require every rule in rules {
    is_line_end(rule) or every text: [Char] {
      every length in 0..=text.size { not (rule.matches(text, length) and text.first() == '\n') }
    }
  }

  claim ends_with_line(state)

  prove every text: [Char] {
    if text.first() == '\n' {
      state.token_at(text) is some((token, 1)) and token.action is :leave
    }
  } by {
    prove any rule in rules { rule.matches(text, 1) }
  }
}

proof fn rules_make_string(
  spelling: Spelling,
  form: StringForm,
  state: State,
  rules: [Rule],
  others: [Rule],
  long: [Rule],
  tokens: [Fixed],
) {
  spec close = spelling.key_of(form.close)
  spec all = rules + (others + long)

  require state.scans(all) and are_rules_for(rules, tokens, false, spelling)
  require are_long_escapes(long, rules + others, form, spelling)
  require every fixed in tokens {
    fixed_texts(form).has(fixed.text) and (fixed.action is not :leave or fixed.text == form.close)
  }

  require any fixed in tokens { fixed.text == form.close }
  require every other in others {
    (other.token.is_minor() and spares_escapes(other, form, spelling))
      or (is_line_end(other) and not form.is_multiline)
  }

  require form.is_multiline or any other in others { is_line_end(other) }
  require if form.escape is some(escape_mark) {
    takes_escapes(others, escape_mark, spelling) and is_no_end(escape_mark, form, spelling)
  }

  claim keeps_escapes(state, form, spelling) and ends_only_at_closer(state, form, spelling)
  claim form.is_multiline or ends_with_line(state)
  claim takes_long_escapes(state, form, spelling)

  prove every rule in rules {
    every fixed in tokens {
      if is_rule_for(rule, fixed, false, spelling) {
        spares_escapes(rule, form, spelling) and every text: [Char] {
          every length in 0..=text.size {
            if rule.matches(text, length) and rule.leaves() { spelling.begins(text, close) }
          }
        }
      }
    }
  }

  if not form.is_multiline { line_ends_state(state, all) }
  long_escapes_are_taken(spelling, form, state, rules + others, long, all)
  unfold state.scans(all)
  prove ends_only_at_closer(state, form, spelling)

  prove every text: [Char] {
    if state.token_at(text) is some((_, length)) {
      spares_escapes_in(text, length, form, spelling)
        or is_safe_long_escape(Content { text, form, spelling }, length)
    }
  }
}

proof fn long_escapes_are_taken(
  spelling: Spelling,
  form: StringForm,
  state: State,
  others: [Rule],
  long: [Rule],
  all: [Rule],
) {
  require state.scans(all) and are_long_escapes(long, others, form, spelling)
  require (every rule in long { all.has(rule) }) and every rule in others { all.has(rule) }

  claim takes_long_escapes(state, form, spelling)
  claim every text: [Char] {
    if state.token_at(text) is some((_, length))
        and any rule in long { rule.matches(text, length) } {
      is_safe_long_escape(Content { text, form, spelling }, length)
    }
  } by {
    if state.token_at(text) is some((_, length)) {
      longest_is_safe(Content { text, form, spelling }, length)
    }
  }
}

proof fn longest_is_safe(content: Content, length: Int) {
  spec escapes = content.form.long_escapes

  claim if content.has_any_long_escape(escapes, length)
      and not (length < content.text.size and content.has_any_long_escape(escapes, length + 1)) {
    is_safe_long_escape(content, length)
  }
}
