// Turns the pieces of text in a description into patterns and rules, and refuses those that can't
// be.

part proofs/spelling

import json
import unicode
import ../language { Language, Problem }
import ../rules/chars { CharSet, code_at, other_case }
import ../rules/pattern { Pattern, Piece, literal, spans, spans_single_characters, spells }
import ../rules/rule { Action, Announcement, Rank, Rule, Style, Token, has_exit }
import ../rules/state { State }
import ../rules/stretch { fits }
import ./char_sets { has_both_cases, identifier_chars }

// What all of a language's tokens share.
pub type Spelling {
  pub readonly word_first: CharSet,
  pub readonly word_rest: CharSet,
  pub readonly ignores_case: Bool,
}
  claim if @ignores_case { has_both_cases(@word_first) and has_both_cases(@word_rest) }

pub fn Spelling.new(language: Language) -> Spelling fails Problem {
  claim if succeeds { result.ignores_case == language.ignores_case }

  first = identifier_chars(language.identifier.first, language.ignores_case)
  if first.is_empty() {
    fail :empty("the set of characters that begin an identifier")
  }

  Spelling {
    word_first: first,
    word_rest: identifier_chars(language.identifier.rest, language.ignores_case),
    ignores_case: language.ignores_case,
  }
}

pub fn Spelling.identifier(self) -> Pattern {
  claim every text: [Char] {
    every from in 0..=text.size {
      every to in 0..=text.size {
        spans(result, text, from, to) == @is_identifier(text, from, to)
      }
    }
  } by {
    spans_identifier(self, result, text, from, to)
  }

  if @word_rest.is_empty() { [:one(@word_first)] } else { [:one(@word_first), :run(@word_rest)] }
}

pub spec fn Spelling.is_identifier(self, text: [Char], from: Int, to: Int) -> Bool {
  from < to
    and @word_first.has(code_at(text, from))
    and every at in from + 1..to { @word_rest.has(code_at(text, at)) }
}

// Whether a token of this length would end between two characters that continue an identifier.
pub spec fn Spelling.is_mid_word(self, text: [Char], length: Int) -> Bool {
  @word_rest.has(code_at(text, length - 1)) and @word_rest.has(code_at(text, length))
}

// The same, where the first of the two is a letter, a digit or _.
pub spec fn Spelling.cuts_name(self, text: [Char], length: Int) -> Bool {
  @is_mid_word(text, length) and text.get(length - 1) is some(last) and not is_symbol(last)
}

pub fn is_wordlike(c: Char) -> Bool {
  claim result == not is_symbol(c)

  unicode.is_letter(c) or c.is_digit() or c == '_'
}

pub spec fn is_symbol(c: Char) -> Bool {
  not (c is 'A'..='Z' | 'a'..='z' | '0'..='9' | '_' or unicode.is_letter(c))
}

// The same spelling, but for identifiers that have none of these characters.
pub fn Spelling.without(self, stops: CharSet) -> Spelling {
  claim every c: Char {
    every stop: Char {
      if stops.has(Int(stop)) and @folded(c) == @folded(stop) { not result.is_word_char(Int(c)) }
    }
  }

  chars = @in_its_cases(stops)
  Spelling { ..self, word_first: @word_first.without(chars), word_rest: @word_rest.without(chars) }
}

pub fn Spelling.in_its_cases(self, chars: CharSet) -> CharSet {
  if @ignores_case { chars.in_both_cases() } else { chars }
}

// What may stand for a character.
pub fn Spelling.set_for(self, c: Char) -> CharSet {
  claim @is_set_for(result, c)

  @in_its_cases(CharSet.only(c))
}

pub fn Spelling.sets(self, text: Str) -> List<CharSet> {
  claim @are_sets_for(result, text)

  text.char_list().map(c => @set_for(c))
}

pub fn Spelling.first_of(self, text: Str) -> CharSet {
  @set_for(text.char_list().first() else return CharSet.empty())
}

// A token that's always spelled the same way. Its role is a word for messages, such as "keyword".
pub data Fixed { role: Text, text: Text, style: Style, action: Action = :stay }

// The tokens of code that say something about the next one, by their keys.
pub type Announcers = Map<List<Char>, Announcement>

pub fn label(role: Str, text: Str) -> Text { "the {role} {json.quote(text)}" }

pub fn refuse_line_break(name: Str, text: Str) fails Problem {
  claim if succeeds { not text.chars.remaining().has('\n') }

  if text.char_list().any(c => c is '\n' | '\r') { fail :line_break(name) }
}

pub fn Spelling.pattern(self, role: Str, text: Str) -> Pattern fails Problem {
  claim if succeeds {
    is_on_one_line(@key_of(text)) and @is_pattern_for(result, @key_of(text))
  }

  if text.is_empty() { fail :empty(label(role, text)) }
  refuse_line_break(label(role, text), text)
  pattern = literal(text, @ignores_case)
  proof literal_is_pattern(self, pattern, text)
  pattern
}

// Two texts with the same key are the same token.
pub fn Spelling.key(self, text: Str) -> List<Char> {
  claim result == @key_of(text)

  text.char_list().map(c => if @ignores_case { c.lower_ascii() } else { c })
}

pub spec fn Spelling.key_of(self, token: Str) -> [Char] {
  token.chars.remaining().map(c => @folded(c))
}

pub spec fn Spelling.folded(self, c: Char) -> Char {
  if @ignores_case { c.lower_ascii() } else { c }
}

pub spec fn Spelling.begins(self, text: [Char], key: [Char]) -> Bool {
  key.size <= text.size and every at, c in key { @folded(text[at]) == c }
}

pub spec fn Spelling.has_at(self, text: [Char], at: Int, c: Char) -> Bool {
  0 <= at < text.size and @folded(text[at]) == @folded(c)
}

pub spec fn Spelling.spells_at(self, text: [Char], from: Int, token: Str) -> Bool {
  every at, c in token.chars.remaining() { @has_at(text, from + at, c) }
}

// Whether a token of this length would end between two characters that identifiers have.
pub spec fn Spelling.splits_word(self, text: [Char], length: Int) -> Bool {
  @is_word_char(code_at(text, length - 1)) and @word_rest.has(code_at(text, length))
}

pub spec fn Spelling.is_word_char(self, code: Int) -> Bool {
  @word_first.has(code) or @word_rest.has(code)
}

// Wherever a text begins with the token, an editor in this state takes it whole, and does what it
// should. Only a longer token goes before it. In code, this leaves out a token that splits a word.
pub spec fn Spelling.reads(self, state: State, key: [Char], style: Style, action: Action) -> Bool {
  opaque

  every text: [Char] {
    if @begins(text, key) and not (state.style is :plain and @splits_word(text, key.size)) {
      state.token_at(text) is some((token, length))
        and (length > key.size
          or (length == key.size and token.style == style and token.action == action))
    }
  }
}

// An editor in this state never takes the token, unless as a number or a name.
pub spec fn Spelling.ignores(self, state: State, key: [Char]) -> Bool {
  opaque

  every text: [Char] {
    if @begins(text, key) and state.token_at(text) is some((token, length)) {
      length != key.size or token.is_minor()
    }
  }
}

// Makes the rules for tokens that appear among identifiers.
pub fn Spelling.code_rules(self, tokens: [Fixed], announcers: Announcers) -> List<Rule>
    fails Problem {
  claim if succeeds and tokens.any(fixed => fixed.action is :leave) { has_exit(result) }
  claim if succeeds { @are_rules_for(result, tokens, true) }
  claim if succeeds {
    every rule in result { @bounds_word(rule) }
  }

  kept = @distinct(tokens)
  has_members = announcers.any((_, announcement) => announcement is :member)
  var rules = List<Rule>()
  for at, fixed in kept {
    invariant rules.size == at and every i, rule in rules { @is_rule_for(rule, kept[i], true) }

    boundary = if @ends_in_word(fixed) { @word_rest } else { CharSet.empty() }

    // A rule with no boundary may be divided, and then no other rule has its text.
    only_colors =
      fixed.action is :stay and not boundary.is_empty() and @is_name(fixed.text.char_list())
    token = Token {
      ..fixed.token(),
      only_colors,
      may_be_member: has_members and @is_word(fixed),
      announces: if fixed.action is :stay {
        announcers.get(@key(fixed.text)) else :nothing
      } else {
        :nothing
      },
    }

    rule = Rule(token, @pattern(fixed.role, fixed.text), boundary)
    proof rule_is_for(self, rule, fixed, true)
    proof word_is_bounded(self, rule, fixed.text)
    rules.push(rule)
  }

  rules
}

// Makes the rules for tokens inside a string or a comment, where words mean nothing.
pub fn Spelling.text_rules(self, tokens: [Fixed]) -> List<Rule> fails Problem {
  claim if succeeds and tokens.any(fixed => fixed.action is :leave) { has_exit(result) }
  claim if succeeds { @are_rules_for(result, tokens, false) }

  kept = @distinct(tokens)
  var rules = List<Rule>()
  for at, fixed in kept {
    invariant rules.size == at and every i, rule in rules { @is_rule_for(rule, kept[i], false) }

    rule = Rule(fixed.token(), @pattern(fixed.role, fixed.text))
    proof rule_is_for(self, rule, fixed, false)
    rules.push(rule)
  }

  rules
}

fn Fixed.token(self) -> Token {
  claim result.style == @style and result.action == @action and result.rank is :closer | :fixed

  rank = if @action is :leave { Rank.closer } else { Rank.fixed }
  Token { label: label(@role, @text), style: @style, rank, action: @action }
}

// A token that's listed twice is harmless, unless it would mean two things.
fn Spelling.distinct(self, tokens: [Fixed]) -> List<Fixed> fails Problem {
  claim succeeds == @agree(tokens)
  claim if succeeds { @sum_up(result, tokens) }

  var seen = Map<List<Char>, Fixed>()
  for at, fixed in tokens {
    invariant every key, kept in seen { key == @key_of(kept.text) and tokens.has(kept) }
    invariant every done in tokens[..at] {
      seen.get(@key_of(done.text)) is some(kept) and @is_same(kept, done)
    }

    first = seen.get_or_insert(@key(fixed.text), fixed)
    if first.style != fixed.style or first.action != fixed.action {
      fail :conflict(label(first.role, first.text), label(fixed.role, fixed.text))
    }
  }

  seen.values()
}

// "#if" doesn't match in "#ifdef", nor "!is" in "!isEmpty", nor "is not" in "is nothing". But where
// a hyphen may continue a name, the operator "-" still has to match in "-x".
fn Spelling.ends_in_word(self, fixed: Fixed) -> Bool {
  spec ending = fixed.text.chars.remaining().last()

  claim if result { ending is some(c) and @is_word_char(Int(c)) }
  claim if ending is some(c) and @needs_boundary(fixed.style, c) { result }

  chars = fixed.text.char_list()
  if chars.last() is some(last) and @word_rest.has(Int(last)) {
    if fixed.style.is_keyword() { return true }
    if fixed.style is :operator | :punctuation and is_wordlike(last) { return true }
  }

  last_word = if chars.find_last_where(c => c == ' ') is some(space) {
    chars[space + 1..]
  } else {
    chars[..]
  }

  @is_name(last_word)
}

fn Spelling.is_word(self, fixed: Fixed) -> Bool {
  (fixed.style.is_keyword() or fixed.style is :operator) and @is_name(fixed.text.char_list())
}

fn Spelling.is_name(self, chars: [Char]) -> Bool {
  [first, ..] = chars else return false
  @word_first.has(Int(first)) and chars[1..].all(c => @word_rest.has(Int(c)))
}
