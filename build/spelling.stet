// Turns the pieces of text in a description into patterns, and refuses those that can't be.

part proofs/spelling

import json
import unicode
import ../language { Language, Problem }
import ../rules/chars { CharSet, code_at, other_case }
import ../rules/pattern { Pattern, Piece, literal, spans, spans_single_characters, spells }
import ../rules/rule { Action, Announcement, Rank, Rule, Style, Token, has_exit }
import ../rules/state { State }
import ../rules/stretch { fits }
import ./char_sets { has_both_cases, identifier_chars }

// What all of a language's tokens share.
pub type Spelling {
  pub readonly word_first: CharSet,
  pub readonly word_rest: CharSet,
  pub readonly ignores_case: Bool,
}
  claim if @ignores_case { has_both_cases(@word_first) and has_both_cases(@word_rest) }

pub fn Spelling.new(language: Language) -> Spelling fails Problem {
  claim if succeeds { result.ignores_case == language.ignores_case }

  first = identifier_chars(language.identifier.first, language.ignores_case)
  if first.is_empty() {
    fail :empty("the set of characters that begin an identifier")
  }

  Spelling {
    word_first: first,
    word_rest: identifier_chars(language.identifier.rest, language.ignores_case),
    ignores_case: language.ignores_case,
  }
}

pub fn Spelling.identifier(self) -> Pattern {
  claim every text: [Char] {
    every from in 0..=text.size {
      every to in 0..=text.size {
        spans(result, text, from, to) == @is_identifier(text, from, to)
      }
    }
  } by {
    spans_identifier(self, result, text, from, to)
  }

  if @word_rest.is_empty() { [:one(@word_first)] } else { [:one(@word_first), :run(@word_rest)] }
}

pub fn Spelling.spells_identifier(self, chars: [Char]) -> Bool {
  [first, ..] = chars else return false
  @word_first.has(Int(first)) and chars[1..].all(c => @word_rest.has(Int(c)))
}

pub spec fn Spelling.is_identifier(self, text: [Char], from: Int, to: Int) -> Bool {
  from < to
    and @word_first.has(code_at(text, from))
    and every at in from + 1..to { @word_rest.has(code_at(text, at)) }
}

// Whether a token of this length would end between two characters that continue an identifier.
pub spec fn Spelling.is_mid_word(self, text: [Char], length: Int) -> Bool {
  @word_rest.has(code_at(text, length - 1)) and @word_rest.has(code_at(text, length))
}

// The same, where the first of the two is a letter, a digit or _.
pub spec fn Spelling.cuts_name(self, text: [Char], length: Int) -> Bool {
  @is_mid_word(text, length) and text.get(length - 1) is some(last) and not is_symbol(last)
}

pub fn is_letter_digit_or_underscore(c: Char) -> Bool {
  claim result == not is_symbol(c)

  unicode.is_letter(c) or c.is_digit() or c == '_'
}

pub spec fn is_symbol(c: Char) -> Bool {
  not (c is 'A'..='Z' | 'a'..='z' | '0'..='9' | '_' or unicode.is_letter(c))
}

// The same spelling, but for identifiers that have none of these characters.
pub fn Spelling.without(self, stops: CharSet) -> Spelling {
  claim every c: Char {
    every stop: Char {
      if stops.has(Int(stop)) and @folded(c) == @folded(stop) { not result.is_word_char(Int(c)) }
    }
  }

  chars = @in_its_cases(stops)
  Spelling { ..self, word_first: @word_first.without(chars), word_rest: @word_rest.without(chars) }
}

pub fn Spelling.in_its_cases(self, chars: CharSet) -> CharSet {
  if @ignores_case { chars.in_both_cases() } else { chars }
}

// What may stand for a character.
pub fn Spelling.set_for(self, c: Char) -> CharSet {
  claim @is_set_for(result, c)

  @in_its_cases(CharSet.only(c))
}

pub fn Spelling.sets(self, text: Str) -> List<CharSet> {
  claim @are_sets_for(result, text)

  text.char_list().map(c => @set_for(c))
}

pub fn Spelling.first_of(self, text: Str) -> CharSet {
  @set_for(text.char_list().first() else return CharSet.empty())
}

pub fn label(role: Str, text: Str) -> Text { "the {role} {json.quote(text)}" }

pub fn refuse_line_break(name: Str, text: Str) fails Problem {
  claim if succeeds { not text.chars.remaining().has('\n') }

  if text.char_list().any(c => c is '\n' | '\r') { fail :line_break(name) }
}

// No token is empty or has a line break.
pub fn refuse_bad_text(role: Str, text: Str) fails Problem {
  claim if succeeds { not text.is_empty() and not text.chars.remaining().has('\n') }

  if text.is_empty() { fail :empty(label(role, text)) }
  refuse_line_break(label(role, text), text)
}

pub fn Spelling.pattern(self, role: Str, text: Str) -> Pattern fails Problem {
  claim if succeeds {
    is_on_one_line(@key_of(text)) and @is_pattern_for(result, @key_of(text))
  }

  refuse_bad_text(role, text)
  pattern = literal(text, @ignores_case)
  proof literal_is_pattern(self, pattern, text)
  pattern
}

// Two texts with the same key are the same token.
pub fn Spelling.key(self, text: Str) -> List<Char> {
  claim result == @key_of(text)

  text.char_list().map(c => if @ignores_case { c.lower_ascii() } else { c })
}

pub spec fn Spelling.key_of(self, token: Str) -> [Char] {
  token.chars.remaining().map(c => @folded(c))
}

pub spec fn Spelling.folded(self, c: Char) -> Char {
  if @ignores_case { c.lower_ascii() } else { c }
}

pub spec fn Spelling.begins(self, text: [Char], key: [Char]) -> Bool {
  key.size <= text.size and every at, c in key { @folded(text[at]) == c }
}

pub spec fn Spelling.has_at(self, text: [Char], at: Int, c: Char) -> Bool {
  0 <= at < text.size and @folded(text[at]) == @folded(c)
}

pub spec fn Spelling.spells_at(self, text: [Char], from: Int, token: Str) -> Bool {
  every at, c in token.chars.remaining() { @has_at(text, from + at, c) }
}

// Whether a token of this length would end between two characters that identifiers have.
pub spec fn Spelling.splits_word(self, text: [Char], length: Int) -> Bool {
  @is_word_char(code_at(text, length - 1)) and @word_rest.has(code_at(text, length))
}

pub spec fn Spelling.is_word_char(self, code: Int) -> Bool {
  @word_first.has(code) or @word_rest.has(code)
}

// Wherever a text begins with the token, an editor in this state takes it whole, and does what it
// should. Only a longer token goes before it. In code, this leaves out a token that splits a word.
pub spec fn Spelling.reads(self, state: State, key: [Char], style: Style, action: Action) -> Bool {
  opaque

  every text: [Char] {
    if @begins(text, key) and not (state.style is :plain and @splits_word(text, key.size)) {
      state.token_at(text) is some((token, length))
        and (length > key.size
          or (length == key.size and token.style == style and token.action == action))
    }
  }
}

// An editor in this state never takes the token, unless as a number or a name.
pub spec fn Spelling.ignores(self, state: State, key: [Char]) -> Bool {
  opaque

  every text: [Char] {
    if @begins(text, key) and state.token_at(text) is some((token, length)) {
      length != key.size or token.is_minor()
    }
  }
}
