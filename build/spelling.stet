// Turns the pieces of text in a description into patterns and rules, and refuses those that can't
// be.

import json
import ../language { Language, Problem }
import ../rules/chars { CharSet }
import ../rules/pattern { Pattern, literal }
import ../rules/rule { Action, Rank, Rule, Style, Token, has_exit }

const line_breaks = CharSet.of("\n\r")

// What all of a language's tokens share.
pub data Spelling { word_first: CharSet, word_rest: CharSet, ignores_case: Bool }

pub fn Spelling.new(language: Language) -> Spelling fails Problem {
  first = identifier_chars(language.identifier.first, language.ignores_case)
  if first.is_empty() {
    fail :empty("the set of characters that begin an identifier")
  }

  Spelling {
    word_first: first,
    word_rest: identifier_chars(language.identifier.rest, language.ignores_case),
    ignores_case: language.ignores_case,
  }
}

fn identifier_chars(ranges: Str, ignores_case: Bool) -> CharSet fails Problem {
  chars = CharSet.parse(ranges) else fail :bad_identifier(ranges)
  if chars.overlaps(line_breaks) { fail :bad_identifier(ranges) }
  if ignores_case { chars.in_both_cases() } else { chars }
}

pub fn Spelling.identifier(self) -> Pattern {
  if @word_rest.is_empty() { [:one(@word_first)] } else { [:one(@word_first), :run(@word_rest)] }
}

// The same spelling, but for identifiers that have none of these characters.
pub fn Spelling.without(self, text: Str) -> Spelling {
  chars = if @ignores_case { CharSet.of(text).in_both_cases() } else { CharSet.of(text) }
  Spelling { ..self, word_first: @word_first.without(chars), word_rest: @word_rest.without(chars) }
}

// A token that's always spelled the same way. Its role is a word for messages, such as "keyword".
pub data Fixed { role: Text, text: Text, style: Style, action: Action = :stay }

pub fn label(role: Str, text: Str) -> Text { "the {role} {json.quote(text)}" }

pub fn refuse_line_break(name: Str, text: Str) fails Problem {
  if text.chars.any(c => line_breaks.has(Int(c))) { fail :line_break(name) }
}

pub fn Spelling.pattern(self, role: Str, text: Str) -> Pattern fails Problem {
  if text.is_empty() { fail :empty(label(role, text)) }
  refuse_line_break(label(role, text), text)
  literal(text, @ignores_case)
}

// Two texts with the same key are the same token.
pub fn Spelling.key(self, text: Str) -> Text {
  if @ignores_case { text.lower_ascii() } else { text }
}

// Makes the rules for tokens that appear among identifiers.
pub fn Spelling.code_rules(self, tokens: [Fixed]) -> List<Rule> fails Problem {
  claim if succeeds and tokens.any(fixed => fixed.action is :leave) { has_exit(result) }

  kept = @distinct(tokens)
  var rules = List<Rule>()
  for at, fixed in kept {
    invariant if kept[..at].any(done => done.action is :leave) { has_exit(rules) }

    boundary = if @ends_in_word(fixed) { @word_rest } else { CharSet.empty() }
    rules.push(Rule(fixed.token(), @pattern(fixed.role, fixed.text), boundary))
  }

  rules
}

// Makes the rules for tokens inside a string or a comment, where words mean nothing.
pub fn Spelling.text_rules(self, tokens: [Fixed]) -> List<Rule> fails Problem {
  claim if succeeds and tokens.any(fixed => fixed.action is :leave) { has_exit(result) }

  kept = @distinct(tokens)
  var rules = List<Rule>()
  for at, fixed in kept {
    invariant if kept[..at].any(done => done.action is :leave) { has_exit(rules) }

    rules.push(Rule(fixed.token(), @pattern(fixed.role, fixed.text)))
  }

  rules
}

fn Fixed.token(self) -> Token {
  rank = if @action is :leave { Rank.closer } else { Rank.fixed }
  Token { label: label(@role, @text), style: @style, rank, action: @action }
}

// A token that's listed twice is harmless, unless it would mean two things.
fn Spelling.distinct(self, tokens: [Fixed]) -> List<Fixed> fails Problem {
  claim if succeeds {
    every fixed in tokens { result.any(kept => kept.action == fixed.action) }
  }

  var seen = Map<Text, Fixed>()
  for fixed in tokens {
    first = seen.get_or_insert(@key(fixed.text), fixed)
    if first.style != fixed.style or first.action != fixed.action {
      fail :conflict(label(first.role, first.text), label(fixed.role, fixed.text))
    }
  }

  seen.values()
}

// "#if" doesn't match in "#ifdef", nor "is not" in "is nothing". But where a hyphen may continue a
// name, the operator "-" still has to match in "-x".
fn Spelling.ends_in_word(self, fixed: Fixed) -> Bool {
  chars = fixed.text.char_list()
  if fixed.style.is_keyword() and chars.last() is some(last) and @word_rest.has(Int(last)) {
    return true
  }

  last_word = if chars.find_last_where(c => c == ' ') is some(space) {
    chars[space + 1..]
  } else {
    chars[..]
  }

  [first, ..] = last_word else return false
  @word_first.has(Int(first)) and last_word[1..].all(c => @word_rest.has(Int(c)))
}
