// Makes the rules for tokens that are always spelled the same way, such as keywords and closers.

part proofs/fixed_tokens

import ../language { Problem }
import ../rules/chars { CharSet, code_at }
import ../rules/rule { Action, Announcement, Rank, Rule, Style, Token, has_exit }
import ../rules/state { State }
import ./spelling { Spelling, is_on_one_line, is_symbol, is_letter_digit_or_underscore, label }
import ./words { Announcers }

// Its role is a word for messages, such as "keyword".
pub data Fixed { role: Text, text: Text, style: Style, action: Action = :stay }

// Makes the rules for tokens that appear among identifiers.
pub fn code_rules(tokens: [Fixed], announcers: Announcers, spelling: Spelling) -> List<Rule>
    fails Problem {
  claim if succeeds and tokens.any(fixed => fixed.action is :leave) { has_exit(result) }
  claim if succeeds { are_rules_for(result, tokens, true, spelling) }
  claim if succeeds {
    every rule in result { bounds_word(rule, spelling) }
  }

  kept = distinct(tokens, spelling)
  has_members = announcers.any((_, announcement) => announcement is :member)
  var rules = List<Rule>()
  for at, fixed in kept {
    invariant rules.size == at
      and every i, rule in rules { is_rule_for(rule, kept[i], true, spelling) }

    boundary = if has_boundary(fixed, spelling) { spelling.word_rest } else { CharSet.empty() }
    token = Token {
      ..fixed.token(),
      only_colors: may_be_skipped(fixed, boundary, spelling),
      may_be_member: has_members and is_word(fixed, spelling),
      announces: announcement_of(fixed, announcers, spelling),
    }

    rule = Rule(token, spelling.pattern(fixed.role, fixed.text), boundary)
    proof rule_is_for(spelling, rule, fixed, true)
    proof word_is_bounded(spelling, rule, fixed.text)
    rules.push(rule)
  }

  rules
}

// Whether the token is kept from matching just before a character that may continue an identifier.
// Its last word can call for that, or its last character can.
fn has_boundary(fixed: Fixed, spelling: Spelling) -> Bool {
  spec ending = fixed.text.chars.remaining().last()

  claim if result { ending is some(c) and spelling.is_word_char(Int(c)) }
  claim if ending is some(c) and needs_boundary(fixed.style, c, spelling) { result }

  chars = fixed.text.char_list()
  last = chars.last() else return false
  is_bounded_by_character(fixed.style, last, spelling) or is_bounded_by_word(chars, spelling)
}

// "#if" doesn't match in "#ifdef", nor "!is" in "!isEmpty". But where a hyphen may continue a name,
// the operator "-" still has to match in "-x".
fn is_bounded_by_character(style: Style, last: Char, spelling: Spelling) -> Bool {
  if not spelling.word_rest.has(Int(last)) { return false }

  style.is_keyword() or (style is :operator | :punctuation and is_letter_digit_or_underscore(last))
}

// A token of any kind has a boundary if its last word is an identifier. So "is not" doesn't match
// in "is nothing", nor the comment opener "REM" in "REMARK".
fn is_bounded_by_word(chars: [Char], spelling: Spelling) -> Bool {
  start = if chars.find_last_where(c => c == ' ') is some(space) { space + 1 } else { 0 }
  spelling.spells_identifier(chars[start..])
}

// Whether the rule for identifiers would take the same text without it. A rule with no boundary may
// be divided, and then no other rule has its text.
fn may_be_skipped(fixed: Fixed, boundary: CharSet, spelling: Spelling) -> Bool {
  fixed.action is :stay
    and not boundary.is_empty()
    and spelling.spells_identifier(fixed.text.char_list())
}

// A word is what a member mark can recolor: a keyword or an operator that's spelled as an
// identifier.
fn is_word(fixed: Fixed, spelling: Spelling) -> Bool {
  (fixed.style.is_keyword() or fixed.style is :operator)
    and spelling.spells_identifier(fixed.text.char_list())
}

// A token that enters or leaves a state announces nothing, even if it's spelled as one that does.
fn announcement_of(fixed: Fixed, announcers: Announcers, spelling: Spelling) -> Announcement {
  if fixed.action is not :stay { return :nothing }

  announcers.get(spelling.key(fixed.text)) else :nothing
}

// Makes the rules for tokens inside a string or a comment, where words mean nothing.
pub fn text_rules(tokens: [Fixed], spelling: Spelling) -> List<Rule> fails Problem {
  claim if succeeds and tokens.any(fixed => fixed.action is :leave) { has_exit(result) }
  claim if succeeds { are_rules_for(result, tokens, false, spelling) }

  kept = distinct(tokens, spelling)
  var rules = List<Rule>()
  for at, fixed in kept {
    invariant rules.size == at
      and every i, rule in rules { is_rule_for(rule, kept[i], false, spelling) }

    rule = Rule(fixed.token(), spelling.pattern(fixed.role, fixed.text))
    proof rule_is_for(spelling, rule, fixed, false)
    rules.push(rule)
  }

  rules
}

fn Fixed.token(self) -> Token {
  claim result.style == @style and result.action == @action and result.rank is :closer | :fixed

  rank = if @action is :leave { Rank.closer } else { Rank.fixed }
  Token { label: label(@role, @text), style: @style, rank, action: @action }
}

// A token that's listed twice is harmless, unless it would mean two things.
fn distinct(tokens: [Fixed], spelling: Spelling) -> List<Fixed> fails Problem {
  claim succeeds == agree(tokens, spelling)
  claim if succeeds { sum_up(result, tokens, spelling) }

  var seen = Map<List<Char>, Fixed>()
  for at, fixed in tokens {
    invariant every key, kept in seen { key == spelling.key_of(kept.text) and tokens.has(kept) }
    invariant every done in tokens[..at] {
      seen.get(spelling.key_of(done.text)) is some(kept) and is_same(kept, done, spelling)
    }

    first = seen.get_or_insert(spelling.key(fixed.text), fixed)
    if first.style != fixed.style or first.action != fixed.action {
      fail :conflict(label(first.role, first.text), label(fixed.role, fixed.text))
    }
  }

  seen.values()
}
