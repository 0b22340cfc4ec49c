// The characters at which a name or a run stops, even if its own set would let it go on. The three
// kinds differ on purpose, and each one's function says why.
//
//   It stops at the first character of    A marked name   A variable         A long escape's run
//   the closer                            yes             unless a word      yes
//   the escape mark                       no              yes                no
//   a listed escape                       no              if it's a symbol   if it has the closer's
//   a variable mark or a start of code    no              if it's a symbol   no

import ../language { Language, StringForm, all_embeds }
import ../rules/chars { CharSet, code_at }
import ./spelling { Spelling, is_symbol, is_letter_digit_or_underscore }

// The first character of a string's closer, in both cases where case is ignored.
pub fn closer_start(form: StringForm, spelling: Spelling) -> CharSet {
  spelling.first_of(form.close)
}

// A marked name is in code, where escapes mean nothing. It has a stop only if its mark also opens a
// string, since 'a' then has to be told from 'static.
pub fn marked_name_stops(name_mark: Str, language: Language, spelling: Spelling) -> CharSet {
  form = language.strings.first_where(form => spelling.key(form.open) == spelling.key(name_mark))
  closer_start(form else return CharSet.empty(), spelling)
}

// A variable leaves the string's other tokens alone. But to stop it at a letter, a digit or _ would
// cut ordinary names short, so it does that only for an escape mark or a closer of one character.
pub fn variable_stops(form: StringForm, spelling: Spelling) -> CharSet {
  closer_and_escape_stops(form, spelling).union(starting_symbols(form))
}

// The stops that keep a variable from taking the string's closer or its escape mark.
pub fn closer_and_escape_stops(form: StringForm, spelling: Spelling) -> CharSet {
  closing = if is_closed_by_word(form) { CharSet.empty() } else { closer_start(form, spelling) }
  closing.union(spelling.set_for(form.escape else return closing))
}

// A name can only be made to stop at a closer's first character. With a closer such as END, that
// would cut short every name that has an E.
fn is_closed_by_word(form: StringForm) -> Bool {
  form.close.char_list() is [first, _, ..] and is_letter_digit_or_underscore(first)
}

// The symbols that the string's variable marks, listed escapes and starts of embedded code begin
// with.
fn starting_symbols(form: StringForm) -> CharSet {
  claim every listed in form.other_escapes {
    if listed.chars.remaining().first() is some(c) and is_symbol(c) { result.has(Int(c)) }
  }

  var symbols = CharSet.empty()
  for start in form.variable_marks
      + form.other_escapes
      + all_embeds(form).map(embed => embed.open) {
    if start.chars.first() is some(first) and not is_letter_digit_or_underscore(first) {
      symbols = symbols.union(CharSet.only(first))
    }
  }

  symbols
}

// A run's set was written for this one escape, as where \c takes any symbol. So a run stops only
// where going on would move the end of the string, but there it stops even at a letter. It may take
// escape marks, since `sparing_escaped` keeps it from parting one from what it escapes.
pub fn run_stops(form: StringForm, spelling: Spelling) -> CharSet {
  closer_start(form, spelling).union(escaped_closer_starts(form, spelling))
}

// The first characters of the listed escapes that have the closer's first character.
fn escaped_closer_starts(form: StringForm, spelling: Spelling) -> CharSet {
  claim every text: [Char] {
    every at: Int {
      result.has(code_at(text, at))
        == any listed in form.other_escapes { may_escape_closer(listed, text, at, form, spelling) }
    }
  }

  closing = closer_start(form, spelling)
  var firsts = CharSet.empty()
  for done, listed in form.other_escapes {
    invariant every text: [Char] {
      every at: Int {
        firsts.has(code_at(text, at)) == any earlier in form.other_escapes[..done] {
          may_escape_closer(earlier, text, at, form, spelling)
        }
      }
    }

    if listed.char_list().any(c => closing.has(Int(c))) {
      firsts = firsts.union(spelling.first_of(listed))
    }
  }

  firsts
}

// Whether the listed escape has the closer's first character, and begins with the one that's here.
pub spec fn may_escape_closer(
  listed: Str,
  text: [Char],
  at: Int,
  form: StringForm,
  spelling: Spelling,
) -> Bool {
  listed.chars.remaining().first() is some(first)
    and spelling.has_at(text, at, first)
    and spelling.key_of(form.close).first() is some(closing)
    and spelling.key_of(listed).has(closing)
}
