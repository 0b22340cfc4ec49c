// Reads what a description says about recoloring words, and refuses what can't be followed.

import ../language { Language, Problem, Styled }
import ../rules/chars { CharSet }
import ../rules/naming { Initials, Naming }
import ../rules/rule { Announcement }
import ./char_sets { listed_chars }
import ./names { refuse_closing_role, refuse_two_styles, style_of }
import ./spelling { Spelling, label, refuse_line_break }

// The tokens of code that say something about the next one, by their keys.
pub type Announcers = Map<List<Char>, Announcement>

pub fn read_announcers(language: Language, spelling: Spelling) -> Announcers fails Problem {
  var announcers = Announcers()
  symbols = language.operators + language.punctuation
  for member_mark in language.member_marks {
    refuse_closing_role("member mark", member_mark, language, spelling)
    announcers[
      key_among("member mark", member_mark, "operators or punctuation", symbols, spelling)
    ] = :member
  }

  keywords = language.keywords + language.types + language.constants + language.builtins
  refuse_two_styles("defining keyword", language.defining_keywords, spelling)
  for Styled { text, style } in language.defining_keywords {
    key = key_among("defining keyword", text, "keywords", keywords, spelling)
    announcers[key] = :definition(style_of(style))
  }

  announcers
}

// Returns the key of a text that has to be one of the choices.
fn key_among(role: Str, text: Str, kind: Str, choices: [Text], spelling: Spelling) -> List<Char>
    fails Problem {
  refuse_line_break(label(role, text), text)
  key = spelling.key(text)
  if not choices.any(choice => spelling.key(choice) == key) {
    fail :not_among(label(role, text), kind)
  }

  key
}

pub fn read_naming(language: Language, spelling: Spelling) -> Naming fails Problem {
  Naming {
    identifier: spelling.identifier(),
    word_rest: spelling.word_rest,
    initials: read_initials(language.initials),
    calls: read_calls(language.call_characters, spelling),
  }
}

// No identifier ends before a character that may continue it.
fn read_calls(listed: [Char], spelling: Spelling) -> CharSet fails Problem {
  var calls = CharSet.empty()
  for c in listed {
    refuse_line_break(label("call character", "{c}"), "{c}")
    calls = calls.union(CharSet.only(c))
  }

  spelling.in_its_cases(calls).without(spelling.word_rest)
}

fn read_initials(listed: [Styled]) -> List<Initials> fails Problem {
  var read_so_far = List<Initials>()
  for Styled { text, style } in listed {
    chars = listed_chars(text) else fail :bad_initials(text)
    initials = Initials { chars, style: style_of(style) }
    clash =
      read_so_far.find_where(other => other.style != initials.style and other.chars.overlaps(chars))
    if clash is some(at) {
      both = "{label("initials", listed[at].text)} and {label("initials", text)}"
      fail :two_styles("a character that's in both {both}")
    }

    read_so_far.push(initials)
  }

  read_so_far
}
