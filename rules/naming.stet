// Which style a word gets for its initial and its place. This never changes where a token ends.

import ./chars { CharSet }
import ./pattern { Pattern }
import ./rule { Announcement, Style, Token }

pub data Naming {
  identifier: Pattern,
  word_rest: CharSet,
  initials: List<Initials>,
  calls: CharSet,
}

pub data Initials { chars: CharSet, style: Style }

// A token where it stands. It begins with `first`, and is followed by `next`.
pub data Occurrence { token: read Token, announced: Announcement, first: Char, next: Char? }

fn Occurrence.is_member(self) -> Bool { @announced is :member and @token.may_be_member }

// A member counts as an identifier, so it says nothing about the token after it.
pub fn Occurrence.announces(self) -> Announcement {
  if @is_member() { :nothing } else { @token.announces }
}

// These may lie between a defining keyword and its name.
pub const blanks = " \t"

// What's still announced after a character that's in no token.
pub fn after_stray(announced: Announcement, c: Char) -> Announcement {
  if announced is :definition(_) and blanks.chars.has(c) { announced } else { :nothing }
}

pub fn Naming.style(self, word: Occurrence) -> Style {
  // Only an identifier or a member is recolored.
  claim result == word.token.style or word.token.is_identifier() or word.is_member()

  // A member is never taken for a keyword. Only its initial or a call can color it.
  claim if word.is_member() {
    result is :plain
      or (result is :function and word.next is some(c) and @calls.has(Int(c)))
      or any one in @initials { one.chars.has(Int(word.first)) and one.style == result }
  }

  if not (word.token.is_identifier() or word.is_member()) { return word.token.style }
  if word.announced is :definition(style) { return style }
  if @initials.first_where(one => one.chars.has(Int(word.first))) is some(found) {
    return found.style
  }

  if word.next is some(c) and @calls.has(Int(c)) { :function } else { :plain }
}
