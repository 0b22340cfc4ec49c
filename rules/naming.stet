// Which style a word gets for its initial and its place. This never changes where a token ends.

import ./chars { CharSet }
import ./pattern { Pattern }
import ./rule { Announcement, Style, Token }

pub data Naming {
  identifier: Pattern,
  word_rest: CharSet,
  initials: List<Initials>,
  calls: CharSet,
}

pub data Initials { chars: CharSet, style: Style }

// A token where it stands. It begins with `first`, and is followed by `next`.
pub data Occurrence { token: read Token, announced: Announcement, first: Char, next: Char? }

fn Occurrence.is_member(self) -> Bool { @announced is :member and @token.may_be_member }

// A member counts as an identifier, so it says nothing about the token after it.
pub fn Occurrence.announces(self) -> Announcement {
  if @is_member() { :nothing } else { @token.announces }
}

pub fn Naming.style(self, word: Occurrence) -> Style {
  if not (word.token.is_identifier() or word.is_member()) { return word.token.style }
  if @initials.first_where(one => one.chars.has(Int(word.first))) is some(found) {
    return found.style
  }

  if word.next is some(c) and @calls.has(Int(c)) { :function } else { :plain }
}
