// Which style a word gets for its initial and its place. This never changes where a token ends.

import ./chars { CharSet }
import ./rule { Style, Token }

pub data Naming { initials: List<Initials>, calls: CharSet }

pub data Initials { chars: CharSet, style: Style }

// The style of a token that begins with `first`, and is followed by `next`.
pub fn Naming.style(self, token: Token, first: Char, next: Char?) -> Style {
  if not token.is_identifier() { return token.style }
  if @initials.first_where(one => one.chars.has(Int(first))) is some(found) { return found.style }

  if next is some(c) and @calls.has(Int(c)) { :function } else { :plain }
}
