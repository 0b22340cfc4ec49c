// Which style a word gets for its initial and its place. This never changes where a token ends.

import ./chars { CharSet }
import ./rule { Style, Token }

pub data Naming { initials: List<Initials> }

pub data Initials { chars: CharSet, style: Style }

// The style of a token that begins with the given character.
pub fn Naming.style(self, token: Token, first: Char) -> Style {
  if not token.is_identifier() { return token.style }

  @initials.first_where(initials => initials.chars.has(Int(first)))?.style else :plain
}
