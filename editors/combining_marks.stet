// Works around an editor whose sets take more than one character. Only a dialect that has a
// `lone_code_point` or a `just_after` is affected, and of the built-in ones that's only Vim's.
//
// In Vim, a set also takes any combining marks after its character. So a keyword that's spelled as
// [Ss][Ee] would be colored in a name that has a combining accent on its s. A fixed text is
// therefore spelled without sets, as %(S|s)%(E|e). Since that's slow to search for, the first
// letter gets its set back where that's safe, as in [Ss]%(S|s)@1<=%(E|e).

part of regex

// Spells what a fixed text has at one place: a character, or a letter in both of its cases. Returns
// none for any other set, or if the dialect's sets can be trusted.
fn Dialect.without_set(self, chars: CharSet) -> Text? {
  lone = try @lone_code_point
  if chars.ranges() is [only] and only.first == only.last { return around(lone, only.first.hex(8)) }

  around(@group, try either_case(chars))
}

// An editor tries a token's first letter at every place, and a set does that in half the time. To
// look back at the letter then rules out any combining mark that the set took along.
//
// It would also rule out a combining mark that belongs there, as a part of the token or after its
// end. So this returns none unless an ASCII character comes next, since none of those combines.
fn Dialect.with_quick_first_letter(self, pattern: [Piece]) -> Text? {
  behind = try @just_after
  [:one(first), :one(second), ..] = pattern else return none
  letter = try either_case(first)
  if second.ranges().any(range => range.last >= 0x80) { return none }

  "[{@ranges(first)}]" + around(behind, letter) + @sequence(pattern[1..])
}

// Returns choices such as A|a, if the set is just one letter in both of its cases.
fn either_case(chars: CharSet) -> Text? {
  [first, _] = chars.ranges() else return none
  capital = try printable(first.first)
  if chars != CharSet.only(capital).in_both_cases() { return none }

  "{capital}|{capital.lower_ascii()}"
}
