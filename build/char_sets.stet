// Reads the sets of characters in a description, such as "A-Za-z_".

import ../language { Problem, non_ascii }
import ../rules/chars { CharSet, other_case }

pub const line_breaks = CharSet.of("\n\r")
const beyond_ascii = CharSet.range('\u{80}', '\u{10ffff}')

pub fn identifier_chars(ranges: Str, ignores_case: Bool) -> CharSet fails Problem {
  claim if succeeds and ignores_case { has_both_cases(result) }

  chars = listed_chars(ranges) else fail :bad_identifier(ranges)
  if ignores_case { chars.in_both_cases() } else { chars }
}

// Returns none if a range runs backward, or a line break is among the characters.
pub fn listed_chars(ranges: Str) -> CharSet? {
  chars = try parsed_chars(ranges)
  if chars.overlaps(line_breaks) { none } else { chars }
}

// Returns none if a range runs backward.
pub fn parsed_chars(ranges: Str) -> CharSet? {
  // Each side of non_ascii is read alone, or a hyphen before it would make a range.
  var chars = CharSet.empty()
  for side in ranges.split_text(non_ascii) { chars = chars.union(try CharSet.parse(side)) }

  if ranges.contains(non_ascii) { chars.union(beyond_ascii) } else { chars }
}

pub spec fn has_both_cases(chars: CharSet) -> Bool {
  every code: Int { chars.has(other_case(code)) == chars.has(code) }
}
