// Writes patterns as an editor's regular expressions. What it writes is always printable ASCII.

import ../language { Pair }
import ../rules/chars { CharSet, code_limit }
import ../rules/pattern { Pattern, Piece }

// The defaults suit Oniguruma and PCRE. Every dialect has to have | ? * + and sets, with \xHH in
// them, and has to prefer the first choice and the longest run.
pub data Dialect {
  // Goes before each whole expression.
  prefix: Text = "",

  // The characters that need a backslash to stand for themselves.
  specials: Text = `\.^$*+?()[]{}|`,

  // Surrounds a group that captures nothing.
  group: Pair = Pair { open: "(?:", close: ")" },

  // Surrounds what must not come next. It's none if the editor can't look ahead.
  not_before: Pair? = Pair { open: "(?!", close: ")" },

  // Surrounds eight hexadecimal digits that name a character in a set.
  code_point: Pair = Pair { open: `\x{`, close: "}" },
  line_break: Text = `\n`,
}

// Some engines refuse these codes, which stand for no character.
const surrogates = CharSet.range('\u{d7ff}', '\u{e000}').without(CharSet.of("\u{d7ff}\u{e000}"))

// Matches the first of the patterns that isn't followed by a character of the boundary.
internal fn Dialect.spell(self, patterns: [Pattern], boundary: CharSet) -> Text {
  choices = @choices(patterns)
  whole = if patterns.size == 1 { choices } else { around(@group, choices) }
  if boundary.is_empty() { whole } else { whole + @unless(@set(boundary)) }
}

// Matches no text, and only where the expression doesn't match.
internal fn Dialect.unless(self, regex: Str) -> Text {
  require @not_before is not none

  around(@not_before else panic("it's required"), regex)
}

fn Dialect.choices(self, patterns: [Pattern]) -> Text {
  patterns.map(pattern => @sequence(pattern)).join("|")
}

fn Dialect.sequence(self, pattern: [Piece]) -> Text {
  var regex = ""
  for at, piece in pattern {
    regex += match piece {
      :one(chars) => @set(chars)
      :run(chars) if pattern.get(at - 1) == :one(chars) => "+"
      :run(chars) => "{@set(chars)}*"
      :optional(choices) => "{around(@group, @choices(choices))}?"
    }
  }

  regex
}

fn Dialect.set(self, chars: CharSet) -> Text {
  if chars == CharSet.only('\n') { return @line_break }
  if chars.ranges() is [only] and only.first == only.last and printable(only.first) is some(c) {
    return if @specials.chars.has(c) { "\\{c}" } else { "{c}" }
  }

  if chars.has(code_limit - 1) { "[^{@ranges(chars.complement())}]" } else { "[{@ranges(chars)}]" }
}

fn Dialect.ranges(self, chars: CharSet) -> Text {
  var text = ""
  for range in chars.without(surrogates).ranges() {
    text += @member(range.first)
    if range.last > range.first + 1 { text += "-" }
    if range.last > range.first { text += @member(range.last) }
  }

  text
}

// Engines disagree on what a backslash does to these inside a set, and a slash may end the whole
// expression.
fn Dialect.member(self, code: Int) -> Text {
  if printable(code) is some(c) and not `\[]^-/`.chars.has(c) { return "{c}" }
  if code < 0x80 { "\\x{code.hex(2)}" } else { around(@code_point, code.hex(8)) }
}

fn printable(code: Int) -> Char? {
  if 0x20 <= code < 0x7f { Char(u8(code)) } else { none }
}

fn around(pair: Pair, text: Str) -> Text { "{pair.open}{text}{pair.close}" }
