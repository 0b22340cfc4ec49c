// Writes patterns as an editor's regular expressions. What it writes is always printable ASCII.

part combining_marks

import ../language { Pair }
import ../rules/chars { CharSet, code_limit }
import ../rules/pattern { Pattern, Piece }
import ../rules/sequel { Choice, Sequel }

// The defaults suit Oniguruma and PCRE. Every dialect has to have | ? * + and sets, with \xHH in
// them, and has to prefer the first choice and the longest run.
pub data Dialect {
  // Goes before each whole expression.
  prefix: Text = "",

  // Goes after each token.
  suffix: Text = "",

  // The characters that need a backslash to stand for themselves.
  specials: Text = `\.^$*+?()[]{}|`,

  // Surrounds a group that captures nothing.
  group: Pair = Pair { open: "(?:", close: ")" },

  // Surrounds what must not come next. It's none if the editor can't look ahead.
  not_before: Pair? = Pair { open: "(?!", close: ")" },

  // Surrounds eight hexadecimal digits that name a character in a set.
  code_point: Pair = Pair { open: `\x{`, close: "}" },

  // Surrounds eight hexadecimal digits that name a character outside a set. Give it only if the
  // editor's sets also take any combining marks that follow a character. Fixed texts are then
  // spelled without sets, so a letter whose case is ignored becomes a group of A|a in place of
  // [Aa].
  lone_code_point: Pair? = none,

  // Surrounds the choices for the one ASCII character that has to come just before. If it's given,
  // a first letter whose case is ignored is spelled as a set, and then a look back at that letter.
  // That only wins back the speed that `lone_code_point` costs. See combining_marks.stet.
  just_after: Pair? = none,
  line_break: Text = `\n`,
}

// Matches the first of the patterns that's followed by any sequel, and not by a character of the
// boundary.
internal fn Dialect.spell(
  self,
  patterns: [Pattern],
  boundary: CharSet,
  sequel: Sequel? = none,
) -> Text {
  // The suffix may take combining marks, and a sequel that comes after those doesn't count.
  ahead = if sequel is some(wanted) { @before(wanted) } else { "" }
  @bounded(patterns, boundary) + ahead + @suffix
}

fn Dialect.bounded(self, patterns: [Pattern], boundary: CharSet) -> Text {
  choices =
    patterns.map(pattern => @with_quick_first_letter(pattern) else @sequence(pattern)).join("|")
  whole = if patterns.size == 1 { choices } else { around(@group, choices) }
  ending = if boundary.is_empty() { "" } else { @unless(@set(boundary)) }
  whole + ending
}

// Matches no text, and only where the expression doesn't match.
internal fn Dialect.unless(self, regex: Str) -> Text {
  require @not_before is not none

  around(@not_before else panic("it's required"), regex)
}

// Matches no text, and only where the sequel matches.
fn Dialect.before(self, sequel: Sequel) -> Text {
  var ahead = sequel.choices.map(choice => @unrivaled(choice) + @suffix).join("|")
  if not sequel.gaps.is_empty() {
    gap = sequel.gaps.map(choice => @unrivaled(choice)).join("|")
    ahead = "{around(@group, gap)}*{around(@group, ahead)}"
  }

  @unless(@unless(ahead))
}

fn Dialect.unrivaled(self, choice: Choice) -> Text {
  guards = choice.rivals.group_by(rival => rival.boundary).map((boundary, rivals) => {
    @unless(@bounded(rivals.map(rival => rival.pattern), boundary) + @suffix)
  })

  guards.join("") + @bounded([choice.shape.pattern], choice.shape.boundary)
}

fn Dialect.choices(self, patterns: [Pattern]) -> Text {
  patterns.map(pattern => @sequence(pattern)).join("|")
}

fn Dialect.sequence(self, pattern: [Piece]) -> Text {
  var regex = ""
  for at, piece in pattern {
    regex += match piece {
      :one(chars) => @set(chars)
      :run(chars) if pattern.get(at - 1) == :one(chars) => "+"
      :run(chars) => "{@set(chars)}*"
      :optional(choices) => "{around(@group, @choices(choices))}?"
      :either(choices) => around(@group, @choices(choices))
    }
  }

  regex
}

fn Dialect.set(self, chars: CharSet) -> Text {
  if chars == CharSet.only('\n') { return @line_break }
  if chars.ranges() is [only] and only.first == only.last and printable(only.first) is some(c) {
    return if @specials.chars.has(c) { "\\{c}" } else { "{c}" }
  }

  if @without_set(chars) is some(regex) { return regex }
  if chars.has(code_limit - 1) { "[^{@ranges(chars.complement())}]" } else { "[{@ranges(chars)}]" }
}

fn Dialect.ranges(self, chars: CharSet) -> Text {
  var text = ""
  for range in chars.ranges() {
    text += @member(range.first)
    if range.last > range.first + 1 { text += "-" }
    if range.last > range.first { text += @member(range.last) }
  }

  text
}

// Engines disagree on what a backslash does to these inside a set, and a slash may end the whole
// expression.
fn Dialect.member(self, code: Int) -> Text {
  if printable(code) is some(c) and not `\[]^-/`.chars.has(c) { return "{c}" }
  if code < 0x80 { "\\x{code.hex(2)}" } else { around(@code_point, code.hex(8)) }
}

fn printable(code: Int) -> Char? {
  if 0x20 <= code < 0x7f { Char(u8(code)) } else { none }
}

fn around(pair: Pair, text: Str) -> Text { "{pair.open}{text}{pair.close}" }
