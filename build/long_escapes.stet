// Makes the rules for a string's long escapes, such as \x41, and refuses those that can't be.

import ../language { LongEscape, Problem, StringForm }
import ../rules/chars { CharSet }
import ../rules/rule { Rule, Token }
import ../rules/stretch { Stretch, stretch_rules }
import ./spelling { Spelling, label, line_breaks, parsed_chars, refuse_line_break }

// A long escape has the lowest rank. It shares that only with the escape of one character, which
// looks the same.
const token = Token { label: "a long escape", style: :escape, rank: :general }

pub fn long_escape_rules(form: StringForm, spelling: Spelling) -> List<Rule> fails Problem {
  if form.long_escapes.is_empty() { return [] }

  mark = form.escape else fail :no_escape_mark(label("string opener", form.open))
  var stretches = List<Stretch>()
  for escape in form.long_escapes {
    stretches.push(stretch_of(escape, mark, form.close, spelling))
  }

  stretch_rules(token, stretches)
}

fn stretch_of(escape: LongEscape, mark: Char, close: Str, spelling: Spelling) -> Stretch
    fails Problem {
  marks = spelling.in_its_cases(CharSet.only(mark))
  run = read_set(escape, mark, spelling).without(spelling.first_of(close)).without(marks)
  Stretch {
    head: [marks] + spelling.sets(escape.lead) + [run],
    run,
    most: escape.most - 1,
    tail: spelling.sets(escape.tail),
  }
}

// Returns the characters of a long escape's set, if all of its parts can be followed.
fn read_set(escape: LongEscape, mark: Char, spelling: Spelling) -> CharSet fails Problem {
  name = label("long escape", "{mark}{escape.lead}")
  refuse_line_break("the lead of {name}", escape.lead)
  refuse_line_break("the tail of {name}", escape.tail)

  set = "the set of {name}"
  chars = parsed_chars(escape.set) else fail :backward_range(set)
  if chars.is_empty() { fail :empty(set) }
  if chars.overlaps(line_breaks) { fail :line_break(set) }
  spelling.in_its_cases(chars)
}
