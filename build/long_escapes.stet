// Makes the rules for a string's long escapes, such as \x41, and refuses those that can't be.

import ../language { LongEscape, Problem, StringForm }
import ../rules/chars { CharSet }
import ../rules/rule { Rule, Token }
import ../rules/stretch { Stretch, stretch_rules }
import ./spelling { Spelling, label, line_breaks, parsed_chars, refuse_line_break }

// A long escape has the lowest rank. It shares that only with the escape of one character, which
// looks the same.
const token = Token { label: "a long escape", style: :escape, rank: :general }

// They're made to suit the string's other rules.
pub fn long_escape_rules(form: StringForm, spelling: Spelling, others: [Rule]) -> List<Rule>
    fails Problem {
  if form.long_escapes.is_empty() { return [] }

  mark = form.escape else fail :no_escape_mark(label("string opener", form.open))
  var stretches = List<Stretch>()
  for escape in form.long_escapes {
    stretches += stretches_of(escape, mark, form.close, spelling)
  }

  stretch_rules(token, stretches, others)
}

fn stretches_of(escape: LongEscape, mark: Char, close: Str, spelling: Spelling) -> List<Stretch>
    fails Problem {
  marks = spelling.in_its_cases(CharSet.only(mark))
  closers = spelling.first_of(close)
  head = [marks] + spelling.sets(escape.lead)
  run = read_set(escape, mark, spelling).without(closers)
  tail = spelling.sets(escape.tail)
  most = escape.most.map(limit => Size(limit - 1))
  if not tail.is_empty() or not run.overlaps(marks) {
    return [Stretch { head: head + [run], run, most, tail }]
  }

  // This one could end between a mark and the quotation mark that it escapes, or the other mark of
  // a pair. So it only ends in a mark that's the first in its row, and takes either of those along.
  others = run.without(marks)
  var stretches: List<Stretch> = [Stretch { head, run, most, tail: [others] }]
  for ending in [List.filled(1, marks), [marks, marks.union(closers)]] {
    if most != 0 {
      stretches.push(Stretch {
        head,
        run,
        most: most.map(limit => Size(limit - 1)),
        tail: [others] + ending,
      })
    }

    if not head[head.size - 1].overlaps(marks) {
      stretches.push(Stretch { head, run, most: 0, tail: ending })
    }
  }

  stretches
}

// Returns the characters of a long escape's set, if all of its parts can be followed.
fn read_set(escape: LongEscape, mark: Char, spelling: Spelling) -> CharSet fails Problem {
  name = label("long escape", "{mark}{escape.lead}")
  refuse_line_break("the lead of {name}", escape.lead)
  refuse_line_break("the tail of {name}", escape.tail)

  set = "the set of {name}"
  chars = parsed_chars(escape.set) else fail :backward_range(set)
  if chars.is_empty() { fail :empty(set) }
  if chars.overlaps(line_breaks) { fail :line_break(set) }
  spelling.in_its_cases(chars)
}
