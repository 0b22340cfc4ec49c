// Makes the rules for a string's long escapes, such as \x41, and refuses those that can't be.

part proofs/long_escapes

import ../language { LongEscape, Problem, StringForm }
import ../rules/chars { CharSet, code_at, other_case }
import ../rules/rule { Rule, Token }
import ../rules/stretch { Stretch, any_matches, stretch_rules }
import ./char_sets { line_breaks, parsed_chars }
import ./spelling { Spelling, label, refuse_line_break }
import ./stops { closer_start, may_escape_closer, run_stops }

// A long escape has the lowest rank. It shares that only with the escape of one character, which
// looks the same.
const token = Token { label: "a long escape", style: :escape, rank: :general }

// They're made to suit the string's other rules.
pub fn long_escape_rules(form: StringForm, spelling: Spelling, others: [Rule]) -> List<Rule>
    fails Problem {
  claim if succeeds { are_long_escapes(result, others, form, spelling) }

  if form.long_escapes.is_empty() { return [] }

  escape_mark = form.escape else fail :no_escape_mark(label("string opener", form.open))
  escape_marks = spelling.set_for(escape_mark)
  closers = closer_start(form, spelling)
  stops = run_stops(form, spelling)
  var stretches = List<Stretch>()
  for at, escape in form.long_escapes {
    invariant take_tokens(stretches, form.long_escapes[..at], form, spelling)

    run = read_set(escape, escape_mark, spelling).without(stops)
    head = [copy escape_marks] + spelling.sets(escape.lead) + [run]
    most = escape.most.map(limit => Size(limit - 1))
    whole = Stretch { head, run, most, tail: spelling.sets(escape.tail) }
    spec described = whole
    proof takes_long_escape(whole, escape, form, spelling)
    added: List<Stretch> = if whole.tail.is_empty() and run.overlaps(escape_marks) {
      sparing_escaped(whole, escape_marks, closers)
    } else {
      [whole]
    }

    proof takes_token(added, described, escape_marks, closers, escape, form, spelling)
    stretches += added
  }

  stretch_rules(token, stretches, others)
}

// With no tail, a run could end between an escape mark and the closer or the second escape mark
// that it escapes. So it only ends in an escape mark that's the first in its row, and takes either
// along.
fn sparing_escaped(whole: Stretch, escape_marks: CharSet, closers: CharSet) -> List<Stretch> {
  proved require whole.head.size >= 2 and whole.head.last() == whole.run and whole.tail.is_empty()

  claim spare_escaped(result, whole, escape_marks, closers)

  // The one character that the run has to take moves from the head to the tail.
  Stretch { run, most, .. } = whole
  head = whole.head[..whole.head.size - 1]
  other = run.without(escape_marks)
  escaping = run.within(escape_marks)
  escaped = escape_marks.union(closers)
  last = head.size - 1
  head_ending_in_other = head[..last] + [head[last].without(escape_marks)]
  var stretches: List<Stretch> = [
    Stretch { head, run, most, tail: [other] },
    Stretch { head: head_ending_in_other, run, most: 0, tail: [escaping] },
    Stretch { head: head_ending_in_other, run, most: 0, tail: [escaping, escaped] },
  ]

  if most != 0 {
    fewer = most.map(limit => Size(limit - 1))
    stretches.push(Stretch { head, run, most: fewer, tail: [other, escaping] })
    stretches.push(Stretch { head, run, most: fewer, tail: [other, escaping, escaped] })
  }

  stretches
}

// Returns the characters of a long escape's set, if all of its parts can be followed.
fn read_set(escape: LongEscape, escape_mark: Char, spelling: Spelling) -> CharSet fails Problem {
  claim if succeeds { is_set_of(result, escape, spelling) }

  name = label("long escape", "{escape_mark}{escape.lead}")
  refuse_line_break("the lead of {name}", escape.lead)
  refuse_line_break("the tail of {name}", escape.tail)

  set = "the set of {name}"
  chars = parsed_chars(escape.set) else fail :backward_range(set)
  if chars.is_empty() { fail :empty(set) }
  if chars.overlaps(line_breaks) { fail :line_break(set) }
  spelling.in_its_cases(chars)
}

// A text, as one string's long escapes see it.
pub spec data Content { text: List<Char>, form: StringForm, spelling: Spelling }

pub spec fn Content.has_escape_mark(self, at: Int) -> Bool {
  @form.escape is some(escape_mark) and @spelling.has_at(@text, at, escape_mark)
}

pub spec fn Content.begins_closer(self, at: Int) -> Bool {
  @form.close.chars.remaining().first() is some(first) and @spelling.has_at(@text, at, first)
}

// Whether a listed escape that has the closer's first character begins with the one that's here.
pub spec fn Content.begins_escaped_closer(self, at: Int) -> Bool {
  any listed in @form.other_escapes { may_escape_closer(listed, @text, at, @form, @spelling) }
}

// It begins with the escape mark, the lead, a run and the tail, which are this long in all.
pub spec fn Content.has_parts(self, escape: LongEscape, length: Int) -> Bool {
  start = 1 + escape.lead.chars.remaining().size
  end = length - escape.tail.chars.remaining().size
  start < end
    and not (escape.most is some(most) and end - start > most)
    and @has_escape_mark(0)
    and @spelling.spells_at(@text, 1, escape.lead)
    and (every at in start..end {
      is_in_set(code_at(@text, at), escape, @spelling)
        and not @begins_closer(at)
        and not @begins_escaped_closer(at)
    })
    and @spelling.spells_at(@text, end, escape.tail)
}

spec fn is_in_set(code: Int, escape: LongEscape, spelling: Spelling) -> Bool {
  parsed_chars(escape.set) is some(set)
    and (set.has(code) or (spelling.ignores_case and set.has(other_case(code))))
}

// One with no tail never ends in two escape marks of its own, and after one it may take a character
// more.
pub spec fn Content.has_long_escape(self, escape: LongEscape, length: Int) -> Bool {
  if not escape.tail.chars.remaining().is_empty() { return @has_parts(escape, length) }

  (@has_parts(escape, length)
      and not (@has_escape_mark(length - 1) and @has_escape_mark(length - 2)))
    or (@has_parts(escape, length - 1)
      and @has_escape_mark(length - 2)
      and not @has_escape_mark(length - 3)
      and (@has_escape_mark(length - 1) or @begins_closer(length - 1)))
}

pub spec fn Content.has_any_long_escape(self, escapes: [LongEscape], length: Int) -> Bool {
  any escape in escapes { @has_long_escape(escape, length) }
}
