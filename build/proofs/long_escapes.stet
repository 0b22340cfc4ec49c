// What the rules for long escapes match.

part of long_escapes

// They match just the long escapes, though they may leave one to another rule that matches it too.
pub spec fn are_long_escapes(
  rules: [Rule],
  others: [Rule],
  form: StringForm,
  spelling: Spelling,
) -> Bool {
  (every rule in rules { rule.token.is_minor() }) and every text: [Char] {
    every length in 0..=text.size {
      is_long = Content { text, form, spelling }.has_any_long_escape(form.long_escapes, length)
      if any rule in rules { rule.matches(text, length) } {
        is_long
      } else {
        not is_long or any other in others { other.matches(text, length) }
      }
    }
  }
}

spec fn take_tokens(
  stretches: [Stretch],
  escapes: [LongEscape],
  form: StringForm,
  spelling: Spelling,
) -> Bool {
  every text: [Char] {
    every length: Int {
      any_matches(stretches, text, length)
        == Content { text, form, spelling }.has_any_long_escape(escapes, length)
    }
  }
}

spec fn is_set_of(chars: CharSet, escape: LongEscape, spelling: Spelling) -> Bool {
  every code: Int { chars.has(code) == is_in_set(code, escape, spelling) }
}

spec fn takes_parts(
  whole: Stretch,
  escape: LongEscape,
  form: StringForm,
  spelling: Spelling,
) -> Bool {
  every text: [Char] {
    every length: Int {
      whole.matches(text, length) == Content { text, form, spelling }.has_parts(escape, length)
    }
  }
}

proof fn takes_long_escape(
  whole: Stretch,
  escape: LongEscape,
  form: StringForm,
  spelling: Spelling,
) {
  spec start = 1 + escape.lead.chars.remaining().size

  require whole.head.size == start + 1 and whole.head[start] == whole.run
  require form.escape is some(escape_mark) and spelling.is_set_for(whole.head[0], escape_mark)
  require spelling.are_sets_for(whole.head[1..start], escape.lead)
    and spelling.are_sets_for(whole.tail, escape.tail)
  require if escape.most is some(most) { whole.most == most - 1 } else { whole.most is none }
  require every text: [Char] {
    every at: Int {
      whole.run.has(code_at(text, at))
        == (is_in_set(code_at(text, at), escape, spelling)
          and not Content { text, form, spelling }.begins_closer(at)
          and not Content { text, form, spelling }.begins_escaped_closer(at))
    }
  }

  claim takes_parts(whole, escape, form, spelling)
}

spec fn spare_escaped(
  stretches: [Stretch],
  whole: Stretch,
  escape_marks: CharSet,
  closers: CharSet,
) -> Bool {
  every text: [Char] {
    every length: Int {
      any_matches(stretches, text, length)
        == ((whole.matches(text, length)
            and not (escape_marks.has(code_at(text, length - 1))
              and escape_marks.has(code_at(text, length - 2))))
          or (whole.matches(text, length - 1)
            and escape_marks.has(code_at(text, length - 2))
            and not escape_marks.has(code_at(text, length - 3))
            and (escape_marks.has(code_at(text, length - 1))
              or closers.has(code_at(text, length - 1)))))
    }
  }
}

proof fn takes_token(
  stretches: [Stretch],
  whole: Stretch,
  escape_marks: CharSet,
  closers: CharSet,
  escape: LongEscape,
  form: StringForm,
  spelling: Spelling,
) {
  require takes_parts(whole, escape, form, spelling)
  require whole.tail.size == escape.tail.chars.remaining().size and whole.head.last() == whole.run
  require every text: [Char] {
    every at: Int {
      content = Content { text, form, spelling }
      escape_marks.has(code_at(text, at)) == content.has_escape_mark(at)
        and closers.has(code_at(text, at)) == content.begins_closer(at)
    }
  }

  require (whole.tail.size == 0 and spare_escaped(stretches, whole, escape_marks, closers))
    or (stretches == [whole]
      and (whole.tail.size > 0
        or every code: Int { not (whole.run.has(code) and escape_marks.has(code)) }))

  claim take_tokens(stretches, [escape], form, spelling)
}
