// Why the patterns for a stretch match what it does.

part of stretch

spec fn any_spans(patterns: [Pattern], text: [Char], length: Int) -> Bool {
  any pattern in patterns { spans(pattern, text, 0, length) }
}

spec fn are_variables(variables: [Stretch]) -> Bool {
  every variable in variables { variable.most is none and variable.tail.size == 0 }
}

spec fn is_pattern_for(pattern: [Piece], stretch: Stretch) -> Bool {
  every text: [Char] {
    every length in 0..=text.size {
      spans(pattern, text, 0, length) == stretch.matches(text, length)
    }
  }
}

// The patterns match what the stretches do, though they may leave out what a variable matches.
spec fn stand_for(patterns: [Pattern], stretches: [Stretch], variables: [Stretch]) -> Bool {
  every text: [Char] {
    every length in 0..=text.size {
      if any_spans(patterns, text, length) {
        any_matches(stretches, text, length)
      } else {
        not any_matches(stretches, text, length) or any_matches(variables, text, length)
      }
    }
  }
}

// The patterns have just the stretches' matches whose lengths are in the range, and are no
// variables.
spec fn take_lengths(
  patterns: [Pattern],
  stretches: [Stretch],
  variables: [Stretch],
  least: Int,
  limit: Int,
) -> Bool {
  every text: [Char] {
    every length in 0..=text.size {
      any_spans(patterns, text, length)
        == (least <= length < limit
          and any_matches(stretches, text, length)
          and not any_matches(variables, text, length))
    }
  }
}

proof fn stand_together(
  patterns: [Pattern],
  stretches: [Stretch],
  more: [Pattern],
  others: [Stretch],
  given: [Stretch],
  variables: [Stretch],
) {
  require stand_for(patterns, stretches, variables) and stand_for(more, others, variables)
  require (every stretch in stretches { given.has(stretch) })
    and every other in others { given.has(other) }
  require every stretch in given {
    stretches.has(stretch)
      or others.has(stretch)
      or never_fit(stretch.head)
      or never_fit(stretch.tail)
  }

  claim stand_for(patterns + more, given, variables)
}

spec fn is_rule_for(rule: Rule, variable: Stretch) -> Bool {
  is_pattern_for(rule.pattern, variable) and rule.matcher.boundary.is_empty()
}

proof fn variables_are_rules(variables: [Stretch], rules: [Rule]) {
  require every variable in variables {
    any rule in rules { is_rule_for(rule, variable) }
  }

  claim every text: [Char] {
    every length in 0..=text.size {
      if any_matches(variables, text, length) {
        any rule in rules { rule.matches(text, length) }
      }
    }
  }
}

// Patterns for sets.

spec fn never_fit(sets: [CharSet]) -> Bool {
  every text: [Char] {
    every from: Int { not fits(sets, text, from) }
  }
}

spec fn takes_in_turn(pattern: [Piece], sets: [CharSet]) -> Bool {
  every text: [Char] {
    every from: Int {
      every to: Int {
        spans(pattern, text, from, to) == (to == from + sets.size and fits(sets, text, from))
      }
    }
  }
}

spec fn takes_one_of(pattern: [Piece], choices: [Sets]) -> Bool {
  every text: [Char] {
    every from: Int {
      every to: Int {
        spans(pattern, text, from, to)
          == any sets in choices { to == from + sets.size and fits(sets, text, from) }
      }
    }
  }
}

proof fn spans_sets(pattern: [Piece], sets: [CharSet]) {
  require pattern.size == sets.size and every at, piece in pattern { piece == :one(sets[at]) }

  claim takes_in_turn(pattern, sets)

  prove every text: [Char] {
    every from: Int {
      every to: Int {
        spans(pattern, text, from, to) == (to == from + sets.size and fits(sets, text, from))
      }
    }
  } by {
    spans_single_characters(pattern, text, from, to)
  }
}

proof fn spans_stretch(stretch: Stretch, head: [Piece], tail: [Piece]) {
  require stretch.most is none
    and takes_in_turn(head, stretch.head)
    and takes_in_turn(tail, stretch.tail)

  spec body = head + [Piece.run(stretch.run)]

  claim is_pattern_for(body + tail, stretch)

  prove every text: [Char] {
    every length in 0..=text.size {
      spans(body + tail, text, 0, length) == stretch.matches(text, length)
    }
  } by {
    spec end = length - stretch.tail.size
    prove spans(body + tail, text, 0, length)
        == (end >= 0 and spans(body, text, 0, end) and fits(stretch.tail, text, end)) by {
      spans_joined(body, tail, text, 0, length)
    }

    spans_last_piece(head, Piece.run(stretch.run), text, end)
    prove spans(head, text, 0, stretch.head.size) == fits(stretch.head, text, 0)
  }
}

// Choices of sets.

spec fn fits_any(choices: [Sets], text: [Char], from: Int) -> Bool {
  any sets in choices { fits(sets, text, from) }
}

spec fn have_size(choices: [Sets], size: Int) -> Bool {
  every sets in choices { sets.size == size }
}

spec fn avoid(choices: [Sets], variables: [Stretch], sets: [CharSet]) -> Bool {
  have_size(choices, sets.size) and every text: [Char] {
    fits_any(choices, text, 0)
      == (fits(sets, text, 0) and not any_matches(variables, text, sets.size))
  }
}

spec fn narrow(narrowed: [Sets], choices: [Sets], unwanted: [CharSet]) -> Bool {
  have_size(narrowed, unwanted.size) and every text: [Char] {
    every from: Int {
      fits_any(narrowed, text, from)
        == (fits_any(choices, text, from) and not fits(unwanted, text, from))
    }
  }
}

// A text that fits the sets fits `alike` if it begins as the unwanted ones do, and else a choice.
spec fn share_out(sets: [CharSet], unwanted: [CharSet], alike: [CharSet], choices: [Sets]) -> Bool {
  every text: [Char] {
    every from: Int {
      fits(alike, text, from) == (fits(sets, text, from) and fits(unwanted, text, from))
        and fits_any(choices, text, from)
          == (fits(sets, text, from) and not fits(unwanted, text, from))
    }
  }
}

proof fn splits_at(
  sets: [CharSet],
  place: Size,
  chars: CharSet,
  inside: [CharSet],
  outside: [CharSet],
) {
  require place < sets.size and sets.size == inside.size == outside.size
  require every at, set in sets { at == place or (inside[at] == set and outside[at] == set) }
  require every code: Int {
    inside[place].has(code) == (sets[place].has(code) and chars.has(code))
      and outside[place].has(code) == (sets[place].has(code) and not chars.has(code))
  }

  claim every text: [Char] {
    every from: Int {
      is_inside = chars.has(code_at(text, from + place))
      fits(inside, text, from) == (fits(sets, text, from) and is_inside)
        and fits(outside, text, from) == (fits(sets, text, from) and not is_inside)
    }
  }
}

// Bodies and their endings.

// Some body and one of its endings take the text, and meet at the middle.
spec fn meet_at(endings_after: Endings, text: [Char], middle: Int) -> Bool {
  any body, endings in endings_after {
    spans(body, text, 0, middle) and fits_any(endings, text, middle)
  }
}

spec fn have_width(endings_after: Endings, width: Int) -> Bool {
  every _, endings in endings_after { have_size(endings, width) }
}

// They have just the stretches' matches whose bodies reach the depth.
spec fn take_from(endings_after: Endings, stretches: [Stretch], depth: Int, width: Int) -> Bool {
  have_width(endings_after, width) and every text: [Char] {
    every middle in 0..=text.size {
      meet_at(endings_after, text, middle)
        == (middle >= depth and any_matches(stretches, text, middle + width))
    }
  }
}

spec fn add_up(later: Endings, earlier: Endings, bodies: [Pattern], ending: [CharSet]) -> Bool {
  have_width(later, ending.size) and every text: [Char] {
    every middle in 0..=text.size {
      meet_at(later, text, middle)
        == (meet_at(earlier, text, middle)
          or (any_spans(bodies, text, middle) and fits(ending, text, middle)))
    }
  }
}

spec fn lack_only(later: Endings, earlier: Endings, bodies: [Pattern], ending: [CharSet]) -> Bool {
  have_width(later, ending.size) and every text: [Char] {
    every middle in 0..=text.size {
      if meet_at(later, text, middle) {
        meet_at(earlier, text, middle)
      } else {
        not meet_at(earlier, text, middle)
          or (any_spans(bodies, text, middle) and fits(ending, text, middle))
      }
    }
  }
}

spec fn lack_only_variables(
  later: Endings,
  earlier: Endings,
  variables: [Stretch],
  width: Int,
) -> Bool {
  have_width(later, width) and every text: [Char] {
    every middle in 0..=text.size {
      if meet_at(later, text, middle) {
        meet_at(earlier, text, middle)
      } else {
        not meet_at(earlier, text, middle) or any_matches(variables, text, middle + width)
      }
    }
  }
}

proof fn body_and_ending(stretch: Stretch, body: Stretch, ending: [CharSet]) {
  spec padding = ending.size - stretch.tail.size

  require stretch.most is none and stretch.head.size <= body.head.size and padding >= 0
  require are_variables([body]) and body.run == stretch.run
  require every at, chars in body.head { chars == (stretch.head.get(at) else stretch.run) }
  require every at, chars in ending { chars == (stretch.tail.get(at - padding) else stretch.run) }

  claim every text: [Char] {
    every middle: Int {
      (body.matches(text, middle) and fits(ending, text, middle))
        == (middle >= body.head.size and stretch.matches(text, middle + ending.size))
    }
  }
}

proof fn variable_goes_on(variable: Stretch, ending: [CharSet]) {
  require are_variables([variable]) and every chars in ending { chars == variable.run }

  claim every text: [Char] {
    every middle: Int {
      if variable.matches(text, middle) and fits(ending, text, middle) {
        variable.matches(text, middle + ending.size)
      }
    }
  }
}
