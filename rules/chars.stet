// Sets of characters. A character is its code point, as an Int.

// One more than the last code point.
pub const code_limit = 0x110000

// What comes after the last character of a text. No set has it.
pub const end_of_text = -1

pub spec fn code_at(text: [Char], at: Int) -> Int {
  if 0 <= at < text.size { Int(text[at]) } else { end_of_text }
}

type Edge = Int where 0 <= it <= code_limit

// The edges are the codes at which membership changes, so a-z is ['a', 'z' + 1].
pub type CharSet { edges: List<Edge> } where edges.is_sorted()
  // So a set that isn't empty has some character, and can be spelled.
  claim every code: Int {
    if is_inside(@edges, code) { not is_surrogate(code) }
  }

// These codes stand for no character.
pub spec fn is_surrogate(code: Int) -> Bool { 0xd800 <= code < 0xe000 }

// Includes both of its ends.
pub data Range { first: Int, last: Int }

pub fn CharSet.empty() -> CharSet {
  claim result.is_empty()

  CharSet { edges: [] }
}

pub fn CharSet.range(first: Char, last: Char) -> CharSet {
  require first <= last

  claim every code: Int {
    result.has(code) == (Int(first) <= code <= Int(last) and not is_surrogate(code))
  }

  if first <= '\u{d7ff}' < last {
    return CharSet { edges: [Int(first), 0xd800, 0xe000, Int(last) + 1] }
  }

  CharSet { edges: [Int(first), Int(last) + 1] }
}

pub fn CharSet.only(c: Char) -> CharSet { CharSet.range(c, c) }

// The set of the characters in a text.
pub fn CharSet.of(text: Str) -> CharSet {
  claim every code: Int {
    result.has(code) == text.char_list().any(c => Int(c) == code)
  }

  var set = CharSet.empty()
  for c in text.char_list() { set = set.union(CharSet.only(c)) }
  set
}

// Reads a list of characters and ranges, such as "a-z_". A hyphen that isn't between two characters
// stands for itself. Returns none if a range runs backward.
pub fn CharSet.parse(text: Str) -> CharSet? {
  chars = text.char_list()
  var set = CharSet.empty(), at = 0
  while at < chars.size {
    last = if at + 2 < chars.size and chars[at + 1] == '-' { at + 2 } else { at }
    if chars[at] > chars[last] { return none }
    set = set.union(CharSet.range(chars[at], chars[last]))
    at = last + 1
  }

  set
}

pub fn CharSet.is_empty(self) -> Bool {
  claim if result {
    every code: Int { not @has(code) }
  }

  @edges.is_empty()
}

pub fn CharSet.has(self, code: Int) -> Bool {
  claim result == is_inside(@edges, code)
  claim if result { code >= 0 }

  @edges_up_to(code) % 2 == 1
}

spec fn is_inside(edges: [Edge], code: Int) -> Bool { edges.count(edge => edge <= code) % 2 == 1 }

// Returns the first code after this one that the set may treat differently, or else code_limit.
pub fn CharSet.next_edge(self, code: Int) -> Int {
  claim if code < code_limit { code < result <= code_limit }
  claim every other in code..result { @has(other) == @has(code) }

  @edges.get(@edges_up_to(code)) else code_limit
}

fn CharSet.edges_up_to(self, code: Int) -> Int {
  claim result == @edges.count(edge => edge <= code)

  @edges.partition_point(edge => edge <= code)
}

pub fn CharSet.ranges(self) -> List<Range> {
  @edges.chunks(2).map(pair => Range { first: pair[0], last: pair[1] - 1 })
}

pub fn CharSet.union(self, other: CharSet) -> CharSet {
  claim every code: Int { result.has(code) == (@has(code) or other.has(code)) }

  combine(self, other, (a, b) => a or b)
}

pub fn CharSet.within(self, other: CharSet) -> CharSet {
  claim every code: Int { result.has(code) == (@has(code) and other.has(code)) }

  combine(self, other, (a, b) => a and b)
}

pub fn CharSet.without(self, other: CharSet) -> CharSet {
  claim every code: Int { result.has(code) == (@has(code) and not other.has(code)) }

  combine(self, other, (a, b) => a and not b)
}

pub fn CharSet.overlaps(self, other: CharSet) -> Bool { not @within(other).is_empty() }

pub fn CharSet.complement(self) -> CharSet {
  claim every code: Int {
    result.has(code) == (0 <= code < code_limit and not is_surrogate(code) and not @has(code))
  }

  CharSet.range('\u{0}', '\u{10ffff}').without(self)
}

// Adds the other case of each ASCII letter.
pub fn CharSet.in_both_cases(self) -> CharSet {
  claim every code: Int { result.has(code) == (@has(code) or @has(other_case(code))) }

  var set = self
  for letter in 0..26 {
    invariant every code: Int {
      set.has(code) == (@has(code) or (is_among_letters(code, letter) and @has(other_case(code))))
    }

    lower = Char(u8('a' + letter))
    upper = lower.upper_ascii()
    if @has(Int(lower)) or @has(Int(upper)) {
      set = set.union(CharSet.only(lower)).union(CharSet.only(upper))
    }
  }

  set
}

pub spec fn other_case(code: Int) -> Int {
  if 0x41 <= code <= 0x5a { code + 0x20 } else if 0x61 <= code <= 0x7a { code - 0x20 } else { code }
}

spec fn is_among_letters(code: Int, count: Int) -> Bool {
  0x41 <= code < 0x41 + count or 0x61 <= code < 0x61 + count
}

fn combine(a: CharSet, b: CharSet, keeps: pure fn(Bool, Bool) -> Bool) -> CharSet {
  claim if not keeps(false, false) {
    every code: Int { result.has(code) == keeps(a.has(code), b.has(code)) }
  }

  var edges = List<Edge>()
  all = (a.edges + b.edges).sorted()
  for at, edge in all {
    invariant edges.is_sorted()
    invariant every done in edges { at > 0 and done <= all[at - 1] }
    invariant if not keeps(false, false) {
      every code: Int {
        if at == all.size or code < all[at] {
          is_inside(edges, code) == keeps(is_inside(a.edges, code), is_inside(b.edges, code))
        }
      }
    }

    spec before = edges
    was_inside = edges.size % 2 == 1
    if keeps(a.has(edge), b.has(edge)) != was_inside { edges.push(edge) }

    prove is_inside(edges, edge) == keeps(is_inside(a.edges, edge), is_inside(b.edges, edge))
    prove every code: Int {
      if code < edge { is_inside(edges, code) == is_inside(before, code) }
    }

    prove every code: Int {
      if edge <= code and (at + 1 == all.size or code < all[at + 1]) {
        is_inside(edges, code) == is_inside(edges, edge)
          and is_inside(a.edges, code) == is_inside(a.edges, edge)
          and is_inside(b.edges, code) == is_inside(b.edges, edge)
      }
    } by {
      prove every other in all { other <= edge or code < other }
      same_between_edges(edges, edge, code)
      same_between_edges(a.edges, edge, code)
      same_between_edges(b.edges, edge, code)
    }
  }

  CharSet { edges }
}

proof fn same_between_edges(edges: [Edge], low: Int, high: Int) {
  require low <= high, every edge in edges { edge <= low or high < edge }

  claim is_inside(edges, low) == is_inside(edges, high)
}
