// Sets of characters. A character is its code point, as an Int.

// One more than the last code point.
pub const code_limit = 0x110000

// What comes after the last character of a text. No set has it.
pub const end_of_text = -1

type Edge = Int where 0 <= it <= code_limit

// The edges are the codes at which membership changes, so a-z is ['a', 'z' + 1].
pub type CharSet { edges: List<Edge> } where edges.is_sorted()

// Includes both of its ends.
pub data Range { first: Int, last: Int }

pub fn CharSet.empty() -> CharSet { CharSet { edges: [] } }

pub fn CharSet.range(first: Char, last: Char) -> CharSet {
  require first <= last

  CharSet { edges: [Int(first), Int(last) + 1] }
}

pub fn CharSet.only(c: Char) -> CharSet { CharSet.range(c, c) }

// The set of the characters in a text.
pub fn CharSet.of(text: Str) -> CharSet {
  var set = CharSet.empty()
  for c in text.chars { set = set.union(CharSet.only(c)) }
  set
}

// Reads a list of characters and ranges, such as "a-z_". A hyphen that isn't between two characters
// stands for itself. Returns none if a range runs backward.
pub fn CharSet.parse(text: Str) -> CharSet? {
  chars = text.char_list()
  var set = CharSet.empty(), at = 0
  while at < chars.size {
    last = if at + 2 < chars.size and chars[at + 1] == '-' { at + 2 } else { at }
    if chars[at] > chars[last] { return none }
    set = set.union(CharSet.range(chars[at], chars[last]))
    at = last + 1
  }

  set
}

pub fn CharSet.is_empty(self) -> Bool { @edges.is_empty() }

pub fn CharSet.has(self, code: Int) -> Bool { @edges_up_to(code) % 2 == 1 }

// Returns the first code after this one that the set may treat differently, or else code_limit.
pub fn CharSet.next_edge(self, code: Int) -> Int {
  claim if code < code_limit { code < result <= code_limit }
  claim every other in code..result { @has(other) == @has(code) }

  @edges.get(@edges_up_to(code)) else code_limit
}

fn CharSet.edges_up_to(self, code: Int) -> Int { @edges.partition_point(edge => edge <= code) }

pub fn CharSet.ranges(self) -> List<Range> {
  @edges.chunks(2).map(pair => Range { first: pair[0], last: pair[1] - 1 })
}

pub fn CharSet.union(self, other: CharSet) -> CharSet { combine(self, other, (a, b) => a or b) }

pub fn CharSet.within(self, other: CharSet) -> CharSet { combine(self, other, (a, b) => a and b) }

pub fn CharSet.without(self, other: CharSet) -> CharSet {
  combine(self, other, (a, b) => a and not b)
}

pub fn CharSet.overlaps(self, other: CharSet) -> Bool { not @within(other).is_empty() }

pub fn CharSet.complement(self) -> CharSet { CharSet { edges: [0, code_limit] }.without(self) }

// Adds the other case of each ASCII letter.
pub fn CharSet.in_both_cases(self) -> CharSet {
  var set = self
  for lower in "abcdefghijklmnopqrstuvwxyz".chars {
    upper = lower.upper_ascii()
    if @has(Int(lower)) or @has(Int(upper)) { set = set.union(CharSet.of("{lower}{upper}")) }
  }

  set
}

fn combine(a: CharSet, b: CharSet, keeps: fn(Bool, Bool) -> Bool) -> CharSet {
  var edges = List<Edge>()
  for edge in (a.edges + b.edges).sorted() {
    is_inside = edges.size % 2 == 1
    if keeps(a.has(edge), b.has(edge)) != is_inside { edges.push(edge) }
  }

  CharSet { edges }
}
