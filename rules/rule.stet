// A coloring rule: what it matches, and what happens then.

import ./chars { CharSet }
import ./matcher { Matcher }
import ./pattern { Pattern }
import ./sequel { Sequel }

// What a piece of text is. Each editor has its own names for these.
pub type Style =
  | plain
  | keyword
  | type_name
  | constant
  | builtin
  | operator
  | punctuation
  | number
  | comment
  | string
  | escape
  | embedding
  | function
  | variable
  | attribute

pub fn Style.is_keyword(self) -> Bool { self is :keyword | :type_name | :constant | :builtin }

// `enter` holds the index of a state, and `leave` returns to the state that entered this one.
pub type Action = stay | enter(Size) | leave

// When two matches are equally long, the rank that's listed first wins. A marked name holds how
// many name marks are longer than its own, since those go before it.
pub type Rank = closer | fixed | specific | marked_name(Size) | general

// The lower place wins.
pub fn Rank.place(self) -> Int {
  match self {
    :closer => -3
    :fixed => -2
    :specific => -1
    :marked_name(longer) => longer
    :general => Int.max_value()
  }
}

// The label names the token for messages, as in: the keyword "if".
pub data Token {
  label: Text,
  style: Style,
  rank: Rank,
  action: Action = :stay,

  // Whether it only colors a word, so that without it another rule would take the same text.
  only_colors: Bool = false,

  // Whether it's a keyword or an operator that one of the language's member marks could recolor.
  may_be_member: Bool = false,
  announces: Announcement = :nothing,
}

// What a token says about the one after it.
pub type Announcement = nothing | member | definition(Style)

// It's no fixed text, such as a keyword or a closer, and loses a tie with one.
pub spec fn Token.is_minor(self) -> Bool {
  @rank is :specific | :marked_name(_) | :general
    and @action is :stay
    and not @is_keyword()
    and @style is not :operator | :punctuation
}

// A marked name may look like a type or a constant, but isn't one of the keywords.
pub spec fn Token.is_keyword(self) -> Bool {
  @style is :keyword | :type_name | :constant | :builtin and @rank is not :marked_name(_)
}

pub fn Token.is_identifier(self) -> Bool { @rank is :general and @style is :plain }

// Whether they look, rank and act alike.
pub fn Token.is_like(self, other: Token) -> Bool {
  @style == other.style and @rank == other.rank and @action == other.action
}

pub type Rule {
  pub readonly token: Token,
  pub readonly pattern: Pattern,
  pub readonly matcher: Matcher,

  // Only a copy that's made for an editor has one. It's ordered as if it had none.
  pub readonly sequel: Sequel? = none,
}
  // An editor is given the pattern, but it's the matcher that rules are ordered by.
  claim @matcher.runs(@pattern)

// The rule doesn't match just before a character of the boundary.
pub fn Rule.new(
  take token: Token,
  take pattern: Pattern,
  boundary: CharSet = CharSet.empty(),
) -> Rule {
  claim result.token == token and result.pattern == pattern and result.matcher.boundary == boundary

  Rule { token, matcher: Matcher(pattern, boundary), pattern }
}

pub fn Rule.followed_by(self, sequel: Sequel) -> Rule { Rule { ..self, sequel } }

pub fn Rule.looks_ahead(self) -> Bool { not @matcher.boundary.is_empty() or @sequel is not none }

pub spec fn Rule.matches(self, text: [Char], length: Int) -> Bool { @matcher.matches(text, length) }

pub fn Rule.outranks(self, other: Rule) -> Bool { @token.rank.place() < other.token.rank.place() }

pub fn Rule.leaves(self) -> Bool { @token.action is :leave }

// A line break can only be the last character of a pattern.
pub fn Rule.takes_line_break(self) -> Bool { @pattern.last() == :one(CharSet.only('\n')) }

pub fn has_exit(rules: [Rule]) -> Bool { rules.any(rule => rule.leaves()) }

// Whether it has no effect but its style: it changes no state, and doesn't matter to recoloring.
// Only such a token's rule may be divided, since a part may be joined with others of its style.
pub fn Token.is_inert(self) -> Bool {
  @action is :stay and not @may_be_member and @announces is :nothing
}

// Whether it may be divided together with other rules, so that one part stands for several of them.
// Such a part has no boundary.
pub fn Rule.divides_with_others(self) -> Bool { @token.is_inert() and @matcher.boundary.is_empty() }

// Whether it has to be divided by itself, so that each part can keep its boundary. That's a marked
// name, whose boundary has every character that the name could go on with. A fixed text that has a
// boundary matches one length only, and needs no dividing.
pub fn Rule.divides_alone(self) -> Bool {
  @token.is_inert()
    and not @matcher.boundary.is_empty()
    and @pattern.any(piece => piece is not :one(_))
}

pub fn Rule.stays_whole(self) -> Bool { not (@divides_with_others() or @divides_alone()) }
