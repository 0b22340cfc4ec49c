// How a language's tokens are described, and what can be wrong with a description.

pub data Language {
  // Names the file, and things in it. It has only ASCII letters, digits and _, begins with a
  // letter, and has at most 100 characters.
  name: Text,

  // The endings of its files' names, without the dot.
  extensions: List<Text> = [],
  identifier: Identifier = Identifier {},

  // Whether an ASCII letter in any token stands for both of its cases.
  ignores_case: Bool = false,

  // Four kinds of keyword, which differ only in color.
  keywords: List<Text> = [],
  types: List<Text> = [],
  constants: List<Text> = [],
  builtins: List<Text> = [],
  operators: List<Text> = [],
  punctuation: List<Text> = [],

  // These are punctuation too. In embedded code they're paired, so that the first } of
  // "${ {} }" doesn't end it.
  brackets: List<Pair> = usual_brackets,
  numbers: List<NumberForm> = [],

  // What begins a comment that runs to the end of its line.
  line_comments: List<Text> = [],
  block_comments: List<BlockComment> = [],
  strings: List<StringForm> = [],

  // A mark and the whole identifier directly after it are one token, as in @end. A mark may also be
  // an operator, punctuation or an opener. If it opens a string, it marks no name that has, or is
  // directly followed by, the first character of that string's closer.
  marks: List<Styled> = [],

  // The rest only recolor words. A word is an identifier, or a keyword or an operator that's
  // spelled as one. Directly after one of these operators or punctuation marks, it counts as an
  // identifier.
  member_marks: List<Text> = [],

  // Keywords of any kind. Each gives its style to the next token, if that's an identifier with only
  // spaces and tabs before it. This goes before initials, which go before calls.
  defining_keywords: List<Styled> = [],

  // Sets of characters, which are written as an Identifier's are. An identifier that begins with
  // one gets its style. Their case counts, even if the language ignores case.
  initials: List<Styled> = [],

  // An identifier directly before one of these is a function.
  call_characters: List<Char> = [],
}

// Vim allows 200 characters in the name of a group, and each begins with the language's.
pub const longest_name = 100

pub data Pair { open: Text, close: Text }

// Some text, and the style that it gives a name.
pub data Styled { text: Text, style: NameStyle }

pub type NameStyle = function | variable | attribute | type_name | constant

const usual_brackets: List<Pair> = [
  Pair { open: "(", close: ")" },
  Pair { open: "[", close: "]" },
  Pair { open: "\{", close: "}" },
]

// Each field lists characters and ranges. A hyphen that's first, last or next to non_ascii stands
// for itself.
pub data Identifier { first: Text = "A-Za-z_", rest: Text = "A-Za-z0-9_" }

pub const non_ascii = "\u{80}-\u{10ffff}"

// A number is a sign, the prefix, digits, a fraction, an exponent and a suffix, in that order.
// ASCII letters may be of either case, except in a suffix. Without a prefix, the first digit is 0
// to 9.
pub data NumberForm {
  // Whether a + or - just before a number is part of it.
  is_signed: Bool = false,
  prefix: Text = "",
  radix: Radix = 10,

  // Characters that may follow any digit, as _ does in 1_000.
  separators: Text = "",
  point: Point = :absent,

  // Characters that begin an exponent, such as "e". Its digits are decimal, and it may have a sign.
  exponent: Text = "",
  suffixes: List<Text> = [],
  needs_suffix: Bool = false,
}

pub type Radix = Int where 2 <= it <= 36

// Where a number may have a point. All but the first allow 1.5, may_lead allows .5, and
// may_trail 1.
pub type Point = absent | between_digits | may_lead | may_trail | may_lead_or_trail

pub data BlockComment { open: Text, close: Text, nests: Bool = false }

pub data StringForm {
  open: Text,
  close: Text,

  // Escapes whatever character follows it. A raw string has none.
  escape: Char? = '\\',

  // Escapes that don't need that mark, such as a doubled quotation mark.
  other_escapes: List<Text> = [],

  // Otherwise a string that isn't closed ends with its line, unless the line break is escaped.
  is_multiline: Bool = false,

  // What surrounds code inside the string. That code may span lines, and have strings of its own.
  embeds: List<Pair> = [],

  // The same, for code that's read as if the language had no line comments, so that "${#x}" ends.
  // That goes for any brackets in it, but code in one of its strings follows its own description.
  embeds_without_line_comments: List<Pair> = [],

  // What embeds just the identifier that follows it, as $ does in "$name".
  variable_marks: List<Text> = [],

  // Where none of these matches, the escape mark takes one character.
  long_escapes: List<LongEscape> = [],
}

pub fn all_embeds(form: StringForm) -> List<Pair> {
  form.embeds + form.embeds_without_line_comments
}

// The escape mark, the lead, a run of one or more characters of the set, and the tail, as in
// \u{1F600}. The run never takes the first character of its string's closer, or of a listed escape
// that has that character.
pub data LongEscape {
  lead: Text = "",

  // It's written as an Identifier's fields are.
  set: Text,

  // The most characters that the run takes, or none for no limit.
  most: RunLimit?,
  tail: Text = "",
}

pub type RunLimit = Int where 1 <= it <= 8

// Why a description was refused. A token is named by its role and its text, as in: the keyword
// "if".
pub type Problem =
  | bad_name(Text)
  | long_name(Text)
  | bad_extension(Text)
  | bad_identifier(Text)
  | bad_initials(Text)
  | empty(Text)
  | line_break(Text)
  | conflict(Text, Text)
  | two_styles(Text)
  | not_among(Text, Text)
  | no_escape_mark(Text)
  | backward_range(Text)

Problem is Shown {
  fn text(self) -> Text {
    match self {
      :bad_name(name) => "the name \"{name}\" must be a letter and then letters, digits or _"
      :long_name(name) =>
        "the name \"{name}\" is too long: it may have {longest_name} characters at most"
      :bad_extension(extension) =>
        "the extension \"{extension}\" must be what follows the dot, with no space or wildcard"
      :bad_identifier(chars) =>
        "the identifier characters \"{chars}\" have a backward range or a line break"
      :bad_initials(chars) => "the initials \"{chars}\" have a backward range or a line break"
      :empty(token) => "{token} can't be empty"
      :line_break(token) => "{token} can't have a line break, since editors read a line at a time"
      :conflict(first, second) => "{first} can't be told from {second}"
      :two_styles(token) => "{token} can't have two styles"
      :not_among(token, choices) => "{token} must be one of the {choices}"
      :no_escape_mark(opener) => "{opener} begins a string that has long escapes but no escape mark"
      :backward_range(set) => "{set} can't have a backward range"
    }
  }
}
