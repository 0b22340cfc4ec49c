// How a language's tokens are described, and what can be wrong with a description.

pub module

pub data Language {
  // Names the file, and things in it. It has only ASCII letters, digits and _, and begins with a
  // letter.
  name: Text,
  identifier: Identifier = Identifier {},

  // Whether an ASCII letter in any token stands for both of its cases.
  ignores_case: Bool = false,

  // Four kinds of keyword, which differ only in color.
  keywords: List<Text> = [],
  types: List<Text> = [],
  constants: List<Text> = [],
  builtins: List<Text> = [],
  operators: List<Text> = [],
  punctuation: List<Text> = [],
}

// Each field lists characters and ranges. A hyphen that's first or last stands for itself.
pub data Identifier { first: Text = "A-Za-z_", rest: Text = "A-Za-z0-9_" }

// Add this to a field of an Identifier to allow every character outside ASCII.
pub const non_ascii = "\u{80}-\u{10ffff}"

// Why a description was refused. A token is named by its role and its text, as in: the keyword
// "if".
pub type Problem =
  | bad_name(Text)
  | bad_identifier(Text)
  | empty(Text)
  | line_break(Text)
  | conflict(Text, Text)
  | tangle(List<Text>)

Problem is Shown {
  fn text(self) -> Text {
    match self {
      :bad_name(name) => "the name \"{name}\" must be a letter and then letters, digits or _"
      :bad_identifier(chars) =>
        "the identifier characters \"{chars}\" have a backward range or a line break"
      :empty(token) => "{token} can't be empty"
      :line_break(token) => "{token} can't have a line break, since editors read a line at a time"
      :conflict(first, second) => "{first} can't be told from {second}"
      :tangle(tokens) => "no order of rules tells these apart: {tokens.join(", ")}"
    }
  }
}
