import ./language { Identifier, NumberForm, non_ascii }

// Writes each colored span as <style text>.
fn shown(language: Language, text: Str) -> Text {
  spans = Coloring(language).preview(text)
  spans
    .map(span => if span.style is :plain { span.text } else { "<{span.style} {span.text}>" })
    .join("")
}

test "a keyword is never colored inside a longer identifier" {
  language = Language { name: "L", keywords: ["in", "if"], types: ["int"] }
  expect shown(language, "in int if") == "<keyword in> <type_name int> <keyword if>"
  word = each("into", "pin", "pint", "if2", "_if", "x1if", "ifif", "IF")
  expect shown(language, word) == word
}

test "a word ends where the language's own identifiers do" {
  identifier = Identifier { first: "a-z{non_ascii}", rest: "a-z?{non_ascii}-" }
  language = Language { name: "L", identifier, keywords: ["if"], operators: ["-"] }
  expect shown(language, "if? if-not ifé éif if_") == "if? if-not ifé éif <keyword if>_"
  expect shown(language, "-x") == "<operator ->x"
}

test "a token that only ends in a word has a boundary too" {
  language = Language { name: "L", keywords: ["#if", "set!"], operators: ["is", "is not"] }
  expect shown(language, "#ifdef set!x") == "#ifdef <keyword set!>x"
  expect shown(language, "is not x is nothing") == "<operator is not> x <operator is> nothing"
}

test "the longest operator wins, whatever its kind and however they're listed" {
  language = Language { name: "L", operators: ["-", "-->", ":="], punctuation: [":", "->"] }
  expect shown(language, "--> -> - := :")
    == "<operator -->> <punctuation ->> <operator -> <operator :=> <punctuation :>"
}

test "case can be ignored" {
  identifier = Identifier { first: "a-z", rest: "a-z" }
  language = Language { name: "L", identifier, ignores_case: true, keywords: ["End", "END"] }
  expect shown(language, "eND endX") == "<keyword eND> endX"
}

test "a description that can't be followed is refused" {
  name = each("", "9x", "a b", "../x", "é")
  expect Coloring(Language { name }) fails :bad_name(_)

  language = Language { name: "L", keywords: ["if"] }
  expect Coloring(Language { ..language, types: ["if"] }) fails :conflict(
    `the keyword "if"`,
    `the type "if"`,
  )
  expect Coloring(Language { ..language, operators: [""] }) fails :empty(`the operator ""`)
  expect Coloring(Language { ..language, operators: ["+\n"] }) fails :line_break(_)
  expect Coloring(Language { ..language, identifier: Identifier { first: "" } }) fails :empty(_)
  expect Coloring(Language {
    ..language,
    identifier: Identifier { rest: each("z-a", "\t- ") },
  }) fails :bad_identifier(_)
}

fn with_numbers(numbers: [NumberForm]) -> Language {
  Language { name: "L", operators: [".", "..", "-"], numbers }
}

test "each form of number is taken whole" {
  language = with_numbers([
    NumberForm { separators: "_", suffixes: ["u", "u8", "em"] },
    NumberForm { point: :may_lead, exponent: "e", suffixes: ["f32"] },
    NumberForm { prefix: "0x", radix: 16, point: :between_digits, exponent: "p" },
    NumberForm { radix: 16, suffixes: ["h"], needs_suffix: true },
  ])

  number = each("0", "1_000u8", "2em", "1.5E-3f32", ".5", "0XfF", "0x1.8p+3", "0FFh")
  expect shown(language, number) == "<number {number}>"
  expect shown(language, "1..2") == "<number 1><operator ..><number 2>"
  expect shown(language, "x1 each 0x 1e-") == "x1 each <number 0>x <number 1>e<operator ->"
}

test "a sign and a trailing point belong to a number only if its form says so" {
  expect shown(with_numbers([NumberForm {}]), "-1.") == "<operator -><number 1><operator .>"
  form = NumberForm { is_signed: true, point: :may_trail }
  expect shown(with_numbers([form]), "-1. -x") == "<number -1.> <operator ->x"
}

test "where names may look like numbers, a number wins only if it's as long" {
  language = Language {
    name: "Lisp",
    identifier: Identifier { first: "a-z0-9+-", rest: "a-z0-9+-" },
    builtins: ["1+"],
    numbers: [NumberForm { is_signed: true, point: :between_digits }],
  }

  expect shown(language, "-5 -5th 1+ 1+x 2.5th")
    == "<number -5> -5th <builtin 1+> 1+x <number 2.5>th"
}

test "a form whose parts run together is refused" {
  form = each(
    NumberForm { prefix: "0x", radix: 16, exponent: "e" },
    NumberForm { prefix: "0x", radix: 16, suffixes: ["f32"] },
    NumberForm { point: :may_lead, separators: "." },
    NumberForm { exponent: "e", suffixes: ["e1x"] },
  )

  expect Coloring(with_numbers([form])) fails :conflict(_, _)
  expect Coloring(with_numbers([NumberForm { needs_suffix: true }])) fails :empty(_)
  expect Coloring(with_numbers([NumberForm { prefix: "\n" }])) fails :line_break(_)
}
