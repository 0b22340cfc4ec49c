import ./language { Identifier, non_ascii }

// Writes each colored span as <style text>.
fn shown(language: Language, text: Str) -> Text {
  spans = Coloring(language).preview(text)
  spans
    .map(span => if span.style is :plain { span.text } else { "<{span.style} {span.text}>" })
    .join("")
}

test "a keyword is never colored inside a longer identifier" {
  language = Language { name: "L", keywords: ["in", "if"], types: ["int"] }
  expect shown(language, "in int if") == "<keyword in> <type_name int> <keyword if>"
  word = each("into", "pin", "pint", "if2", "_if", "x1if", "ifif", "IF")
  expect shown(language, word) == word
}

test "a word ends where the language's own identifiers do" {
  identifier = Identifier { first: "a-z{non_ascii}", rest: "a-z?{non_ascii}-" }
  language = Language { name: "L", identifier, keywords: ["if"], operators: ["-"] }
  expect shown(language, "if? if-not ifé éif if_") == "if? if-not ifé éif <keyword if>_"
  expect shown(language, "-x") == "<operator ->x"
}

test "a token that only ends in a word has a boundary too" {
  language = Language { name: "L", keywords: ["#if", "set!"], operators: ["is", "is not"] }
  expect shown(language, "#ifdef set!x") == "#ifdef <keyword set!>x"
  expect shown(language, "is not x is nothing") == "<operator is not> x <operator is> nothing"
}

test "the longest operator wins, whatever its kind and however they're listed" {
  language = Language { name: "L", operators: ["-", "-->", ":="], punctuation: [":", "->"] }
  expect shown(language, "--> -> - := :")
    == "<operator -->> <punctuation ->> <operator -> <operator :=> <punctuation :>"
}

test "case can be ignored" {
  identifier = Identifier { first: "a-z", rest: "a-z" }
  language = Language { name: "L", identifier, ignores_case: true, keywords: ["End", "END"] }
  expect shown(language, "eND endX") == "<keyword eND> endX"
}

test "a description that can't be followed is refused" {
  name = each("", "9x", "a b", "../x", "é")
  expect Coloring(Language { name }) fails :bad_name(_)

  language = Language { name: "L", keywords: ["if"] }
  expect Coloring(Language { ..language, types: ["if"] }) fails :conflict(
    `the keyword "if"`,
    `the type "if"`,
  )
  expect Coloring(Language { ..language, operators: [""] }) fails :empty(`the operator ""`)
  expect Coloring(Language { ..language, operators: ["+\n"] }) fails :line_break(_)
  expect Coloring(Language { ..language, identifier: Identifier { first: "" } }) fails :empty(_)
  expect Coloring(Language {
    ..language,
    identifier: Identifier { rest: each("z-a", "\t- ") },
  }) fails :bad_identifier(_)
}
