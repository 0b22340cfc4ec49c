import ./pattern { literal }

const digits = CharSet.range('0', '9')

fn length(matcher: Matcher, text: Str) -> Size? { matcher.longest_match(text.char_list()) }

test "a literal matches only itself" {
  expect length(Matcher(literal("→=")), "→=>") == 2
  expect length(Matcher(literal("if")), each("", "i", "IF", " if")) is none
  expect length(Matcher(literal("if", ignores_case: true)), "iF") == 2
}

test "a match backs out of an optional piece that isn't finished" {
  fraction: Pattern = [:one(CharSet.of(".")), :one(digits), :run(digits)]
  number = Matcher([:one(digits), :run(digits), :optional([fraction])])
  expect length(number, "12.50x") == 5
  expect length(number, "12..") == 2
}

test "choices may begin alike" {
  number = Matcher([:one(digits), :optional([literal("u16"), literal("u1"), literal("u")])])
  expect length(number, "1u16") == 4
  expect length(number, "1u17") == 3
  expect length(number, "1u2") == 2
}

test "a piece may have to be one of its choices, which a run may take too" {
  number = Matcher([:one(digits), :run(digits), :either([literal("0"), literal("5")])])
  expect length(number, "1053") == 3
  expect length(number, each("1", "123")) is none
}

test "a boundary stops a match, but the end of the text doesn't" {
  keyword = Matcher(literal("if"), CharSet.range('a', 'z'))
  expect length(keyword, "iffy") is none
  expect length(keyword, each("if", "if(")) == 2
}
