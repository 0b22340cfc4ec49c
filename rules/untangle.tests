import ./pattern { literal }
import ./rule { Rank, Token }

const digits = CharSet.range('0', '9')
const letters = CharSet.range('a', 'z')

fn rule(label: Str, rank: Rank, pattern: Pattern) -> Rule {
  Rule(Token { label, style: :plain, rank }, pattern)
}

// What an editor would do with the start of a text.
fn first_match(rules: [Rule], text: Str) -> Text {
  for each_rule in rules {
    if each_rule.matcher.longest_match(text.char_list()) is some(length) {
      return "{each_rule.token.label} {length}"
    }
  }

  "nothing"
}

test "a word gets a boundary, and identifiers stay whole" {
  name = rule("name", :general, [:one(letters), :run(letters)])
  keyword = rule("keyword", :fixed, literal("if"))
  expect untangle([name, keyword]) == [Rule(keyword.token, keyword.pattern, letters), name]
}

test "two forms that can each be the longer are divided" {
  whole: Pattern = [:one(digits), :run(digits)]
  rules = untangle([
    rule("fraction", :specific, whole + [:optional([literal(".") + whole])]),
    rule("exponent", :specific, whole + [:optional([literal("e") + whole])]),
  ])

  expect first_match(rules, "1.5") == "fraction 3"
  expect first_match(rules, "1e5") == "exponent 3"
}

test "a number gives way to an identifier only where that's longer" {
  word_chars = letters.union(digits)
  rules = untangle([
    rule("name", :general, [:one(word_chars), :run(word_chars)]),
    rule("number", :specific, [:one(digits), :run(digits.union(CharSet.of("_")))]),
  ])

  expect first_match(rules, "12 ") == "number 2"
  expect first_match(rules, "12nd") == "name 4"
  expect first_match(rules, "12_0nd") == "number 4"
}
