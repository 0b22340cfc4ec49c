import ./chars { CharSet }
import ./pattern { Pattern, literal }
import ./rule { Rank, Token }

const digits = CharSet.range('0', '9')
const letters = CharSet.range('a', 'z')

fn rule(label: Str, rank: Rank, pattern: Pattern) -> Rule {
  Rule(Token { label, style: :plain, rank }, pattern)
}

// What an editor would do with the start of a text.
fn first_match(rules: [Rule], text: Str) -> Text {
  for each_rule in rules {
    if each_rule.matcher.longest_match(text.char_list()) is some(length) {
      return "{each_rule.token.label} {length}"
    }
  }

  "nothing"
}

test "rules that can be ordered stay whole" {
  name = rule("name", :general, [:one(letters), :run(letters)])
  keyword = Rule(Token { label: "keyword", style: :keyword, rank: :fixed }, literal("if"), letters)
  expect untangle([name, keyword]) == [keyword, name]
}

test "a rule that enters a state stays whole, between the shorter parts and the longer" {
  token = Token { label: "opener", style: :string, rank: :fixed, action: :enter(0) }
  opener = Rule(token, literal("12"))
  rules = untangle([opener, rule("number", :specific, [:one(digits), :run(digits)])])
  expect rules.has(opener)
  expect ["1", "12", "123", "13"].map(text => first_match(rules, text))
    == ["number 1", "opener 2", "number 3", "number 2"]
}

test "two forms that can each be the longer become one rule" {
  whole: Pattern = [:one(digits), :run(digits)]
  rules = untangle([
    rule("fraction", :specific, whole + [:optional([literal(".") + whole])]),
    rule("exponent", :specific, whole + [:optional([literal("e") + whole])]),
  ])

  expect rules.size == 1
  expect first_match(rules, each("1.5", "1e5", "1.5e5")) == "fraction 3"
}

test "a number gives way to an identifier only where that's longer" {
  word_chars = letters.union(digits)
  rules = untangle([
    rule("name", :general, [:one(word_chars), :run(word_chars)]),
    rule("number", :specific, [:one(digits), :run(digits.union(CharSet.of("_")))]),
  ])

  expect first_match(rules, "12 ") == "number 2"
  expect first_match(rules, "12nd") == "name 4"
  expect first_match(rules, "12_0nd") == "number 4"
}

test "a name that has a boundary is cut into pieces, which keep it" {
  token = Token { label: "name", style: :variable, rank: :marked_name(0) }
  stop = CharSet.only('\'')
  rules = untangle([
    Rule(token, literal("'") + [:one(letters), :run(letters)], letters.union(stop)),
    rule("number", :specific, literal("'h") + [:run(CharSet.range('a', 'f'))]),
    rule("quote", :fixed, literal("'")),
  ])

  expect ["'hab", "'habit", "'habit'", "'it", "'it'"].map(text => first_match(rules, text))
    == ["number 4", "name 6", "number 4", "name 3", "quote 1"]
}
