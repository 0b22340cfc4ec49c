import ./pattern { literal }

const letters = CharSet.range('a', 'z')

fn rule(pattern: Pattern) -> Rule {
  Rule(Token { label: "a rule", style: :plain, rank: :general }, pattern)
}

test "a rule that's divided alone is cut where a stop matches, and the stop gets no part" {
  name = rule(literal("'") + [:one(letters), :run(letters)])
  parts = divide_alone(name, [rule(literal("'h")), rule(literal("'1"))])
  texts = ["'h", "'ha", "'hat", "'a", "'at", "'1"]
  taken = parts.map(part => {
    texts.filter(text => part.matcher.longest_match(text.char_list()) == text.size).join(" ")
  })

  expect taken.sorted() == ["'a 'at", "'h", "'ha 'hat"]
}
