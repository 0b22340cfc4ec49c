import ./chars { CharSet }
import ./pattern { Pattern, literal }

const letters = CharSet.range('a', 'z')
const word: Pattern = [:one(letters), :run(letters)]

fn steals(earlier: Matcher, later: Matcher, later_wins_ties: Bool = false) -> Bool {
  Contest { earlier, later, later_wins_ties }.allows_theft()
}

test "a prefix steals from a longer operator" {
  expect steals(Matcher(literal("<")), Matcher(literal("<=")))
  expect not steals(Matcher(literal("<=")), Matcher(literal("<")))
  expect not steals(Matcher(literal("<")), Matcher(literal(">=")))
}

test "a keyword steals from identifiers unless it has a boundary" {
  expect steals(Matcher(literal("if")), Matcher(word))
  expect not steals(Matcher(literal("if"), letters), Matcher(word))
  expect steals(Matcher(literal("if"), letters.without(CharSet.of("q"))), Matcher(word))
}

test "a tie is a theft only if the later rule should win it" {
  keyword = Matcher(literal("if"), letters)
  expect steals(Matcher(word), keyword, later_wins_ties: true)
  expect not steals(Matcher(word), keyword)
}
