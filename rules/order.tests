import ./chars { CharSet }
import ./pattern { literal }
import ./rule { Token }

const letters = CharSet.range('a', 'z')

fn fixed(text: Str, boundary: CharSet = CharSet.empty()) -> Rule {
  require not text.is_empty()

  Rule(Token { label: text, style: :operator, rank: :fixed }, literal(text), boundary)
}

fn word() -> Rule {
  Rule(Token { label: "word", style: :plain, rank: :general }, [:one(letters), :run(letters)])
}

fn labels(rules: [Rule]) -> List<Text> { rules.map(rule => rule.token.label) }

test "a rule moves behind those that it would steal from, and no further" {
  rules = ["+", "<", "<<", "<<=", "-"].map(text => fixed(text))
  expect labels(order(rules)) == ["+", "<<=", "<<", "<", "-"]
}

test "a keyword with a boundary goes before identifiers" {
  expect labels(order([word(), fixed("if", letters)])) == ["if", "word"]
}

test "a keyword without one can't go on either side" {
  expect order([fixed("+"), word(), fixed("if")]) fails Cycles { members: [1, 2] }
}

test "the rules of every cycle are named at once" {
  rules = [fixed("if"), word(), fixed("+"), fixed("do")]
  expect order(rules) fails Cycles { members: [0, 1, 3] }
}

type Symbol = less | equal

test "a longer operator always precedes its own prefix" (spellings: List<List<Symbol>>) {
  texts = spellings.map(symbols => symbols.map(s => if s is :less { "<" } else { "=" }).join(""))
  operators = Set.of(texts.filter(text => not text.is_empty())).keys()
  ordered = labels(order(operators.map(text => fixed(text))))
  expect ordered.sorted() == operators.sorted()
  for at, operator in ordered {
    expect not ordered[at + 1..].any(later => later.starts_with(operator))
  }
}
