import ../rules/pattern { literal }
import ../tests/backtracking

const plain = Dialect {}
const digits = CharSet.range('0', '9')

fn spelled(pattern: Pattern) -> Text { plain.spell([pattern], CharSet.empty()) }

fn set_of(ranges: Str) -> Text {
  spelled([:one(CharSet.parse(ranges) else panic("it's valid"))])
}

test "a literal's special characters are escaped" {
  expect spelled(literal(`a.*\<`)) == `a\.\*\\<`
  expect spelled(literal("\té\n")) == `[\x09][\x{000000e9}]\n`
  expect spelled(literal("a1", ignores_case: true)) == "[Aa]1"
}

test set_of {
  "a-z_01"                        => "[01_a-z]"
  `]^/-`                          => `[\x2d\x2f\x5d\x5e]`
  "!-\u{10ffff}"                  => `[^\x00- ]`
  "!-\u{d7ff}\u{e000}-\u{10ffff}" => `[^\x00- ]`
}

test "an engine finds just a set's own characters in it" {
  neighbors = each("+,-./0", `Z[\]^_`, "}~\u{7f}\u{80}\u{81}\u{10ffff}").char_list()
  for members in 1..1 << neighbors.size {
    var set = CharSet.empty()
    for at, c in neighbors {
      if ((members >> at) & 1) == 1 { set = set.union(CharSet.only(c)) }
    }

    regex = backtracking.parse(spelled([:one(set)]))
    for c in neighbors {
      expect backtracking.ends(regex, [c], 0).is_empty() == not set.has(Int(c))
    }
  }
}

test "runs and optional pieces" {
  whole: Pattern = [:one(digits), :run(digits)]
  expect spelled(whole + [:optional([literal(".") + [:run(digits)], literal("u")])])
    == `[0-9]+(?:\.[0-9]*|u)?`
}

test "a piece that has to be one of its choices" {
  expect spelled([:run(digits), :either([literal("1a"), literal("b2")])]) == "[0-9]*(?:1a|b2)"
}

test "choices share a boundary, in the editor's own dialect" {
  words = [literal("<a"), literal("b")]
  expect plain.spell(words, digits) == "(?:<a|b)(?![0-9])"

  other = Dialect {
    specials: "<",
    group: Pair { open: "%(", close: ")" },
    not_before: Pair { open: "%(", close: ")@!" },
  }

  expect other.spell(words, digits) == `%(\<a|b)%([0-9])@!`
}

test "where a set would take combining marks too, a fixed text is spelled without one" {
  dialect = Dialect { suffix: "~", lone_code_point: Pair { open: "<", close: ">" } }
  word = literal("ae\u{301}", ignores_case: true)
  expect dialect.spell([word], digits) == "(?:A|a)(?:E|e)<00000301>(?![0-9])~"

  ascii = literal("a", ignores_case: true)
  expect dialect.spell([ascii], CharSet.only('\u{301}')) == "(?:A|a)(?!<00000301>)~"
  expect dialect.spell([ascii], digits) == "(?:A|a)(?![0-9])~"
}

test "but for a first letter that the editor can look back at, where no combining mark may follow" {
  dialect = Dialect {
    lone_code_point: Pair { open: "<", close: ">" },
    just_after: Pair { open: "(?<=", close: ")" },
  }

  words = ["ab", "a", "a\u{301}", "!a"].map(word => literal(word, ignores_case: true))
  expect dialect.spell(words, digits)
    == "(?:[Aa](?<=A|a)(?:B|b)|(?:A|a)|(?:A|a)<00000301>|!(?:A|a))(?![0-9])"
}
