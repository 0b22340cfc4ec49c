// Large descriptions, which have to be built within a test's time limit.

import ../coloring { Coloring, Identifier, Language, NumberForm, StringForm }
import ./model { styles }

const prefixes: List<Text> = ["", "k", "M", "G", "T", "d", "c", "m", "u", "n", "p", "f"]
const base_units: List<Text> = ["m", "g", "s", "A", "K", "mol", "Hz", "N", "Pa", "J", "W", "V"]

test "a number may need any of 144 units, where names begin as numbers do" {
  units = base_units.flat_map(unit => prefixes.map(prefix => prefix + unit))
  plain = NumberForm { is_signed: true, point: :may_lead, exponent: "e" }
  coloring = Coloring(Language {
    name: "L",
    identifier: Identifier { first: "A-Za-z-", rest: "A-Za-z0-9-" },
    numbers: [plain, NumberForm { ..plain, suffixes: units, needs_suffix: true }],
  })

  for unit in units {
    expect styles(coloring, "-5{unit}").all(style => style is :number)
    expect styles(coloring, "-5{unit}x").all(style => style is :plain)
  }
}

// Has many rules of one kind, each of which steals from another rule in either order.
fn tangled(kind: Str, count: Int) -> Language {
  numerals = List.filled_by(count, at => "{at}")
  language = Language { name: "L", numbers: [NumberForm { point: :between_digits }] }
  match kind {
    "constants" => Language { ..language, constants: numerals }
    "operators" => Language { ..language, operators: numerals }
    "number forms" => Language {
      ..language,
      numbers: numerals.map(numeral => NumberForm {
        prefix: "r{numeral}_",
        point: :between_digits,
      }),
    }
    else => Language {
      ..language,
      strings: [
        StringForm {
          open: "'",
          close: "'",
          other_escapes: numerals.map(numeral => "$x{numeral}"),
          variable_marks: ["$"],
        },
      ],
    }
  }
}

test "hundreds of rules of any kind may have to be divided" {
  expect Coloring(tangled(each("constants", "operators", "number forms", "escapes"), 200)) succeeds
}
