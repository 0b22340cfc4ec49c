// Large descriptions, which have to be built within a test's time limit.

import ../coloring { Coloring, Identifier, Language, LongEscape, NumberForm, Span, StringForm }
import ./helpers { styles }

const prefixes: List<Text> = ["", "k", "M", "G", "T", "d", "c", "m", "u", "n", "p", "f"]
const base_units: List<Text> = ["m", "g", "s", "A", "K", "mol", "Hz", "N", "Pa", "J", "W", "V"]

test "a number may need any of 144 units, where names begin as numbers do" {
  set_time_limit(120s)
  units = base_units.flat_map(unit => prefixes.map(prefix => prefix + unit))
  plain = NumberForm { is_signed: true, point: :may_lead, exponent: "e" }
  coloring = Coloring(Language {
    name: "L",
    identifier: Identifier { first: "A-Za-z-", rest: "A-Za-z0-9-" },
    numbers: [plain, NumberForm { ..plain, suffixes: units, needs_suffix: true }],
  })

  for unit in units {
    expect styles(coloring, "-5{unit}").all(style => style is :number)
    expect styles(coloring, "-5{unit}x").all(style => style is :plain)
  }
}

// Has many rules of one kind, each of which steals from another rule in either order.
fn tangled(kind: Str, count: Int) -> Language {
  numerals = List.filled_by(count, at => "{at}")
  language = Language { name: "L", numbers: [NumberForm { point: :between_digits }] }
  match kind {
    "constants" => Language { ..language, constants: numerals }
    "operators" => Language { ..language, operators: numerals }
    "number forms" => Language {
      ..language,
      numbers: numerals.map(numeral => NumberForm {
        prefix: "r{numeral}_",
        point: :between_digits,
      }),
    }
    else => Language {
      ..language,
      strings: [
        StringForm {
          open: "'",
          close: "'",
          other_escapes: numerals.map(numeral => "$x{numeral}"),
          variable_marks: ["$"],
        },
      ],
    }
  }
}

test "hundreds of rules of any kind may have to be divided" {
  expect Coloring(tangled(each("constants", "operators", "number forms", "escapes"), 200)) succeeds
}

// Dividing these would make a part for each way to read a run.
test "long escapes may overlap with their tails, one another and a variable" {
  form = StringForm {
    open: "<",
    close: ">",
    variable_marks: [`\`],
    long_escapes: [
      LongEscape { lead: "a", set: "b1}", most: none, tail: "b" },
      LongEscape { lead: "a", set: `a\`, most: 8 },
      LongEscape { lead: "a", set: "!-~", most: 8, tail: "aX" },
      LongEscape { set: "!-~", most: none },
    ],
  }

  coloring = Coloring(Language { name: "L", strings: [form] })
  name = `\a` + "b1".repeat(each(0, 3, 50))
  expect coloring.preview("<{name}b>")[1] == Span { text: "{name}b", style: :embedding }
  expect coloring.preview("<{name}}>")[1] == Span { text: "{name}}", style: :escape }
}
