// Makes the rules for a form of number.

import json
import ../language { NumberForm, Problem }
import ../rules/chars { CharSet }
import ../rules/pattern { Pattern, Piece, literal }
import ../rules/rule { Rule, Token }
import ./spelling { Spelling, label, refuse_line_break }

const decimal = CharSet.range('0', '9')
const point: Pattern = literal(".")
const sign: Pattern = [:optional([literal("+"), literal("-")])]

pub fn number_rules(form: NumberForm, spelling: Spelling) -> List<Rule> fails Problem {
  claim if succeeds {
    every rule in result { rule.token.is_minor() }
  }

  name = form_label(form)
  refuse_line_break(name, form.prefix + form.separators + form.exponent)
  suffixes = form.suffixes.map(suffix => spelling.pattern("number suffix", suffix))
  if form.needs_suffix and suffixes.is_empty() { fail :empty("the list of suffixes of {name}") }
  if misread_part(form, suffixes) is some(part) { fail :conflict(part, "the rest of {name}") }

  var opening = literal(form.prefix, ignores_case: true)
  if form.is_signed { opening = sign + opening }

  token = Token { label: name, style: :number, rank: :specific }
  bodies(form).flat_map(body => {
    endings(form, suffixes).map(ending => Rule(token, opening + body + exponent(form) + ending))
  })
}

fn form_label(form: NumberForm) -> Text {
  prefix = if form.prefix.is_empty() { "" } else { " that begin with {json.quote(form.prefix)}" }
  "numbers in base {form.radix}{prefix}"
}

fn digits(form: NumberForm) -> CharSet {
  CharSet.of("0123456789abcdefghijklmnopqrstuvwxyz".first_bytes(form.radix)).in_both_cases()
}

fn separators(form: NumberForm) -> CharSet { CharSet.of(form.separators).in_both_cases() }

fn markers(form: NumberForm) -> CharSet { CharSet.of(form.exponent).in_both_cases() }

// The ways to write a number's digits and its point.
fn bodies(form: NumberForm) -> List<Pattern> {
  more = Piece.run(digits(form).union(separators(form)))
  fraction: Pattern = [:one(digits(form)), more]

  // Otherwise a hexadecimal form with no prefix would take words such as "each" and ".add".
  whole: Pattern = if form.prefix.is_empty() {
    [:one(digits(form).within(decimal)), more]
  } else {
    fraction
  }

  pointed = whole + [:optional([point + fraction])]
  trailing = whole + [:optional([point + [:optional([fraction])]])]
  match form.point {
    :absent => [whole]
    :between_digits => [pointed]
    :may_lead => [pointed, point + whole]
    :may_trail => [trailing]
    :may_lead_or_trail => [trailing, point + whole]
  }
}

fn exponent(form: NumberForm) -> Pattern {
  if form.exponent.is_empty() { return [] }

  marker: Pattern = [:one(markers(form))]
  [:optional([marker + sign + [:one(decimal), :run(decimal.union(separators(form)))]])]
}

fn endings(form: NumberForm, suffixes: [Pattern]) -> List<Pattern> {
  if form.needs_suffix { return suffixes }
  if suffixes.is_empty() { return [Pattern()] }

  [[:optional(suffixes.sorted_by(suffix => -suffix.size))]]
}

// Names a part that could be read as an earlier part, as the suffix "f32" would be in hexadecimal.
// An editor's engine would settle for that reading, even where it isn't the longest.
fn misread_part(form: NumberForm, suffixes: [Pattern]) -> Text? {
  has_point = form.point is not :absent
  if has_point and form.separators.has('.') { return label("digit separator", ".") }

  var taken = digits(form).union(separators(form))
  if has_point { taken = taken.union(CharSet.of(".")) }
  if not form.exponent.is_empty() { taken = taken.union(decimal) }
  if markers(form).overlaps(taken) { return label("exponent", form.exponent) }

  exponent_start = decimal.union(CharSet.of("+-"))
  index = try suffixes.find_where(suffix => {
    begins_with(suffix, taken)
      or (begins_with(suffix, markers(form)) and begins_with(suffix[1..], exponent_start))
  })

  label("number suffix", form.suffixes[index])
}

fn begins_with(pattern: [Piece], chars: CharSet) -> Bool {
  pattern.first() is some(:one(first)) and first.overlaps(chars)
}
