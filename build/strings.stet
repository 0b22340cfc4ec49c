// Makes the rules of a string that aren't for one fixed text.

part proofs/strings

import ../language { Pair, Problem, StringForm }
import ../rules/chars { CharSet, code_at }
import ../rules/pattern { Piece, spans, spans_joined, spans_last_piece }
import ../rules/rule { Rule, Token }
import ./spelling { Spelling, is_on_one_line, is_symbol, is_wordlike, label }

pub fn all_embeds(form: StringForm) -> List<Pair> {
  form.embeds + form.embeds_without_line_comments
}

// An escape takes the character after its mark, so no other rule ever sees that character.
pub fn escape_rules(form: StringForm, spelling: Spelling) -> List<Rule> fails Problem {
  claim if succeeds {
    every rule in result { rule.token.is_minor() and spares_marks(rule, form, spelling) }
  }

  claim if succeeds and form.escape is some(c) {
    takes_escapes(result, c, spelling) and is_no_end(c, form, spelling)
  }

  c = form.escape else return []
  mark = "{c}"
  opening = spelling.pattern("escape mark", mark)

  // Such a closer could be read as an escape. A doubled quotation mark goes in other_escapes.
  if spelling.key(form.close).starts_with(spelling.key(mark)) {
    fail :conflict(label("escape mark", mark), label("string closer", form.close))
  }

  // An escape would always be longer, so such code could never begin.
  if all_embeds(form).any(embed => spelling.key(embed.open) == spelling.key(mark)) {
    fail :conflict(label("escape mark", mark), label("start of embedded code", mark))
  }

  // An escaped line break has its own rule, since not every editor can go on to the next line.
  escape = Token { label: label("escape mark", mark), style: :escape, rank: :general }
  line_break = Token { ..escape, label: "a line break after {escape.label}" }
  spec first = opening
  rules: List<Rule> = [
    Rule(escape, opening + [:one(CharSet.only('\n').complement())]),
    Rule(line_break, opening + [:one(CharSet.only('\n'))]),
  ]

  proof escape_matches(spelling, rules[0], first, c, CharSet.only('\n').complement())
  proof escape_matches(spelling, rules[1], first, c, CharSet.only('\n'))
  rules
}

// A variable's name stops at the string's closer, an escape, another variable or embedded code,
// even if an identifier wouldn't.
pub fn variable_rules(form: StringForm, spelling: Spelling) -> List<Rule> fails Problem {
  claim if succeeds {
    every rule in result { rule.token.is_minor() and spares_marks(rule, form, spelling) }
  }

  var stops = CharSet.empty()
  if not is_word(form.close) and form.close.chars.first() is some(first) {
    stops = CharSet.only(first)
  }

  if form.escape is some(mark) { stops = stops.union(CharSet.only(mark)) }

  has_no_names = spelling.without(stops).word_first.is_empty()
  names = spelling.without(stops.union(starting_symbols(form)))
  var rules = List<Rule>()
  for mark in form.variable_marks {
    name = label("variable mark", mark)
    if has_no_names {
      fail Problem.empty("the set of names that may follow {name}")
    }

    token = Token { label: name, style: :embedding, rank: :specific }
    opening = spelling.pattern("variable mark", mark)

    // Where every name begins with one of those symbols, the string has no variables.
    if names.word_first.is_empty() { continue }
    identifier = names.identifier()
    spec pieces = (opening, identifier)
    rule = Rule(token, opening + identifier)
    proof variable_spares_marks(rule, form, spelling, names, mark, pieces.0, pieces.1)
    rules.push(rule)
  }

  rules
}

// The symbols that the string's variable marks, listed escapes and starts of embedded code begin
// with.
fn starting_symbols(form: StringForm) -> CharSet {
  claim every listed in form.other_escapes {
    if listed.chars.remaining().first() is some(c) and is_symbol(c) { result.has(Int(c)) }
  }

  var symbols = CharSet.empty()
  for start in form.variable_marks
      + form.other_escapes
      + all_embeds(form).map(embed => embed.open) {
    if start.chars.first() is some(first) and not is_wordlike(first) {
      symbols = symbols.union(CharSet.only(first))
    }
  }

  symbols
}

// A name can only be made to stop at a closer's first character. With a closer such as END, that
// would cut short every name that has an E.
fn is_word(close: Str) -> Bool { close.char_list() is [first, _, ..] and is_wordlike(first) }

// An escape mark, or a symbol that begins a listed escape, can be in the middle of a token only if
// it's escaped itself, or the description put it there.
pub spec fn spares_marks_in(
  text: [Char],
  length: Int,
  form: StringForm,
  spelling: Spelling,
) -> Bool {
  every at in 1..min(length, text.size) {
    if may_escape(text[at], form, spelling) {
      (at == 1 and form.escape is some(mark) and spelling.folded(text[0]) == spelling.folded(mark))
        or any token in fixed_texts(form) {
          spelling.begins(text, spelling.key_of(token)) and at < spelling.key_of(token).size
        }
    }
  }
}

spec fn may_escape(c: Char, form: StringForm, spelling: Spelling) -> Bool {
  (form.escape is some(mark) and spelling.folded(c) == spelling.folded(mark))
    or (is_symbol(c) and any listed in form.other_escapes { listed.chars.remaining().first() == c })
}

pub spec fn fixed_texts(form: StringForm) -> [Text] {
  [form.close]
    + form.other_escapes
    + form.variable_marks
    + form.embeds.map(pair => pair.open)
    + form.embeds_without_line_comments.map(pair => pair.open)
}
