// A plain longest-match scanner, written from what a description means. It has no rules and no
// order: at each place it tries every token at every length. It calls nothing of the package's.

import ../language { BlockComment, Language, LongEscape, NameStyle, NumberForm, StringForm, Styled }
import ../rules/rule { Style }
import ./samples { embeds_of }

type Inside =
  | top
  // The tokens that end it, their style, and if it has line comments.
  | code(List<Text>, Style, Bool)
  | line_comment
  | comment(BlockComment)
  | string(StringForm)

type Effect = nothing | push(Inside) | pop

// Why a token has its style. A text is the name mark, or the token before it, that's responsible.
pub type Cause = spelling | name_mark(Text) | after(Text) | initial | call

data Reading { style: Style, effect: Effect = :nothing, cause: Cause = :spelling }

// A token, or a character that's in none.
pub data Lexeme {
  text: Text,
  style: Style,
  cause: Cause,

  // The style of stray characters where it stands.
  surrounding: Style,

  // The tokens that began the comments, strings and code that are still open after it.
  openers: List<Text>,
}

// Returns the style of each character.
pub fn scan(language: Language, text: Str) -> List<Style> {
  lexemes(language, text).flat_map(lexeme => List.filled(lexeme.text.char_count(), lexeme.style))
}

pub fn lexemes(language: Language, text: Str) -> List<Lexeme> {
  chars = text.char_list()
  var found = List<Lexeme>(), stack = List<(Inside, Text)>(), at = 0
  while at < chars.size {
    inside = stack.last().map(open => open.0) else Inside.top
    (length, reading) = longest(language, inside, chars[at..])
    token = joined(chars[at..at + length])
    match reading.effect {
      :nothing => {}
      :push(entered) => stack.push((entered, token))
      :pop => _ = stack.pop()
    }

    openers = stack.map(open => open.1)
    found.push(Lexeme {
      text: token,
      style: reading.style,
      cause: reading.cause,
      surrounding: stray(inside),
      openers,
    })

    at += length
  }

  recolored(language, found)
}

// Goes over the finished tokens, so it can't change where any of them ends.
fn recolored(language: Language, take tokens: List<Lexeme>) -> List<Lexeme> {
  for at in 0..tokens.size {
    next = tokens.get(at + 1)?.text.chars.first()
    if is_word(language, tokens[at])
        and tokens.get(at - 1) is some(member_mark)
        and member_mark.style is :operator | :punctuation
        and is_among(language, member_mark.text, language.member_marks) {
      tokens[at].cause = :after(member_mark.text)
    } else if not is_read_as_identifier(language, tokens[at]) {
      continue
    } else if definer(language, tokens[..at]) is some(keyword) {
      tokens[at].style = as_style(keyword.style)
      tokens[at].cause = :after(keyword.text)
      continue
    }

    edit token = tokens[at]
    first = token.text.char_list()[0]
    if language.initials.first_where(set => in_ranges(set.text.char_list(), first)) is some(set) {
      token.style = as_style(set.style)
      if token.cause is :spelling { token.cause = :initial }
    } else if next is some(c)
        and is_among(language, "{c}", language.call_characters.map(call => "{call}")) {
      token.style = :function
      if token.cause is :spelling { token.cause = :call }
    } else {
      token.style = :plain
    }
  }

  tokens
}

// The defining keyword that's the last of these tokens, but for stray spaces and tabs.
fn definer(language: Language, before: [Lexeme]) -> Styled? {
  last = try before.last_where(token => {
    not (token.text is " " | "\t"
      and token.style is :plain
      and not is_read_as_identifier(language, token))
  })

  is_keyword =
    last.style is :keyword | :type_name | :constant | :builtin and last.cause is :spelling
  if not is_keyword { return none }
  language.defining_keywords.first_where(keyword => same(language, keyword.text, last.text))
}

fn is_read_as_identifier(language: Language, token: Lexeme) -> Bool {
  token.style is :plain and is_identifier(language, token.text)
}

pub fn is_word(language: Language, token: Lexeme) -> Bool {
  token.style is :plain | :keyword | :type_name | :constant | :builtin | :operator
    and token.cause is not :name_mark(_)
    and is_identifier(language, token.text)
}

fn joined(chars: [Char]) -> Text { chars.map(c => "{c}").join("") }

fn longest(language: Language, inside: Inside, rest: [Char]) -> (Int, Reading) {
  for length in reverse 1..=rest.size {
    token = joined(rest[..length])
    reading = match inside {
      :top | :code(_, _, _) => in_code(language, inside, token, rest.get(length))
      :line_comment => if token == "\n" { Reading { style: :plain, effect: :pop } } else { none }
      :comment(comment) => in_comment(language, comment, token)
      :string(form) => in_string(language, form, token)
    }

    if reading is some(found) { return (length, found) }
  }

  (1, Reading { style: stray(inside) })
}

fn stray(inside: Inside) -> Style {
  match inside {
    :top | :code(_, _, _) => :plain
    :line_comment | :comment(_) => :comment
    :string(_) => :string
  }
}

fn in_code(language: Language, inside: Inside, token: Str, next: Char?) -> Reading? {
  if fixed_in_code(language, inside, token) is some(reading) {
    is_cut = next is some(c) and is_listed(language, language.identifier.rest, c)
    if not (is_cut and ends_in_word(language, token, reading.style)) { return reading }
  }

  if language.numbers.any(form => is_number(language, form, token)) {
    return Reading { style: :number }
  }

  for name_mark in language.marks.sorted_by(name_mark => -name_mark.text.char_count()) {
    name = after(language, token, name_mark.text) else continue
    is_cut = next is some(c) and is_listed(language, language.identifier.rest, c)
    is_quoted = language.strings.any(form => {
      same(language, form.open, name_mark.text) and has_closer(language, form, name, next)
    })

    if is_identifier(language, name) and not is_cut and not is_quoted {
      return Reading { style: as_style(name_mark.style), cause: :name_mark(name_mark.text) }
    }
  }

  if is_identifier(language, token) { Reading { style: :plain } } else { none }
}

// Whether the first character of the string's closer is in the name, or directly after it.
fn has_closer(language: Language, form: StringForm, name: Str, next: Char?) -> Bool {
  first = "{form.close.char_list()[0]}"
  name.chars.any(c => same(language, "{c}", first))
    or (next is some(c) and same(language, "{c}", first))
}

fn as_style(style: NameStyle) -> Style { Style.from_name(style.name) else panic("it's a style") }

fn fixed_in_code(language: Language, inside: Inside, token: Str) -> Reading? {
  if inside is :code(ends, style, _) and is_among(language, token, ends) {
    return Reading { style, effect: :pop }
  }

  has_line_comments = inside is not :code(_, _, false)
  closers =
    language.brackets.filter(pair => same(language, token, pair.open)).map(pair => pair.close)
  if inside is :code(ends, _, _)
      and ends.any(end => closers.any(close => clashes(language, close, end))) {
    return Reading {
      style: :punctuation,
      effect: :push(:code(closers, :punctuation, has_line_comments)),
    }
  }

  // A closing bracket that begins with an awaited closer counts only for its own opener.
  if inside is :code(ends, _, _)
      and closers.is_empty()
      and language.brackets.any(pair => same(language, token, pair.close))
      and ends.any(end => after(language, token, end) is not none) {
    return none
  }

  if language.brackets.any(pair => is_among(language, token, [pair.open, pair.close])) {
    return Reading { style: :punctuation }
  }

  if is_among(language, token, language.keywords) { return Reading { style: :keyword } }
  if is_among(language, token, language.types) { return Reading { style: :type_name } }
  if is_among(language, token, language.constants) { return Reading { style: :constant } }
  if is_among(language, token, language.builtins) { return Reading { style: :builtin } }
  if is_among(language, token, language.operators) { return Reading { style: :operator } }
  if is_among(language, token, language.punctuation) { return Reading { style: :punctuation } }
  if has_line_comments and is_among(language, token, language.line_comments) {
    return Reading { style: :comment, effect: :push(:line_comment) }
  }

  if language.block_comments.first_where(c => same(language, token, c.open)) is some(comment) {
    return Reading { style: :comment, effect: :push(:comment(comment)) }
  }

  form = try language.strings.first_where(s => same(language, token, s.open))
  Reading { style: :string, effect: :push(:string(form)) }
}

// Whether one begins with the other, or a longer closing bracket goes on from the closer to where
// the end may begin.
fn clashes(language: Language, close: Str, end: Str) -> Bool {
  rests = language.brackets.filter_map(pair => after(language, pair.close, close))
  after(language, end, close) is not none
    or after(language, close, end) is not none
    or rests.any(rest => rest.chars.any(c => after(language, end, "{c}") is not none))
}

fn in_comment(language: Language, comment: BlockComment, token: Str) -> Reading? {
  if same(language, token, comment.close) { return Reading { style: :comment, effect: :pop } }
  if not (comment.nests and same(language, token, comment.open)) { return none }
  Reading { style: :comment, effect: :push(:comment(comment)) }
}

fn in_string(language: Language, form: StringForm, token: Str) -> Reading? {
  if same(language, token, form.close) { return Reading { style: :string, effect: :pop } }
  if token == "\n" and not form.is_multiline { return Reading { style: :plain, effect: :pop } }
  if is_among(language, token, form.other_escapes) { return Reading { style: :escape } }
  if form.embeds.first_where(pair => same(language, token, pair.open)) is some(pair) {
    return Reading { style: :embedding, effect: :push(:code([pair.close], :embedding, true)) }
  }

  for pair in form.embeds_without_line_comments {
    if same(language, token, pair.open) {
      return Reading { style: :embedding, effect: :push(:code([pair.close], :embedding, false)) }
    }
  }

  escape = form.escape.map(c => "{c}")
  first = form.close.char_list()[0]
  is_closed_by_word = form.close.char_count() > 1 and is_letter_digit_or_underscore(first)
  var stops: List<Text> = [if is_closed_by_word { "" } else { "{first}" }, escape else ""]
  for start in form.variable_marks + form.other_escapes + embeds_of(form).map(pair => pair.open) {
    initial = start.char_list()[0]
    if not is_letter_digit_or_underscore(initial) { stops.push("{initial}") }
  }

  for variable_mark in form.variable_marks {
    name = after(language, token, variable_mark) else continue
    if is_identifier(language, name) and not name.chars.any(c => is_among(language, "{c}", stops)) {
      return Reading { style: :embedding }
    }
  }

  escaped = try after(language, token, try escape)
  is_long = form.long_escapes.any(long => is_long_escape(language, form, long, escaped))
  if is_long or escaped.char_count() == 1 { Reading { style: :escape } } else { none }
}

// Whether it's what follows the escape mark in a long escape. NOTES.md says when one may end in
// another, and what it then takes along.
fn is_long_escape(language: Language, form: StringForm, escape: LongEscape, text: Str) -> Bool {
  if escape.tail != "" { return has_its_parts(language, form, escape, text) }

  chars = text.char_list()
  last = chars.last() else return false
  escape_marks = escape_marks_at_end(language, form, chars)
  if escape_marks <= 1 and has_its_parts(language, form, escape, text) { return true }

  before = chars[..chars.size - 1]
  (escape_marks > 0 or begins_closer(language, form, last))
    and escape_marks_at_end(language, form, before) == 1
    and has_its_parts(language, form, escape, joined(before))
}

// If they're all escape marks, the one that began the escape counts too.
fn escape_marks_at_end(language: Language, form: StringForm, chars: [Char]) -> Int {
  other =
    chars.find_last_where(c => not is_escape_mark(language, form, c)) else return chars.size + 1
  chars.size - 1 - other
}

fn has_its_parts(language: Language, form: StringForm, escape: LongEscape, text: Str) -> Bool {
  rest = after(language, text, escape.lead) else return false
  if not same(language, rest.last_bytes(escape.tail.size), escape.tail) { return false }

  run = rest.first_bytes(rest.size - escape.tail.size).char_list()
  run.size >= 1
    and not (escape.most is some(most) and run.size > most)
    and run.all(c => is_listed(language, escape.set, c) and not stops_run(language, form, c))
}

fn stops_run(language: Language, form: StringForm, c: Char) -> Bool {
  begins_closer(language, form, c) or form.other_escapes.any(listed => {
    after(language, listed, "{c}") is not none
      and listed.chars.any(other => begins_closer(language, form, other))
  })
}

fn begins_closer(language: Language, form: StringForm, c: Char) -> Bool {
  after(language, form.close, "{c}") is not none
}

fn is_escape_mark(language: Language, form: StringForm, c: Char) -> Bool {
  form.escape is some(escape_mark) and same(language, "{c}", "{escape_mark}")
}

fn is_letter_digit_or_underscore(c: Char) -> Bool {
  c is 'a'..='z' | 'A'..='Z' | 'é' | '0'..='9' | '_'
}

fn is_number(language: Language, form: NumberForm, token: Str) -> Bool {
  endings = if form.needs_suffix { form.suffixes } else { form.suffixes + [""] }
  endings.any(suffix => {
    if not same(language, token.last_bytes(suffix.size), suffix) { return false }

    signed = token.first_bytes(token.size - suffix.size).lower_ascii()
    unsigned = if form.is_signed { without_sign(signed) } else { signed[..] }
    unsigned.strip_prefix(form.prefix) is some(digits) and is_magnitude(form, digits)
  })
}

fn is_magnitude(form: NumberForm, text: Str) -> Bool {
  (mantissa, exponent) = if form.exponent == "" {
    (text, none)
  } else {
    text.cut_text(form.exponent)
  }

  if exponent is some(power) and not is_digits(form, without_sign(power), 10) { return false }

  (whole, after_point) = mantissa.cut('.')
  first_digit = mantissa.trim_prefix(".").get(0) else return false
  if form.prefix == "" and not first_digit.is_digit() { return false }

  fraction = after_point else return is_digits(form, whole, form.radix)
  match (is_digits(form, whole, form.radix), is_digits(form, fraction, form.radix)) {
    (true, true) => form.point is not :absent
    (true, false) => fraction == "" and form.point is :may_trail | :may_lead_or_trail
    (false, true) => whole == "" and form.point is :may_lead | :may_lead_or_trail
    (false, false) => false
  }
}

fn is_digits(form: NumberForm, text: Str, radix: Int) -> Bool {
  text.chars.first()?.to_digit(radix) is not none
    and text.chars.all(c => c.to_digit(radix) is not none or form.separators.chars.has(c))
}

fn without_sign(text: Str) -> Str { text.strip_prefix("+") else text.trim_prefix("-") }

fn ends_in_word(language: Language, token: Str, style: Style) -> Bool {
  (whole, after_space) = token.cut_last(' ')
  word = after_space else whole
  last = token.chars.last() else return false
  is_keyword = style is :keyword | :type_name | :constant | :builtin
  is_like_keyword =
    is_keyword or (style is :operator | :punctuation and is_letter_digit_or_underscore(last))
  is_identifier(language, word)
    or (is_like_keyword and is_listed(language, language.identifier.rest, last))
}

pub fn is_identifier(language: Language, text: Str) -> Bool {
  chars = text.char_list()
  chars.first() is some(first)
    and is_listed(language, language.identifier.first, first)
    and chars[1..].all(c => is_listed(language, language.identifier.rest, c))
}

fn is_listed(language: Language, ranges: Str, c: Char) -> Bool {
  cases = if language.ignores_case { [c.lower_ascii(), c.upper_ascii()] } else { [c, c] }
  cases.any(one => in_ranges(ranges.char_list(), one))
}

pub fn in_ranges(ranges: [Char], c: Char) -> Bool {
  match ranges {
    [] => false
    [first, '-', last, ..] => first <= c <= last or in_ranges(ranges[3..], c)
    [first, ..] => first == c or in_ranges(ranges[1..], c)
  }
}

pub fn after(language: Language, token: Str, start: Str) -> Str? {
  if same(language, token.first_bytes(start.size), start) { token[start.size..] } else { none }
}

fn is_among(language: Language, token: Str, texts: [Text]) -> Bool {
  texts.any(text => same(language, token, text))
}

pub fn same(language: Language, a: Str, b: Str) -> Bool {
  if language.ignores_case { a.equals_no_case_ascii(b) } else { a == b }
}
