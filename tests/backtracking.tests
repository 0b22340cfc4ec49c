// A plain engine for the default dialect of regular expressions. Like an editor's, it prefers the
// first choice and the longest run. It calls nothing of the package's.

pub type Regex =
  | within(List<(Int, Int)>)
  | outside(List<(Int, Int)>)
  | sequence(List<Regex>)
  | choices(List<Regex>)
  | repeated(Regex)
  | not_before(Regex)

pub fn parse(source: Str) -> Regex {
  var reader = Reader { rest: source }
  regex = reader.choices()
  if not reader.rest.is_empty() { panic("a group in {source} was never opened") }
  regex
}

// Returns every place where a match could end, with the one that an editor would take first.
pub fn ends(regex: Regex, text: [Char], at: Int) -> List<Int> {
  match regex {
    :within(ranges) => if text.get(at) is some(c) and has(ranges, c) { [at + 1] } else { [] }
    :outside(ranges) => if text.get(at) is some(c) and not has(ranges, c) { [at + 1] } else { [] }
    :sequence(parts) => {
      var reached: List<Int> = [at]
      for part in parts { reached = reached.flat_map(from => ends(part, text, from)) }
      reached
    }
    :choices(choices) => choices.flat_map(choice => ends(choice, text, at))
    :repeated(item) => ends(item, text, at).flat_map(next => ends(regex, text, next)) + [at]
    :not_before(next) => if ends(next, text, at).is_empty() { [at] } else { [] }
  }
}

fn has(ranges: [(Int, Int)], c: Char) -> Bool {
  ranges.any(((first, last)) => first <= Int(c) <= last)
}

type Reader { rest: Str }

fn Reader.skips(edit self, prefix: Str) -> Bool {
  @rest = @rest.strip_prefix(prefix) else return false
  true
}

fn Reader.choices(edit self) -> Regex {
  var choices: List<Regex> = [@sequence()]
  while @skips("|") { choices.push(@sequence()) }
  :choices(choices)
}

fn Reader.sequence(edit self) -> Regex {
  var parts = List<Regex>()
  while @rest.get(0) is some(next) and next is not '|' | ')' {
    item = @item()
    if @skips("?") {
      parts.push(:choices([item, :sequence([])]))
    } else if @skips("*") {
      parts.push(:repeated(item))
    } else if @skips("+") {
      parts += [item, :repeated(item)]
    } else {
      parts.push(item)
    }
  }

  :sequence(parts)
}

fn Reader.item(edit self) -> Regex {
  if @skips("(?:") { return @group() }
  if @skips("(?!") { return :not_before(@group()) }
  if @skips("[^") { return :outside(@ranges()) }
  if @skips("[") { return :within(@ranges()) }
  if `.^$*+?(]{}`.has(@rest[0]) { panic("{@rest} begins with a special character") }

  code = @code()
  :within([(code, code)])
}

fn Reader.group(edit self) -> Regex {
  regex = @choices()
  if not @skips(")") { panic("a group isn't closed") }
  regex
}

fn Reader.ranges(edit self) -> List<(Int, Int)> {
  var ranges = List<(Int, Int)>()
  while not @skips("]") {
    first = @code()
    ranges.push((first, if @skips("-") { @code() } else { first }))
  }

  if ranges.is_empty() { panic("engines disagree on an empty set") }
  ranges
}

fn Reader.code(edit self) -> Int {
  if @skips(`\n`) { return 0x0a }
  if @skips(`\x{`) {
    code = @hexadecimal(8)
    if not @skips("}") { panic("a code point isn't closed") }
    return code
  }

  if @skips(`\x`) { return @hexadecimal(2) }
  _ = @skips(`\`)
  code = Int(@rest[0])
  @rest = @rest[1..]
  code
}

fn Reader.hexadecimal(edit self, count: Size) -> Int {
  code = @rest[..count].parse_digits(16) else panic("{@rest} has too few digits")
  @rest = @rest[count..]
  Int(code)
}

fn first_end(source: Str, text: Str) -> Int? { ends(parse(source), text.char_list(), 0).first() }

test first_end {
  `<|<=`, "<="                     => 1
  `(?:i|if)(?![a-z])`, "if("       => 2
  `(?:i|if)(?![a-z])`, "iffy"      => none
  `[0-9]+(?:\.[0-9]+)?`, "12.x"    => 2
  `[\x{000000e9}]*[^\x0a]`, "éé\n" => 2
}
