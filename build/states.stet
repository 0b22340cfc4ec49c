// Builds a language's coloring states from its description.

part promises, proofs/states

import ../language { BlockComment, Language, Pair, Problem, StringForm }
import ../rules/grammar { Grammar }
import ../rules/line_end { is_line_end, line_end }
import ../rules/rule { Action, Rule, Style, Token }
import ../rules/state { State }
import ../rules/untangle { stands_in, untangle }
import ./fixed_tokens {
  Fixed, are_minor, are_rules_for, bounds_word, code_rules, ignores_others, is_rule_for,
  reads_tokens, text_rules,
}
import ./long_escapes { Content, are_long_escapes, long_escape_rules }
import ./marked_names { marked_name_rules }
import ./numbers { number_rules }
import ./spelling { Spelling }
import ./strings {
  escape_rules, fixed_texts, is_no_end, spares_escapes, spares_escapes_in, takes_escapes,
  variable_rules,
}
import ./words { Announcers, read_announcers, read_naming }

// A kind of text that has a state of its own. The last two are code, and hold what ends them and
// whether they have line comments.
type Region =
  | line_comment
  | block_comment(BlockComment)
  | string(StringForm)
  | embedded(Text, Bool)
  | bracketed(Closers, Bool)

// An opener may have several, as [ does where [0, 1) is an interval.
type Closers = List<Text> where not it.is_empty()

// A region is listed when the first rule that enters it is made, and its state has the same index.
type Builder {
  language: read Language,
  spelling: Spelling,

  // The rules of code that aren't for one fixed text.
  shapes: List<Rule>,
  announcers: Announcers,
  regions: List<Region> = [],
}
  claim are_minor(@shapes) and @spelling.has_identifiers(@shapes)

pub fn build(language: Language) -> Grammar fails Problem {
  claim if succeeds {
    Spelling(language) returns spelling and keeps_promises(result, language, spelling)
  }

  spelling = Spelling(language)
  var builder = Builder {
    language,
    spelling,
    shapes: numbers_and_names(language, spelling),
    announcers: read_announcers(language, spelling),
  }

  main = builder.code("main", [], true)

  var inner = List<State>()
  while builder.regions.get(inner.size) is some(region) {
    // Regions are only ever added, so a state that was made earlier still serves its own.
    invariant inner.size <= builder.regions.size and every index, state in inner {
      state.can_be_left() and builder.plan().serves(state, builder.regions[index])
    }

    spec before = builder.plan()
    state = builder.state(region, inner.size + 1)
    proof still_is_code(before, builder.plan(), main, [], true)
    prove every index, done in inner { builder.plan().serves(done, before.regions[index]) } by {
      still_serves(before, builder.plan(), done, before.regions[index])
    }

    inner.push(state)
  }

  Grammar(main, inner, read_naming(language, spelling))
}

fn Builder.enter(edit self, region: Region) -> Action {
  claim @extends(old self) and result is :enter(index) and @regions.get(index) == region

  @regions.push_unique(region)
  :enter(@regions.find(region) else panic("it was just listed"))
}

fn Builder.state(edit self, region: Region, number: Int) -> State fails Problem {
  claim if succeeds { result.can_be_left() }
  claim if succeeds { @extends(old self) and @plan().serves(result, region) }

  match region {
    :line_comment => line_comment("comment{number}")
    :block_comment(comment) => @comment("comment{number}", comment)
    :string(form) => @string("string{number}", form)
    :embedded(close, has_line_comments) => {
      end = closer("end of embedded code", :embedding, close)
      @code("embedded{number}", [end], has_line_comments)
    }
    :bracketed(closers, has_line_comments) => {
      ends = closers.map(close => closer("bracket", :punctuation, close))
      @code("bracketed{number}", ends, has_line_comments)
    }
  }
}

// Code has the same tokens wherever it is, but for line comments and those that end it.
fn Builder.code(edit self, name: Str, ends: [Fixed], has_line_comments: Bool) -> State
    fails Problem {
  proved require every end in ends { end.action is :leave }

  claim if succeeds and ends.any(end => end.action is :leave) { result.can_be_left() }
  claim if succeeds {
    @extends(old self) and @plan().is_code(result, ends.map(end => end.text), has_line_comments)
  }

  claim if succeeds {
    every end in ends { @plan().reads(result, end.text, end.style, end.action) }
  }

  usual = plain_tokens(@language) + @openers(has_line_comments)
  spec before = @plan()
  awaited = ends.map(end => end.text)
  counted = @counted_brackets(awaited, has_line_comments)
  kept = usual.filter(fixed => not @is_overlong(fixed.text, awaited))
  paired = @replacing(kept, counted)
  prove every fixed in usual {
    paired.has(fixed) or @plan().has_other_use(fixed.text, awaited)
  }

  tokens = @replacing(paired, ends)
  rules = code_rules(tokens, @announcers, @spelling)
  spec fixed_rules = rules
  state = State(name, :plain, rules + @shapes)
  proof reads_tokens(@spelling, state, fixed_rules, @shapes, tokens)
  proof words_are_whole(@spelling, state, fixed_rules, @shapes)
  proof ends_are_spared(@plan(), state, awaited, fixed_rules, @shapes, tokens)
  if not has_line_comments {
    proof no_comment_begins(@plan(), state, fixed_rules, @shapes, tokens)
  }

  proof tokens_make_code(before, @plan(), state, awaited, has_line_comments, usual, counted, tokens)
  state
}

// These are untangled on their own first, since each round of that compares every pair of rules.
fn numbers_and_names(language: Language, spelling: Spelling) -> List<Rule> fails Problem {
  claim if succeeds { are_minor(result) and spelling.has_identifiers(result) }

  var rules = List<Rule>()
  for form in language.numbers { rules += number_rules(form, spelling) }
  rules += marked_name_rules(language, spelling)
  identifiers = Token { label: "identifiers", style: :plain, rank: :general }
  identifier = Rule(identifiers, spelling.identifier())
  rules.push(identifier)
  shapes = untangle(rules)
  shapes
}

// The tokens of code that enter no state.
fn plain_tokens(language: Language) -> List<Fixed> {
  claim lists_plain_tokens(result, language)
  claim every fixed in result { fixed.action is :stay }

  all_of("keyword", :keyword, language.keywords)
    + all_of("type", :type_name, language.types)
    + all_of("constant", :constant, language.constants)
    + all_of("builtin", :builtin, language.builtins)
    + all_of("operator", :operator, language.operators)
    + all_of("punctuation", :punctuation, language.punctuation)
    + all_of("bracket", :punctuation, language.brackets.flat_map(pair => [pair.open, pair.close]))
}

fn all_of(role: Str, style: Style, texts: [Text]) -> List<Fixed> {
  claim every text in texts { lists(result, text, style, :stay) }
  claim every fixed in result { texts.has(fixed.text) and fixed.action is :stay }

  texts.map(text => Fixed { role, text, style })
}

// The tokens of code that begin a comment or a string.
fn Builder.openers(edit self, has_line_comments: Bool) -> List<Fixed> {
  claim @extends(old self) and @plan().lists_openers(result, has_line_comments)
  claim has_line_comments or @plan().lists_no_line_comment(result)

  language = @language
  var tokens = List<Fixed>()
  for text in language.line_comments {
    if has_line_comments {
      tokens.push(@opener("line comment", text, :comment, :line_comment))
    }
  }

  for comment in language.block_comments { tokens.push(@comment_opener(comment)) }
  for form in language.strings {
    tokens.push(@opener("string opener", form.open, :string, :string(form)))
  }

  tokens
}

fn Builder.opener(edit self, role: Str, text: Str, style: Style, region: Region) -> Fixed {
  claim @extends(old self) and is_opener(result, text, style, region, @regions)

  Fixed { role, text, style, action: @enter(region) }
}

// A bracket gets a state only where its other half could take the end of the code.
fn Builder.counted_brackets(edit self, ends: [Text], has_line_comments: Bool) -> List<Fixed> {
  claim @extends(old self)
    and @plan().lists_counted(result, @language.brackets, ends, has_line_comments)
  claim has_line_comments or @plan().lists_no_line_comment(result)

  language = @language
  var tokens = List<Fixed>()
  for at, pair in language.brackets {
    invariant @extends(old self)
      and @plan().lists_counted(tokens, language.brackets[..at], ends, has_line_comments)
    invariant has_line_comments or @plan().lists_no_line_comment(tokens)

    if not ends.any(end => @could_take(pair.close, end)) { continue }
    region = Region.bracketed(@closers(pair.open), has_line_comments)
    tokens.push(@opener("bracket", pair.open, :punctuation, region))
  }

  tokens
}

// One may begin with the other. Or else a longer closing bracket may begin with this one and run on
// into the end, as ]} would from ] into }.
fn Builder.could_take(self, close: Str, end: Str) -> Bool {
  claim result == @plan().could_take(close, end)

  if @starts_with(end, close) or @starts_with(close, end) { return true }

  first = @spelling.key(end).first() else return false
  size = @spelling.key(close).size
  @language.brackets.any(pair => {
    @starts_with(pair.close, close) and @spelling.key(pair.close)[size..].has(first)
  })
}

fn Builder.closers(self, open: Str) -> List<Text> {
  claim result == @plan().closers(open)

  key = @spelling.key(open)
  @language.brackets.filter(pair => @spelling.key(pair.open) == key).map(pair => pair.close)
}

// Whether it's a closing bracket that would take an end of the code, as )) would take ). It then
// counts only in its own opener's state. But an opener is always a token.
fn Builder.is_overlong(self, token: Str, ends: [Text]) -> Bool {
  claim result == @plan().is_overlong(token, ends)

  key = @spelling.key(token)
  ends.any(end => @starts_with(token, end) and not @starts_with(end, token))
    and @language.brackets.any(pair => @spelling.key(pair.close) == key)
    and not @language.brackets.any(pair => @spelling.key(pair.open) == key)
}

fn Builder.starts_with(self, token: Str, start: Str) -> Bool {
  claim result == @plan().starts_with(token, start)

  @spelling.key(token).starts_with(@spelling.key(start))
}

// Adds tokens, and drops the old ones that are spelled the same way.
fn Builder.replacing(self, tokens: [Fixed], added: [Fixed]) -> List<Fixed> {
  claim every fixed in added { result.has(fixed) }
  claim every fixed in result { tokens.has(fixed) or added.has(fixed) }
  claim every fixed in tokens {
    result.has(fixed)
      or any other in added { @spelling.key_of(other.text) == @spelling.key_of(fixed.text) }
  }

  keys = Set.of(added.map(fixed => @spelling.key(fixed.text)))
  tokens.filter(fixed => not keys.has(@spelling.key(fixed.text))) + added
}

fn Builder.comment_opener(edit self, comment: BlockComment) -> Fixed {
  @opener("comment opener", comment.open, :comment, :block_comment(comment))
}

fn line_comment(name: Str) -> State {
  claim result.can_be_left() and result.style is :comment and ends_with_line(result)

  rules: List<Rule> = [line_end()]
  state = State(name, :comment, rules)
  proof line_ends_state(state, rules)
  state
}

fn Builder.comment(edit self, name: Str, comment: BlockComment) -> State fails Problem {
  claim if succeeds { result.can_be_left() }
  claim if succeeds { @extends(old self) and @plan().is_comment(result, comment) }

  var tokens: List<Fixed> = [closer("comment closer", :comment, comment.close)]
  if comment.nests { tokens.push(@comment_opener(comment)) }
  rules = text_rules(tokens, @spelling)
  state = State(name, :comment, rules)
  proof reads_tokens(@spelling, state, rules, [], tokens)
  state
}

fn Builder.string(edit self, name: Str, form: StringForm) -> State fails Problem {
  claim if succeeds { result.can_be_left() }
  claim if succeeds { @extends(old self) and @plan().is_string(result, form) }

  var tokens = all_of("escape", :escape, form.other_escapes)
  tokens += @embed_openers(form.embeds, true)
  tokens += @embed_openers(form.embeds_without_line_comments, false)
  tokens.push(closer("string closer", :string, form.close))
  prove every fixed in tokens { fixed_texts(form).has(fixed.text) }
  rules = text_rules(tokens, @spelling)
  var others = variable_rules(form, @spelling) + escape_rules(form, @spelling)
  if not form.is_multiline { others.push(line_end()) }
  long = long_escape_rules(form, @spelling, rules + others)
  spec given = (rules, others, long)
  state = State(name, :string, rules + (others + long))
  proof reads_tokens(@spelling, state, given.0, given.1 + given.2, tokens)
  proof rules_make_string(@spelling, form, state, given.0, given.1, given.2, tokens)
  state
}

fn Builder.embed_openers(edit self, embeds: [Pair], has_line_comments: Bool) -> List<Fixed> {
  claim @extends(old self) and result.size == embeds.size
  claim every at, pair in embeds {
    is_opener(result[at], pair.open, :embedding, :embedded(pair.close, has_line_comments), @regions)
  }

  var tokens = List<Fixed>()
  for Pair { open, close } in embeds {
    region = Region.embedded(close, has_line_comments)
    tokens.push(@opener("start of embedded code", open, :embedding, region))
  }

  tokens
}

fn closer(role: Str, style: Style, text: Str) -> Fixed {
  Fixed { role, text, style, action: :leave }
}
