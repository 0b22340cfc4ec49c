// Builds a language's coloring states from its description.

import ../language { BlockComment, Language, Pair, Problem, StringForm }
import ../rules/grammar { Grammar }
import ../rules/rule { Action, Rule, Style, Token, has_exit }
import ../rules/state { State }
import ../rules/untangle { untangle }
import ./numbers { number_rules }
import ./spelling { Fixed, Spelling }
import ./strings { escape_rules, line_end, variable_rules }

// A kind of text that has a state of its own. The last two are code, and hold what ends them.
type Region =
  | line_comment
  | block_comment(BlockComment)
  | string(StringForm)
  | embedded(Text)
  | bracketed(Text)

// A region is listed when the first rule that enters it is made, and its state has the same index.
type Builder {
  language: read Language,
  spelling: Spelling,

  // The rules of code that aren't for one fixed text.
  shapes: List<Rule>,
  regions: List<Region> = [],
}

pub fn build(language: Language) -> Grammar fails Problem {
  spelling = Spelling(language)
  var builder = Builder { language, spelling, shapes: numbers_and_identifiers(language, spelling) }
  main = State("main", :plain, builder.code_rules(none))

  var inner = List<State>()
  while builder.regions.get(inner.size) is some(region) {
    inner.push(builder.state(region, inner.size + 1))
  }

  Grammar(main, inner)
}

fn Builder.enter(edit self, region: Region) -> Action {
  @regions.push_unique(region)
  :enter(@regions.find(region) else panic("it was just listed"))
}

fn Builder.state(edit self, region: Region, number: Int) -> State fails Problem {
  claim if succeeds { result.can_be_left() }

  match region {
    :line_comment => State("comment{number}", :comment, [line_end()])
    :block_comment(comment) => State("comment{number}", :comment, @comment_rules(comment))
    :string(form) => State("string{number}", :string, @string_rules(form))
    :embedded(close) => {
      rules = @code_rules(closer("end of embedded code", :embedding, close))
      State("embedded{number}", :plain, rules)
    }
    :bracketed(close) => {
      State("bracketed{number}", :plain, @code_rules(closer("bracket", :punctuation, close)))
    }
  }
}

// Code has the same tokens wherever it is, but for the one that ends it.
fn Builder.code_rules(edit self, end: Fixed?) -> List<Rule> fails Problem {
  claim if succeeds and end?.action is some(:leave) { has_exit(result) }

  var tokens = plain_tokens(@language) + @openers()
  if end is some(last) {
    tokens = @replacing(@replacing(tokens, @counted_brackets(last.text)), [last])
  }

  @spelling.code_rules(tokens) + @shapes
}

// These are untangled on their own first, since each round of that compares every pair of rules.
fn numbers_and_identifiers(language: Language, spelling: Spelling) -> List<Rule> fails Problem {
  numbers = language.numbers.flat_map(form => number_rules(form, spelling))
  identifiers = Token { label: "identifiers", style: :plain, rank: :general }
  untangle(numbers + [Rule(identifiers, spelling.identifier())])
}

// The tokens of code that enter no state.
fn plain_tokens(language: Language) -> List<Fixed> {
  all_of("keyword", :keyword, language.keywords)
    + all_of("type", :type_name, language.types)
    + all_of("constant", :constant, language.constants)
    + all_of("builtin", :builtin, language.builtins)
    + all_of("operator", :operator, language.operators)
    + all_of("punctuation", :punctuation, language.punctuation)
    + all_of("bracket", :punctuation, language.brackets.flat_map(pair => [pair.open, pair.close]))
}

fn all_of(role: Str, style: Style, texts: [Text]) -> List<Fixed> {
  texts.map(text => Fixed { role, text, style })
}

// The tokens of code that begin a comment or a string.
fn Builder.openers(edit self) -> List<Fixed> {
  language = @language
  var tokens = List<Fixed>()
  for text in language.line_comments {
    action = @enter(:line_comment)
    tokens.push(Fixed { role: "line comment", text, style: :comment, action })
  }

  for comment in language.block_comments { tokens.push(@comment_opener(comment)) }
  for form in language.strings {
    action = @enter(:string(form))
    tokens.push(Fixed { role: "string opener", text: form.open, style: :string, action })
  }

  tokens
}

// A bracket gets a state only where its other half could be taken for the end of the code.
fn Builder.counted_brackets(edit self, end: Str) -> List<Fixed> {
  language = @language
  var tokens = List<Fixed>()
  for Pair { open, close } in language.brackets {
    if not @spelling.key(end).starts_with(@spelling.key(close)) { continue }
    action = @enter(:bracketed(close))
    tokens.push(Fixed { role: "bracket", text: open, style: :punctuation, action })
  }

  tokens
}

// Adds tokens, and drops the old ones that are spelled the same way.
fn Builder.replacing(self, tokens: [Fixed], added: [Fixed]) -> List<Fixed> {
  keys = Set.of(added.map(fixed => @spelling.key(fixed.text)))
  tokens.filter(fixed => not keys.has(@spelling.key(fixed.text))) + added
}

fn Builder.comment_opener(edit self, comment: BlockComment) -> Fixed {
  action = @enter(:block_comment(comment))
  Fixed { role: "comment opener", text: comment.open, style: :comment, action }
}

fn Builder.comment_rules(edit self, comment: BlockComment) -> List<Rule> fails Problem {
  claim if succeeds { has_exit(result) }

  var tokens: List<Fixed> = [closer("comment closer", :comment, comment.close)]
  if comment.nests { tokens.push(@comment_opener(comment)) }
  @spelling.text_rules(tokens)
}

fn Builder.string_rules(edit self, form: StringForm) -> List<Rule> fails Problem {
  claim if succeeds { has_exit(result) }

  var tokens = all_of("escape", :escape, form.other_escapes)
  for Pair { open, close } in form.embeds {
    action = @enter(:embedded(close))
    tokens.push(Fixed { role: "start of embedded code", text: open, style: :embedding, action })
  }

  tokens.push(closer("string closer", :string, form.close))
  var rules = @spelling.text_rules(tokens)
  rules += variable_rules(form, @spelling) + escape_rules(form, @spelling)
  if not form.is_multiline { rules.push(line_end()) }
  rules
}

fn closer(role: Str, style: Style, text: Str) -> Fixed {
  Fixed { role, text, style, action: :leave }
}
