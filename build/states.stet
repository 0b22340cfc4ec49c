// Builds a language's coloring states from its description.

import /language { Language, Problem }
import /rules/grammar { Grammar }
import /rules/rule { Rule, Style, Token }
import /rules/state { State }
import ./numbers { number_rules }
import ./spelling { Fixed, Spelling }

pub fn build(language: Language) -> Grammar fails Problem {
  spelling = Spelling(language)
  identifiers =
    Rule(Token { label: "identifiers", style: :plain, rank: :general }, spelling.identifier())
  numbers = language.numbers.flat_map(form => number_rules(form, spelling))
  rules = spelling.code_rules(plain_tokens(language)) + numbers + [identifiers]
  Grammar(State("main", :plain, rules) catch tangle { fail :tangle(tangle.labels) }, [])
}

// The tokens of code that enter no state.
fn plain_tokens(language: Language) -> List<Fixed> {
  all_of("keyword", :keyword, language.keywords)
    + all_of("type", :type_name, language.types)
    + all_of("constant", :constant, language.constants)
    + all_of("builtin", :builtin, language.builtins)
    + all_of("operator", :operator, language.operators)
    + all_of("punctuation", :punctuation, language.punctuation)
}

fn all_of(role: Str, style: Style, texts: [Text]) -> List<Fixed> {
  texts.map(text => Fixed { role, text, style })
}
