// Generates an editor's syntax coloring rules from a description of a language's tokens.

pub module

import ./build/states
import ./language { Language, Problem }
import ./rules/grammar { Grammar }
import ./rules/rule

pub type Style = rule.Style
pub type Span = grammar.Span

// A language's coloring states, with the rules of each in order.
pub type Coloring { name: Text, grammar: Grammar }

pub fn Coloring.new(language: Language) -> Coloring fails Problem {
  if not is_safe_name(language.name) { fail :bad_name(language.name) }
  Coloring { name: language.name, grammar: states.build(language) }
}

// Colors a text as an editor would, if it could represent everything.
pub fn Coloring.preview(self, text: Str) -> List<Span> { @grammar.color(text) }

// The name goes into a file's name, and into code that an editor runs.
fn is_safe_name(name: Str) -> Bool {
  name.get(0) is some(first)
    and first.is_letter()
    and name.bytes.all(c => c.is_letter() or c.is_digit() or c == '_')
}
