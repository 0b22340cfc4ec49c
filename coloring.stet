// Generates an editor's syntax coloring rules from a description of a language's tokens.

pub module

import ./build/states
import ./editors/editor
import ./editors/limits
import ./editors/pygments as pygments_editor
import ./editors/recoloring { with_recoloring }
import ./editors/regex
import ./editors/sheet
import ./editors/textmate as textmate_editor
import ./editors/vim as vim_editor
import ./language as description
import ./rules/grammar { Grammar }
import ./rules/rule

// Describing a language.
pub type Language = description.Language
pub type Identifier = description.Identifier
pub type NumberForm = description.NumberForm
pub type Radix = description.Radix
pub type Point = description.Point
pub type BlockComment = description.BlockComment
pub type StringForm = description.StringForm
pub type LongEscape = description.LongEscape
pub type RunLimit = description.RunLimit
pub type Pair = description.Pair
pub type Styled = description.Styled
pub type NameStyle = description.NameStyle
pub type Problem = description.Problem

// Add this to a field of an Identifier to allow every character outside ASCII.
pub const non_ascii: Str = description.non_ascii

// Describing an editor.
pub type Editor = editor.Editor
pub type Dialect = regex.Dialect
pub type Style = rule.Style
pub type Sheet = sheet.Sheet
pub type Section = sheet.Section
pub type Entry = sheet.Entry
pub type Action = rule.Action
pub type File = editor.File
pub type Omission = limits.Omission

pub fn pygments() -> Editor { pygments_editor.editor() }

pub fn textmate() -> Editor { textmate_editor.editor() }

pub fn vim() -> Editor { vim_editor.editor() }

pub type Span = grammar.Span

// A language's coloring states, with the rules of each in order.
pub type Coloring { name: Text, extensions: List<Text>, grammar: Grammar }

pub fn Coloring.new(language: Language) -> Coloring fails Problem {
  if not is_safe_name(language.name) { fail :bad_name(language.name) }
  if language.name.size > description.longest_name { fail :long_name(language.name) }
  for extension in language.extensions {
    if not is_safe_extension(extension) { fail :bad_extension(extension) }
  }

  Coloring { name: language.name, extensions: language.extensions, grammar: states.build(language) }
}

// Colors a text as an editor would, if it could represent everything.
pub fn Coloring.preview(self, text: Str) -> List<Span> { @grammar.color(text) }

// The omissions are what the editor can't represent. Show them to whoever asked for the file.
pub data Definition { file: File, omissions: List<Omission> }

pub fn Coloring.definition(self, target: Editor) -> Definition {
  translated = sheet.translate(@name, @extensions, with_recoloring(@grammar), target)
  Definition { file: target.write(translated), omissions: translated.omissions }
}

// The name goes into a file's name, and into code that an editor runs.
fn is_safe_name(name: Str) -> Bool {
  name.get(0) is some(first)
    and first.is_letter()
    and name.bytes.all(c => c.is_letter() or c.is_digit() or c == '_')
}

// An extension goes into patterns for file names, where a * or a / would mean something else.
fn is_safe_extension(extension: Str) -> Bool {
  extension.get(0) is some(first)
    and first != '.'
    and not extension.bytes.any(c => c <= ' ' or `*?[]/\`.has(c))
}
