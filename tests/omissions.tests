// Made-up languages meet made-up editors, which lack some abilities.

import json
import random { Rng }
import ../editors/editor { Editor }
import ../editors/limits { Omission }
import ../language { Language }
import ./helpers { accepted_language }
import ./plain_editor { PlainEditor, capable, sheet_for }
import ./samples { sample_text }
import ./scanner { Lexeme, lexemes, same }

fn sample_editor(edit rng: Rng) -> Editor {
  var editor = capable()
  if rng.chance(0.3) { editor.dialect.not_before = none }
  if rng.chance(0.3) { editor.styles.retain((_, _) => rng.chance(0.7)) }
  editor.nests_states = rng.chance(0.7)
  editor.spans_lines = rng.chance(0.5)
  editor.tries_closers_first = rng.chance(0.5)
  editor.lists_extensions = rng.chance(0.5)
  editor
}

// What the author of a language was told about its definition.
data Warnings { language: read Language, omissions: List<Omission> }

// A label ends with its token's text, in quotes.
fn Warnings.is_label_of(self, label: Str, token: Str) -> Bool {
  quoted = json.quote(token)
  same(@language, label.last_bytes(quoted.size + 1), " {quoted}")
}

fn Warnings.is_about_name(self, label: Str, lexeme: Lexeme) -> Bool {
  match lexeme.cause {
    :spelling | :initial => false
    :name_mark(name_mark) => label.starts_with("a name after") and @is_label_of(label, name_mark)
    :after(token) => label.starts_with("the color of a word after") and @is_label_of(label, token)
    :call => label == "the color of a name before a call character"
  }
}

fn Warnings.leaves_out(self, lexeme: Lexeme) -> Bool {
  @omissions.any(omission => match omission {
    :lookahead(label) => @is_about_name(label, lexeme)
      or (not label.contains(" after the ") and @is_label_of(label, lexeme.text))
    :nesting(label) => lexeme.openers.size > 1 and @is_label_of(label, lexeme.text)
    :line_span(label) => label.starts_with("a line break after")
      and lexeme.text.strip_suffix("\n") is some(escape_mark)
      and @is_label_of(label, escape_mark)
    :style(_) | :extensions => false
  })
}

fn Warnings.ends_with_its_line(self, opener: Str) -> Bool {
  @omissions.any(omission => {
    omission is :line_span(label)
      and not label.starts_with("a line break after")
      and @is_label_of(label, opener)
  })
}

test "an editor colors a text rightly as far as something that's listed" (seed: u64) {
  set_time_limit(120s)
  var rng = random.new(seed)
  (language, _) = accepted_language(edit rng)
  abilities = sample_editor(edit rng)
  sheet = sheet_for(language, abilities)
  warnings = Warnings { language, omissions: sheet.omissions }
  editor = PlainEditor(abilities, sheet)
  for _ in 0..20 {
    text = sample_text(edit rng, language)
    colors = editor.color(text)
    var at = 0
    for lexeme in lexemes(language, text) {
      if warnings.leaves_out(lexeme) { break }

      is_known = lexeme.style is :plain or abilities.styles.has(lexeme.style)
      expect is_known or warnings.omissions.has(:style(lexeme.style))

      name = abilities.styles.get(if is_known { lexeme.style } else { lexeme.surrounding })
      length = lexeme.text.char_count()
      expect colors[at..at + length] == List.filled(length, copy (name else "plain"))
      at += length

      if not abilities.spans_lines
          and lexeme.text.ends_with("\n")
          and lexeme.openers.last() is some(opener) {
        expect warnings.ends_with_its_line(opener)
        break
      }
    }
  }
}

test "nothing is blamed on an ability that the editor has" (seed: u64) {
  var rng = random.new(seed)
  (language, _) = accepted_language(edit rng)
  editor = sample_editor(edit rng)
  extensions: List<Text> = List.filled(rng.below(2), "x")
  omissions = sheet_for(Language { ..language, extensions }, editor).omissions
  for omission in omissions {
    expect match omission {
      :lookahead(_) => editor.dialect.not_before is none
      :nesting(_) => not editor.nests_states
      :line_span(_) => not editor.spans_lines
      :style(style) => not editor.styles.has(style)
      :extensions => true
    }
  }

  expect omissions.has(:extensions) == not (editor.lists_extensions or extensions.is_empty())
}
