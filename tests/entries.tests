// Runs the entries that an editor is given. Unlike the scripts in test/, this needs no engine.

import random
import ../coloring { Coloring }
import ../editors/editor { Editor }
import ../editors/sheet { Section, Sheet }
import ../language { Language }
import ./helpers { accepted_language, expect_scanned, styles }
import ./plain_editor { PlainEditor, capable, sheet_for }
import ./samples {
  Trial, crowded_trial, odd_number, odd_number_form, sample_text, surrogate_trial, symbol_languages,
  without_recoloring,
}
import ./scanner { after, is_identifier, lexemes, scan }

fn loaded(language: Language, editor: Editor) -> PlainEditor {
  PlainEditor(editor, sheet_for(language, editor))
}

test "an editor's entries color a text as the longest token does" (seed: u64) {
  set_time_limit(120s)
  var rng = random.new(seed)
  (language, _) = accepted_language(edit rng)
  editor = loaded(language, Editor { ..capable(), tries_closers_first: rng.chance(0.5) })
  for _ in 0..20 {
    text = sample_text(edit rng, language)
    expect editor.color(text) == scan(language, text).map(style => "{style}")
  }
}

test "without the entries that may be skipped, only whole identifiers change color" (seed: u64) {
  set_time_limit(120s)
  var rng = random.new(seed)
  (language, _) = accepted_language(edit rng)
  abilities = Editor { ..capable(), skips_entries: rng.chance(0.5) }
  sheet = sheet_for(language, abilities)
  sections = sheet.sections.map(section => Section {
    ..section,
    entries: section.entries.filter(entry => not entry.is_skippable),
  })

  editor = PlainEditor(abilities, Sheet { ..sheet, sections })
  for _ in 0..20 {
    text = sample_text(edit rng, language)
    colors = editor.color(text)
    var at = 0
    for lexeme in lexemes(without_recoloring(language), text) {
      length = lexeme.text.char_count()
      is_name = lexeme.surrounding is :plain and is_identifier(language, lexeme.text)
      has_name_mark = language.marks.any(name_mark => {
        name_mark.style.name == colors[at]
          and after(language, lexeme.text, name_mark.text) is not none
      })

      // An initial's rule may share an entry with one that can't be skipped.
      is_initial =
        not abilities.skips_entries and language.initials.any(set => set.style.name == colors[at])
      style = if is_name and (has_name_mark or is_initial or colors[at] is "plain" | "number") {
        colors[at]
      } else {
        "{lexeme.style}"
      }

      expect colors[at..at + length] == List.filled(length, style)
      at += length
    }
  }
}

// The claims are about a pattern's longest match, but an engine settles for the first that it
// finds.
test "an engine takes all of a number, in any form that's accepted" (seed: u64) {
  var rng = random.new(seed)
  forms = List.filled_by(1 + rng.below(2), _ => odd_number_form(edit rng))
  language = Language { name: "L", brackets: [], numbers: forms }
  coloring = Coloring(language) catch :conflict(_, _) { return }
  editor = loaded(language, capable())
  for form in forms {
    for _ in 0..50 {
      text = odd_number(edit rng, form)
      expect editor.color(text) == styles(coloring, text).map(style => "{style}")
    }
  }
}

test "every entry loads and colors rightly, however its sets meet the surrogates" (seed: u64) {
  set_time_limit(120s)
  var rng = random.new(seed)
  Trial { language, texts } = surrogate_trial(edit rng)
  expect_scanned(language, texts)
}

test "entries color rightly even where few words or none are just identifiers" (seed: u64) {
  set_time_limit(120s)
  var rng = random.new(seed)
  Trial { language, texts } = crowded_trial(edit rng)
  expect_scanned(language, texts) catch :conflict(_, _) | :two_styles(_) {}
}

test "every symbol stands for itself" {
  var rng = random.new(0)
  for language in symbol_languages() {
    editor = loaded(language, capable())
    for _ in 0..5 {
      text = "{language.operators.join(" ")} {sample_text(edit rng, language)}"
      expect editor.color(text) == scan(language, text).map(style => "{style}")
    }
  }
}

test "no token is lost where rules share an entry, however many there are" {
  count = each(1, 11, 12, 13, 24, 25, 40)
  keywords = List.filled_by(count, at => "k{at}")
  operators = List.filled_by(count, at => "+{at.to_radix(2, 0)}")
  editor = loaded(Language { name: "L", keywords, operators }, capable())
  for keyword in keywords {
    expect editor.color(keyword).all(style => style == "keyword")
    expect editor.color("{keyword}x").all(style => style == "plain")
  }

  for operator in operators {
    expect editor.color(operator).all(style => style == "operator")
  }
}
