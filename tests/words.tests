// Tries made-up languages against the harms that recoloring must never do. These tests don't say
// which style a word should get.

import random { Rng }
import ../coloring { Coloring }
import ../language { Language }
import ./helpers { accepted_language, styles }
import ./plain_editor { PlainEditor, capable, sheet_for }
import ./samples { sample_text, without_recoloring }
import ./scanner { is_word, lexemes }

fn recoloring_language(edit rng: Rng) -> (Language, Coloring) {
  loop {
    (language, coloring) = accepted_language(edit rng)
    if language != without_recoloring(language) { return (language, coloring) }
  }
}

// What the preview or an editor makes of each character.
fn colors(coloring: Coloring, editor: PlainEditor, text: Str) -> [List<Text>; 2] {
  [styles(coloring, text).map(style => "{style}"), editor.color(text)]
}

test "only whole words are recolored" (seed: u64) {
  set_time_limit(120s)
  var rng = random.new(seed)
  (language, coloring) = recoloring_language(edit rng)
  editor = PlainEditor(capable(), sheet_for(language, capable()))
  for _ in 0..10 {
    text = sample_text(edit rng, language)
    found = colors(coloring, editor, text)
    var at = 0
    for token in lexemes(without_recoloring(language), text) {
      length = token.text.char_count()
      for names in found {
        style = if is_word(language, token) { names[at] } else { "{token.style}" }
        expect names[at..at + length] == List.filled(length, style)
      }

      at += length
    }
  }
}

test "a member looks as it would if no keyword or operator were spelled like it" (seed: u64) {
  set_time_limit(120s)
  var rng = random.new(seed)
  (named, _) = accepted_language(edit rng)
  language = Language { ..named, operators: named.operators + ["·"], member_marks: ["·"] }
  coloring = Coloring(language)
  editor = PlainEditor(capable(), sheet_for(language, capable()))
  wordless = Coloring(Language {
    name: "L",
    identifier: language.identifier,
    ignores_case: language.ignores_case,
    brackets: [],
    initials: language.initials,
  })

  kinds = [
    language.keywords,
    language.types,
    language.constants,
    language.builtins,
    language.operators,
  ]
  for word in kinds.flat_map(kind => kind) {
    if lexemes(language, word) is [only]
        and is_word(language, only)
        and lexemes(language, "·" + word).size == 2 {
      for names in colors(coloring, editor, "·" + word) {
        expect names[1..] == styles(wordless, word).map(style => "{style}")
      }
    }
  }
}
