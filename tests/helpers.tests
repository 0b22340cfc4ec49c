// What several files of tests share.

import random { Rng }
import ../coloring { Coloring, Style }
import ../language { Language }
import ./plain_editor { PlainEditor, capable, sheet_for }
import ./samples { any_language }
import ./scanner { scan }

// Only a description that contradicts itself may be refused.
pub fn accepted_language(edit rng: Rng) -> (Language, Coloring) {
  loop {
    language = any_language(edit rng)
    return (language, Coloring(language) catch :conflict(_, _) | :two_styles(_) { continue })
  }
}

pub fn styles(coloring: Coloring, text: Str) -> List<Style> {
  coloring.preview(text).flat_map(span => List.filled(span.text.char_count(), span.style))
}

// A tab is in no token, so its style shows which state the text before it ended in.
pub fn style_after(coloring: Coloring, text: Str) -> Style? { styles(coloring, "{text}\t").last() }

// Writes each colored span as <style text>.
pub fn shown(language: Language, text: Str) -> Text {
  spans = Coloring(language).preview(text)
  spans
    .map(span => if span.style is :plain { span.text } else { "<{span.style} {span.text}>" })
    .join("")
}

// Why a description is refused.
pub fn refusal(language: Language) -> Text {
  _ = Coloring(language) catch problem { return "{problem}" }
  "nothing"
}

// The preview and a capable editor's entries both have to color the texts as the scanner does.
pub fn expect_scanned(language: Language, texts: [Text]) {
  coloring = Coloring(language)
  editor = PlainEditor(capable(), sheet_for(language, capable()))
  for text in texts {
    expected = scan(language, text)
    expect styles(coloring, text) == expected
    expect editor.color(text) == expected.map(style => "{style}")
  }
}
