// Worked examples, filed by subject. Add a new one to the list in its subject's file.
//
// examples.tests runs each through `preview`, the scanner and the plain editor, and
// test/examples.stet runs each through the three real engines.

part examples/boundaries, examples/embedded_code, examples/long_escapes, examples/names
part examples/strings, examples/unicode

import ../language {
  BlockComment, Identifier, Language, LongEscape, NumberForm, Pair, StringForm, Styled, non_ascii,
}

// A text, and how it's colored. Each span that isn't plain is written as <style text>.
pub data Example { language: Language, text: Text, shown: Text }

pub const all_examples: List<Example> = boundary_examples
  + embedded_code_examples
  + long_escape_examples
  + name_examples
  + string_examples
  + unicode_examples

const quoted = StringForm { open: `"`, close: `"` }
const embedding = StringForm { ..quoted, embeds: [Pair { open: `${`, close: "}" }] }
