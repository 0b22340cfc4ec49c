// A lexer for Pygments, which colors code for Sphinx, MkDocs, Jupyter's console and others.

import json
import ./editor { Editor, File }
import ./regex { Dialect }
import ./sheet { Entry, Section, Sheet }
import ../language { Pair }

pub fn editor() -> Editor {
  Editor {
    dialect: Dialect { code_point: Pair { open: `\U`, close: "" } },
    styles: Map.of_pairs([
      (:keyword, "Keyword"),
      (:type_name, "Keyword.Type"),
      (:constant, "Keyword.Constant"),
      (:builtin, "Name.Builtin"),
      (:operator, "Operator"),
      (:punctuation, "Punctuation"),
      (:number, "Literal.Number"),
      (:comment, "Comment"),
      (:string, "Literal.String"),
      (:escape, "Literal.String.Escape"),
      (:embedding, "Literal.String.Interpol"),
      (:function, "Name.Function"),
      (:variable, "Name.Variable"),
      (:attribute, "Name.Attribute"),
    ]),
    write,
  }
}

fn write(sheet: Sheet) -> File {
  alias = sheet.name.lower_ascii()
  patterns = sheet.extensions.map(extension => json.quote("*.{extension}"))
  var text = """
    {sheet.notes().map(note => "# {note}\n").join("")}
    from pygments.lexer import RegexLexer
    from pygments.token import Token

    __all__ = ["{sheet.name}Lexer"]


    class {sheet.name}Lexer(RegexLexer):
        name = "{sheet.name}"
        aliases = ["{alias}"]
        filenames = [{patterns.join(", ")}]
        tokens = \{

    """

  for section in sheet.sections {
    text += "        \"{state_name(section, sheet)}\": [\n"

    // Pygments would take any other character for an error.
    other = Entry { regex: `[\s\S]`, style: section.style, action: :stay }
    for entry in section.entries + [other] { text += "            ({fields(entry, sheet)}),\n" }
    text += "        ],\n"
  }

  File { name: "{alias}_lexer.py", text: text + "    }\n" }
}

fn state_name(section: Section, sheet: Sheet) -> Text {
  if section.name == sheet.sections[0].name { "root" } else { section.name }
}

// An expression is printable ASCII, so its JSON string is a Python one too.
fn fields(entry: Entry, sheet: Sheet) -> Text {
  rule = "{json.quote(entry.regex)}, Token.{entry.style else "Text"}"
  match entry.action {
    :stay => rule
    :enter(index) => "{rule}, \"{sheet.sections[index].name}\""
    :leave => "{rule}, \"#pop\""
  }
}
