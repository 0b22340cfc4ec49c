// Describes an editor that the package doesn't know. Pocket is made up, and has few abilities.

import coloring { Editor, File, Sheet }

pub fn editor() -> Editor {
  Editor {
    styles: Map.of_pairs([
      (:keyword, "bold"),
      (:type_name, "bold"),
      (:constant, "blue"),
      (:number, "blue"),
      (:comment, "gray"),
      (:string, "green"),
    ]),
    nests_states: false,
    write,
  }
}

// The sheet's entries are already in order, and in Pocket's terms.
fn write(sheet: Sheet) -> File {
  var lines = sheet.notes().map(note => "; {note}")
  lines.push("files {sheet.extensions.join(" ")}")
  for section in sheet.sections {
    lines.push("\nstate {section.name} {section.style else "black"}")
    for entry in section.entries {
      next = match entry.action {
        :stay => "stay"
        :enter(index) => sheet.sections[index].name
        :leave => "back"
      }

      lines.push("  {entry.style else "black"} {next} {entry.regex}")
    }
  }

  File { name: "{sheet.name.lower_ascii()}.pocket", text: lines.join("\n") + "\n" }
}
