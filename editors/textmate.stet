// A TextMate grammar, which VS Code, the JetBrains editors, Shiki and others read.

import json { Tree }
import ./editor { Editor, File }
import ./sheet { Entry, Section, Sheet }

pub fn editor() -> Editor {
  Editor {
    styles: Map.of_pairs([
      (:keyword, "keyword.control"),
      (:type_name, "storage.type"),
      (:constant, "constant.language"),
      (:builtin, "support.function"),
      (:operator, "keyword.operator"),
      (:punctuation, "punctuation"),
      (:number, "constant.numeric"),
      (:comment, "comment"),
      (:string, "string.quoted"),
      (:escape, "constant.character.escape"),
      (:embedding, "punctuation.section.embedded"),
      (:function, "entity.name.function"),
      (:variable, "variable.other"),
      (:attribute, "entity.other.attribute-name"),
    ]),
    tries_closers_first: true,
    write,
  }
}

fn write(sheet: Sheet) -> File {
  states = sheet.sections.map(section => {
    entries = section.entries.filter(entry => entry.action is not :leave)
    (section.name, object([("patterns", :list(entries.map(entry => rule(entry, sheet))))]))
  })

  grammar = object([
    ("information_for_contributors", texts(sheet.notes())),
    ("name", :text(sheet.name)),
    ("scopeName", scope("source", sheet)),
    ("fileTypes", texts(sheet.extensions)),
    ("patterns", include(sheet.sections[0])),
    ("repository", object(states)),
  ])

  File {
    name: "{sheet.name.lower_ascii()}.tmLanguage.json",
    text: json.pretty(grammar.json()) + "\n",
  }
}

fn rule(entry: Entry, sheet: Sheet) -> Tree {
  :enter(index) =
    entry.action else return object([("match", Tree.text(entry.regex))] + name(entry, sheet))

  // The rules that leave a state become the end of each rule that enters it, with a group for each.
  target = sheet.sections[index]
  exits = target.entries.filter(exit => exit.action is :leave)
  object([
    ("begin", :text(entry.regex)),
    ("beginCaptures", object([("0", object(name(entry, sheet)))])),
    ("end", :text(exits.map(exit => "({exit.regex})").join("|"))),
    (
      "endCaptures",
      object(List.filled_by(exits.size, at => ("{at + 1}", object(name(exits[at], sheet))))),
    ),
    // Themes give this scope the plain color, even though it's inside a string's.
    ("contentName", scope(target.style else "meta.embedded", sheet)),
    ("patterns", include(target)),
  ])
}

fn name(entry: Entry, sheet: Sheet) -> List<(Text, Tree)> {
  [("name", scope(entry.style else return [], sheet))]
}

fn scope(style: Str, sheet: Sheet) -> Tree { :text("{style}.{sheet.name.lower_ascii()}") }

fn include(section: Section) -> Tree { :list([object([("include", :text("#{section.name}"))])]) }

fn texts(items: [Text]) -> Tree { :list(items.map(item => Tree.text(item))) }

fn object(members: [(Text, Tree)]) -> Tree {
  json.from_members(members.map(member => (member.0[..], member.1)))
}
