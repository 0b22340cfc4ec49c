// A syntax file for Vim or Neovim.

import ../language { Pair }
import ./editor { Editor, File }
import ./regex { Dialect }
import ./sheet { Entry, Section, Sheet }

pub fn editor() -> Editor {
  Editor {
    dialect: Dialect {
      prefix: `\v`,
      // Otherwise nothing matches just before a combining mark.
      suffix: "%C*",
      specials: `\.^$*+?()[]{}|<>=@%&~/`,
      group: Pair { open: "%(", close: ")" },
      not_before: Pair { open: "%(", close: ")@!" },
      code_point: Pair { open: `\U`, close: "" },
      // Vim's sets take combining marks too, so [Ee] would match an accented e. This has
      // fixed texts spelled without sets, as combining_marks.stet explains.
      lone_code_point: Pair { open: "%U", close: "" },
      // With no set for a keyword's first letter, Vim would draw twice as slowly.
      just_after: Pair { open: "%(", close: ")@1<=" },
      // A contained match that takes this makes its region go on to the next line.
      line_break: "$",
    },
    styles: Map.of_pairs([
      (:keyword, "Keyword"),
      (:type_name, "Type"),
      (:constant, "Constant"),
      (:builtin, "Function"),
      (:operator, "Operator"),
      (:punctuation, "Delimiter"),
      (:number, "Number"),
      (:comment, "Comment"),
      (:string, "String"),
      (:escape, "SpecialChar"),
      (:embedding, "PreProc"),
      (:function, "Function"),
      (:variable, "Identifier"),
      (:attribute, "Macro"),
    ]),
    tries_closers_first: true,
    skips_entries: true,
    lists_extensions: false,
    write,
  }
}

// A syntax group and the command that defines part of it. A group with no style looks plain.
data Item { group: Text, style: Text?, command: Text }

fn write(sheet: Sheet) -> File {
  var lines = sheet.notes().map(note => "\" {note}")
  lines += ["", `if exists("b:current_syntax")`, "  finish", "endif", ""]
  lines += ["syntax case match", "syntax sync fromstart", ""]

  var links = Set<Text>()
  for index, section in sheet.sections {
    // Of two items that match at the same place, Vim takes the one that was defined last.
    items = section.entries.reversed().filter_map(entry => item(sheet, section, entry))
    lines += items.map(one => if index == 0 { one.command } else { "{one.command} contained" })
    if index > 0 and not items.is_empty() {
      members = Set.of(items.map(one => one.group)).keys()
      lines.push("syntax cluster {cluster(sheet, section)} contains={members.join(",")}")
    }

    lines.push("")
    links.extend(
      section.entries.filter_map(entry => link(group(sheet, section, entry.style), entry.style))
    )
    links.extend(items.filter_map(one => link(one.group, one.style)))
  }

  name = sheet.name.lower_ascii()
  lines += links.keys() + ["", "let b:current_syntax = \"{name}\"", ""]
  File { name: "{name}.vim", text: lines.join("\n") }
}

// A rule that leaves a state is no item. It becomes an end of each region that stands for the
// state.
fn item(sheet: Sheet, section: Section, entry: Entry) -> Item? {
  name = group(sheet, section, entry.style)

  // Vim reads every line above the ones that it shows, but doesn't try these items there.
  display = if entry.is_skippable { " display" } else { "" }
  match entry.action {
    :leave => none
    :stay => Item {
      group: name,
      style: entry.style,
      command: "syntax match {name} /{entry.regex}/{display}",
    }
    :enter(index) => {
      inside = sheet.sections[index]
      region = group(sheet, section, inside.name)
      var command = "syntax region {region} matchgroup={name} start=/{entry.regex}/"
      for exit in inside.entries.filter(one => one.action is :leave) {
        command += " matchgroup={group(sheet, inside, exit.style)} end=/{exit.regex}/"
      }

      command += " contains=@{cluster(sheet, inside)}{display}"
      Item { group: region, style: inside.style, command }
    }
  }
}

fn link(name: Str, style: Str?) -> Text? { "highlight default link {name} {try style}" }

fn group(sheet: Sheet, section: Section, kind: Str?) -> Text {
  "{cluster(sheet, section)}_{kind else "Plain"}"
}

fn cluster(sheet: Sheet, section: Section) -> Text { "{sheet.name.lower_ascii()}_{section.name}" }
