# coloring

This package is for someone who has invented a small language and wants it colored in an editor. You
describe its keywords, operators, numbers, comments and strings, and the package writes a syntax
file for TextMate (which VS Code reads), Vim, Pygments or an editor that you describe.

A scanner takes the longest token, but an editor takes the first rule that matches. The package
builds the nested states, adds word boundaries and orders the rules so that the two agree. It also
lists whatever the editor can't represent.

## A first example
Make a project and add the package to it. DIR is this folder.

```sh
stet new kelp tool empty
cd kelp
stet add DIR scope/coloring
```

Put this in src/main.stet. It colors one line, and then writes a file for Vim.

```stet
import io
import scope/coloring { Coloring, Language, NumberForm, Pair, StringForm }

const kelp = Language {
  name: "Kelp",
  extensions: ["kelp"],
  keywords: ["if", "in"],
  operators: ["<", "<="],
  numbers: [NumberForm { point: :between_digits }],
  line_comments: ["//"],
  strings: [StringForm { open: `"`, close: `"`, embeds: [Pair { open: `${`, close: "}" }] }],
}

fn main() {
  colors = Coloring(kelp)
  for span in colors.preview(`if index <= 1.5 "is ${x}" // small`) {
    if not span.text.is_blank() {
      Console.print("{span.style.name.pad_end(10)}{span.text.trim()}")
    }
  }

  definition = colors.definition(coloring.vim())
  io.save("kelp.vim", definition.file.text)
  for omission in definition.omissions { Console.print("Left out: {omission}") }
}
```

Let it write that file with `stet needs src/main.stet --fix`. Then `stet run` prints:

```text
keyword   if
plain     index
operator  <=
number    1.5
string    "is
embedding ${
plain     x
embedding }
string    "
comment   // small
Left out: the file can't list extensions, so the editor has to be told which to color
```

demo/main.stet is a longer program to start from.

## Everyday use
- `Coloring(language)` builds the rules. It fails with a `Problem` if the description contradicts
  itself. language.stet explains each field of a description.
- `.preview(text)` colors a text without an editor, and returns its spans.
- `.definition(editor)` returns the file, with its name, and the omissions. The built-in editors
  list those at the top of the file too.

| Editor | File | How to use it |
|-|-|-|
| `textmate()` | kelp.tmLanguage.json | List it under `contributes.grammars` in a VS Code extension, with the scope `source.kelp`. |
| `vim()` | kelp.vim | Put it in ~/.vim/syntax/, and type `:set syntax=kelp`. |
| `pygments()` | kelp_lexer.py | Run `pygmentize -x -l kelp_lexer.py:KelpLexer FILE`. |

For another editor, write an `Editor` (editors/editor.stet), as demo/pocket.stet does. It says what
the editor can represent, what it calls each style and how it spells regular expressions, and it has
a function that lays the finished rules out as a file.

### Names
Names are plain unless the description has some of these. Each `Styled` chooses `:function`,
`:variable`, `:attribute`, `:type_name` or `:constant`, and each editor's file in editors/ says what
it calls those.

| Field | For example | What it does |
|-|-|-|
| `marks` | `[Styled { text: "@", style: :attribute }]` | `@end` is one token, in that style. |
| `member_marks` | `["."]` | The `type` of `x.type` counts as an identifier. |
| `defining_keywords` | `[Styled { text: "def", style: :function }]` | The `go` of `def go` gets that style. |
| `initials` | `[Styled { text: "A-Z", style: :type_name }]` | `Point` gets that style. |
| `call_characters` | `['(']` | The `f` of `f(x)` is a function. |

All five work in embedded code. The last four only recolor words, which are identifiers, and
keywords or operators that are spelled as one. A definition goes before an initial, which goes
before a call.

To let names have every character outside ASCII, add `non_ascii` to a field of an `Identifier`.

### Escapes
An escape mark takes one character, unless one of its string's `long_escapes` matches there. A long
escape is as long as it can be, and every editor can represent it.

| `LongEscape` | It takes all of |
|-|-|
| `{ lead: "x", set: "0-9A-Fa-f", most: 2 }` | `\x4` and `\x41` |
| `{ set: "0-7", most: 3 }` | `\0` and `\101` |
| `{ lead: "N\{", set: "A-Z ", most: none, tail: "}" }` | `\N{EM DASH}` |

### Embedded code
The code in a string's `embeds` has line comments, which take the rest of their line. Where `#`
begins a comment but `"${#x}"` has to end, list the pair under `embeds_without_line_comments`
instead. That code is read as if the language had none.

## Limits and timings
NOTES.md has the exact rules behind these.

### Descriptions and texts
- A language's name has at most 100 characters. A long escape's `most` is from 1 to 8, or none for
  no limit.
- In `preview`, lines end with LF, and a CR is an ordinary character. The text needn't end with a
  line break.
- A token whose last letter may begin a name, but not continue one, has no word boundary, unless its
  last word is a whole identifier. So where names are a capital and then small letters, the keyword
  `#I` matches in `#Is`, and the operator `!I` matches in `!Is`.
- Where `'` both marks names and opens strings, `'a'` is a string and `'static` is a name. But
  `'a b'` is misread, as the name `'a`, then `b`, and then the start of a string.
- A listed escape that begins with a letter, a digit or `_` stops no variable. So where `q"` is
  listed, `"$aq"` ends at its second `"`.
- A long escape's lead or tail is taken as it's spelled, even if it has the closer or the escape
  mark. So with the tail `\`, `"\x41\"` is a whole string.
- Where `\c` takes any symbol, `"\c\"` doesn't end, and `"\c\${x}"` has code in it.
- In embedded code, `))` gives way to an awaited `)`, so `"$(f(x))"` ends. Other tokens still
  compete by length. So `((` is always one bracket, which only `))` closes, and `"$(f((x) + 1))"`
  doesn't end. The operator `>=` beats the end `>`, and NOTES.md has a rare case in which closing
  brackets overlap.
- `non_ascii` includes the language's own symbols, so `“if”` and `a≤b` are then each one plain name.
  To leave out `“`, `”` and `≤`, list the ranges around them in its place:
  `"\u{80}-\u{201b}\u{201e}-\u{2263}\u{2265}-\u{10ffff}"`.

### Editors
- An editor that can't look ahead gets no rule that needs to, and those are listed as omissions. It
  colors no keyword that has a boundary, and enters no state whose closer needs lookahead. Of the
  ways to color names, it has only initials, and marks that open no string.
- By default, Vim turns coloring off if a redraw takes 2 s (`redrawtime`), and colors only the first
  3,000 columns of a line (`synmaxcol`). A string or a comment that begins or ends beyond them can
  miscolor later lines. These limits aren't listed as omissions.
- Only Vim's default engine for regular expressions is supported. With `:set regexpengine=1`, a file
  may fail to load, or give wrong colors with no error.
- Vim takes a combining mark along with the character before it, as NOTES.md explains.

### Time and size
Nothing is refused for being slow or large.
- Every pair of rules is compared. With embedded code, 500 keywords take about 0.2 s to build, 2,000
  take 2 s and 5,000 take 15 s.
- A hundred long escapes take under a second. Those with no limit cost more if they share a lead and
  each set only partly overlaps the others. At worst, four took 0.1 s, five took 3 s and six took
  103 s. Seven were stopped after 5 minutes.
- NASM's 13 forms of number take 7 s to build if identifiers may begin with a digit. With two kinds
  of embedded code, a member mark and a defining keyword, they take 30 s, and Vim's file is 4.6 MB.
- Where the only form of number needs a suffix, `preview` takes 7 s on a row of 40,000 digits that
  has none, and over 2 minutes on 160,000.
- A member mark or a defining keyword enters a state, which the next word leaves, and it looks ahead
  to rule out other tokens. So a file gets another copy of the keywords for each style that's
  defined, and for every further 12 keywords that define it. With 500 keywords, Vim's file was 16 KB
  when 12 types defined a style, and 109 KB when 200 did.
- Vim reads a file from its start, so a string or a comment is colored however far above it began.
  On lines that it doesn't show, it skips tokens that are spelled as identifiers, and members,
  definitions, initials and calls. With 500 keywords that ignore case, Vim 9.0 took 0.2 s to reach
  line 5,000 of a file with 60 characters to a line, and 1.7 s to reach line 40,000. Phrases such as
  `order by` can't be skipped, and 25 of them doubled that. With all five ways to color names and
  three marks, used on every line, line 5,000 took 0.4 s. test/vim_speed.stet does the timing.
- With a call character, a string of 160,000 hexadecimal digits makes Vim turn coloring off.

## What's proved
The proofs are about coloring rules, one token at a time. That an editor's file means the same as
those rules is only tested, and so is reading the description's sets of characters. Nothing proves
that a call finishes, or how soon. Rules that overlap are divided into parts. That those parts, and
the rules for recoloring, can be ordered is checked on every call, with a panic if they can't.

### Which token is taken
These hold for every description that's accepted, at any place in any text. They suppose an editor
that can represent everything, and come before any word is recolored. The exact statements are in
build/promises.stet, rules/state.stet and build/proofs/long_escapes.stet.
- **The first rule that matches is the one with the longest match.** A tie goes to the rule that
  ranks higher. NOTES.md lists the ranks.
- **A described token is taken whole,** with its own style and effect, unless a longer token is
  there. So a longer operator goes before its own prefix. That covers keywords, operators,
  punctuation, brackets, openers, closers and listed escapes. Embedded code has the exceptions
  below.

  The proof leaves out a token of code that runs into a name: its last character is one that
  identifiers may have, and the next character may continue an identifier. If the token has a word
  boundary, it isn't meant to be taken there. If it has none, it is, but that's only tested.
  Examples are the operator `-` in `-x` where names have hyphens, the comment opener `#c` in `#cat`,
  the end `@end` of embedded code in `@endif`, and `#I` in `#Is` above. Inside a string or a
  comment, no token is left out.
- **A keyword is never colored inside a longer identifier.** In code, a token that begins where an
  identifier does takes all of it, and no keyword ends between two characters that continue one. A
  number has no boundary, so the `if` of `1if` is a keyword.
- **An operator, a punctuation mark or a bracket doesn't end in the middle of a name.** That means
  between two characters that continue an identifier, where the first is a letter, a digit or `_`.
  So `!is` isn't taken from `!isEmpty`. The end of embedded code has no such boundary, even if it's
  spelled as a bracket.
- **A quotation mark that the escape mark escapes never ends a string.** The escape mark is taken
  along with the next character, and the string goes on. An earlier token can take it only if it's
  escaped itself, as the second of `\\` is, or the description spells it out as part of that token,
  or that token is a long escape. A long escape with no tail never parts an escape mark from the
  closer or the second escape mark that it escapes.
- **Nor does one in a listed escape that begins with a symbol.** An earlier token can take that
  symbol only if the description spells it out as part of that token, as in a lead or a tail, or the
  escape mark escapes it. So `"\^"` ends even where `^"` is listed. No long escape's run takes the
  start of a listed escape that has the closer's first character, even if that start is a letter.
- **Where a long escape matches, no shorter token is taken.** NOTES.md says where one matches, and
  its rules match nothing else. It loses a tie with a closer, a listed escape or a start of embedded
  code. Its style is only tested.
- **A string ends only at its closer** or, unless it's multi-line, at the end of its line. A comment
  ends at its closer, or with its line if it's a line comment. That it ends no sooner is only
  tested.

These hold in embedded code:
- **Brackets that could take the end of the code are paired.** Those are the ones whose closer
  begins that end, or begins with it. Any of the opener's closers closes the pair, and the same goes
  for the brackets inside it. An opener that's spelled like the end isn't paired.
- **The end and the paired brackets replace any token that's spelled the same way.**
- **A longer closing bracket gives way to an awaited closer that it begins with,** unless it's
  awaited too or is also an opener.
- **Code that's described as having no line comments never begins one,** however deep in its
  brackets. Code in a string within it follows its own description.

### Which style a word gets
In `preview`, any token but an identifier or a member keeps its own style. A member is plain, unless
it has the style of its initial or is a function before a call character (rules/naming.stet). Which
tokens are identifiers or members is only tested.

### What an editor is given
These hold for the `Sheet` that any editor's `write` is given. The exact statements are in
editors/promises.stet, editors/limits.stet and editors/recoloring.stet.
- **Every state that can be entered has an entry for leaving it.**
- **No rule is left out silently.** In each state that the editor can reach, every rule is in an
  entry or is named in an omission. The entries keep an order in which no rule steals another's
  text.
- **Recoloring only adds rules.** That they change just the colors of words is only tested.
- **A missing style is listed,** and so are extensions that the file can't name. If the editor
  doesn't span lines, so is each opener of something that wouldn't end with its line.
- **A rule is left out, or an omission listed, only if the editor lacks the ability concerned.**
  Which openers are kept for an editor that can't look ahead is only tested.

## What's only tested
Most tests make up languages and texts. They compare `preview`, and a plain editor that follows an
editor's entries, with a separate longest-match scanner.
- **Reading a description is only tested.** That covers which descriptions are refused, the forms of
  numbers, what a variable's name is, the rest of the word boundaries, and that nothing undescribed
  gets a color. So is the loop in `preview` that goes from token to token.
- **Balanced brackets neither end embedded code nor keep it from ending,** but for the limits above.
- **Names are colored as described.** That covers what a mark matches and how it ranks, and which
  words are members, definitions or calls or have an initial.
- **A long escape loses a tie with a variable.** One that takes escape marks leaves the end of its
  string where it was, on every short text.
- **The regular expressions mean what the rules do.** An engine's first match of one is its longest,
  and a closer that's tried first gives way where it should.
- **Only whole words change color without the entries that an editor may skip.**
- **An editor with limits colors a text rightly as far as the first token that an omission names.**
  The wording of omissions, and finding the rules that take a line break, are only tested too.
- **Each file has its entries and omissions in order,** and no group's name is too long for Vim.
- **The real engines agree with `preview`** on some 900 languages, including ones with long escapes,
  combining marks and sets that stop at the surrogates. They are Vim, Pygments, and Oniguruma under
  a small driver that follows TextMate's manual. The grammar hasn't been run in VS Code. These
  scripts, which `stet test --scripts` runs, skip where an engine is missing.
