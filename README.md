# coloring

Generates an editor's syntax coloring rules from a description of a language's tokens. A scanner
takes the longest token, but an editor takes the first rule that matches. This package builds the
nested states, adds word boundaries and orders the rules so that the two agree. It writes files for
TextMate (which VS Code reads), Vim, Pygments or an editor that you describe, and lists whatever
that editor can't represent.

Add it with `stet add DIR scope/coloring`, where DIR is this folder.

```stet
import scope/coloring { BlockComment, Coloring, Language, NumberForm, Pair, StringForm }

fn main() {
  kelp = Language {
    name: "Kelp",
    extensions: ["kelp"],
    keywords: ["let", "if", "in"],
    operators: ["=", "==", "+", "+=", ".."],
    numbers: [NumberForm { point: :between_digits }, NumberForm { prefix: "0x", radix: 16 }],
    line_comments: ["//"],
    block_comments: [BlockComment { open: "/*", close: "*/", nests: true }],
    strings: [StringForm { open: `"`, close: `"`, embeds: [Pair { open: `${`, close: "}" }] }],
  }

  definition = Coloring(kelp).definition(coloring.vim())
  Console.print(definition.file.text)  // To be saved as definition.file.name.
  for omission in definition.omissions { Log.line("Not represented: {omission}") }
}
```

demo/main.stet is a longer program to start from, and demo/pocket.stet describes an editor.

| Call | What it does |
|-|-|
| `Coloring(language)` | Builds the states. It fails with a `Problem` if the description contradicts itself, or its name has more than 100 characters. language.stet explains each field. |
| `.definition(editor)` | Returns the file and the omissions. The built-in editors list those at the top of the file too. |
| `.preview(text)` | Colors a text without an editor, and returns its spans. Lines end with LF, a CR is an ordinary character, and the text needn't end with a line break. |

| Editor | File | Where it goes |
|-|-|-|
| `textmate()` | kelp.tmLanguage.json | Under `contributes.grammars` in a VS Code extension, with the scope `source.kelp` |
| `vim()` | kelp.vim | In ~/.vim/syntax/. Then `:set syntax=kelp` |
| `pygments()` | kelp_lexer.py | Anywhere. Then `pygmentize -x -l kelp_lexer.py:KelpLexer FILE` |

Another `Editor` (editors/editor.stet) says what it can represent, what it calls each style and how
it spells regular expressions, and has a function that lays the finished rules out as a file.

Every pair of rules is compared. With embedded code, 500 keywords take about 0.2 s, 2,000 take 2 s
and 5,000 take 15 s.

Nothing is refused for being slow or large. These unusual cases are slow:
- NASM's 13 forms of number take 7 s to build if identifiers may begin with a digit. With two kinds
  of embedded code, a member mark and a defining keyword, it's 30 s, and Vim's file is 4.6 MB.
- Where the only form of number needs a suffix, `preview` takes 7 s on a row of 40,000 digits that
  has none, and over 2 minutes on 160,000.
- With a call character, a string of 160,000 hexadecimal digits makes Vim turn coloring off.
- Many long escapes that overlap can take minutes to build, as their section says.

## Identifiers beyond ASCII
Add `non_ascii` to a field of an `Identifier` to allow every character outside ASCII. That includes
the language's own symbols, so `“if”` and `a≤b` are then each one plain name. To leave out `“`
(U+201C), `”` (U+201D) and `≤` (U+2264), list the ranges around them instead:

```stet
const beyond = "\u{80}-\u{201b}\u{201e}-\u{2263}\u{2265}-\u{10ffff}"
const identifier = Identifier { first: "A-Za-z_{beyond}", rest: "A-Za-z0-9_{beyond}" }
```

A token whose last letter may begin a name, but not continue one, has no word boundary, unless its
last word is a whole identifier. So where names are a capital and then small letters, the keyword
`#I` matches in `#Is`, and the operator `!I` matches in `!Is`.

## Names
Names are plain unless the description has some of these. Each `Styled` chooses `:function`,
`:variable`, `:attribute`, `:type_name` or `:constant`.

| Field | For example | What it does |
|-|-|-|
| `marks` | `[Styled { text: "@", style: :attribute }]` | `@end` is one token, in that style. |
| `member_marks` | `["."]` | The `type` of `x.type` counts as an identifier. |
| `defining_keywords` | `[Styled { text: "def", style: :function }]` | The `go` of `def go` gets that style. |
| `initials` | `[Styled { text: "A-Z", style: :type_name }]` | `Point` gets that style. |
| `call_characters` | `['(']` | The `f` of `f(x)` is a function. |

A marked name competes by length. In a tie it loses to a fixed text or a number, and beats an
identifier or a shorter mark. A mark that opens a string marks no name that has, or is directly
followed by, the first character of that string's closer. So `'a'` is a string and `'static` isn't.
But `'a b'` is misread, as the name `'a`, then `b`, and then the start of a string.

The other four only recolor words: identifiers, and keywords or operators that are spelled as one.
A definition goes before an initial, which goes before a call. All five work in embedded code.

| Style | TextMate | Vim | Pygments |
|-|-|-|-|
| function | `entity.name.function` | `Function`, as builtins are | `Name.Function` |
| variable | `variable.other` | `Identifier` | `Name.Variable` |
| attribute | `entity.other.attribute-name` | `Macro` | `Name.Attribute` |

An editor that you describe needs lookahead for all but initials and marks that open no string, and
lists them as omitted otherwise. It's given the usual kinds of entry: a member mark or a defining
keyword enters a state, which the word after it leaves. That entry looks ahead to rule out other
tokens, so the file gets another copy of the keywords for each style that's defined, and for every
further 12 keywords that define it. With 500 keywords, Vim's file was 16 KB when 12 types defined a
style, and 109 KB when 200 did.

## Long escapes
An escape mark takes one character, unless one of its string's `long_escapes` matches there.

| `LongEscape` | It takes all of |
|-|-|
| `{ lead: "x", set: "0-9A-Fa-f", most: 2 }` | `\x4` and `\x41` |
| `{ set: "0-7", most: 3 }` | `\0` and `\101` |
| `{ lead: "N\{", set: "A-Z ", most: none, tail: "}" }` | `\N{EM DASH}` |

The most is from 1 to 8, or none for no limit. A long escape is as long as it can be, competes by
length, and loses a tie. It needs no lookahead, so every editor represents it.

Its run never takes the first character of its string's closer. Nor does it free an escaped
quotation mark: where `\c` takes any symbol, `\c\"` is one escape, and the string goes on. If `^"`
is among the `other_escapes`, no run takes a `^`. A lead or a tail is taken as it's spelled, so with
the tail `\`, `"\x41\"` is a whole string. But `"\c\"` doesn't end, and `"\c\${x}"` has code.
NOTES.md has the details, and says how Vim treats a combining mark in a run.

A hundred long escapes take under a second. Those with no limit cost more if they share a lead and
each set only partly overlaps the others: at worst, four took 0.1 s, five took 3 s and six took
103 s. Seven were stopped after 5 minutes.

## Variables in strings
A variable's name stops at the first character of any of its string's `other_escapes`, so `"$b\" c"`
is one string even where names may have `\`. The limit is an escape that begins with a letter, a
digit or `_`, which stops no name. So where `q"` is listed, `"$aq"` ends at its second `"`.

## Embedded code
A string's `embeds` have line comments, as other code does. List a pair under
`embeds_without_line_comments` instead where `#` begins a comment but `"${#x}"` has to end.

In embedded code, a closing bracket such as `))` gives way to an awaited `)`, so `"$(f(x))"` ends.
Openers, operators and other tokens still compete by length. So `((` is always one bracket, which
only `))` closes, and `"$(f((x) + 1))"` doesn't end. The operator `>=` beats the end `>`, and
NOTES.md has a rare case in which closing brackets still overlap.

## Vim's limits
Vim reads a file from its start, so a string or a comment is colored however far above it began. On
lines that it doesn't show, it skips the keywords and other tokens that are spelled as identifiers.
With 500 keywords that ignore case, Vim 9.0 took 0.2 s to reach line 5,000 of a file with 60
characters to a line, and 1.7 s to reach line 40,000. Phrases such as `order by` can't be skipped,
and 25 of them doubled that. Vim also skips members, definitions, initials and calls. With those and
three marks described, and used on every line, it took 0.4 s to reach line 5,000.
test/vim_speed.stet does the timing.

By default, Vim turns coloring off if a redraw takes 2 s (`redrawtime`), and colors only the first
3,000 columns of a line (`synmaxcol`). A string or a comment that begins or ends beyond them can
miscolor later lines. These limits aren't listed as omissions.

Only Vim's default engine for regular expressions is supported. With `:set regexpengine=1`, a file
may fail to load, or give wrong colors with no error.

## What's proved
The proofs are about coloring rules, one token at a time. That an editor's regular expressions and
file mean the same as those rules is only tested, and so is reading the description's sets of
characters.

### Which token is taken
These hold for every description that's accepted, at any place in any text. They suppose an editor
that can represent everything, and come before any word is recolored. The exact statements are in
build/promises.stet, rules/state.stet and build/proofs/long_escapes.stet.
- **The first rule that matches is the one with the longest match.** A tie goes to the rule that
  ranks higher. NOTES.md lists the ranks.
- **A described token is taken whole,** with its own style and effect, unless a longer token is
  there. So a longer operator goes before its own prefix. That covers keywords, operators,
  punctuation, brackets, openers, closers and listed escapes. In code, it's only tested where the
  token's last character and the next one could both be in an identifier, as in `-x` where names
  have hyphens. Embedded code has the exceptions below.
- **A keyword is never colored inside a longer identifier.** In code, a token that begins where an
  identifier does takes all of it, and no keyword ends between two characters that continue one. A
  number has no boundary, so the `if` of `1if` is a keyword.
- **An operator, a punctuation mark or a bracket doesn't end in the middle of a name.** That is,
  between two characters that continue an identifier, where the first is a letter, a digit or `_`.
  So `!is` isn't taken from `!isEmpty`. The end of embedded code has no such boundary, even if it's
  spelled as a bracket.
- **A quotation mark that the escape mark escapes never ends a string.** The mark is taken along
  with the next character, and the string goes on. An earlier token can take the mark only if:
  - the mark is escaped itself, as the second of `\\` is
  - the description spells it out as part of that token
  - the token is a long escape. If that has no tail, it never parts a mark from the closer or the
    second mark that it escapes. If its tail is `\`, then `"\x41\"` does end.

- **Nor does one in a listed escape that begins with a symbol.** An earlier token can take that
  symbol only if:
  - the escape mark escapes it, so `"\^"` ends even where `^"` is listed
  - the description spells it out as part of that token, which may be a long escape's lead or tail.

  No long escape's run takes the start of a listed escape that has the closer's first character,
  even if that start is a letter. A variable's name can take a letter, a digit or `_`.
- **Where a long escape matches, no shorter token is taken.** NOTES.md says where one matches, and
  its rules match nothing else. It loses a tie with a closer, a listed escape or a start of embedded
  code. Its style is only tested.
- **A string ends only at its closer** or, unless it's multi-line, at the end of its line. A comment
  ends at its closer, or with its line if it's a line comment. That it ends no sooner is only
  tested.

In embedded code:
- **Brackets that could take the end of the code are paired.** Those are the ones whose closer
  begins that end, or begins with it. Any of the opener's closers closes the pair, and the same goes
  for the brackets inside it. An opener that's spelled like the end isn't paired.
- **The end and the paired brackets replace any token that's spelled the same way.**
- **A longer closing bracket gives way to an awaited closer that it begins with,** as `))` does to
  `)`, unless it's awaited too or is also an opener.
- **Code that's described as having no line comments never begins one,** however deep in its
  brackets. Code in a string within it follows its own description.

### Which style a word gets
These hold for the style that `preview` gives one token, in rules/naming.stet. Which tokens are
identifiers or members is only tested.
- Any token but an identifier or a member keeps its own style.
- A member is plain, unless it has the style of its initial or is a function before a call
  character.

### What an editor is given
These hold for the `Sheet` that any editor's `write` is given. See editors/promises.stet,
editors/limits.stet and editors/recoloring.stet.
- **Every state that can be entered has an entry for leaving it.**
- **No rule is left out silently.** In each state that the editor can reach, every rule is in an
  entry or is named in an omission. The entries keep an order in which no rule steals another's
  text.
- **Recoloring only adds rules.** That the added ones change just the colors of words is only
  tested.
- **A missing style is listed,** and so are extensions that the file can't name. If the editor
  doesn't span lines, so is each opener of something that wouldn't end with its line.
- **A rule is left out, or an omission listed, only if the editor lacks the ability concerned.**
  Which openers are kept for an editor that can't look ahead is only tested.

Nothing proves that a call finishes, or how soon. Rules that overlap are divided into parts that
can be ordered. That those parts, and the rules for recoloring, can be ordered is checked on every
call, with a panic if they can't.

## What's only tested
- **Reading a description:** which descriptions are refused, the character ranges of an
  `Identifier`, the forms of numbers, what a variable's name is, and the rest of the word
  boundaries. So is that nothing undescribed gets a color, and the loop in `preview` that goes from
  token to token. On made-up languages, `preview` agrees with a separate longest-match scanner, and
  a language is refused just when a separate check finds that it contradicts itself. Balanced
  brackets neither end embedded code nor keep it from ending, even with nothing between their
  closers, but for the limits under Embedded code.
- **Names:** what a mark matches and how it ranks, and which words are members, definitions or calls
  or have an initial. On made-up languages, `preview` and an editor's entries agree with that
  scanner, which recolors words only after it has found every token. Other tests check that only
  whole words change color, and that a member never looks like the keyword that it's spelled as.
- **Long escapes:** which are refused, and the tie with a variable. On made-up strings whose long
  escapes overlap with one another and with other tokens, `preview` and an editor that can't look
  ahead agree with that scanner, and the three engines agree with `preview`. On every short text, a
  long escape that takes marks leaves the end of its string where it was.
- **Where features meet:** the three engines agree with `preview` on made-up languages with
  combining marks inside their tokens, with sets that stop at the surrogates, and with identifiers
  that are all numbers too. No group's name is too long for Vim, whatever the language is called.
- **Regular expressions:** their text, that an engine's first match of one is its longest, and the
  lookahead that makes a closer give way. A plain editor in tests/ runs the entries for made-up
  languages, and agrees with the scanner.
- **Skipping:** that only whole words change color without the entries that an editor may skip. Vim
  itself gives each made-up text the same colors from its last line up.
- **What limits do to a text:** made-up editors with limits color each text as the scanner does, as
  far as the first token that an omission names. The wording of omissions, and finding the rules
  that take a line break, are only tested too.
- **The files:** each has its entries and omissions in order, and two small languages are compared
  with saved files. On some 600 languages, including ones with combining marks, Vim and Pygments
  themselves agree with `preview`. So does the TextMate grammar, run by Oniguruma under a small
  driver that follows TextMate's manual. It hasn't been run in VS Code. Those scripts skip
  where an engine is missing. NOTES.md says where Vim differs.
