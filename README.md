# coloring

Generates an editor's syntax coloring rules from a description of a language's tokens. A scanner
takes the longest token, but an editor takes the first rule that matches. This package builds the
nested states, adds word boundaries and orders the rules so that the two agree. It writes files for
TextMate (which VS Code reads), Vim, Pygments or an editor that you describe, and lists whatever
that editor can't represent.

Add it with `stet add DIR scope/coloring`, where DIR is this folder.

```stet
import scope/coloring { BlockComment, Coloring, Language, NumberForm, Pair, StringForm }

fn main() {
  kelp = Language {
    name: "Kelp",
    extensions: ["kelp"],
    keywords: ["let", "if", "in"],
    operators: ["=", "==", "+", "+=", ".."],
    numbers: [NumberForm { point: :between_digits }, NumberForm { prefix: "0x", radix: 16 }],
    line_comments: ["//"],
    block_comments: [BlockComment { open: "/*", close: "*/", nests: true }],
    strings: [StringForm { open: `"`, close: `"`, embeds: [Pair { open: `${`, close: "}" }] }],
  }

  definition = Coloring(kelp).definition(coloring.vim())
  Console.print(definition.file.text)  // To be saved as definition.file.name.
  for omission in definition.omissions { Log.line("Not represented: {omission}") }
}
```

demo/main.stet is a longer program to start from, and demo/pocket.stet describes an editor.

| Call | What it does |
|-|-|
| `Coloring(language)` | Builds the states. It fails with a `Problem` if the description contradicts itself. language.stet explains each field. |
| `.definition(editor)` | Returns the file and the omissions. The built-in editors list those at the top of the file too. |
| `.preview(text)` | Colors a text without an editor, and returns its spans. |

| Editor | File | Where it goes |
|-|-|-|
| `textmate()` | kelp.tmLanguage.json | Under `contributes.grammars` in a VS Code extension, with the scope `source.kelp` |
| `vim()` | kelp.vim | In ~/.vim/syntax/. Then `:set syntax=kelp` |
| `pygments()` | kelp_lexer.py | Anywhere. Then `pygmentize -x -l kelp_lexer.py:KelpLexer FILE` |

Another `Editor` (editors/editor.stet) says what it can represent, what it calls each style and how
it spells regular expressions, and has a function that lays the finished rules out as a file.

Every pair of rules is compared. With embedded code, 500 keywords take about 0.2 s, 2,000 take 2 s
and 5,000 take 15 s.

## What's proved
- In every state and for every text, the first rule that matches has the longest match of any of
  that state's rules. So no rule steals another's text, as `=` would if it came before `==`. Of two
  matches that are equally long, the rule with the better rank wins.
- Every state but the first has a rule for leaving it, and fitting a state to an editor never drops
  that rule. That the finished entries still have it is checked on every call.
- When a state is fitted to an editor, each of its rules is either kept or named in an omission.

## What's only tested
The proofs are about rules in the form of automata. Making those from a description, ranking them,
dividing ones that no order suits, deciding what an editor can't do and writing the files are only
tested.
- On made-up languages, `preview` agrees with a separate longest-match scanner. No keyword is
  colored inside a longer identifier, no escaped quotation mark ends a string, and each closer does
  leave its state.
- On some 300 more, Vim and Pygments themselves agree with `preview`. So does the TextMate grammar,
  run by Oniguruma under a small driver that follows TextMate's manual. It hasn't been run in VS Code.
