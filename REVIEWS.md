# Reviews

Nothing below is still open. Bugs 1 to 4 were fixed, and README.md was corrected for bug 5. The
owner has settled each question, as README.md and NOTES.md now say.

## 2027-01-09, at 7217215

### What was tried
Each text went through `preview`, and through Vim 9.0, Oniguruma and Pygments by tests/engines.py.
VS Code wasn't tried.
- Descriptions modeled on Python (48 forms of string, on four real modules), Ruby, Swift, Haskell,
  Lisp, Forth, Verilog, Erlang, an assembler, printf formats and HTML entities.
- 57,000 made-up descriptions that mix every feature. 17,000 were accepted, and had 20 texts each.
  None panicked or took over 3 s. Six disagreed with `preview`, all by bug 3.
- Arabic, emoji, combining marks and Unicode's full identifier ranges. Up to 4,000 keywords. Vim in
  a terminal, on 5,000 lines and on a line of 300,000 characters. The refusals of long escapes.

### Bugs, worst first
None showed in the ordinary languages above. Each needs an unusual description or text.

**1. After a variable, an escaped quotation mark ends its string, if it's a listed escape.**
```stet
Language {
  name: "L",
  identifier: Identifier { rest: `A-Za-z0-9_\` },  // As PHP's namespaced names have.
  keywords: ["if"],
  strings: [
    StringForm { open: `"`, close: `"`, escape: none, other_escapes: [`\"`], variable_marks: ["$"] },
  ],
}
```
- Text: `"\"$b\" c" if`
- Right: both `\"` are escapes, the string ends after `c`, and `if` is a keyword. SPEC.md and rule 4
  say that an escaped quotation mark never ends a string. That's the answer if `\` is the escape
  mark.
- Seen, in `preview` and all three editors: `$b\` is a variable, the `"` after it ends the string,
  and `" if` is a new string. If it's multi-line, the lines below are miscolored too. A string that
  has an escape mark does the same with `"$b^" c" if`, where `^"` is listed and names may have `^`.

**2. Where case is ignored, Vim colors an accented word as a keyword.**
- Description: `ignores_case: true, keywords: ["select"]`, with the default identifiers.
- Text: `se\u{301}lect`, which is sélect with a combining accent.
- Right: it's plain, by rule 9. It's so in `preview`, TextMate and Pygments, and in Vim if case
  counts. NOTES.md lets Vim read it as one name, but a name isn't colored as a keyword.
- Seen: Vim colors all of it `Keyword`.

**3. If every identifier is also a number, editors lose the colors after a defining keyword.**
```stet
Language {
  name: "L",
  identifier: Identifier { first: "0-9", rest: "0-9" },
  keywords: ["let"],
  constants: ["0"],
  operators: ["="],
  numbers: [NumberForm { point: :between_digits }],
  strings: [StringForm { open: `"`, close: `"` }],
  defining_keywords: [Styled { text: "let", style: :variable }],
}
```
- Text: `let = "a"`
- Right: `=` is an operator and `"a"` is a string, as in `preview`, by rules 9 and 10.
- Seen: in all three editors, the rest of the line after `let` is plain. In such a language, the
  token after a member mark can lose its color too.

**4. A set that goes around the surrogates gives a TextMate grammar that doesn't compile.**
```stet
Language {
  name: "L",
  identifier: Identifier { first: "a-z{non_ascii}", rest: "a-z{non_ascii}" },
  operators: ["."],
  member_marks: ["."],
  initials: [Styled { text: "a-z\u{80}-\u{d7ff}\u{e000}-\u{10ffff}", style: :variable }],
}
```
- Text: `a.b`
- Right: `a` and `b` are variables, as in `preview`, by rule 9.
- Seen: an `end` expression has the empty set `[]`, and Oniguruma refuses it.

**5. Many defining keywords make a file far larger than README.md says.**
- Description: 500 keywords, and 200 types that each define a `:variable`, as a shader language has.
- Right: "each style that's defined puts about one more copy of the keywords in the file".
- Seen: that one style puts 17 more copies in each editor's file. Vim's is 83 KB, and is 13 KB if
  only 12 of the types define. The colors were right.

### For the owner to decide
The first three are gaps that README.md or NOTES.md names.
- **Should long escapes that would take minutes to build be refused?** README.md's times stop at
  five that overlap. Six took 103 s and gave a Vim file of 837 KB, and seven were stopped after 5
  minutes. Each had no lead, no limit and the tail `}`. Its set had `}` and all but one of the
  first six, or seven, letters. No real language that was tried came near this.
- **May a long escape let an escaped quotation mark end a string?** With the tail `\`, `"\x41\"`
  ends, which Prolog needs. And where `^"` is a listed escape and `\c` takes one of `!-~`,
  `"\c^" a"` ends at its second `"`. The ticket allows both, and rule 4 has no exceptions.
- **Should a run free an escaped start of embedded code?** With that `\c`, the `${x}` of
  `"\c\${x}"` is code, though it's text without the long escape.
- **Should the file work with Vim's older engine?** With `:set regexpengine=1`, which isn't the
  default, identifiers that have `\u{4e00}-\u{9fff}` give the error E945 as the file loads.
  `non_ascii` works.

## 2027-01-09, a second review, at a91acbd

No new bug was found. The code hasn't changed since the review above, so its five bugs are still
open.

### What was tried
All of it was called from a separate package, made with `stet add`. VS Code wasn't tried.
- `preview` against a new scanner in Python, on 17,700 accepted made-up descriptions with 15 texts
  each. Their tokens and sets had tabs, control characters, characters beyond U+FFFF, and the
  symbols that are special in a set. The two always agreed, and nothing panicked.
- The same texts in the three engines, with Vim also under `ignorecase`, `nomagic` and `compatible`,
  and in described editors with limits, wherever those listed no omission. Apart from Vim's older
  engine, which is below, four descriptions disagreed, all by bug 3 above. That bug can also give a
  number, a keyword or a comment's opener the defined style.
- Vim's screen in a terminal, after each of 960 edits. The colors went stale once, but the same
  edits do that to a hand-written syntax of one region, so the fault is Vim's.
- Size: 768 forms of raw string, Unicode's pairs of brackets, HTML's 2,231 entities, 2,000 keywords
  with Unicode's identifiers, the numbers of C++, Scheme and NASM, strings nested 300 deep, and a
  `preview` of 1 MB.
- README.md's example, the Vim file in ~/.vim/syntax/, and the `pygmentize` command.

### For the owner to decide
The first three follow from what README.md or NOTES.md says, but could surprise a user.
- **Should an operator that ends in a letter have a word boundary?** With Kotlin's operators `!`,
  `!in` and `!is`, `!initialized` is the operator `!in` and then `itialized`. In `!isnull`, `null`
  is colored as a constant, though SPEC.md says that a keyword is never colored inside a longer
  identifier. Listing `!in` as a keyword would give it a boundary, but a keyword's color too.
- **Should `non_ascii` leave out the language's own symbols?** With `non_ascii` identifiers, a
  string from `“` to `”` and the operator `≤`, each of `“if”` and `a≤b` is one plain identifier.
  The description is accepted without a warning.
- **Should `preview` read CR LF as a line break?** Take `"a\`, CR LF, and then `b" if`. Vim and
  `pygmentize` carry the string on, and color `if` as a keyword. `preview` ends the string with the
  first line, and takes `" if` for a new one. They also differ on a text that ends in `"a\` with no
  line break: the `\` is an escape in both editors, but not in `preview`.
- **Should a described string be refused for being listed in both cases?** Where case is ignored,
  two strings that differ only in their openers, `x'` and `X'`, are refused as a conflict. A keyword
  may be listed both ways.
- **Are these times acceptable?** README.md gives none for numbers. Each needs an unusual case.
  - NASM's 13 forms of number take 7 s to build if identifiers are `A-Za-z0-9_.`, even at their
    start. With two kinds of embedded code, a member mark and a defining keyword, it's 30 s, and
    Vim's file is 4.6 MB. If identifiers can't begin with a digit, it's 0.01 s and 16 KB. The forms
    were bases 2, 8, 10 and 16, each with either of two needed suffixes, or with one of two prefixes
    and the exponent `p`, and a decimal with `e`. All had `_` and `:may_trail`.
  - Where the only form of number needs a suffix, `preview` takes 7 s on a row of 40,000 digits
    that has none, and over 2 minutes on 160,000.
  - With a call character, one string of 160,000 hexadecimal digits makes Vim turn coloring off for
    the whole file. It doesn't at 48,000, or without the call character.
- **More on Vim's older engine,** for the question above. It can also give wrong colors with no
  error. With `first: "a-z$"`, `rest: "a-z&"` and the initial `$`, it leaves `$ab` plain.
