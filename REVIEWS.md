# Reviews

## 2027-01-09, at 7217215

### What was tried
Each text went through `preview`, and through Vim 9.0, Oniguruma and Pygments by tests/engines.py.
VS Code wasn't tried.
- Descriptions modeled on Python (48 forms of string, on four real modules), Ruby, Swift, Haskell,
  Lisp, Forth, Verilog, Erlang, an assembler, printf formats and HTML entities.
- 57,000 made-up descriptions that mix every feature. 17,000 were accepted, and had 20 texts each.
  None panicked or took over 3 s. Six disagreed with `preview`, all by bug 3.
- Arabic, emoji, combining marks and Unicode's full identifier ranges. Up to 4,000 keywords. Vim in
  a terminal, on 5,000 lines and on a line of 300,000 characters. The refusals of long escapes.

### Bugs, worst first
None showed in the ordinary languages above. Each needs an unusual description or text.

**1. After a variable, an escaped quotation mark ends its string, if it's a listed escape.**
```stet
Language {
  name: "L",
  identifier: Identifier { rest: `A-Za-z0-9_\` },  // As PHP's namespaced names have.
  keywords: ["if"],
  strings: [
    StringForm { open: `"`, close: `"`, escape: none, other_escapes: [`\"`], variable_marks: ["$"] },
  ],
}
```
- Text: `"\"$b\" c" if`
- Right: both `\"` are escapes, the string ends after `c`, and `if` is a keyword. SPEC.md and rule 4
  say that an escaped quotation mark never ends a string. That's the answer if `\` is the escape
  mark.
- Seen, in `preview` and all three editors: `$b\` is a variable, the `"` after it ends the string,
  and `" if` is a new string. If it's multi-line, the lines below are miscolored too. A string that
  has an escape mark does the same with `"$b^" c" if`, where `^"` is listed and names may have `^`.

**2. Where case is ignored, Vim colors an accented word as a keyword.**
- Description: `ignores_case: true, keywords: ["select"]`, with the default identifiers.
- Text: `se\u{301}lect`, which is sélect with a combining accent.
- Right: it's plain, by rule 9. It's so in `preview`, TextMate and Pygments, and in Vim if case
  counts. NOTES.md lets Vim read it as one name, but a name isn't colored as a keyword.
- Seen: Vim colors all of it `Keyword`.

**3. If every identifier is also a number, editors lose the colors after a defining keyword.**
```stet
Language {
  name: "L",
  identifier: Identifier { first: "0-9", rest: "0-9" },
  keywords: ["let"],
  constants: ["0"],
  operators: ["="],
  numbers: [NumberForm { point: :between_digits }],
  strings: [StringForm { open: `"`, close: `"` }],
  defining_keywords: [Styled { text: "let", style: :variable }],
}
```
- Text: `let = "a"`
- Right: `=` is an operator and `"a"` is a string, as in `preview`, by rules 9 and 10.
- Seen: in all three editors, the rest of the line after `let` is plain. In such a language, the
  token after a member mark can lose its color too.

**4. A set that goes around the surrogates gives a TextMate grammar that doesn't compile.**
```stet
Language {
  name: "L",
  identifier: Identifier { first: "a-z{non_ascii}", rest: "a-z{non_ascii}" },
  operators: ["."],
  member_marks: ["."],
  initials: [Styled { text: "a-z\u{80}-\u{d7ff}\u{e000}-\u{10ffff}", style: :variable }],
}
```
- Text: `a.b`
- Right: `a` and `b` are variables, as in `preview`, by rule 9.
- Seen: an `end` expression has the empty set `[]`, and Oniguruma refuses it.

**5. Many defining keywords make a file far larger than README.md says.**
- Description: 500 keywords, and 200 types that each define a `:variable`, as a shader language has.
- Right: "each style that's defined puts about one more copy of the keywords in the file".
- Seen: that one style puts 17 more copies in each editor's file. Vim's is 83 KB, and is 13 KB if
  only 12 of the types define. The colors were right.

### For the owner to decide
The first three are gaps that README.md or NOTES.md names.
- **Should long escapes that would take minutes to build be refused?** README.md's times stop at
  five that overlap. Six took 103 s and gave a Vim file of 837 KB, and seven were stopped after 5
  minutes. Each had no lead, no limit and the tail `}`. Its set had `}` and all but one of the
  first six, or seven, letters. No real language that was tried came near this.
- **May a long escape let an escaped quotation mark end a string?** With the tail `\`, `"\x41\"`
  ends, which Prolog needs. And where `^"` is a listed escape and `\c` takes one of `!-~`,
  `"\c^" a"` ends at its second `"`. The ticket allows both, and rule 4 has no exceptions.
- **Should a run free an escaped start of embedded code?** With that `\c`, the `${x}` of
  `"\c\${x}"` is code, though it's text without the long escape.
- **Should the file work with Vim's older engine?** With `:set regexpengine=1`, which isn't the
  default, identifiers that have `\u{4e00}-\u{9fff}` give the error E945 as the file loads.
  `non_ascii` works.
