# Notes

## Rules that must always hold
1. An editor that takes the first rule that matches colors my code as a scanner that takes the
   longest token would. No rule steals another's text.
2. A keyword is never colored inside a longer identifier, and no operator takes the first letters of
   one, but for the limit that README.md gives.
3. A longer operator always comes before its own prefix.
4. An escaped quotation mark never ends a string, however it's escaped, but for the limits that
   README.md gives.
5. Every state that can be entered has a rule for leaving it.
6. Whatever my editor can't represent is listed. Nothing is left out silently.
7. Balanced brackets never end embedded code, and never keep it from ending. They're read by
   length, so `((` is one bracket, and unpaired closers that overlap have the limit below.
8. Code that's described as having no line comments never begins one, however deep in its brackets.
9. Every editor colors a text as `preview` does, but for what it lists as omitted.
10. Members, definitions, initials and calls change only the colors of whole words. Every token,
    string, comment and piece of embedded code begins and ends where it would without them.
11. A member is never taken for a keyword.

## Other rules

### Tokens
- Every token competes by length, so the comment opener `--[[` beats `--`. In a tie, a closer wins,
  then a fixed text such as a keyword, then a number or a variable, then a marked name, with the
  longer mark first, and last an identifier or an escape, long or not.
- A token with a word boundary doesn't match just before a character that may continue an
  identifier. In code, a described token has one if its last word is an identifier. So has a keyword
  whose last character may continue one, and an operator, a punctuation mark or a bracket if that
  character is also a letter, a digit or _. Nothing else has one. So with the suffix `m`, `10min` is
  `10m` and then `in`, and the plain text `BACKEND` ends a string that `END` closes.
- Wherever a rule speaks of a letter, a digit or _, the letter may be of any script, and the digit
  is 0 to 9. Any other character counts as a symbol, even a combining mark.
- A space in a token matches exactly one space.
- One text can't be two kinds of token. (), [] and {} are punctuation unless `brackets` is given, so
  a language that has another use for one has to list its own brackets. Brackets may share an
  opener, as `[0, 1]` and `[0, 1)` do.
- A mark, a defining keyword or an initial may be listed twice with the same style. Where case is
  ignored, a keyword may be listed in both cases, but strings that open with `x'` and `X'` are
  refused.

### Strings
- A string's closer can't begin with its escape mark, and that mark alone can't open embedded code.
- A variable's name stops at the escape mark, and at a closer of one character. It also stops at the
  first character of a longer closer, a variable mark, a listed escape or a start of embedded code,
  unless that's a letter, a digit or _. So `"$b\" c"` is one string even where names may have `\`,
  and `$BACKEND` is one variable in a string that `END` closes. If every name begins with a stop,
  the string has no variables. It's refused if the closer and the escape mark alone leave no name.
- A long escape's run never takes the first character of its string's closer, even a closer such as
  `END`, or the first character of a listed escape that has that one, such as the `^` of `^"`. If
  its set has nothing else, it matches nothing. A run may take escape marks. But a long escape with
  no tail may only end in one that doesn't follow another, and then takes along an escape mark or a
  closer's first character that comes next. So `\c\"` and `\c\\` are each one escape, and the `a` of
  `\c\a` is text.

### Embedded code
- Besides the brackets that README.md says are paired, one is paired if a longer closing bracket
  could run on from its closer into an awaited one. So is `[` where `]}` is a closing bracket and
  `}` is awaited. No other is, so an unclosed `[` doesn't keep `"${[}"` from ending. A closing
  bracket that gives way does so even if it's listed as punctuation too. Where three unpaired
  closers overlap, rule 7 gives way to rule 1: with the closers `)`, `)>` and `>]`, `)>]` is `)>`
  and then the end `]`.

### Names
- A mark that's spelled as a string's opener marks no name that has, or is directly followed by, the
  first character of that string's closer. A marked name may take the end of embedded code, as in
  `@end`.
- Only a word can be a member, and punctuation, brackets and numbers are never words. So the
  keywords `order by` and `set!` stay keywords after a member mark, and may define there. A member
  is no member mark, even if it's spelled as one.
- A space or a tab that's a token, or part of one, doesn't count as lying between a defining keyword
  and its name. There may also be nothing between them.
- A call character counts whatever token it begins, even a comment. One that may continue an
  identifier never counts. Where the language ignores case, so do call characters.

### Vim
- In Vim, no token begins with a combining mark, and one doesn't end a number or a name, even a name
  that can't have them. On a line that Vim only passes over, it reads a keyword as such a name. Nor
  does one end a long escape's run, or count toward its most.
