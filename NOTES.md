# Notes

## Rules that must always hold
1. An editor that takes the first rule that matches colors my code as a scanner that takes the
   longest token would. No rule steals another's text.
2. A keyword is never colored inside a longer identifier, and no operator takes the first letters of
   one, but for the limit that README.md gives.
3. A longer operator always comes before its own prefix.
4. An escaped quotation mark never ends a string, however it's escaped, but for the limits that
   README.md gives.
5. Every state that can be entered has a rule for leaving it.
6. Whatever my editor can't represent is listed. Nothing is left out silently.
7. Balanced brackets never end embedded code, and never keep it from ending. They're read by
   length, so `((` is one bracket, and unpaired closers that overlap have the limit below.
8. Code that's described as having no line comments never begins one, however deep in its brackets.
9. Every editor colors a text as `preview` does, but for what it lists as omitted.
10. Members, definitions, initials and calls change only the colors of whole words. Every token,
    string, comment and piece of embedded code begins and ends where it would without them.
11. A member is never taken for a keyword.

## Other rules
- Of two tokens that are equally long, a closer wins, then a fixed text such as a keyword, then a
  number or a variable, then a marked name, with the longer mark first, and last an identifier or an
  escape, long or not.
- What opens a comment or a string competes by length like any token, so `--[[` beats `--`.
- A token whose last word is an identifier, and a keyword that ends in an identifier's character,
  don't match just before such a character. An operator, a punctuation mark or a bracket that ends
  in a letter, a digit or _ has the boundary that a keyword would. So `!is` doesn't match in
  `!isEmpty`, though the comment opener `#c` does in `#cat`, and the end `@end` of embedded code
  does in `@endif`.
- Wherever a rule speaks of a letter, a digit or _, the letter may be of any script, and the digit
  is 0 to 9. Any other character counts as a symbol, even a combining mark.
- A number has no word boundary. So `1if` is a number and a keyword, and with the suffix `m`,
  `10min` is `10m` and then `in`.
- Inside strings and comments, words have no boundaries, even as closers. So the plain text
  `BACKEND` ends a string that `END` closes.
- A space in a token matches exactly one space.
- One text can't be two kinds of token. (), [] and {} are punctuation unless `brackets` is given, so
  a language that has another use for one has to list its own brackets.
- Where case is ignored, a string that's listed with its opener in both cases, as `x'` and `X'`, is
  refused. A keyword may be listed both ways.
- Brackets may share an opener, as `[0, 1]` and `[0, 1)` do. Any of its closers then closes it.
- A string's closer can't begin with its escape mark, and that mark alone can't open embedded code.
- A variable's name stops at an escape mark, and at the first character of its string's closer. But
  a closer of several characters that begins with a letter, a digit or _ stops no name, so
  `$BACKEND` is one variable in a string that `END` closes.
- It also stops at the first character of any of its string's variable marks, listed escapes or
  starts of embedded code, unless that's a letter, a digit or _. If every name begins with such a
  character, the string has no variables.
- An escape mark takes one character, unless one of its string's long escapes matches there.
- A long escape's run never takes the first character of its string's closer, even a closer such as
  `END`, or the first character of a listed escape that has that one. If its set has nothing else,
  it matches nothing.
- Otherwise a run may take escape marks. But a long escape with no tail may only end in one that
  doesn't follow another, and then takes along a mark or a closer's first character that comes next.
  So `\c\"` and `\c\\` are each one escape, and the `a` of `\c\a` is text.
- A lead or a tail is taken as it's spelled, even if it has the closer or the escape mark. So where
  the tail is `\`, as in Prolog, `"\x41\"` is a whole string.
- In embedded code, the closer wins over any token that's spelled the same way. A line comment there
  takes the rest of its line, including the closer.
- In embedded code and the brackets that are paired there, a bracket is paired if its closer begins
  an awaited closer or begins with one. So is `[` where `]}` is a closing bracket and `}` is
  awaited.
- No other bracket is paired, so an unclosed `[` doesn't keep `"${[}"` from ending. But where three
  unpaired closers overlap, rule 7 gives way to rule 1: with the closers `)`, `)>` and `>]`, `)>]`
  is `)>` and then the end `]`.
- There, a closing bracket that's longer than an awaited closer and begins with it counts only as
  the closer of its own opener, even if it's listed as punctuation too. If it's also an opener, it
  still competes by length.
- Embedded code that's described as having no line comments is read, with any brackets in it, as if
  the language had none. Code that's embedded in a string within it follows its own description.
- A mark opens a string only if it's spelled as that string's opener. Its name may take the end of
  embedded code, as in `@end`.
- Only a word can be a member. So the keywords `order by` and `set!` stay keywords after a member
  mark, and may define there. Punctuation, brackets and numbers are never words.
- A member is no member mark, even if it's spelled as one.
- A space or a tab that's a token, or part of one, doesn't count as lying between a defining keyword
  and its name. There may also be nothing between them.
- A call character counts whatever token it begins, even a comment. One that may continue an
  identifier never counts. Where the language ignores case, so do call characters.
- A mark, a defining keyword or an initial may be listed twice with the same style.
- Vim's own limits on time and columns aren't omissions.
- Vim takes a combining mark along with the character before it. So no token begins with one
  there, and one doesn't end a number or a name, even a name that can't have them. On a line that it
  only passes over, it reads a keyword as such a name. Nor does one end a long escape's run, or
  count toward its most.
- An editor that can't look ahead gets no rule that needs to. So it colors no keyword that has a
  boundary, and enters no state whose closer needs lookahead. It has no members, definitions or
  calls, and no mark that opens a string.
