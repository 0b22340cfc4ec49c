# Notes

## Open questions
- SPEC.md names no editor. An editor is described by a value: what it can represent, how it spells
  regular expressions, and a function that lays out its file.

## Rules that must always hold
1. An editor that takes the first rule that matches colors my code as a scanner that takes the
   longest token would. No rule steals another's text.
2. A keyword is never colored inside a longer identifier.
3. A longer operator always comes before its own prefix.
4. An escaped quotation mark never ends a string.
5. Every state that can be entered has a rule for leaving it.
6. Whatever my editor can't represent is listed. Nothing is left out silently.
