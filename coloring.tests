// Tests of the package's calls, each of which is named for a rule. A text and its colors that every
// editor should agree on go in tests/examples/ instead.

import ./tests/examples {
  escaping, script, shell, shell_with_lengths, shell_with_variables, with_escapes,
}
import ./tests/helpers { refusal, shown }

test "a keyword is never colored inside a longer identifier" {
  language = Language { name: "L", keywords: ["in", "if"], types: ["int"] }
  expect shown(language, "in int if") == "<keyword in> <type_name int> <keyword if>"
  word = each("into", "pin", "pint", "if2", "_if", "x1if", "ifif", "IF")
  expect shown(language, word) == word
}

test "a word ends where the language's own identifiers do" {
  identifier = Identifier { first: "a-z{non_ascii}", rest: "a-z?{non_ascii}-" }
  language = Language { name: "L", identifier, keywords: ["if"], operators: ["-"] }
  expect shown(language, "if? if-not ifé éif if_") == "if? if-not ifé éif <keyword if>_"
  expect shown(language, "-x") == "<operator ->x"
}

test "non_ascii can be added to a field that ends in a hyphen" {
  identifier = Identifier { rest: "A-Za-z0-9_-{non_ascii}" }
  language = Language { name: "L", identifier, keywords: ["if"] }
  expect shown(language, "ifé if-x") == "ifé if-x"
  expect shown(language, `if{x}`) == `<keyword if><punctuation {>x<punctuation }>`
}

test "non_ascii has the language's own symbols, which ranges can leave out" {
  beyond = "\u{80}-\u{201b}\u{201e}-\u{2263}\u{2265}-\u{10ffff}"
  language = Language {
    name: "L",
    identifier: Identifier { first: "A-Za-z_{beyond}", rest: "A-Za-z0-9_{beyond}" },
    operators: ["≤"],
    strings: [StringForm { open: "“", close: "”" }],
  }

  expect shown(language, "“if” é≤b") == "<string “if”> é<operator ≤>b"

  identifier = Identifier { first: "a-z{non_ascii}", rest: "a-z{non_ascii}" }
  expect shown(Language { ..language, identifier }, "“if” é≤b") == "“if” é≤b"
}

test "a token that only ends in a word has a boundary too" {
  language = Language { name: "L", keywords: ["#if", "set!"], operators: ["is", "is not"] }
  expect shown(language, "#ifdef set!x") == "#ifdef <keyword set!>x"
  expect shown(language, "is not x is nothing") == "<operator is not> x <operator is> nothing"
}

test "a keyword that ends in a space has a boundary if an identifier may have spaces" {
  language = Language { name: "L", identifier: Identifier { rest: "a-z " }, keywords: ["#if "] }
  expect shown(language, "#if x") == "#if x"
  expect shown(language, "#if 1") == "<keyword #if >1"
}

test "the longest operator wins, whatever its kind and however they're listed" {
  language = Language { name: "L", operators: ["-", "-->", ":="], punctuation: [":", "->"] }
  expect shown(language, "--> -> - := :")
    == "<operator -->> <punctuation ->> <operator -> <operator :=> <punctuation :>"
}

test "case can be ignored" {
  identifier = Identifier { first: "a-z", rest: "a-z" }
  language = Language { name: "L", identifier, ignores_case: true, keywords: ["End", "END"] }
  expect shown(language, "eND endX") == "<keyword eND> endX"
}

test "a description that can't be followed is refused" {
  name = each("", "9x", "a b", "../x", "é")
  expect Coloring(Language { name }) fails :bad_name(_)
  extensions: List<Text> = [each("", ".x", "*", "a\n")]
  expect Coloring(Language { name: "L", extensions }) fails :bad_extension(_)

  language = Language { name: "L", keywords: ["if"] }
  expect Coloring(Language { ..language, types: ["if"] }) fails :conflict(
    `the keyword "if"`,
    `the type "if"`,
  )
  expect Coloring(Language { ..language, operators: [""] }) fails :empty(`the operator ""`)
  expect Coloring(Language { ..language, operators: ["+\n"] }) fails :line_break(_)
  expect Coloring(Language { ..language, identifier: Identifier { first: "" } }) fails :empty(_)
  expect Coloring(Language {
    ..language,
    identifier: Identifier { rest: each("z-a", "\t- ") },
  }) fails :bad_identifier(_)
}

test "a name of more than 100 characters is refused, and the cause is named" {
  expect refusal(Language { name: "A".repeat(100) }) == "nothing"

  name = "A".repeat(each(101, 180))
  expect refusal(Language { name })
    == "the name \"{name}\" is too long: it may have 100 characters at most"
}

fn with_numbers(numbers: [NumberForm]) -> Language {
  Language { name: "L", operators: [".", "..", "-"], numbers }
}

test "each form of number is taken whole" {
  language = with_numbers([
    NumberForm { separators: "_", suffixes: ["u", "u8", "em"] },
    NumberForm { point: :may_lead, exponent: "e", suffixes: ["f32"] },
    NumberForm { prefix: "0x", radix: 16, point: :between_digits, exponent: "p" },
    NumberForm { radix: 16, suffixes: ["h"], needs_suffix: true },
  ])

  number = each("0", "1_000u8", "2em", "1.5E-3f32", ".5", "0XfF", "0x1.8p+3", "0FFh")
  expect shown(language, number) == "<number {number}>"
  expect shown(with_numbers([NumberForm { separators: "s" }]), "1s0S0") == "<number 1s0S0>"
  expect shown(language, "1..2") == "<number 1><operator ..><number 2>"
  expect shown(language, "x1 each 0x 1e-") == "x1 each <number 0>x <number 1>e<operator ->"
}

test "a sign and a trailing point belong to a number only if its form says so" {
  expect shown(with_numbers([NumberForm {}]), "-1.") == "<operator -><number 1><operator .>"
  form = NumberForm { is_signed: true, point: :may_trail }
  expect shown(with_numbers([form]), "-1. -x") == "<number -1.> <operator ->x"
}

test "where names may look like numbers, a number wins only if it's as long" {
  language = Language {
    name: "Lisp",
    identifier: Identifier { first: "a-z0-9+-", rest: "a-z0-9+-" },
    builtins: ["1+"],
    numbers: [NumberForm { is_signed: true, point: :between_digits }],
  }

  expect shown(language, "-5 -5th 1+ 1+x 2.5th")
    == "<number -5> -5th <builtin 1+> 1+x <number 2.5>th"
}

test "a form whose parts run together is refused" {
  form = each(
    NumberForm { prefix: "0x", radix: 16, exponent: "e" },
    NumberForm { prefix: "0x", radix: 16, suffixes: ["f32"] },
    NumberForm { point: :may_lead, separators: "." },
    NumberForm { exponent: "e", suffixes: ["e1x"] },
    NumberForm { radix: 2, exponent: "e", suffixes: ["9x"] },
    NumberForm { point: :may_trail, suffixes: [".x"] },
  )

  expect Coloring(with_numbers([form])) fails :conflict(_, _)
  expect Coloring(with_numbers([NumberForm { needs_suffix: true }])) fails :empty(_)
  expect Coloring(with_numbers([NumberForm { prefix: "\n" }])) fails :line_break(_)
}

const commented = Language {
  name: "L",
  keywords: ["if"],
  operators: ["-", "*"],
  line_comments: ["--", "REM"],
  block_comments: [
    BlockComment { open: "--[[", close: "]]" },
    BlockComment { open: "(*", close: "*)", nests: true },
  ],
}

test "a line comment ends with its line, and its opener may be a word" {
  expect shown(commented, "- -- if\nif") == "<operator -> <comment -- if>\n<keyword if>"
  expect shown(commented, "REMARK REM if") == "REMARK <comment REM if>"
}

test "a block comment spans lines, and nests only if it's said to" {
  expect shown(commented, "--[[ --[[\n]] if") == "<comment --[[ --[[\n]]> <keyword if>"
  expect shown(commented, "(* (*\n*) if *) if") == "<comment (* (*\n*) if *)> <keyword if>"
  expect shown(commented, "(*) if") == "<comment (*) if>"
}

fn with_strings(strings: [StringForm]) -> Language {
  Language { name: "L", keywords: ["if"], line_comments: ["#"], strings }
}

const quoted = StringForm { open: "'", close: "'" }

test "an escaped quotation mark never ends a string" {
  language = with_strings([quoted])
  expect shown(language, `'\' if' if`) == `<string '><escape \'><string  if'> <keyword if>`
  expect shown(language, `'\\' if`) == `<string '><escape \\><string '> <keyword if>`

  doubled = with_strings([StringForm { ..quoted, escape: none, other_escapes: ["''"] }])
  expect shown(doubled, `'it''s \' if`) == `<string 'it><escape ''><string s \'> <keyword if>`
  expect shown(doubled, "'' if") == "<string ''> <keyword if>"
}

test "a string that isn't closed ends with its line, unless that's escaped" {
  language = with_strings([quoted])
  expect shown(language, "'#\nif") == "<string '#>\n<keyword if>"
  expect shown(language, "'\\\nif'") == "<string '><escape \\\n><string if'>"
}

test "a CR is an ordinary character, and a text needn't end with a line break" {
  language = with_strings([quoted])
  expect shown(language, "'a\\\r\nif") == "<string 'a><escape \\\r>\n<keyword if>"
  expect shown(language, `'a\`) == `<string 'a\>`
}

test "where case is ignored, a string that's listed in both cases is refused" {
  language = with_strings(["x'", "X'"].map(open => StringForm { ..quoted, open }))
  expect Coloring(language) succeeds
  expect Coloring(Language { ..language, ignores_case: true }) fails :conflict(_, _)
}

test "the longest opener decides which string it is" {
  language = with_strings([
    quoted,
    StringForm { open: "'''", close: "'''", is_multiline: true },
    StringForm { open: "r'", close: "'", escape: none },
  ])

  expect shown(language, "'''a'\n''' if") == "<string '''a'\n'''> <keyword if>"
  expect shown(language, `r'\' bar'\''`) == `<string r'\'> bar<string '><escape \'><string '>`
}

test "a string or a comment that couldn't be told apart or left is refused" {
  strings = each(
    List.filled(1, StringForm { ..quoted, escape: '\'' }),
    List.filled(1, StringForm { ..quoted, other_escapes: ["'"] }),
    List.filled(1, StringForm { ..quoted, open: "#" }),
    [quoted, StringForm { ..quoted, is_multiline: true }],
  )

  expect Coloring(with_strings(strings)) fails :conflict(_, _)
  expect Coloring(with_strings([StringForm { ..quoted, close: "" }])) fails :empty(_)
  expect Coloring(with_strings([StringForm { ..quoted, escape: '\n' }])) fails :line_break(_)

  bars = BlockComment { open: "|", close: "|", nests: true }
  expect Coloring(Language { name: "L", block_comments: [bars] }) fails :conflict(_, _)
}

fn with_embed(open: Str, close: Str) -> Language {
  with_strings([StringForm { ..quoted, embeds: [Pair { open, close }], variable_marks: ["$"] }])
}

test "embedded code is colored as code, and may have strings with code in them" {
  expect shown(with_embed("<", ">"), "'if<if '><if>'>if' if")
    == "<string 'if><embedding <><keyword if> <string '>><embedding <><keyword if><embedding >>"
      + "<string '><embedding >><string if'> <keyword if>"
}

test "a bracket in embedded code doesn't end it" {
  expect shown(with_embed(`\(`, ")"), `'\((()[) if)if'`)
    == `<string '><embedding \(><punctuation (()[)> <keyword if><embedding )><string if'>`
  expect shown(with_embed(`{{`, `}}`), `'{{{{}} if}}'`)
    == `<string '><embedding {{><punctuation {{}}> <keyword if><embedding }}><string '>`
}

test "every bracket that shares its closer with embedded code is paired" {
  brackets: List<Pair> = [Pair { open: "(", close: ")" }, Pair { open: "#(", close: ")" }]
  language = Language { ..with_embed("$(", ")"), brackets }
  open = each("(", "#(")
  expect shown(language, "'$({open}) if)if'")
    == "<string '><embedding $(><punctuation {open})> <keyword if><embedding )><string if'>"
}

test "a bracket with two closers is closed by either of them" {
  brackets: List<Pair> = [Pair { open: "[", close: "]" }, Pair { open: "[", close: ")" }]
  language = Language { ..with_embed("$(", ")"), brackets }
  close = each("]", ")")
  expect shown(language, "'$([{close})if' if")
    == "<string '><embedding $(><punctuation [{close}><embedding )><string if'> <keyword if>"
}

test "a longer closing bracket doesn't take the end of embedded code" {
  expect shown(shell, `"$(f(x))" if`)
    == `<string "><embedding $(>f<punctuation (>x<punctuation )><embedding )><string "> <keyword if>`
  expect shown(shell, `"$(f((x)))" if`)
    == `<string "><embedding $(>f<punctuation ((>x<punctuation ))><embedding )><string ">`
      + " <keyword if>"
}

test "a bracket's closer doesn't run together with that end" {
  (short, long, end) = each(("]", "])", ")"), ("))", ")))!", ")!"))
  brackets: List<Pair> = [Pair { open: "[", close: short }, Pair { open: "([", close: long }]
  expect shown(Language { ..with_embed("<", end), brackets }, "'<[{short}{end}' if")
    == "<string '><embedding <><punctuation [{short}><embedding {end}><string '> <keyword if>"
}

test "openers, operators and other tokens still compete with that end by length" {
  expect shown(shell, `"$(((x) + 1)) if`)
    == `<string "><embedding $(><punctuation ((>x<punctuation )> + 1<punctuation ))> <keyword if>`

  angled = Language { ..with_embed("<", ">"), operators: [">="] }
  expect shown(angled, "'<x>=if") == "<string '><embedding <>x<operator >=><keyword if>"

  brackets: List<Pair> = [Pair { open: "<[", close: "]>" }, Pair { open: ">>", close: "<<" }]
  reversed = Language { ..angled, brackets: brackets + [Pair { open: "<<", close: ">>" }] }
  bracket = each("]>", ">>")
  expect shown(reversed, "'<x{bracket}if")
    == "<string '><embedding <>x<punctuation {bracket}><keyword if>"
}

test "the end of embedded code wins over a token that's spelled the same way" {
  expect shown(with_embed("#", "#"), "'#if#' #if")
    == "<string '><embedding #><keyword if><embedding #><string '> <comment #if>"
}

test "embedded code has line comments unless it's described as having none" {
  expect shown(shell, `"${#x}" if`) == `<string "><embedding ${><comment #x}" if>`
  expect shown(shell_with_lengths, `"${#x} $(a #b)` + "\n" + `)" if`)
    == `<string "><embedding ${>#x<embedding }><string  ><embedding $(>a <comment #b)>`
      + "\n"
      + `<embedding )><string "> <keyword if>`
}

test "its brackets have none either, but code in its strings follows its own description" {
  expect shown(shell_with_lengths, `"${ {#} }" #c`)
    == `<string "><embedding ${> <punctuation {>#<punctuation }> <embedding }><string "> <comment #c>`
  expect shown(shell_with_lengths, `"${"$(#)` + "\n" + `)"}" if`)
    == `<string "><embedding ${><string "><embedding $(><comment #)>`
      + "\n"
      + `<embedding )><string "><embedding }><string "> <keyword if>`
}

test "without line comments, their openers are read as other tokens, and block comments stay" {
  form = StringForm { ..quoted, embeds_without_line_comments: [Pair { open: "<", close: ">" }] }
  expect shown(Language { ..commented, strings: [form] }, "'<-- REM --[[>]]>'")
    == "<string '><embedding <><operator --> REM <comment --[[>]]><embedding >><string '>"

  both = StringForm { ..form, embeds: form.embeds_without_line_comments }
  expect Coloring(with_strings([both])) fails :conflict(_, _)
}

test "an escape keeps code from being embedded" {
  expect shown(with_embed("<", ">"), `'\<if\$x'`)
    == `<string '><escape \<><string if><escape \$><string x'>`
  expect Coloring(with_embed(`\`, ">")) fails :conflict(_, _)
}

test "a variable's name doesn't take the end of its string" {
  identifier = Identifier { rest: `a-z'\` }
  language = Language { ..with_embed("<", ">"), identifier }
  expect shown(language, `'$ $if\'$x' if`)
    == `<string '$ ><embedding $if><escape \'><embedding $x><string '> <keyword if>`
}

test "a variable's name doesn't take the start of embedded code, or of another variable" {
  expect shown(shell_with_variables, `"$a$b${f("x")}" if`)
    == `<string "><embedding $a$b${>f<punctuation (><string "x"><punctuation )><embedding }>`
      + `<string "> <keyword if>`
  expect shown(shell_with_variables, `"$${b}"`)
    == `<string "$><embedding ${>b<embedding }><string ">`
  expect shown(shell_with_variables, "a$if") == "a$if"
}

test "a variable's name may have the first letter of its string's closer" {
  heredoc = StringForm { open: "<<END", close: "END", is_multiline: true, variable_marks: ["$"] }
  expect shown(with_strings([heredoc]), "<<END $HOME $EDITOR $BACKEND\nEND if")
    == "<string <<END ><embedding $HOME><string  ><embedding $EDITOR><string  >"
      + "<embedding $BACKEND><string \nEND> <keyword if>"
}

test "a variable mark is refused if no name could follow it" {
  language = Language { ..with_embed("<", ">"), identifier: Identifier { first: "'" } }
  expect Coloring(language) fails :empty(_)
}

test "but not if the names only give way to variable marks and embedded code" {
  language = Language { ..with_embed("<", ">"), identifier: Identifier { first: "'$<" } }
  expect shown(language, "'$$a$<b>'") == "<string '$$a$><embedding <>b<embedding >><string '>"
}

test "a variable mark has to be a token, even where its string has no variables" {
  language = Language { name: "L", identifier: Identifier { first: "$" } }
  empty = StringForm { ..quoted, variable_marks: ["$", ""] }
  expect Coloring(Language { ..language, strings: [empty] }) fails :empty(`the variable mark ""`)

  broken = StringForm { ..quoted, variable_marks: ["$", "\n"] }
  expect Coloring(Language { ..language, strings: [broken] }) fails :line_break(_)
}

test "a problem names the tokens at fault" {
  problem = Problem.conflict(`the keyword "if"`, `the type "if"`)
  expect "{problem}" == `the keyword "if" can't be told from the type "if"`
}

fn with_name_marks(texts: [Text]) -> Language {
  Language { ..script, marks: texts.map(text => Styled { text, style: :attribute }) }
}

test "in a tie, a marked name loses to a number, and beats an identifier or a shorter mark" {
  language = Language {
    name: "L",
    identifier: Identifier { first: "a-z$", rest: "a-z$" },
    numbers: [NumberForm { prefix: "$", radix: 16 }],
    marks: [Styled { text: "$", style: :variable }, Styled { text: "$$", style: :constant }],
  }

  expect shown(language, "$face $faces $$x $$ x$y")
    == "<number $face> <variable $faces> <constant $$x> <variable $$> x$y"
}

test "a mark competes by length with a comment's opener and the end of embedded code" {
  expect shown(with_name_marks(["#"]), "#if # if") == "<attribute #if> <comment # if>"
  expect shown(Language { ..with_embed("<", "end"), marks: script.marks }, "'<@end end'")
    == "<string '><embedding <><attribute @end> <embedding end><string '>"
}

test "a mark that can't be followed is refused" {
  expect Coloring(with_name_marks([""])) fails :empty(`the mark ""`)
  expect Coloring(with_name_marks(["@\n"])) fails :line_break(`the mark "@\n"`)
  expect Coloring(with_name_marks(["("])) fails :conflict(`the mark "("`, `the bracket "("`)
  expect Coloring(with_name_marks(["]"])) fails :conflict(`the mark "]"`, `the bracket "]"`)
  expect Coloring(Language { ..with_name_marks(["}"]), brackets: [] }) fails :conflict(
    `the mark "}"`,
    `the end of embedded code "}"`,
  )

  expect Coloring(with_name_marks(["@", "@"])) succeeds
  name_marks = script.marks + [Styled { text: "@", style: :function }]
  expect Coloring(Language { ..script, marks: name_marks }) fails :two_styles(`the mark "@"`)
}

fn with_initials(text: Str, style: NameStyle) -> Language {
  Language { ..script, initials: script.initials + [Styled { text, style }] }
}

test "initials that can't be followed are refused" {
  expect Coloring(with_initials("X", :constant)) fails :two_styles(
    `a character that's in both the initials "A-Z" and the initials "X"`
  )

  expect Coloring(with_initials("X", :type_name)) succeeds
  expect Coloring(Language { ..with_initials("x", :constant), ignores_case: true }) succeeds

  chars = each("z-a", "\n", "\t- ")
  expect Coloring(with_initials(chars, :constant)) fails Problem.bad_initials(_)
}

test "a call character counts whatever it begins, unless it continues the name" {
  language = Language {
    ..commented,
    identifier: Identifier { rest: "a-z!" },
    call_characters: ['(', '!'],
  }

  expect shown(language, "f(* c *) g! h") == "<function f><comment (* c *)> g! h"
  expect Coloring(Language { ..language, call_characters: ['\n'] }) fails :line_break(
    `the call character "\n"`
  )
}

test "only a word can be a member, and a member is no member mark" {
  language = Language {
    name: "L",
    identifier: Identifier { first: "a-z0-9$", rest: "a-z0-9" },
    keywords: ["order by", "set!", "$if"],
    constants: ["0"],
    operators: [".", "of"],
    punctuation: ["then"],
    numbers: [NumberForm {}],
    member_marks: [".", "of"],
  }

  expect shown(language, ".order by .set!")
    == "<operator .><keyword order by> <operator .><keyword set!>"
  expect shown(language, ".then .1 .0")
    == "<operator .><punctuation then> <operator .><number 1> <operator .>0"
  expect shown(language, "of$if .of$if") == "<operator of>$if <operator .>of<keyword $if>"
}

test "a member mark that can't be followed is refused" {
  expect Coloring(Language { ..script, member_marks: ["->"] }) fails :not_among(
    `the member mark "->"`,
    _,
  )
  expect Coloring(Language { ..script, member_marks: [each("if", "#", "")] }) fails :not_among(_, _)
  expect Coloring(Language { ..script, member_marks: [".\n"] }) fails :line_break(_)

  listed = Language { ..script, punctuation: ["(", "}"], member_marks: ["(", "}"] }
  expect Coloring(listed) fails :conflict(`the member mark "("`, `the bracket "("`)
  expect Coloring(Language { ..listed, brackets: [] }) fails :conflict(
    `the member mark "}"`,
    `the end of embedded code "}"`,
  )
}

fn defining(text: Str, style: NameStyle) -> Language {
  Language { ..script, defining_keywords: script.defining_keywords + [Styled { text, style }] }
}

test "a keyword of any kind or spelling may define" {
  expect shown(defining("type", :type_name), "type t") == "<builtin type> <type_name t>"

  language = Language { ..defining("def!", :constant), keywords: script.keywords + ["def!"] }
  expect shown(language, "def!a x.def! b")
    == "<keyword def!><constant a> x<operator .><keyword def!> <constant b>"
}

test "a defining keyword that can't be followed is refused" {
  expect Coloring(defining("fn", :function)) fails :not_among(`the defining keyword "fn"`, _)
  expect Coloring(defining(each("and", "DEF", ""), :function)) fails :not_among(_, _)
  expect Coloring(defining("def\n", :function)) fails :line_break(_)
  expect Coloring(defining("def", :function)) succeeds
  expect Coloring(Language { ..defining("DEF", :variable), ignores_case: true }) fails :two_styles(
    `the defining keyword "DEF"`
  )
}

test "a problem with names says what's wrong" {
  expect "{Problem.two_styles(`the mark "@"`)}" == `the mark "@" can't have two styles`
  expect "{Problem.not_among(`the defining keyword "fn"`, "keywords")}"
    == `the defining keyword "fn" must be one of the keywords`
  expect "{Problem.bad_initials("z-a")}"
    == `the initials "z-a" have a backward range or a line break`
}

test "a long escape competes by length, and loses a tie" {
  form = StringForm {
    ..quoted,
    embeds: [Pair { open: `\x1`, close: ")" }],
    variable_marks: [`\`],
    long_escapes: [LongEscape { lead: "x", set: "0-9+", most: each(3, none) }],
  }

  expect shown(with_strings([form]), `'\x1) \x1+ \x12 \x123a'`)
    == `<string '><embedding \x1)><string  ><escape \x1+><string  ><embedding \x12><string  >`
      + `<embedding \x123a><string '>`
}

test "a run stops at the closer's first character, in either case if case is ignored" {
  escape = LongEscape { lead: "x", set: "a-z", most: each(8, none), tail: each("", "z") }
  form = StringForm { open: "<", close: "END", long_escapes: [escape] }
  expect shown(with_strings([form]), `<\xaezEND`) == `<string <><escape \xaez><string END>`
  expect shown(Language { ..with_strings([form]), ignores_case: true }, `<\XAZendz`)
    == `<string <><escape \XAZ><string end>z`
  expect shown(with_escapes([LongEscape { ..escape, set: `"` }]), `"\x"z`)
    == `<string "><escape \x><string ">z`
}

test "a lead or a tail may have the closer or the escape mark" {
  language = with_escapes([
    LongEscape { lead: "x", set: "0-9", most: 2, tail: `\` },
    LongEscape { lead: `w"`, set: "a-z", most: 2, tail: `"` },
  ])

  expect shown(language, `"\w"a"\x41\" if`)
    == `<string "><escape \w"a"\x41\><string "> <keyword if>`
}

test "long escapes that can't be followed are refused, and the cause is named" {
  raw = StringForm { ..escaping.strings[0], escape: none }
  expect Coloring(with_strings([raw])) fails :no_escape_mark(`the string opener "\""`)
  expect "{Problem.no_escape_mark(`the string opener "'"`)}"
    == `the string opener "'" begins a string that has long escapes but no escape mark`

  escape = LongEscape { lead: "x", set: "0-9", most: 2 }
  name = `the long escape "\\x"`
  expect refusal(with_escapes([LongEscape { ..escape, set: "" }]))
    == "the set of {name} can't be empty"
  expect refusal(with_escapes([LongEscape { ..escape, set: "9-0" }]))
    == "the set of {name} can't have a backward range"

  reason = "can't have a line break, since editors read a line at a time"
  expect refusal(with_escapes([LongEscape { ..escape, tail: each("\n", "}\r") }]))
    == "the tail of {name} {reason}"
  expect refusal(with_escapes([LongEscape { ..escape, set: each("a\n", "\r", "\t- ") }]))
    == "the set of {name} {reason}"
  expect refusal(with_escapes([LongEscape { ..escape, lead: "\n" }]))
    == `the lead of the long escape "\\\n" ` + reason
}

expect [0, 1, 8, 9].map(most => RunLimit.of(most) is not none) == [false, true, true, false]
