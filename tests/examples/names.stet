// Marked names, members, definitions, initials and calls.

part of examples

// It colors names in all five ways.
pub const script = Language {
  name: "Sample",
  keywords: ["def", "class", "let", "if"],
  builtins: ["print", "type"],
  operators: [".", "..", "@", "&", "and"],
  punctuation: [",", ":", "::"],
  line_comments: ["#"],
  numbers: [NumberForm { point: :may_trail }],
  strings: [
    StringForm { open: `"`, close: `"`, embeds: [Pair { open: `${`, close: "}" }] },
    StringForm { open: `r"`, close: `"`, escape: none },
    StringForm { open: "'", close: "'" },
  ],
  marks: [
    Styled { text: "@", style: :attribute },
    Styled { text: ":", style: :constant },
    Styled { text: "'", style: :variable },
  ],
  member_marks: ["."],
  defining_keywords: [
    Styled { text: "def", style: :function },
    Styled { text: "class", style: :type_name },
    Styled { text: "let", style: :variable },
  ],
  initials: [Styled { text: "A-Z", style: :type_name }],
  call_characters: ['('],
}

// A word ends its embedded code.
const template = Language {
  ..script,
  strings: [StringForm { ..script.strings[0], embeds: [Pair { open: "<%", close: "end" }] }]
    + script.strings[1..],
}

// Every identifier is also a number.
const numbered = Language {
  name: "Sample",
  identifier: Identifier { first: "0-9", rest: "0-9" },
  keywords: ["let"],
  constants: ["0"],
  operators: ["="],
  numbers: [NumberForm { point: :between_digits }],
  strings: [quoted],
  defining_keywords: [Styled { text: "let", style: :variable }],
}

const name_examples: List<Example> = [
  Example {
    language: script,
    text: "@if :let a @ b a::if",
    shown: "<attribute @if> <constant :let> a <operator @> b a<punctuation ::><keyword if>",
  },
  Example {
    language: Language { ..script, keywords: script.keywords + ["@media"] },
    text: "@media @medias",
    shown: "<keyword @media> <attribute @medias>",
  },
  Example {
    language: script,
    text: `&'static x, 'a', 'ab', '\'' if`,
    shown: "<operator &><variable 'static> x<punctuation ,> <string 'a'><punctuation ,> "
      + `<string 'ab'><punctuation ,> <string '><escape \'><string '> <keyword if>`,
  },
  Example {
    language: Language { ..script, identifier: Identifier { rest: "A-Za-z0-9_'" } },
    text: "'a' 'b x' if",
    shown: "<string 'a'> <variable 'b> x' <keyword if>",
  },
  Example { language: script, text: "'a b' if", shown: "<variable 'a> b<string ' if>" },
  Example {
    language: Language { ..script, ignores_case: true },
    text: `IF Ab ab aB @Ab "Ab" # Ab`,
    shown: `<keyword IF> <type_name Ab> ab aB <attribute @Ab> <string "Ab"> <comment # Ab>`,
  },
  Example {
    language: script,
    text: "Point(x) f(x) f (x) if(x) aB",
    shown: "<type_name Point><punctuation (>x<punctuation )> "
      + "<function f><punctuation (>x<punctuation )> f <punctuation (>x<punctuation )> "
      + "<keyword if><punctuation (>x<punctuation )> aB",
  },
  Example {
    language: script,
    text: "x.type x.and x.print(y) x.Y print(y)",
    shown: "x<operator .>type x<operator .>and "
      + "x<operator .><function print><punctuation (>y<punctuation )> x<operator .><type_name Y> "
      + "<builtin print><punctuation (>y<punctuation )>",
  },
  Example {
    language: script,
    text: "a..if 1.if x. if",
    shown: "a<operator ..><keyword if> <number 1.><keyword if> x<operator .> <keyword if>",
  },
  Example {
    language: Language { ..script, block_comments: [BlockComment { open: "(.", close: "." }] },
    text: "(. .if",
    shown: "<comment (. .><keyword if>",
  },
  Example { language: script, text: `x.r"\" if`, shown: `x<operator .><string r"\"> <keyword if>` },
  Example {
    language: Language { ..script, line_comments: ["#", "rem"] },
    text: "x.rem if",
    shown: "x<operator .><comment rem if>",
  },
  Example {
    language: template,
    text: `"<% x.end" if`,
    shown: `<string "><embedding <%> x<operator .><embedding end><string "> <keyword if>`,
  },
  Example {
    language: script,
    text: `"${x.if(@a, Ab)} @a Ab f(" # def g`,
    shown: `<string "><embedding ${>x<operator .><function if><punctuation (><attribute @a>`
      + "<punctuation ,> <type_name Ab><punctuation )><embedding }>"
      + `<string  @a Ab f("> <comment # def g>`,
  },
  Example {
    language: script,
    text: "def Go(x) class\tpoint let def g",
    shown: "<keyword def> <function Go><punctuation (>x<punctuation )> "
      + "<keyword class>\t<type_name point> <keyword let> <keyword def> <function g>",
  },
  Example {
    language: script,
    text: "define x let if x.def y",
    shown: "define x <keyword let> <keyword if> x<operator .>def y",
  },
  Example { language: script, text: "def\ng def \ng", shown: "<keyword def>\ng <keyword def> \ng" },
  Example {
    language: Language { ..script, ignores_case: true },
    text: "DEF a Ab ab",
    shown: "<keyword DEF> <function a> <type_name Ab> ab",
  },
  Example {
    language: script,
    text: `def r"\" if`,
    shown: `<keyword def> <string r"\"> <keyword if>`,
  },
  Example {
    language: template,
    text: `"<% def end(" if`,
    shown: `<string "><embedding <%> <keyword def> <embedding end><string ("> <keyword if>`,
  },
  Example {
    language: script,
    text: `"${let a} let a" def @a def and def $ a`,
    shown: `<string "><embedding ${><keyword let> <variable a><embedding }><string  let a"> `
      + "<keyword def> <attribute @a> <keyword def> <operator and> <keyword def> $ a",
  },
  Example {
    language: numbered,
    text: `let = "a"`,
    shown: `<keyword let> <operator => <string "a">`,
  },
  Example {
    language: numbered,
    text: "let 12 = 0",
    shown: "<keyword let> <number 12> <operator => <constant 0>",
  },
  Example { language: numbered, text: "let let", shown: "<keyword let> <keyword let>" },
  Example {
    language: Language { ..numbered, member_marks: ["="] },
    text: `=0 =12 ="a"`,
    shown: `<operator =>0 <operator =><number 12> <operator =><string "a">`,
  },
  Example {
    language: Language {
      name: "Sample",
      identifier: Identifier { first: "a-f", rest: "a-f" },
      ignores_case: true,
      call_characters: ['x'],
    },
    text: "abx abX aby",
    shown: "<function ab>x <function ab>X aby",
  },
]
