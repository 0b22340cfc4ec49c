// The claims about a description hold only if it's accepted, and the other tests of made-up
// languages skip those that aren't. So this checks that each refusal has a reason.

import random
import ../coloring { Coloring }
import ../language { BlockComment, Language, StringForm, Styled }
import ./samples { embeds_of, sample_language, with_names }
import ./scanner { after, in_ranges, same }

type Meaning = kind(Text) | comment(BlockComment) | string(StringForm) | code_until(Text, Bool)

fn all_mean(texts: [Text], kind: Str) -> List<(Text, Meaning)> {
  texts.map(text => (text, Meaning.kind(kind)))
}

fn is_ambiguous(language: Language, tokens: [(Text, Meaning)]) -> Bool {
  tokens.any(a => tokens.any(b => same(language, a.0, b.0) and a.1 != b.1))
}

fn contradicts_itself(language: Language) -> Bool {
  brackets = language.brackets.flat_map(pair => [pair.open, pair.close])
  code = all_mean(language.keywords, "keyword")
    + all_mean(language.types, "type")
    + all_mean(language.constants, "constant")
    + all_mean(language.builtins, "builtin")
    + all_mean(language.operators, "operator")
    + all_mean(language.punctuation + brackets, "punctuation")
    + all_mean(language.line_comments, "line comment")
    + language.block_comments.map(comment => (comment.open, Meaning.comment(comment)))
    + language.strings.map(form => (form.open, Meaning.string(form)))

  is_ambiguous(language, code)
    or language.block_comments.any(c => c.nests and same(language, c.open, c.close))
    or language.strings.any(form => is_contradictory(language, form))
}

fn is_contradictory(language: Language, form: StringForm) -> Bool {
  tokens = all_mean([form.close], "closer")
    + all_mean(form.other_escapes, "escape")
    + form.embeds.map(embed => (embed.open, Meaning.code_until(embed.close, true)))
    + form.embeds_without_line_comments.map(
      embed => (embed.open, Meaning.code_until(embed.close, false))
    )
  if is_ambiguous(language, tokens) { return true }

  escape_mark = "{form.escape else return false}"
  after(language, form.close, escape_mark) is not none
    or embeds_of(form).any(embed => same(language, embed.open, escape_mark))
}

test "a description is refused just when it contradicts itself" (seed: u64) {
  var rng = random.new(seed)
  language = sample_language(edit rng)
  if contradicts_itself(language) {
    expect Coloring(language) fails :conflict(_, _)
  } else {
    expect Coloring(language) succeeds
  }
}

fn has_two_styles(language: Language, listed: [Styled]) -> Bool {
  listed.any(a => listed.any(b => same(language, a.text, b.text) and a.style != b.style))
}

fn contradicts_its_names(language: Language) -> Bool {
  taken = language.brackets.flat_map(pair => [pair.open, pair.close])
    + language.strings.flat_map(form => embeds_of(form)).map(embed => embed.close)
  used = language.marks.map(name_mark => name_mark.text) + language.member_marks
  used.any(one => taken.any(text => same(language, one, text)))
    or has_two_styles(language, language.marks)
    or has_two_styles(language, language.defining_keywords)
    or "Aaex0é$".chars.any(c => {
      sets = language.initials.filter(set => in_ranges(set.text.char_list(), c))
      sets.any(set => set.style != sets[0].style)
    })
}

test "and so is one that colors names" (seed: u64) {
  var rng = random.new(seed)
  plain = sample_language(edit rng)
  language = with_names(edit rng, plain)
  if contradicts_itself(language) or contradicts_its_names(language) {
    expect Coloring(language) fails :conflict(_, _) | :two_styles(_)
  } else {
    expect Coloring(language) succeeds
  }
}
