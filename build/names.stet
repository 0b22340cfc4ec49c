// What the ways to color names share: their styles, and the refusals that apply to several of them.

import ../language { Language, NameStyle, Problem, Styled, all_embeds }
import ../rules/rule { Style }
import ./spelling { Spelling, label }

pub table style_of(chosen: NameStyle) -> Style {
  :function  => :function
  :variable  => :variable
  :attribute => :attribute
  :type_name => :type_name
  :constant  => :constant
}

// A text that's listed twice is harmless, unless it would have two styles.
pub fn refuse_two_styles(role: Str, listed: [Styled], spelling: Spelling) fails Problem {
  var styles = Map<List<Char>, NameStyle>()
  for Styled { text, style } in listed {
    if styles.get_or_insert(spelling.key(text), style) != style {
      fail :two_styles(label(role, text))
    }
  }
}

// Brackets and ends decide where embedded code ends, so they can have no second job.
pub fn refuse_closing_role(role: Str, text: Str, language: Language, spelling: Spelling)
    fails Problem {
  key = spelling.key(text)
  for pair in language.brackets {
    if spelling.key(pair.open) == key or spelling.key(pair.close) == key {
      fail :conflict(label(role, text), label("bracket", text))
    }
  }

  for embed in language.strings.flat_map(form => all_embeds(form)) {
    if spelling.key(embed.close) == key {
      fail :conflict(label(role, text), label("end of embedded code", text))
    }
  }
}
