// All of a language's coloring states, and how an editor moves among them.

import ./naming { Naming, Occurrence, after_stray }
import ./rule { Announcement, Style }
import ./state { State }

// An editor begins in main. A rule that enters a state names one of the inner ones.
pub type Grammar {
  pub readonly main: State,
  pub readonly inner: List<State>,
  pub readonly naming: Naming,
}
  claim every state in @inner { state.can_be_left() }

pub fn Grammar.new(take main: State, take inner: List<State>, take naming: Naming) -> Grammar {
  proved require every state in inner { state.can_be_left() }

  Grammar { main, inner, naming }
}

pub data Span { text: Text, style: Style }

// Colors a text as an editor would. Neighbors of the same style are joined.
pub fn Grammar.color(self, text: Str) -> List<Span> {
  chars = text.char_list()
  var spans = List<Span>(), entered = List<Size>(), announced = Announcement.nothing, at = 0
  while at < chars.size {
    state = if entered.last() is some(index) { @inner[index] } else { @main }
    var style = state.style, length = 1
    if state.first_match(chars[at..]) is some(found) {
      token = state.rules[found.rule].token
      length = found.length
      word = Occurrence { token, announced, first: chars[at], next: chars.get(at + length) }
      style = @naming.style(word)
      announced = word.announces()
      match token.action {
        :stay => {}
        :enter(index) => entered.push(index)
        :leave => _ = entered.pop()
      }
    } else {
      announced = after_stray(announced, chars[at])
    }

    if spans.last()?.style != style { spans.push(Span { text: "", style }) }
    for c in chars[at..at + length] { spans[spans.size - 1].text.push_char(c) }
    at += length
  }

  spans
}
