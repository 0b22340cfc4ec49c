// Makes the rules for tokens that have a run of characters between a head and a tail.

import ./chars { CharSet }
import ./pattern { Pattern, Piece }
import ./rule { Rule, Token }

// The head and the tail have a set for each character. The run may take none of its own.
pub data Stretch { head: List<CharSet>, run: CharSet, most: Size, tail: List<CharSet> }

// Each length gets its own rule, since such rules can always be ordered.
pub fn stretch_rules(token: Token, stretches: [Stretch]) -> List<Rule> {
  stretches
    .filter(stretch => is_possible(stretch.head + stretch.tail))
    .flat_map(stretch => stretch.shorter_than(stretch.most + 1))
    .map(pattern => Rule(token, pattern))
}

// A pattern for each length of run that's under the limit, with the longest first.
fn Stretch.shorter_than(self, limit: Size) -> List<Pattern> {
  List.filled_by(limit, count => in_turn(@head + List.filled(count, @run) + @tail)).reversed()
}

fn in_turn(sets: [CharSet]) -> Pattern { sets.map(chars => Piece.one(chars)) }

// Engines disagree on an empty set.
fn is_possible(sets: [CharSet]) -> Bool { not sets.any(chars => chars.is_empty()) }
