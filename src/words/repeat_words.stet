// What a word is for repeats. It ends wherever one may, as in "MrWu" or at a soft hyphen. That goes
// by the characters as they stand, unlike a search, since it can only list more repeats.
import ../../share/span { Span }
import ../character_kinds

// Whether it's only part of a longer word or number, as "Ann" is in "planning".
pub fn is_inside(text: Str, span: Span) -> Bool {
  splits_word(text, span.start) or splits_word(text, span.end)
}

fn splits_word(text: Str, position: Size) -> Bool {
  var head = text[..position]
  before = head.next_back() else return false
  after = first_char(text[position..]) else return false
  character_kinds.runs_on(before, after)
}

fn first_char(text: Str) -> Char? {
  var rest = text
  rest.next_char()
}
