// Why `Folded.find` gives every place that has a key, and no other.
part of matching

import ../character_kinds

// Whether the key is in the text's key where the span starts, and its sources lead back to the
// span.
spec fn Folded.leads_to(self, span: Span, key: Str) -> Bool {
  at = key_between(@text, 0, span.start, @purpose).size
  key.size > 0
    and appears_at(@text_key, key, at)
    and @sources[at].start == span.start
    and @sources[at + key.size - 1].end <= span.end
    and characters.all_pass(
      @text,
      @sources[at + key.size - 1].end,
      span.end,
      character_kinds.is_accent,
    )
    and @text.is_boundary(span.end)
    and not characters.is_at(@text, span.end, character_kinds.is_accent)
}

proof fn a_place_is_in_the_text_key(folded: Folded, span: Span, key: Str) {
  require spells(folded.text, span, key, folded.purpose)
  claim folded.leads_to(span, key)

  prove every last in span.start..span.end {
    if spells_up_to(last, folded.text, span, key, folded.purpose) { folded.leads_to(span, key) }
  } by {
    keys_join(folded.text, 0, span.start, last + 1, folded.purpose)
    keys_join(folded.text, 0, last + 1, folded.text.size, folded.purpose)
    has_one_source(folded, key_between(folded.text, 0, span.start, folded.purpose).size, span.start)
    has_one_source(folded, key_between(folded.text, 0, last + 1, folded.purpose).size - 1, last)
  }
}

proof fn a_match_has_the_key(folded: Folded, at: Int, span: Span, key: Str) {
  require key.size > 0, appears_at(folded.text_key, key, at)
  require span.start == folded.sources[at].start
  require folded.sources[at + key.size - 1].end <= span.end <= folded.text.size
  claim has_key(folded.text, span, key, folded.purpose)

  keys_join(folded.text, 0, span.start, span.end, folded.purpose)
  keys_join(folded.text, 0, folded.sources[at + key.size - 1].start + 1, span.end, folded.purpose)
  keys_join(folded.text, 0, span.end, folded.text.size, folded.purpose)
  prove appears_at(
    key_between(folded.text, span.start, span.end, folded.purpose),
    key,
    at - key_between(folded.text, 0, span.start, folded.purpose).size,
  )
}

proof fn has_one_source(folded: Folded, i: Int, position: Int) {
  require 0 <= position, 0 <= i < folded.sources.size
  require key_between(folded.text, 0, position, folded.purpose).size
    <= i
    < key_between(folded.text, 0, position + 1, folded.purpose).size
  claim folded.sources[i].start == position

  start = folded.sources[i].start
  if start < position {
    keys_join(folded.text, 0, start + 1, position, folded.purpose)
  }

  if position < start {
    keys_join(folded.text, 0, position + 1, start, folded.purpose)
  }
}

proof fn keys_join(text: Str, start: Int, middle: Int, end: Int, purpose: Purpose) {
  require start <= middle <= end
  decreases end - middle
  claim key_between(text, start, end, purpose)
    == key_between(text, start, middle, purpose) + key_between(text, middle, end, purpose)

  if middle < end { keys_join(text, start, middle, end - 1, purpose) }
}
