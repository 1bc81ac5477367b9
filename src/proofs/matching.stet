// Why `Folded.find` gives every place that has a key, and no other.
part of matching

// Whether the key is in the letters where the span starts, and its sources lead back to the span.
spec fn Folded.leads_to(self, span: Span, key: Str) -> Bool {
  at = key_between(@text, 0, span.start).size
  key.size > 0
    and appears_at(@letters, key, at)
    and @sources[at].start == span.start
    and @sources[at + key.size - 1].end <= span.end
    and characters.all_pass(@text, @sources[at + key.size - 1].end, span.end, is_accent)
    and @text.is_boundary(span.end)
    and not characters.is_at(@text, span.end, is_accent)
}

proof fn a_place_is_in_the_letters(folded: Folded, span: Span, key: Str) {
  require spells(folded.text, span, key)
  claim folded.leads_to(span, key)

  prove every last in span.start..span.end {
    if spells_up_to(last, folded.text, span, key) { folded.leads_to(span, key) }
  } by {
    keys_join(folded.text, 0, span.start, last + 1)
    keys_join(folded.text, 0, last + 1, folded.text.size)
    has_one_source(folded, key_between(folded.text, 0, span.start).size, span.start)
    has_one_source(folded, key_between(folded.text, 0, last + 1).size - 1, last)
  }
}

proof fn a_match_has_the_key(folded: Folded, at: Int, span: Span, key: Str) {
  require key.size > 0, appears_at(folded.letters, key, at)
  require span.start == folded.sources[at].start
  require folded.sources[at + key.size - 1].end <= span.end <= folded.text.size
  claim has_key(folded.text, span, key)

  keys_join(folded.text, 0, span.start, span.end)
  keys_join(folded.text, 0, folded.sources[at + key.size - 1].start + 1, span.end)
  keys_join(folded.text, 0, span.end, folded.text.size)
  prove appears_at(
    key_between(folded.text, span.start, span.end),
    key,
    at - key_between(folded.text, 0, span.start).size,
  )
}

proof fn has_one_source(folded: Folded, i: Int, position: Int) {
  require 0 <= position, 0 <= i < folded.sources.size
  require key_between(folded.text, 0, position).size
    <= i
    < key_between(folded.text, 0, position + 1).size
  claim folded.sources[i].start == position

  start = folded.sources[i].start
  if start < position { keys_join(folded.text, 0, start + 1, position) }
  if position < start { keys_join(folded.text, 0, position + 1, start) }
}

proof fn keys_join(text: Str, start: Int, middle: Int, end: Int) {
  require start <= middle <= end
  decreases end - middle
  claim key_between(text, start, end)
    == key_between(text, start, middle) + key_between(text, middle, end)

  if middle < end { keys_join(text, start, middle, end - 1) }
}
