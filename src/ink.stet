// A text's ink is its characters apart from spacing and line breaks. A rewrap changes none of it.
import ../share/span { Span }
import ./characters

// `spans` says where each of the `chars` is.
pub type Ink {
  pub readonly text: Str,
  pub readonly chars: List<Char>,
  pub readonly spans: List<Span>,
}
  claim is_ink_up_to(@text.size, @text, @chars, @spans)

pub fn Ink.new(text: Str) -> Ink {
  claim result.text == text

  var chars = List<Char>(), spans = List<Span>(), start: Size = 0
  while start < text.size {
    invariant start <= text.size and is_ink_up_to(start, text, chars, spans)

    (char, end) = characters.read(text, start)
    if not char.is_space() {
      chars.push(char)
      spans.push(Span { start, end })
    }

    start = end
  }

  Ink { text, chars, spans }
}

// Which of the characters start in the span, as the first one and the one after the last.
pub fn Ink.range(self, span: Span) -> (Size, Size) {
  claim result.0 <= result.1 <= @spans.size
  claim every i, place in @spans {
    (result.0 <= i < result.1) == (span.start <= place.start < span.end)
  }

  (
    @spans.partition_point(it => it.start < span.start),
    @spans.partition_point(it => it.start < span.end),
  )
}

// From the start of character `from` to the end of the one before `to`.
pub fn Ink.span(self, from: Size, to: Size) -> Span {
  Span { start: @spans[from].start, end: @spans[to - 1].end }
}

// The spacing just before character `i`, or after the last one.
pub fn Ink.gap(self, i: Size) -> Str {
  start = if i == 0 { 0 } else { @spans[i - 1].end }
  @text[start..(@spans.get(i)?.start else @text.size)]
}

// ## What the claims mean

// Whether the lists have each character before `end` that isn't spacing, in order, and no other.
spec fn is_ink_up_to(end: Int, text: Str, chars: [Char], spans: [Span]) -> Bool {
  chars.size == spans.size
    and (every later in 0..spans.size {
      every earlier in 0..later { spans[earlier].end <= spans[later].start }
    })
    and (every i, span in spans {
      span.end <= end
        and characters.starting_at(text, span.start) == chars[i]
        and not chars[i].is_space()
    })
    and (every position in 0..end {
      characters.starting_at(text, position) is not some(char)
        or char.is_space()
        or (any span in spans { span.start == position })
    })
}

pub spec fn differ_only_in_spacing(before: Str, after: Str) -> Bool {
  opaque

  Ink(before).chars == Ink(after).chars
}

// Whether there's more than spacing in the span.
pub spec fn has_ink(span: Span, text: Str) -> Bool {
  opaque

  any place in Ink(text).spans { span.start <= place.start < span.end }
}

// Whether `span` is on the very same characters as `marked` was, in a text that has only
// been spaced differently.
pub spec fn is_same_place(span: Span, after: Str, marked: Span, before: Str) -> Bool {
  opaque

  (was, now) = (Ink(before).spans, Ink(after).spans)
  was.size == now.size
    and (every i in 0..was.size {
      (marked.start <= was[i].start < marked.end) == (span.start <= now[i].start < span.end)
    })
    and takes_in_no_spacing(span, after, marked, before)
}

// Whether `span` has the same characters as `marked`, however they're spaced and wherever they are.
pub spec fn is_copy(span: Span, after: Str, marked: Span, before: Str) -> Bool {
  opaque

  (was, now) = (Ink(before), Ink(after))
  ((from, to), (new_from, new_to)) = (was.range(marked), now.range(span))
  was.chars[from..to] == now.chars[new_from..new_to]
    and takes_in_no_spacing(span, after, marked, before)
}

// A span only starts or ends with spacing if it was marked that way.
spec fn takes_in_no_spacing(span: Span, after: Str, marked: Span, before: Str) -> Bool {
  (was, now) = (Ink(before).spans, Ink(after).spans)
  (now.any(it => it.start == span.start) or not was.any(it => it.start == marked.start))
    and (now.any(it => it.end == span.end) or not was.any(it => it.end == marked.end))
}
