// Turns a text and its marks into a public copy.
import ../share/reasons { Reason }
import ../share/span { Span }

pub data Mark { span: Span, reason: Reason }

// A public copy is a list of these. Each has some text that's shown, and the reasons for the hidden
// stretch that follows it. Nothing follows the last one, so it has no reasons. There's no room here
// for what was hidden, or for its length.
pub data Passage { text: Text, reasons: List<Reason> }

// Merges the marks into the stretches that are hidden.
pub fn hidden_stretches(text: Str, marks: [Mark]) -> List<Span> {
  // The stretches are in order, with some text between each two.
  claim are_apart(result)
  claim every mark in marks { is_within(mark.span, result) }
  claim every stretch in result { is_justified(stretch, text, marks) }
  claim every i in 1..result.size { not is_spacing(text, result[i - 1].end, result[i].start) }
  claim never panics

  var stretches = List<Span>()
  in_order = marks.sorted_by(mark => mark.span.start)
  for done, mark in in_order {
    invariant are_apart(stretches)
    invariant every i in 0..done { is_within(in_order[i].span, stretches) }
    invariant every stretch in stretches {
      done > 0 and stretch.start <= in_order[done - 1].span.start
    }

    invariant every stretch in stretches { is_justified(stretch, text, marks) }
    invariant every i in 1..stretches.size {
      not is_spacing(text, stretches[i - 1].end, stretches[i].start)
    }

    add_span(edit stretches, text, mark.span)
  }

  stretches
}

spec fn are_apart(spans: [Span]) -> Bool {
  every later in 0..spans.size {
    every earlier in 0..later { spans[earlier].end < spans[later].start }
  }
}

spec fn is_within(span: Span, stretches: [Span]) -> Bool {
  any stretch in stretches { stretch.start <= span.start and span.end <= stretch.end }
}

// Whether it runs from a mark to a mark, and each of its bytes is marked or else is only spacing.
spec fn is_justified(stretch: Span, text: Str, marks: [Mark]) -> Bool {
  (any mark in marks { mark.span.start == stretch.start })
    and (any mark in marks { mark.span.end == stretch.end })
    and (every position in stretch.start..stretch.end {
      (any mark in marks { mark.span.start <= position < mark.span.end })
        or is_in_spacing(position, text, marks)
    })
}

// Whether it's in some spacing that has a mark at each end.
spec fn is_in_spacing(position: Int, text: Str, marks: [Mark]) -> Bool {
  any earlier in marks {
    any later in marks {
      earlier.span.end <= position < later.span.start
        and is_spacing(text, earlier.span.end, later.span.start)
    }
  }
}

// The claims' own account of spacing: white space and byte order marks, with no blank line.
spec fn is_spacing(text: Str, start: Size, end: Size) -> Bool {
  text.slice(start, end) is some(between)
    and (every char in between.chars { char.is_space() or char == '\u{feff}' })
    and between.bytes.count_of('\n') <= 1
}

fn add_span(edit stretches: List<Span>, text: Str, span: Span) {
  proved require are_apart(stretches), every stretch in stretches { stretch.start <= span.start }
  claim are_apart(stretches) and is_within(span, stretches)
  claim every i, earlier in old stretches { i < stretches.size and stretches[i].contains(earlier) }

  if stretches.last() is some(last) and runs_into(last, span, text) {
    stretches[stretches.size - 1] = Span { start: last.start, end: max(last.end, span.end) }
  } else {
    stretches.push(span)
  }
}

fn runs_into(earlier: Span, later: Span, text: Str) -> Bool {
  later.start <= earlier.end or is_mere_spacing(text, Span { start: earlier.end, end: later.start })
}

// Two placeholders with only a space between them would tell how many words a name has. A blank
// line is kept, so that a title stays apart from the text below it.
fn is_mere_spacing(text: Str, gap: Span) -> Bool {
  claim result == is_spacing(text, gap.start, gap.end)

  between = text.slice(gap.start, gap.end) else return false
  between.chars.all(it => it.is_space() or it == '\u{feff}') and between.count("\n") < 2
}

pub fn redact(text: Str, marks: [Mark]) -> List<Passage> {
  spec hidden = hidden_stretches(text, marks)
  claim result.size == hidden.size + 1
  claim every i in 0..result.size {
    result[i].text == text[gap_start(hidden, i)..gap_end(hidden, i, text.size)]
  }

  claim every i in 0..hidden.size { result[i].reasons == reasons_for(hidden[i], marks) }
  claim result[hidden.size].reasons.is_empty()

  stretches = hidden_stretches(text, marks)
  List.filled_by(stretches.size + 1, i => Passage {
    text: text[gap_start(stretches, i)..gap_end(stretches, i, text.size)],
    reasons: if i < stretches.size { reasons_for(stretches[i], marks) } else { [] },
  })
}

// Gap `i` is the text that's shown before stretch `i`, and the last gap runs to the end.
fn gap_start(stretches: [Span], i: Int) -> Int {
  if i == 0 { 0 } else { stretches[i - 1].end }
}

fn gap_end(stretches: [Span], i: Int, text_size: Int) -> Int {
  if i < stretches.size { stretches[i].start } else { text_size }
}

pub fn reasons_for(stretch: Span, marks: [Mark]) -> List<Reason> {
  claim every reason: Reason {
    result.has(reason)
      == (any mark in marks { mark.reason == reason and stretch.contains(mark.span) })
  }

  inside = marks.filter(mark => stretch.contains(mark.span))
  Reason.all.filter(reason => inside.any(mark => mark.reason == reason))
}

// ## What must never happen

// No marked byte is in any of the gaps, which are all that `redact` copies.
pub proof fn marked_text_is_never_shown(
  text: Str,
  marks: [Mark],
  mark: Mark,
  position: Int,
  i: Int,
) {
  spec hidden = hidden_stretches(text, marks)

  require marks.has(mark), mark.span.start <= position < mark.span.end, 0 <= i <= hidden.size

  claim not (gap_start(hidden, i) <= position < gap_end(hidden, i, text.size))
}

// Two marks that overlap or touch never get a placeholder each.
pub proof fn overlapping_marks_merge(text: Str, marks: [Mark], first: Mark, second: Mark) {
  require marks.has(first), marks.has(second)
  require first.span.start <= second.span.end, second.span.start <= first.span.end
  claim any stretch in hidden_stretches(text, marks) {
    stretch.contains(first.span) and stretch.contains(second.span)
  }
}

// Two documents have the same public copy if they agree outside their hidden stretches, and in the
// reasons for those. What's inside the stretches, how long they are and how many marks made them
// can all differ.
pub proof fn a_copy_tells_nothing_of_what_is_hidden(
  text: Str,
  marks: [Mark],
  other_text: Str,
  other_marks: [Mark],
) {
  spec hidden = hidden_stretches(text, marks)
  spec other = hidden_stretches(other_text, other_marks)

  require hidden.size == other.size
  require every i in 0..=hidden.size {
    text.slice(gap_start(hidden, i), gap_end(hidden, i, text.size)) is some(shown)
      and other_text.slice(gap_start(other, i), gap_end(other, i, other_text.size)) == shown
  }

  require every i in 0..hidden.size {
    reasons_for(hidden[i], marks) == reasons_for(other[i], other_marks)
  }

  claim if redact(text, marks) returns one_copy {
    if redact(other_text, other_marks) returns other_copy { one_copy == other_copy }
  }
}
