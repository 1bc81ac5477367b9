// Turns a text and its marks into a public copy.
import unicode
import ../share/reasons { Reason }
import ../share/span { Span }
import ./character_kinds

pub data Mark { span: Span, reason: Reason }

// A public copy is a list of these. Each has some text that's shown, and the reasons for the hidden
// stretch that follows it. Nothing follows the last one, so it has no reasons. There's no room here
// for what was hidden, or for its length.
pub data VisibleText { text: Text, reasons: List<Reason> }

// Merges the marks into the stretches that are hidden.
pub fn hidden_stretches(text: Str, marks: [Mark]) -> List<Span> {
  // The stretches are in order, with some text between each two.
  claim are_apart(result)
  claim every mark in marks { is_within(mark.span, result) }
  claim every stretch in result { is_justified(stretch, text, marks) }
  claim every i in 1..result.size { not is_spacing(text, result[i - 1].end, result[i].start) }
  claim never panics

  var stretches = List<Span>()
  in_order = marks.sorted_by(mark => mark.span.start)
  for done, mark in in_order {
    invariant are_apart(stretches)
    invariant every i in 0..done { is_within(in_order[i].span, stretches) }
    invariant every stretch in stretches {
      done > 0 and stretch.start <= in_order[done - 1].span.start
    }

    invariant every stretch in stretches { is_justified(stretch, text, marks) }

    add_span(edit stretches, text, mark.span)
  }

  stretches
}

spec fn are_apart(spans: [Span]) -> Bool {
  every later in 0..spans.size {
    every earlier in 0..later { spans[earlier].end < spans[later].start }
  }
}

pub spec fn is_within(span: Span, stretches: [Span]) -> Bool {
  any stretch in stretches { stretch.start <= span.start and span.end <= stretch.end }
}

// Whether it runs from a mark to a mark, and each of its bytes is marked or else is only spacing.
spec fn is_justified(stretch: Span, text: Str, marks: [Mark]) -> Bool {
  (any mark in marks { mark.span.start == stretch.start })
    and (any mark in marks { mark.span.end == stretch.end })
    and (every position in stretch.start..stretch.end {
      (any mark in marks { mark.span.start <= position < mark.span.end })
        or is_in_spacing(position, text, marks)
    })
}

// Whether it's in some spacing that has a mark at each end.
spec fn is_in_spacing(position: Int, text: Str, marks: [Mark]) -> Bool {
  any earlier in marks {
    any later in marks {
      earlier.span.end <= position < later.span.start
        and is_spacing(text, earlier.span.end, later.span.start)
    }
  }
}

// The claims' own account of spacing: white space and invisible characters, with no blank line.
spec fn is_spacing(text: Str, start: Size, end: Size) -> Bool {
  text.slice(start, end) is some(between)
    and (every char in between.chars {
      char.is_space() or unicode.category(char) is :control or unicode.is_default_ignorable(char)
    })
    and between.bytes.count_of('\n') <= 1
}

fn add_span(edit stretches: List<Span>, text: Str, span: Span) {
  proved require are_apart(stretches), every stretch in stretches { stretch.start <= span.start }
  claim are_apart(stretches) and is_within(span, stretches)
  claim every i, earlier in old stretches { i < stretches.size and stretches[i].contains(earlier) }

  if stretches.last() is some(last) and runs_into(last, span, text) {
    stretches[stretches.size - 1] = Span { start: last.start, end: max(last.end, span.end) }
  } else {
    stretches.push(span)
  }
}

fn runs_into(earlier: Span, later: Span, text: Str) -> Bool {
  later.start <= earlier.end or is_mere_spacing(text, Span { start: earlier.end, end: later.start })
}

// Two placeholders with only a space between them would tell how many words a name has. A blank
// line is kept, so that a title stays apart from the text below it.
fn is_mere_spacing(text: Str, gap: Span) -> Bool {
  claim result == is_spacing(text, gap.start, gap.end)

  between = text.slice(gap.start, gap.end) else return false
  between.chars.all(character_kinds.is_unseen) and between.count("\n") < 2
}

pub fn redact(text: Str, marks: [Mark]) -> List<VisibleText> {
  spec hidden = hidden_stretches(text, marks)
  claim result.size == hidden.size + 1
  claim every i in 0..result.size { shown_text(text, hidden, i) == result[i].text }
  claim every i in 0..hidden.size { result[i].reasons == reasons_for(hidden[i], marks) }
  claim result[hidden.size].reasons.is_empty()

  stretches = hidden_stretches(text, marks)
  List.filled_by(stretches.size + 1, i => VisibleText {
    text: text[gap_start(stretches, i)..gap_end(stretches, i, text.size)],
    reasons: if i < stretches.size { reasons_for(stretches[i], marks) } else { [] },
  })
}

// Gap `i` is the text that's shown before stretch `i`, and the last gap runs to the end.
fn gap_start(stretches: [Span], i: Int) -> Int {
  if i == 0 { 0 } else { stretches[i - 1].end }
}

fn gap_end(stretches: [Span], i: Int, text_size: Int) -> Int {
  if i < stretches.size { stretches[i].start } else { text_size }
}

// The claims' own account of where visible text `i` starts and ends. Keep it apart from the code's.
spec fn shown_range(text: Str, hidden: [Span], i: Int) -> (Size, Size) {
  require 0 <= i <= hidden.size

  if hidden.is_empty() { return (0, text.size) }
  if i == 0 { return (0, hidden[0].start) }
  if i == hidden.size { return (hidden[i - 1].end, text.size) }
  (hidden[i - 1].end, hidden[i].start)
}

spec fn shown_text(text: Str, hidden: [Span], i: Int) -> Str? {
  require 0 <= i <= hidden.size

  (start, end) = shown_range(text, hidden, i)
  text.slice(start, end)
}

spec fn is_marked_for(reason: Reason, stretch: Span, marks: [Mark]) -> Bool {
  any mark in marks {
    mark.reason == reason and stretch.start <= mark.span.start and mark.span.end <= stretch.end
  }
}

pub fn reasons_for(stretch: Span, marks: [Mark]) -> List<Reason> {
  // Each comes once, in the table's order, so they don't tell how many marks there were, or where.
  claim result == Reason.all.filter(reason => is_marked_for(reason, stretch, marks))

  inside = marks.filter(mark => stretch.contains(mark.span))
  Reason.all.filter(reason => inside.any(mark => mark.reason == reason))
}

// ## What must never happen

// No marked byte is in any of the ranges that `redact` copies.
pub proof fn marked_text_is_never_shown(
  text: Str,
  marks: [Mark],
  mark: Mark,
  position: Int,
  i: Int,
) {
  spec hidden = hidden_stretches(text, marks)

  require marks.has(mark), mark.span.start <= position < mark.span.end, 0 <= i <= hidden.size

  claim not (shown_range(text, hidden, i).0 <= position < shown_range(text, hidden, i).1)
}

// Two marks that overlap or touch never get a placeholder each.
pub proof fn overlapping_marks_merge(text: Str, marks: [Mark], first: Mark, second: Mark) {
  require marks.has(first), marks.has(second)
  require first.span.start <= second.span.end, second.span.start <= first.span.end
  claim any stretch in hidden_stretches(text, marks) {
    is_within(first.span, [stretch]) and is_within(second.span, [stretch])
  }
}

// Two documents have the same public copy if they agree outside their hidden stretches, and in the
// reasons for those. What's inside the stretches, how long they are and how many marks made them
// can all differ.
pub proof fn a_copy_tells_nothing_of_what_is_hidden(
  text: Str,
  marks: [Mark],
  other_text: Str,
  other_marks: [Mark],
) {
  spec hidden = hidden_stretches(text, marks)
  spec other = hidden_stretches(other_text, other_marks)

  require hidden.size == other.size
  require every i in 0..=hidden.size {
    shown_text(text, hidden, i) == shown_text(other_text, other, i)
  }

  require every i in 0..hidden.size {
    every reason: Reason {
      is_marked_for(reason, hidden[i], marks) == is_marked_for(reason, other[i], other_marks)
    }
  }

  claim if redact(text, marks) returns one_copy {
    if redact(other_text, other_marks) returns other_copy { one_copy == other_copy }
  }
}

// The same for one secret, in terms of nothing but the text and its marks. Whatever the secret is,
// and however many marks cover it, the copy has just what's before it and what's after it.
pub proof fn a_secret_leaves_only_its_surroundings(text: Str, marks: [Mark], secret: Span) {
  require secret.end <= text.size
  require every mark in marks {
    secret.start <= mark.span.start and mark.span.end <= secret.end
  }

  require every position in secret.start..secret.end {
    any mark in marks { mark.span.start <= position < mark.span.end }
  }

  claim if redact(text, marks) returns visible {
    visible.size == 2
      and visible[0].text == text.bytes[..secret.start]
      and visible[0].reasons == Reason.all.filter(reason => marks.any(it => it.reason == reason))
      and visible[1].text == text.bytes[secret.end..]
      and visible[1].reasons.is_empty()
  }

  spec hidden = hidden_stretches(text, marks)
  prove any mark in marks { mark.span.start <= secret.start < mark.span.end }
  prove every stretch in hidden { secret.start <= stretch.start and stretch.end <= secret.end }
  prove hidden.size > 0 and hidden[0].start == secret.start

  // The byte after the first stretch isn't marked, so it isn't in the secret.
  prove every mark in marks { not (mark.span.start <= hidden[0].end < mark.span.end) }
  prove hidden[0].end == secret.end
  prove if hidden.size > 1 { hidden[0].end < hidden[1].start }
  prove hidden.size == 1
}
