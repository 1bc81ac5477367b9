// Compares the lines that hold marked text, before and after an edit. Marks are carried by
// guesswork, which is only trusted if none of those lines has changed.
import ../share/span { Span }
import ./document { Document }
import ./redaction { Mark }

// The marks are in order, and count from the start of the line. Lines that one mark runs across are
// taken as one, since changing any of them changes that mark.
pub data MarkedLine { text: Text, marks: List<Mark> }

pub fn differ(before: Document, after: Document) -> Bool {
  claim result != are_same(before, after)

  not lost(before, after).is_empty() or not lost(after, before).is_empty()
}

// The marked lines that `before` has and `after` doesn't, or has fewer times.
pub fn lost(before: Document, after: Document) -> List<MarkedLine> {
  claim every line: MarkedLine {
    result.count_of(line) == max(0, of(before).count_of(line) - of(after).count_of(line))
  }

  var missing = of(before)
  kept = of(after)
  for done, next in kept {
    invariant every line: MarkedLine {
      missing.count_of(line) == max(0, of(before).count_of(line) - kept[..done].count_of(line))
    }

    if missing.find(next) is some(at) { _ = missing.remove(at) }
  }

  missing
}

fn of(typed: Document) -> List<MarkedLine> {
  claim result.size == places(typed).size
  claim every i, line in places(typed) { is_copy_of(result[i], line, typed) }

  places(typed).map(line => MarkedLine(typed, line))
}

fn MarkedLine.new(typed: Document, line: Span) -> MarkedLine {
  claim is_copy_of(result, line, typed)

  marks = typed.marks.filter(it => line.contains(it.span)).map(it => Mark {
    span: Span { start: it.span.start - line.start, end: it.span.end - line.start },
    reason: it.reason,
  })

  MarkedLine {
    text: line.read(typed.text),
    marks: marks.sorted_by(it => (it.span.start, it.span.end, Int(it.reason))),
  }
}

fn places(typed: Document) -> List<Span> {
  claim every line: Span { result.count_of(line) == Int(is_marked_line(line, typed)) }
  claim every mark in typed.marks { redaction.is_within(mark.span, result) }

  is_marked = marked_bytes(typed)
  var found = List<Span>(), start: Size = 0
  for end in 0..=typed.text.size {
    invariant start <= end and (start == 0 or ends_line(start - 1, typed))
    invariant every inside in start..end { not ends_line(inside, typed) }
    invariant every line: Span {
      found.count_of(line) == Int(is_marked_line(line, typed) and line.end < end)
    }

    invariant every mark in typed.marks {
      start <= mark.span.start or redaction.is_within(mark.span, found)
    }

    if end < typed.text.size and (typed.text[end] != '\n' or is_marked[end]) { continue }
    prove every mark in typed.marks {
      if start <= mark.span.start < end { mark.span.end <= end and is_marked[mark.span.start] }
    }

    if is_marked[start..end].has(true) { found.push(Span { start, end }) }
    start = end + 1
  }

  found
}

fn marked_bytes(typed: Document) -> List<Bool> {
  claim result.size == typed.text.size
  claim every at, byte in result { byte == is_in_mark(at, typed.marks) }

  var is_marked = List.filled(typed.text.size, false)
  for done, mark in typed.marks {
    invariant is_marked.size == typed.text.size
    invariant every at, byte in is_marked { byte == is_in_mark(at, typed.marks[..done]) }

    is_marked[mark.span.start..mark.span.end].fill(true)
  }

  is_marked
}

// ## What the claims mean

// Whether they have the same marked lines, with the same marks, in any order.
pub spec fn are_same(before: Document, after: Document) -> Bool {
  is_permutation(of(before), of(after))
}

spec fn ends_line(position: Int, typed: Document) -> Bool {
  position == typed.text.size
    or (typed.text.bytes.get(position) == '\n' and not is_in_mark(position, typed.marks))
}

spec fn is_in_mark(position: Int, marks: [Mark]) -> Bool {
  any mark in marks { mark.span.start <= position < mark.span.end }
}

spec fn is_marked_line(line: Span, typed: Document) -> Bool {
  (line.start == 0 or ends_line(line.start - 1, typed))
    and (every inside in line.start..line.end { not ends_line(inside, typed) })
    and ends_line(line.end, typed)
    and (any mark in typed.marks { line.start <= mark.span.start and mark.span.end <= line.end })
}

spec fn is_copy_of(copied: MarkedLine, line: Span, typed: Document) -> Bool {
  typed.text.slice(line.start, line.end) == copied.text
    and (every mark in typed.marks {
      not (line.start <= mark.span.start and mark.span.end <= line.end)
        or (any kept in copied.marks { is_moved(kept, mark, line.start) })
    })
    and (every kept in copied.marks {
      any mark in typed.marks {
        is_moved(kept, mark, line.start) and mark.span.end <= line.end
      }
    })
}

spec fn is_moved(from: Mark, to: Mark, distance: Int) -> Bool {
  to.reason == from.reason
    and to.span.start == from.span.start + distance
    and to.span.end == from.span.end + distance
}

// ## What must never happen

// If two versions have the same marked lines, no mark was lost, moved along its line or reshaped,
// and nothing was typed on its line. Swapping the two shows that no mark was added.
pub proof fn no_mark_is_disturbed(before: Document, after: Document, mark: Mark) {
  require are_same(before, after), before.marks.has(mark)
  claim any was in places(before) {
    any now in places(after) {
      was.contains(mark.span)
        and after.text.slice(now.start, now.end) == before.text.slice(was.start, was.end)
        and (any kept in after.marks { is_moved(mark, kept, now.start - was.start) })
    }
  }

  prove every line in of(before) { of(after).has(line) }
}
