// Carries marks from one version of a text to the next.
import diff
import unicode
import ../share/span { Span }
import ./redaction { Mark }

// A run of the old text, and the run that took its place. Either may be empty.
data Replacement { old_start: Int, old_end: Int, new_start: Int, new_end: Int }

// A mark in the old text, and where it is in the new one, if it's anywhere.
pub data Carried { mark: Mark, span: Span? }

// Two versions of a text can't always tell where words went, so this may be wrong.
// `Document.retyped` checks that it does no harm.
pub fn carry(marks: [Mark], before: Str, after: Str) -> List<Carried> {
  claim result.size == marks.size and every i, mark in marks { result[i].mark == mark }

  changes = replacements(before, after)
  marks.map(mark => Carried { mark, span: in_place(mark.span, changes, after) })
}

pub fn new_marks(carried: [Carried]) -> List<Mark> {
  claim every one in carried {
    if one.span is some(span) { result.has(Mark { span, reason: one.mark.reason }) }
  }

  var marks = Set<Mark>()
  for one in carried {
    if one.span is some(span) { marks.add(Mark { span, reason: one.mark.reason }) }
  }

  marks.keys()
}

// A mark stays with its words as the text around them changes. If they were retyped, it covers
// whatever replaced them, since it's safer to hide too much. It only goes if nothing is left of it.
fn in_place(span: Span, changes: [Replacement], after: Str) -> Span? {
  (start, end) = (moved_start(span.start, changes), moved_end(span.end, changes))
  if start >= end or unicode.trim(after[start..end]).is_empty() { return none }
  Span { start, end }
}

fn replacements(before: Str, after: Str) -> List<Replacement> {
  var changes = List<Replacement>(), old_end = 0, new_end = 0
  for segment in diff.words(before, after) {
    (old_start, new_start) = (old_end, new_end)
    if segment.kind is not :added { old_end += segment.text.size }
    if segment.kind is not :removed { new_end += segment.text.size }
    if segment.kind is :same { continue }

    // A replacement comes as a removal and then an addition.
    if changes.last() is some(last) and last.old_end == old_start {
      changes[changes.size - 1] = Replacement { ..last, old_end, new_end }
    } else {
      changes.push(Replacement { old_start, old_end, new_start, new_end })
    }
  }

  changes
}

fn moved_start(start: Int, changes: [Replacement]) -> Int {
  change = changes.last_where(it => it.old_start <= start) else return start
  if start < change.old_end { change.new_start } else { start - change.old_end + change.new_end }
}

fn moved_end(end: Int, changes: [Replacement]) -> Int {
  change = changes.last_where(it => it.old_start < end) else return end
  change.new_end + max(0, end - change.old_end)
}
