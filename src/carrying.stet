// Carries marks from one version of a text to the next.
import diff
import unicode
import ../share/span { Span }
import ./redaction { Mark }
import ./words

// A run of the old text, and the run that took its place. Either may be empty.
data Replacement { old_start: Int, old_end: Int, new_start: Int, new_end: Int }

// A mark moves with its words. If they were retyped, it covers whatever replaced them, since it's
// safer to hide too much. It only goes if nothing is left of it.
pub fn carry(marks: [Mark], before: Str, after: Str) -> List<Mark> {
  changes = replacements(before, after)
  var carried = List<Mark>()
  for mark in marks {
    (start, end) = (moved_start(mark.span.start, changes), moved_end(mark.span.end, changes))
    if start >= end or unicode.trim(after[start..end]).is_empty() { continue }
    moved = Mark { span: Span { start, end }, reason: mark.reason }
    if not carried.has(moved) { carried.push(moved) }
  }

  carried
}

fn replacements(before: Str, after: Str) -> List<Replacement> {
  var changes = List<Replacement>(), old_end = 0, new_end = 0
  for segment in diff.words(before, after) {
    (old_start, new_start) = (old_end, new_end)
    if segment.kind is not :added { old_end += segment.text.size }
    if segment.kind is not :removed { new_end += segment.text.size }
    if segment.kind is :same { continue }

    // A replacement comes as a removal and then an addition.
    if changes.last() is some(last) and last.old_end == old_start {
      changes[changes.size - 1] = Replacement { ..last, old_end, new_end }
    } else {
      changes.push(Replacement { old_start, old_end, new_start, new_end })
    }
  }

  changes
}

fn moved_start(start: Int, changes: [Replacement]) -> Int {
  change = changes.last_where(it => it.old_start <= start) else return start
  if start < change.old_end { change.new_start } else { start - change.old_end + change.new_end }
}

fn moved_end(end: Int, changes: [Replacement]) -> Int {
  change = changes.last_where(it => it.old_start < end) else return end
  change.new_end + max(0, end - change.old_end)
}

// The keys of the words that a public copy shows.
pub fn shown_words(text: Str, marks: [Mark]) -> List<Text> {
  redaction.redact(text, marks).flat_map(passage => words.keys(passage.text))
}
