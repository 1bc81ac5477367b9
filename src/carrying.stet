// Carries marks from one version of a text to the next.
import diff
import unicode
import ../share/span { Span }
import ./redaction { Mark }
import ./words { Counts, Word }

// A run of the old text, and the run that took its place. Either may be empty.
data Replacement { old_start: Int, old_end: Int, new_start: Int, new_end: Int }

// A mark in the old text, and where it is in the new one, if it's anywhere. One that has moved also
// covers a `correction` that was typed where it stood.
pub data Carried { mark: Mark, span: Span?, correction: Span? = none }

data Version { text: Str, words: List<Word> }

// `typed` has the keys of the words that come more often after the edit.
data Comparison { before: Version, after: Version, changes: List<Replacement>, typed: Set<Text> }

// Two versions of a text can't always tell where words went, so this may be wrong.
// `Document.retyped` checks that it does no harm.
pub fn carry(marks: [Mark], before: Str, after: Str) -> List<Carried> {
  claim result.size == marks.size and every i, mark in marks { result[i].mark == mark }

  comparison = Comparison(before, after)
  marks.map(mark => comparison.follow(mark))
}

pub fn new_marks(carried: [Carried]) -> List<Mark> {
  claim every one in carried {
    if one.span is some(span) { result.has(Mark { span, reason: one.mark.reason }) }
  }

  var marks = Set<Mark>()
  for one in carried {
    if one.span is some(span) { marks.add(Mark { span, reason: one.mark.reason }) }
    if one.correction is some(span) { marks.add(Mark { span, reason: one.mark.reason }) }
  }

  marks.keys()
}

fn Comparison.new(before: Str, after: Str) -> Comparison {
  (old_words, new_words) = (words.of(before), words.of(after))
  Comparison {
    changes: replacements(before, after),
    typed: Counts(new_words.map(it => it.key)).surplus(Counts(old_words.map(it => it.key))),
    before: Version { text: before, words: old_words },
    after: Version { text: after, words: new_words },
  }
}

fn Comparison.follow(self, mark: Mark) -> Carried {
  stayed = in_place(mark.span, @changes, @after.text)
  if stayed is some(span) and @stands_at(span, mark.span, @after) { return Carried { mark, span } }
  moved = @moved_to(mark.span) else return Carried { mark, span: stayed }
  if stayed is some(span) and @may_be_correction(mark.span, span) {
    return if span.contains(moved) {
      Carried { mark, span }
    } else {
      Carried { mark, span: moved, correction: span }
    }
  }

  Carried { mark, span: moved }
}

// ## A passage that has moved

// Where the passage is now, provided that it stands just once in each version.
fn Comparison.moved_to(self, marked: Span) -> Span? {
  _ = try @only_place(marked, @before)
  @only_place(marked, @after)
}

fn Comparison.only_place(self, marked: Span, version: Version) -> Span? {
  passage = marked.read(@before.text)
  var found: Span? = none, from = 0
  while version.text.bytes[from..].find_bytes(passage) is some(distance) {
    span = Span { start: from + distance, end: from + distance + passage.size }
    from = span.start + 1
    if not @stands_at(span, marked, version) { continue }
    if found is not none { return none }
    found = span
  }

  found
}

// A passage only starts or ends inside a word if it was marked that way. So "Ann" doesn't stand in
// "Annual".
fn Comparison.stands_at(self, span: Span, marked: Span, version: Version) -> Bool {
  span.read(version.text) == marked.read(@before.text)
    and (not words.is_inside(version.words, span.start)
      or words.is_inside(@before.words, marked.start))
    and (not words.is_inside(version.words, span.end) or words.is_inside(@before.words, marked.end))
}

// If "Smyth" is corrected to "Smith", and "Smyth" is typed somewhere else, that looks like a move.
// So new words in a passage's old place stay hidden, unless it left along with the words beside it.
fn Comparison.may_be_correction(self, marked: Span, stayed: Span) -> Bool {
  if stayed.read(@after.text) == marked.read(@before.text) { return true }
  not @left_with_others(marked)
    and words.touched(@after.words, stayed).any(it => @typed.has(it.key))
}

fn Comparison.left_with_others(self, marked: Span) -> Bool {
  change = @changes.first_where(it => it.old_start <= marked.start and marked.end <= it.old_end)
    else return false
  removed = Span { start: change.old_start, end: change.old_end }
  words.touched(@before.words, removed).size > words.touched(@before.words, marked).size
}

// ## A passage that has stayed

// A mark stays with its words as the text around them changes. If they were retyped, it covers
// whatever replaced them, since it's safer to hide too much. It only goes if nothing is left of it.
fn in_place(span: Span, changes: [Replacement], after: Str) -> Span? {
  (start, end) = (moved_start(span.start, changes), moved_end(span.end, changes))
  if start >= end or unicode.trim(after[start..end]).is_empty() { return none }
  Span { start, end }
}

fn replacements(before: Str, after: Str) -> List<Replacement> {
  var changes = List<Replacement>(), old_end = 0, new_end = 0
  for segment in diff.words(before, after) {
    (old_start, new_start) = (old_end, new_end)
    if segment.kind is not :added { old_end += segment.text.size }
    if segment.kind is not :removed { new_end += segment.text.size }
    if segment.kind is :same { continue }

    // A replacement comes as a removal and then an addition.
    if changes.last() is some(last) and last.old_end == old_start {
      changes[changes.size - 1] = Replacement { ..last, old_end, new_end }
    } else {
      changes.push(Replacement { old_start, old_end, new_start, new_end })
    }
  }

  changes
}

fn moved_start(start: Int, changes: [Replacement]) -> Int {
  change = changes.last_where(it => it.old_start <= start) else return start
  if start < change.old_end { change.new_start } else { start - change.old_end + change.new_end }
}

fn moved_end(end: Int, changes: [Replacement]) -> Int {
  change = changes.last_where(it => it.old_start < end) else return end
  change.new_end + max(0, end - change.old_end)
}
