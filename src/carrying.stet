// Carries marks from one version of a text to the next.
import diff
import unicode
import ../share/span { Span }
import ./ink
import ./redaction { Mark }
import ./rewrapping { Rewrap }
import ./words { Counts, Word }

// A run of the old text, and the run that took its place. Either may be empty.
data Replacement { old_start: Int, old_end: Int, new_start: Int, new_end: Int }

// Replacements that have only spacing and punctuation between them, as the words that they took out
// and put in. It `is_word_for_word` if each of them put in as many as it took out.
data Rewrite { removed: List<Span> = [], added: List<Span> = [], is_word_for_word: Bool = true }

// A mark in the old text, and where it is in the new one, if it's anywhere. `others` are further
// places that it may belong, each of which gets a mark too.
pub data Carried { mark: Mark, span: Span?, others: List<Span> = [] }

type Version { text: Str, words: List<Word> }
  claim words.are_the_words(@words, @text)

// `typed` has the keys of the words that come more often after the edit.
data Comparison {
  before: Version,
  after: Version,
  changes: List<Replacement>,
  rewrites: List<Rewrite>,
  typed: Set<Text>,
}

// Two versions of a text can't always tell where words went, so this may be wrong.
// `Document.retyped` checks that it does no harm.
pub fn carry(marks: [Mark], before: Str, after: Str) -> List<Carried> {
  claim result.size == marks.size and every i, mark in marks { result[i].mark == mark }
  claim every one in result { stays_through_a_rewrap(one, before, after) }
  claim every one in result {
    follows_its_passage(one, before, after) or is_respaced(one, before, after)
  }

  (rewrap, comparison) = (Rewrap(before, after), Comparison(before, after))
  marks.map(mark => {
    // The comparison minds spacing, so it can take a moved line break for a moved name. It only
    // overrules the rewrap if the edit does more than proofread, and its own place fits as well.
    kept = rewrap.place_of(mark.span) else return comparison.follow(mark)
    if rewrap.is_proofreading { return Carried { mark, span: kept } }
    guess = comparison.follow(mark)
    is_overruled = guess.places().any(it => not rewrap.fits_better(mark.span, kept, it))
    if is_overruled { guess } else { Carried { mark, span: kept } }
  })
}

fn Carried.places(self) -> List<Span> {
  if @span is some(span) { [span] + @others } else { @others }
}

pub fn new_marks(carried: [Carried]) -> List<Mark> {
  claim every one in carried {
    if one.span is some(span) { result.has(Mark { span, reason: one.mark.reason }) }
  }

  claim every mark in result {
    any one in carried {
      mark.reason == one.mark.reason and (one.span == mark.span or one.others.has(mark.span))
    }
  }

  var marks = Set<Mark>()
  for one in carried {
    if one.span is some(span) { marks.add(Mark { span, reason: one.mark.reason }) }
    for span in one.others { marks.add(Mark { span, reason: one.mark.reason }) }
  }

  marks.keys()
}

fn Comparison.new(before: Str, after: Str) -> Comparison {
  claim result.before.text == before and result.after.text == after
  claim if adds_no_word(before, after) {
    every key: Text { not result.typed.has(key) }
  }

  (old_words, new_words) = (words.of(before), words.of(after))
  changes = replacements(before, after)
  Comparison {
    rewrites: rewrites(changes, before, after),
    changes,
    typed: Counts(new_words.map(it => it.key)).surplus(Counts(old_words.map(it => it.key))),
    before: Version { text: before, words: old_words },
    after: Version { text: after, words: new_words },
  }
}

fn Comparison.follow(self, mark: Mark) -> Carried {
  proved require if adds_no_word(@before.text, @after.text) {
    every key: Text { not @typed.has(key) }
  }

  claim result.mark == mark and follows_its_passage(result, @before.text, @after.text)

  replaced = in_place(mark.span, @changes, @after.text)
  if replaced is some(span) and @stands_at(span, mark.span, @after) {
    return Carried { mark, span }
  }

  stayed = @widened(replaced, mark.span)
  others = @narrowed(replaced, stayed, mark.span)
  moved = @moved_to(mark.span) else return Carried { mark, span: stayed, others }
  if stayed is some(span) and @may_be_correction(mark.span, span, moved) {
    return if span.contains(moved) {
      Carried { mark, span, others }
    } else {
      Carried { mark, span: moved, others: [span] + others }
    }
  }

  Carried { mark, span: moved }
}

// ## A passage that has been rewrapped

spec fn stays_through_a_rewrap(one: Carried, before: Str, after: Str) -> Bool {
  not (ink.is_only_respaced(before, after) and ink.is_in(one.mark.span, before))
    or (one.others.is_empty()
      and one.span is some(span)
      and ink.is_same_place(span, after, one.mark.span, before))
}

spec fn is_respaced(one: Carried, before: Str, after: Str) -> Bool {
  one.span is some(span) and ink.is_copy(span, after, one.mark.span, before)
}

// ## A passage that has moved

// The mark may also take in new words that were typed around the passage.
spec fn follows_its_passage(one: Carried, before: Str, after: Str) -> Bool {
  every place: Span {
    if moves_to(place, after, one.mark.span, before) {
      one.span is some(span)
        and span.start <= place.start
        and place.end <= span.end
        and (span == place or not adds_no_word(before, after))
    }
  }
}

pub spec fn adds_no_word(before: Str, after: Str) -> Bool {
  every key: Text { words.times_in(after, key) <= words.times_in(before, key) }
}

// Whether the marked passage stands just once in `before`, and only at `place` in `after`.
pub spec fn moves_to(place: Span, after: Str, marked: Span, before: Str) -> Bool {
  stands_only_at(marked, before, marked, before) and stands_only_at(place, after, marked, before)
}

spec fn stands_only_at(place: Span, text: Str, marked: Span, before: Str) -> Bool {
  stands(place, text, marked, before)
    and (every other: Span {
      if stands(other, text, marked, before) { other == place }
    })
}

spec fn stands(place: Span, text: Str, marked: Span, before: Str) -> Bool {
  opaque

  marked.end <= before.size
    and place.end - place.start == marked.end - marked.start
    and appears_at(text, before.bytes[marked.start..marked.end], place.start)
    and (words.is_mid_word(before, marked.start) or not words.is_mid_word(text, place.start))
    and (words.is_mid_word(before, marked.end) or not words.is_mid_word(text, place.end))
}

// Where the passage is now, provided that it stands just once in each version.
fn Comparison.moved_to(self, marked: Span) -> Span? {
  claim every place: Span {
    if moves_to(place, @after.text, marked, @before.text) { result == place }
  }

  _ = try @only_place(marked, @before)
  @only_place(marked, @after)
}

fn Comparison.only_place(self, marked: Span, version: Version) -> Span? {
  claim every place: Span {
    (result == place) == stands_only_at(place, version.text, marked, @before.text)
  }

  passage = marked.read(@before.text)
  var found: Span? = none, from: Size = 0
  while next_place(passage, version.text, from) is some(span) {
    invariant every place: Span {
      (found == place) == (place.start < from and stands(place, version.text, marked, @before.text))
    }

    from = span.start + 1
    if not @stands_at(span, marked, version) { continue }
    if found is some(first) {
      prove first.start < span.start and stands(first, version.text, marked, @before.text)
      return none
    }

    found = span
  }

  found
}

fn next_place(passage: Str, text: Str, from: Size) -> Span? {
  claim if result is some(span) { from <= span.start and span.end == span.start + passage.size }
  claim every start in from..(result?.start else text.size) { not appears_at(text, passage, start) }

  distance = try text.bytes[from..].find_bytes(passage)
  Span { start: from + distance, end: from + distance + passage.size }
}

// A passage only starts or ends inside a word if it was marked that way. So "Ann" doesn't stand in
// "Annual".
fn Comparison.stands_at(self, span: Span, marked: Span, version: Version) -> Bool {
  claim result == stands(span, version.text, marked, @before.text)

  span.read(version.text) == marked.read(@before.text)
    and (not words.is_inside(version.words, span.start)
      or words.is_inside(@before.words, marked.start))
    and (not words.is_inside(version.words, span.end) or words.is_inside(@before.words, marked.end))
}

// If "Smyth" is corrected to "Smith", and "Smyth" is typed somewhere else, that looks like a move.
// So new words in a passage's old place stay hidden, unless the words beside it went too, and
// either made the same move or were reworded around it.
fn Comparison.may_be_correction(self, marked: Span, stayed: Span, moved: Span) -> Bool {
  if stayed.read(@after.text) == marked.read(@before.text) { return true }
  not @left_with_others(marked, stayed, moved)
    and words.touched(@after.words, stayed).any(it => @typed.has(it.key))
}

fn Comparison.left_with_others(self, marked: Span, stayed: Span, moved: Span) -> Bool {
  change = @changes.first_where(it => it.old_start <= marked.start and marked.end <= it.old_end)
    else return false
  removed = Span { start: change.old_start, end: change.old_end }
  (old_previous, old_next) = neighbors(words.touched(@before.words, removed), marked)
  (previous, next) = neighbors(@after.words, moved)
  is_reworded = stayed.contains(moved)
  (old_previous is not none and (is_reworded or previous == old_previous))
    or (old_next is not none and (is_reworded or next == old_next))
}

// The keys of the words just before and just after the span.
fn neighbors(all: [Word], span: Span) -> (Text?, Text?) {
  earlier = all[..all.partition_point(it => it.span.end <= span.start)]
  later = all[all.partition_point(it => it.span.start < span.end)..]
  (earlier.last()?.key, later.first()?.key)
}

// ## A passage that has stayed

// A mark stays with its words as the text around them changes. If they were retyped, it covers
// whatever replaced them, since it's safer to hide too much. It only goes if nothing is left of it.
fn in_place(span: Span, changes: [Replacement], after: Str) -> Span? {
  (start, end) = (moved_start(span.start, changes), moved_end(span.end, changes))
  if start >= end or unicode.trim(after[start..end]).is_empty() { return none }
  Span { start, end }
}

// The comparison may line up spaces and commas instead of words. It takes "Smyth\nand" becoming
// "\nSmith and" for one word deleted and another added. So where words may have crossed such
// things, the mark covers all the new ones.
fn Comparison.widened(self, replaced: Span?, marked: Span) -> Span? {
  var span = replaced
  for rewrite in @rewrites {
    if rewrite.is_word_for_word or extent(rewrite.removed)?.overlaps(marked) != true { continue }
    if extent(rewrite.added) is some(added) { span = added.joined(span else added) }
  }

  span
}

// A mark that has spread over its neighbors is only looked for as that whole phrase. So this gives
// a second one, on just the words that took the passage's place.
fn Comparison.narrowed(self, replaced: Span?, stayed: Span?, marked: Span) -> List<Span> {
  wide = stayed else return []
  (had, likely) = (words.touched(@before.words, marked), replaced else wide)
  start = @counterpart(had.first()?.span)?.start else likely.start
  end = @counterpart(had.last()?.span)?.end else likely.end
  if start >= end { return [] }
  narrow = Span { start, end }
  is_part = 0 < words.touched(@after.words, narrow).size < words.touched(@after.words, wide).size
  if is_part { [narrow] } else { [] }
}

// The word in the same position, if this one is in a rewrite that put in as many as it took out.
fn Comparison.counterpart(self, old_word: Span?) -> Span? {
  word = try old_word
  rewrite = try @rewrites.first_where(it => extent(it.removed)?.contains(word) == true)
  if rewrite.added.size != rewrite.removed.size { return none }
  rewrite.added[try rewrite.removed.find(word)]
}

fn extent(spans: [Span]) -> Span? { (try spans.first()).joined(try spans.last()) }

fn rewrites(changes: [Replacement], before: Str, after: Str) -> List<Rewrite> {
  var all = List<Rewrite>()
  for i, change in changes {
    if i == 0 or not words_between(before, changes[i - 1].old_end, change.old_start).is_empty() {
      all.push(Rewrite {})
    }

    edit rewrite = all[all.size - 1]
    rewrite.removed.append(words_between(before, change.old_start, change.old_end))
    rewrite.added.append(words_between(after, change.new_start, change.new_end))
    if rewrite.removed.size != rewrite.added.size { rewrite.is_word_for_word = false }
  }

  all
}

fn words_between(text: Str, start: Int, end: Int) -> List<Span> {
  words.of(text[start..end])
    .map(it => Span { start: start + it.span.start, end: start + it.span.end })
}

fn replacements(before: Str, after: Str) -> List<Replacement> {
  var changes = List<Replacement>(), old_end = 0, new_end = 0
  for segment in diff.words(before, after) {
    (old_start, new_start) = (old_end, new_end)
    if segment.kind is not :added { old_end += segment.text.size }
    if segment.kind is not :removed { new_end += segment.text.size }
    if segment.kind is :same { continue }

    // A replacement comes as a removal and then an addition.
    if changes.last() is some(last) and last.old_end == old_start {
      changes[changes.size - 1] = Replacement { ..last, old_end, new_end }
    } else {
      changes.push(Replacement { old_start, old_end, new_start, new_end })
    }
  }

  changes
}

fn moved_start(start: Int, changes: [Replacement]) -> Int {
  change = changes.last_where(it => it.old_start <= start) else return start
  if start < change.old_end { change.new_start } else { start - change.old_end + change.new_end }
}

fn moved_end(end: Int, changes: [Replacement]) -> Int {
  change = changes.last_where(it => it.old_start < end) else return end
  change.new_end + max(0, end - change.old_end)
}
