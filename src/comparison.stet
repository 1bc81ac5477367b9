// Compares two versions of a text word by word, minding their spacing, to find what's now in a
// passage's place and where the passage has moved to. carrying.stet chooses between those.
import diff
import unicode
import ../share/span { Span }
import ./words/edit_words { Counts, Word }

// A run of the old text, and the run that took its place. Either may be empty.
data Change { old_start: Int, old_end: Int, new_start: Int, new_end: Int }

// Changes that have only spacing and punctuation between them, as the words that they took out
// and put in. It `is_word_for_word` if each of them put in as many as it took out.
data Rewrite { removed: List<Span> = [], added: List<Span> = [], is_word_for_word: Bool = true }

pub type Version { pub readonly text: Str, words: List<Word> }
  claim edit_words.are_the_words(@words, @text)

pub type Comparison {
  pub readonly before: Version,
  pub readonly after: Version,
  changes: List<Change>,
  rewrites: List<Rewrite>,
  typed: Set<Text>,  // the keys of the words that come more often after the edit
}
  claim if adds_no_word(@before.text, @after.text) {
    every key: Text { not @typed.has(key) }
  }

pub fn Comparison.new(before: Str, after: Str) -> Comparison {
  claim result.before.text == before and result.after.text == after

  (old_words, new_words) = (edit_words.of(before), edit_words.of(after))
  changes = changes_between(before, after)
  Comparison {
    rewrites: rewrites(changes, before, after),
    changes,
    typed: Counts(new_words.map(it => it.key)).surplus(Counts(old_words.map(it => it.key))),
    before: Version { text: before, words: old_words },
    after: Version { text: after, words: new_words },
  }
}

// ## What's in a passage's place

pub type InPlace = unchanged(Span) | replaced(Replacement) | deleted

// `whole` may have spread over the passage's neighbors, and is only looked for as that whole
// phrase. So `core` is then just the words that took the passage's own place, if those can be told.
pub data Replacement { whole: Span, core: Span? }

pub fn Comparison.in_place_of(self, marked: Span) -> InPlace {
  claim if result is :unchanged(span) { stands(span, @after.text, marked, @before.text) }

  lined_up = @lined_up_with(marked)
  if lined_up is some(span) and @stands_at(span, marked, @after) { return :unchanged(span) }
  whole = @widened(lined_up, marked) else return :deleted
  :replaced(Replacement { whole, core: @core_of(whole, lined_up else whole, marked) })
}

// If one of the passage's ends is in a change, this takes in all of that, since it's safer to hide
// too much.
fn Comparison.lined_up_with(self, marked: Span) -> Span? {
  (start, end) = (new_start_of(marked.start, @changes), new_end_of(marked.end, @changes))
  if start >= end or unicode.trim(@after.text[start..end]).is_empty() { return none }
  Span { start, end }
}

fn new_start_of(start: Int, changes: [Change]) -> Int {
  change = changes.last_where(it => it.old_start <= start) else return start
  if start < change.old_end { change.new_start } else { start - change.old_end + change.new_end }
}

fn new_end_of(end: Int, changes: [Change]) -> Int {
  change = changes.last_where(it => it.old_start < end) else return end
  change.new_end + max(0, end - change.old_end)
}

// The comparison may line up spaces and commas instead of words. It takes "Smyth\nand" becoming
// "\nSmith and" for one word deleted and another added. So where words may have crossed such
// things, this covers all the new ones.
fn Comparison.widened(self, lined_up: Span?, marked: Span) -> Span? {
  var span = lined_up
  for rewrite in @rewrites {
    if rewrite.is_word_for_word or extent(rewrite.removed)?.overlaps(marked) != true { continue }
    if extent(rewrite.added) is some(added) { span = added.joined(span else added) }
  }

  span
}

// It runs between the counterparts of the passage's first and last words. An end whose word has
// none is taken from `likely`.
fn Comparison.core_of(self, whole: Span, likely: Span, marked: Span) -> Span? {
  had = edit_words.touched(@before.words, marked)
  start = @counterpart(had.first()?.span)?.start else likely.start
  end = @counterpart(had.last()?.span)?.end else likely.end
  if start >= end { return none }
  core = Span { start, end }
  is_smaller =
    0 < edit_words.touched(@after.words, core).size < edit_words.touched(@after.words, whole).size
  if is_smaller { core } else { none }
}

// The word in the same position, if this one is in a rewrite that put in as many as it took out.
fn Comparison.counterpart(self, old_word: Span?) -> Span? {
  word = try old_word
  rewrite = try @rewrites.first_where(it => extent(it.removed)?.contains(word) == true)
  if rewrite.added.size != rewrite.removed.size { return none }
  rewrite.added[try rewrite.removed.find(word)]
}

fn extent(spans: [Span]) -> Span? { (try spans.first()).joined(try spans.last()) }

fn rewrites(changes: [Change], before: Str, after: Str) -> List<Rewrite> {
  var all = List<Rewrite>()
  for i, change in changes {
    if i == 0 or not words_between(before, changes[i - 1].old_end, change.old_start).is_empty() {
      all.push(Rewrite {})
    }

    edit rewrite = all[all.size - 1]
    rewrite.removed.append(words_between(before, change.old_start, change.old_end))
    rewrite.added.append(words_between(after, change.new_start, change.new_end))
    if rewrite.removed.size != rewrite.added.size { rewrite.is_word_for_word = false }
  }

  all
}

fn words_between(text: Str, start: Int, end: Int) -> List<Span> {
  edit_words.of(text[start..end])
    .map(it => Span { start: start + it.span.start, end: start + it.span.end })
}

fn changes_between(before: Str, after: Str) -> List<Change> {
  var changes = List<Change>(), old_end = 0, new_end = 0
  for segment in diff.words(before, after) {
    (old_start, new_start) = (old_end, new_end)
    if segment.kind is not :added { old_end += segment.text.size }
    if segment.kind is not :removed { new_end += segment.text.size }
    if segment.kind is :same { continue }

    // A change comes as a removal and then an addition.
    if changes.last() is some(last) and last.old_end == old_start {
      changes[changes.size - 1] = Change { ..last, old_end, new_end }
    } else {
      changes.push(Change { old_start, old_end, new_start, new_end })
    }
  }

  changes
}

// ## Where a passage has moved to

// Where the passage is now, provided that it stands just once in each version.
pub fn Comparison.moved_to(self, marked: Span) -> Span? {
  claim every place: Span {
    if moves_to(place, @after.text, marked, @before.text) { result == place }
  }

  _ = try @only_place(marked, @before)
  @only_place(marked, @after)
}

fn Comparison.only_place(self, marked: Span, version: Version) -> Span? {
  claim every place: Span {
    (result == place) == stands_only_at(place, version.text, marked, @before.text)
  }

  passage = marked.read(@before.text)
  var found: Span? = none, from: Size = 0
  while next_place(passage, version.text, from) is some(span) {
    invariant every place: Span {
      (found == place) == (place.start < from and stands(place, version.text, marked, @before.text))
    }

    from = span.start + 1
    if not @stands_at(span, marked, version) { continue }
    if found is some(first) {
      prove first.start < span.start and stands(first, version.text, marked, @before.text)
      return none
    }

    found = span
  }

  found
}

fn next_place(passage: Str, text: Str, from: Size) -> Span? {
  claim if result is some(span) { from <= span.start and span.end == span.start + passage.size }
  claim every start in from..(result?.start else text.size) { not appears_at(text, passage, start) }

  distance = try text.bytes[from..].find_bytes(passage)
  Span { start: from + distance, end: from + distance + passage.size }
}

// A passage only starts or ends inside a word if it was marked that way. So "Ann" doesn't stand in
// "Annual".
fn Comparison.stands_at(self, span: Span, marked: Span, version: Version) -> Bool {
  claim result == stands(span, version.text, marked, @before.text)

  span.read(version.text) == marked.read(@before.text)
    and (not edit_words.is_inside(version.words, span.start)
      or edit_words.is_inside(@before.words, marked.start))
    and (not edit_words.is_inside(version.words, span.end)
      or edit_words.is_inside(@before.words, marked.end))
}

// If "Smyth" is corrected to "Smith", and "Smyth" is typed somewhere else, that looks like a move.
// So new words in a passage's old place stay hidden, unless the words beside it went too, and
// either made the same move or were reworded around it.
pub fn Comparison.may_be_correction(self, marked: Span, replacement: Span, moved: Span) -> Bool {
  if replacement.read(@after.text) == marked.read(@before.text) { return true }
  not @left_with_others(marked, replacement, moved)
    and edit_words.touched(@after.words, replacement).any(it => @typed.has(it.key))
}

fn Comparison.left_with_others(self, marked: Span, replacement: Span, moved: Span) -> Bool {
  change = @changes.first_where(it => it.old_start <= marked.start and marked.end <= it.old_end)
    else return false
  removed = Span { start: change.old_start, end: change.old_end }
  (old_previous, old_next) = neighbors(edit_words.touched(@before.words, removed), marked)
  (previous, next) = neighbors(@after.words, moved)
  is_reworded = replacement.contains(moved)
  (old_previous is not none and (is_reworded or previous == old_previous))
    or (old_next is not none and (is_reworded or next == old_next))
}

// The keys of the words just before and just after the span.
fn neighbors(all: [Word], span: Span) -> (Text?, Text?) {
  earlier = all[..all.partition_point(it => it.span.end <= span.start)]
  later = all[all.partition_point(it => it.span.start < span.end)..]
  (earlier.last()?.key, later.first()?.key)
}

// ## What the claims mean

pub spec fn adds_no_word(before: Str, after: Str) -> Bool {
  every key: Text {
    edit_words.times_in(after, key) <= edit_words.times_in(before, key)
  }
}

// Whether the marked passage stands just once in `before`, and only at `place` in `after`.
pub spec fn moves_to(place: Span, after: Str, marked: Span, before: Str) -> Bool {
  stands_only_at(marked, before, marked, before) and stands_only_at(place, after, marked, before)
}

spec fn stands_only_at(place: Span, text: Str, marked: Span, before: Str) -> Bool {
  stands(place, text, marked, before)
    and (every other: Span {
      if stands(other, text, marked, before) { other == place }
    })
}

pub spec fn stands(place: Span, text: Str, marked: Span, before: Str) -> Bool {
  opaque

  marked.end <= before.size
    and place.end - place.start == marked.end - marked.start
    and appears_at(text, before.bytes[marked.start..marked.end], place.start)
    and (edit_words.is_mid_word(before, marked.start)
      or not edit_words.is_mid_word(text, place.start))
    and (edit_words.is_mid_word(before, marked.end) or not edit_words.is_mid_word(text, place.end))
}
