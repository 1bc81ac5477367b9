// Compares two versions of a text without their spacing, to find the passages that stayed in place
// while it was rewrapped.
import diff
import ../share/span { Span }
import ./ink { Ink }
import ./words/rewrap_words { Token }

// `counterparts` says which character of the new text each old one is, if its word is still there.
pub type Rewrap {
  pub readonly before: Ink,
  pub readonly after: Ink,
  counterparts: List<Size?>,

  // Whether the edit does no more than change spacing and correct words.
  pub readonly is_proofreading: Bool,
}
  claim @before == Ink(@before.text) and @after == Ink(@after.text)
  claim if @before.chars == @after.chars {
    @is_proofreading
      and @counterparts.size == @before.chars.size
      and (every i, counterpart in @counterparts { counterpart == i })
  }

// An edit is no rewrap if it neither proofreads nor changes the spacing between words that it
// keeps.
pub fn Rewrap.between(old_text: Str, new_text: Str) -> Rewrap? {
  claim if result is some(rewrap) {
    rewrap.before.text == old_text and rewrap.after.text == new_text
  }

  claim if ink.differ_only_in_spacing(old_text, new_text) { result is not none }

  (before, after) = (Ink(old_text), Ink(new_text))
  if before.chars == after.chars {
    counterparts: List<Size?> = List.filled_by(before.chars.size, i => some(i))
    return Rewrap { before, after, counterparts, is_proofreading: true }
  }

  (old_tokens, new_tokens) = (rewrap_words.of(before), rewrap_words.of(after))
  changes = compare(old_tokens.map(it => it.text), new_tokens.map(it => it.text))
  var counterparts = List<Size?>.filled(before.chars.size, none)
  for change in changes {
    :same(old_at, new_at) = change else continue
    (was, now) = (old_tokens[old_at], new_tokens[new_at])
    for i in 0..was.size { counterparts[was.first + i] = now.first + i }
  }

  is_proofreading = only_corrects(changes, old_tokens, new_tokens)
  if not (is_proofreading or changes_a_gap(before, after, counterparts)) { return none }
  Rewrap { before, after, counterparts, is_proofreading }
}

// The end that the lists share is set aside first. Otherwise "teh Bob Bob" becoming "Bob Bob Bob"
// could be taken for one word deleted and another added, with the names moved up by one.
fn compare(was: [Str], now: [Str]) -> List<diff.ItemChange> {
  shared = shared_end(was, now)
  (old_end, new_end) = (was.size - shared, now.size - shared)
  diff.items(was[..old_end], now[..new_end])
    + List.filled_by(shared, i => diff.ItemChange.same(old_end + i, new_end + i))
}

fn changes_a_gap(before: Ink, after: Ink, counterparts: [Size?]) -> Bool {
  for i, counterpart in counterparts {
    j = counterpart else continue
    if i > 0 and counterparts[i - 1] == j - 1 and before.gap(i) != after.gap(j) { return true }
  }

  false
}

// Whether words were only replaced, apart from one that came or went, and none of them moved.
fn only_corrects(changes: [diff.ItemChange], old_tokens: [Token], new_tokens: [Token]) -> Bool {
  var removed = List<Str>(), added = List<Str>(), unmatched = 0, balance = 0
  for change in changes {
    match change {
      :removed(at) => if old_tokens[at].is_word {
        removed.push(old_tokens[at].text)
        balance -= 1
      }
      :added(at) => if new_tokens[at].is_word {
        added.push(new_tokens[at].text)
        balance += 1
      }
      :same(_, _) => (unmatched, balance) = (unmatched + balance.abs(), 0)
    }
  }

  gone = Set.of(removed)
  unmatched + balance.abs() <= 1 and not added.any(it => gone.has(it))
}

// Where the passage is now, if none of its words has changed or moved.
pub fn Rewrap.place_of(self, marked: Span) -> Span? {
  claim if result is some(span) { ink.is_copy(span, @after.text, marked, @before.text) }
  claim if ink.differ_only_in_spacing(@before.text, @after.text)
      and ink.has_ink(marked, @before.text) {
    @is_proofreading
      and result is some(span)
      and ink.is_same_place(span, @after.text, marked, @before.text)
  }

  (from, to) = @before.range(marked)
  if from == to { return none }
  (new_from, new_to) = (try @counterparts[from], (try @counterparts[to - 1]) + 1)
  if @before.chars[from..to] != @after.chars[new_from..new_to] { return none }

  // Spacing that was marked at either end only stays marked if it's still there.
  (was, now) = (@before.span(from, to), @after.span(new_from, new_to))
  (lead, trail) = (@before.text[marked.start..was.start], @before.text[was.end..marked.end])
  Span {
    start: if @after.gap(new_from).ends_with(lead) { now.start - lead.size } else { now.start },
    end: if @after.gap(new_to).starts_with(trail) { now.end + trail.size } else { now.end },
  }
}

// Whether what was around the passage is around `kept` for at least as far as it's around `rival`,
// on both sides, and further on one. One that has merely spread out from `kept` is no rival.
pub fn Rewrap.fits_better(self, marked: Span, kept: Span, rival: Span) -> Bool {
  if rival.contains(kept) { return true }
  (ours, theirs) = (@surroundings(marked, kept), @surroundings(marked, rival))
  ours.0 >= theirs.0 and ours.1 >= theirs.1 and ours != theirs
}

// How many of the characters before the passage are before this place, and likewise after.
fn Rewrap.surroundings(self, marked: Span, place: Span) -> (Size, Size) {
  ((from, to), (new_from, new_to)) = (@before.range(marked), @after.range(place))
  (
    shared_end(@before.chars[..from], @after.chars[..new_from]),
    shared_start(@before.chars[to..], @after.chars[new_to..]),
  )
}

fn shared_start<T: Equal>(a: [T], b: [T]) -> Size {
  var size: Size = 0
  while size < min(a.size, b.size) and a[size] == b[size] { size += 1 }

  size
}

fn shared_end<T: Equal>(a: [T], b: [T]) -> Size {
  var size: Size = 0
  while size < min(a.size, b.size) and a[a.size - size - 1] == b[b.size - size - 1] { size += 1 }

  size
}
