// Carries marks from one version of a text to the next. Its six rules are numbered below, and the
// first that applies to a mark wins.
import ../share/span { Span }
import ./comparison { Comparison, Replacement }
import ./ink
import ./redaction { Mark }
import ./rewrapping { Rewrap }

// A mark in the old text, and where it is in the new one, if it's anywhere. `extras` are further
// places that it may belong, each of which gets a mark too.
pub data Carried { mark: Mark, span: Span?, extras: List<Span> = [] }

// Two versions of a text can't always tell where words went, so this may be wrong.
// uncovering.stet checks that it does no harm.
pub fn carry(marks: [Mark], before: Str, after: Str) -> List<Carried> {
  claim result.size == marks.size and every i, mark in marks { result[i].mark == mark }
  claim every one in result { stays_through_a_rewrap(one, before, after) }
  claim every one in result {
    follows_its_passage(one, before, after) or is_on_a_copy(one, before, after)
  }

  compared = Comparison(before, after)
  rewrap =
    Rewrap.between(before, after) else return marks.map(mark => by_comparison(mark, compared))
  marks.map(mark => by_rewrap(mark, rewrap, compared))
}

// These rules come first, since the comparison can take a moved line break for a moved name.
fn by_rewrap(mark: Mark, rewrap: Rewrap, compared: Comparison) -> Carried {
  kept = rewrap.place_of(mark.span) else return by_comparison(mark, compared)

  // 1. If the edit only changes spacing and corrects words, a mark stays on its own words.
  if rewrap.is_proofreading { return Carried { mark, span: kept } }

  // 2. It stays in a larger edit too, unless the later rules give a place that fits as well.
  rival = by_comparison(mark, compared)
  if rival.places().all(it => rewrap.fits_better(mark.span, kept, it)) {
    return Carried { mark, span: kept }
  }

  rival
}

fn by_comparison(mark: Mark, compared: Comparison) -> Carried {
  claim result.mark == mark
  claim follows_its_passage(result, compared.before.text, compared.after.text)

  // 3. A passage that's unchanged, where it was, keeps its mark.
  in_place = compared.in_place_of(mark.span)
  if in_place is :unchanged(span) { return Carried { mark, span } }

  // 4. If it was deleted, its mark goes wherever it has moved to, or else is dropped.
  moved_to = compared.moved_to(mark.span)
  :replaced(replacement) = in_place else return Carried { mark, span: moved_to }

  // 5. If it was replaced and hasn't moved, its mark covers what replaced it.
  moved = moved_to else return covering(replacement, mark)

  // 6. If both happened, the mark moves. What replaced it stays hidden too, if that may be a
  // correction of it.
  if not compared.may_be_correction(mark.span, replacement.whole, moved) {
    return Carried { mark, span: moved }
  }

  left = covering(replacement, mark)
  if replacement.whole.contains(moved) {
    left
  } else {
    Carried { mark, span: moved, extras: left.places() }
  }
}

fn covering(replacement: Replacement, mark: Mark) -> Carried {
  extras: List<Span> = if replacement.core is some(core) { [core] } else { [] }
  Carried { mark, span: replacement.whole, extras }
}

fn Carried.places(self) -> List<Span> {
  if @span is some(span) { [span] + @extras } else { @extras }
}

pub fn new_marks(carried: [Carried]) -> List<Mark> {
  claim every one in carried {
    if one.span is some(span) { result.has(Mark { span, reason: one.mark.reason }) }
  }

  claim every mark in result {
    any one in carried {
      mark.reason == one.mark.reason and (one.span == mark.span or one.extras.has(mark.span))
    }
  }

  var marks = Set<Mark>()
  for one in carried {
    if one.span is some(span) { marks.add(Mark { span, reason: one.mark.reason }) }
    for span in one.extras { marks.add(Mark { span, reason: one.mark.reason }) }
  }

  marks.keys()
}

// ## What the claims mean

spec fn stays_through_a_rewrap(one: Carried, before: Str, after: Str) -> Bool {
  not (ink.differ_only_in_spacing(before, after) and ink.has_ink(one.mark.span, before))
    or (one.extras.is_empty()
      and one.span is some(span)
      and ink.is_same_place(span, after, one.mark.span, before))
}

spec fn is_on_a_copy(one: Carried, before: Str, after: Str) -> Bool {
  one.span is some(span) and ink.is_copy(span, after, one.mark.span, before)
}

// The mark may also take in new words that were typed around the passage.
spec fn follows_its_passage(one: Carried, before: Str, after: Str) -> Bool {
  every place: Span {
    if comparison.moves_to(place, after, one.mark.span, before) {
      one.span is some(span)
        and span.start <= place.start
        and place.end <= span.end
        and (span == place or not comparison.adds_no_word(before, after))
    }
  }
}
