// Gives a document new text, and says what that may do to its marks. carrying.stet guesses where
// they go, and uncovering.stet refuses a guess that would do harm.
import ../share/span { Span }
import ./carrying { Carried }
import ./comparison
import ./document { Document }
import ./ink
import ./redaction { Mark }
import ./uncovering { cuts, times_in, times_shown, times_touched }

// Each repeat was cleared in the light of the old text, so it has to be looked at again.
pub fn retyped(before: Document, text: Str) -> Document {
  claim if succeeds { result.id == before.id and result.text == text }
  claim if succeeds {
    result.clearances.is_empty() and result.version > before.version
  }

  // A word only shows more often than it did if no mark has lost it.
  claim if succeeds {
    every mark in before.marks {
      every word: Text {
        times_shown(result, word) <= times_shown(before, word)
          or times_in(before, mark.span, word) == 0
          or (any kept in result.marks {
            kept.reason == mark.reason
              and times_in(result, kept.span, word) >= times_in(before, mark.span, word)
          })
      }
    }
  }

  // The same goes for the whole of a word that's only partly marked.
  claim if succeeds {
    every mark in before.marks {
      every word: Text {
        times_shown(result, word) <= times_shown(before, word)
          or not cuts(before, mark.span, word)
          or (any kept in result.marks {
            kept.reason == mark.reason
              and times_touched(result, kept.span, word) >= times_touched(before, mark.span, word)
          })
      }
    }
  }

  // A rewrap leaves each mark on its own characters, with its own reason, and makes no other.
  claim if succeeds
      and ink.differ_only_in_spacing(before.text, text)
      and has_no_blank_mark(before) {
    (every mark in before.marks {
      any kept in result.marks { is_same_mark(kept, text, mark, before.text) }
    })
      and (every kept in result.marks {
        any mark in before.marks { is_same_mark(kept, text, mark, before.text) }
      })
  }

  // A passage that stands just once, before and after, keeps its mark and its reason. A rewrap can
  // look like such a move, and then the mark stays on another copy of the same characters.
  claim if succeeds {
    every mark in before.marks {
      every place: Span {
        if comparison.moves_to(place, text, mark.span, before.text) {
          any kept in result.marks {
            kept.reason == mark.reason
              and ((kept.span.start <= place.start and place.end <= kept.span.end)
                or ink.is_copy(kept.span, text, mark.span, before.text))
          }
        }
      }
    }
  }

  // A refusal quotes a mark that would have lost a word, which would then have shown more often.
  spec guessed = carrying.carry(before.marks, before.text, text)
  claim if fails refusal {
    uncovering.has_cause(refusal, guessed, before, with_carried(before, text, guessed))
  }

  // That would allow any refusal if marks were carried badly, so here are some that it never makes.
  claim if is_only_rearranged(before, text) { succeeds }

  carried = carrying.carry(before.marks, before.text, text)
  after = with_carried(before, text, carried)
  prove if is_only_rearranged(before, text) {
    every one in carried {
      one.span is some(span)
        and text.slice(span.start, span.end)
          == before.text.slice(one.mark.span.start, one.mark.span.end)
    }
  }

  prove every word: Text {
    times_in(after, none, word) == 0 and times_touched(after, none, word) == 0
  }

  uncovering.check(carried, before, after)
  after
}

fn with_carried(before: Document, text: Str, carried: [Carried]) -> Document {
  Document { id: before.id, text, version: before.version + 1, marks: carrying.new_marks(carried) }
}

// ## What the claims mean

// Spacing can't be marked by itself.
spec fn has_no_blank_mark(typed: Document) -> Bool {
  every mark in typed.marks { ink.has_ink(mark.span, typed.text) }
}

spec fn is_same_mark(kept: Mark, after: Str, mark: Mark, before: Str) -> Bool {
  kept.reason == mark.reason and ink.is_same_place(kept.span, after, mark.span, before)
}

// Whether the edit adds no word, and each mark is on whole words that stand once before and after,
// with no other copy that a rewrap could have left it on.
spec fn is_only_rearranged(before: Document, text: Str) -> Bool {
  comparison.adds_no_word(before.text, text)
    and (every mark in before.marks {
      (any place: Span {
        comparison.moves_to(place, text, mark.span, before.text)
          and (every other: Span {
            other == place or not ink.is_copy(other, text, mark.span, before.text)
          })
      }) and (every word: Text { not cuts(before, mark.span, word) })
    })
}
