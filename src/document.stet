// One typed document, with the decisions that have been made about its text.
import ../share/reasons { Reason }
import ../share/span { Span }
import ./carrying { Carried }
import ./redaction { Mark }
import ./words { Counts, Word }

// A form shows the message that follows each `where`.
pub type Title = Text
  where not it.is_blank() and it.char_count() <= 200 and not it.has('\n'),
    "Enter a title of up to 200 characters, on one line."

pub type Body = Text
  where it.char_count() <= 50_000, "Keep the text to 50,000 characters, or split it in two."

// A document as it's typed.
pub data Wording { title: Title, body: Body }

// A supervisor's decision that a repeat may be shown, though the same words are withheld elsewhere
// for these reasons.
pub data Clearance { span: Span, reasons: List<Reason> }

// The title and the body are kept as one text, so a title is marked, checked for repeats and
// redacted by the same code as the rest.
pub data Document {
  id: Int,
  text: Text,
  version: Int = 1,  // This goes up whenever the text changes.
  marks: List<Mark> = [],
  clearances: List<Clearance> = [],
} where marks.all(mark => mark.span.fits(text))

const title_end = "\n\n"

pub fn Wording.as_text(self) -> Text { "{@title}{title_end}{@body}" }

pub fn Document.title(self) -> Str { @text.cut_text(title_end).0 }

pub fn Document.wording(self) -> Wording {
  (title, body) = @text.cut_text(title_end)
  Wording { title: Text(title), body: Text(body else "") }
}

// Some words that are withheld, wherever they came from.
pub data Phrase { text: Text, reason: Reason }

pub fn Document.marked_phrases(self) -> List<Phrase> {
  claim every phrase: Phrase { result.has(phrase) == @has_mark_on(phrase) }

  @marks.map(mark => Phrase { text: mark.span.read(@text), reason: mark.reason })
}

pub spec fn Document.has_mark_on(self, phrase: Phrase) -> Bool {
  any mark in @marks {
    mark.reason == phrase.reason and @text.slice(mark.span.start, mark.span.end) == phrase.text
  }
}

// Two details can share a place, as "Weis" and "Weiss" do in "Weiß". Clearing it for one of them
// mustn't reopen it for the other.
pub fn Document.clear(edit self, span: Span, why: [Reason]) {
  earlier = @clearances.filter(it => it.span == span).flat_map(it => it.reasons)
  @reopen(span)
  @clearances.push(Clearance { span, reasons: reasons.in_order(earlier + why) })
}

pub fn Document.reopen(edit self, span: Span) { @clearances.retain(it => it.span != span) }

// ## Editing

// Why an edit is refused: it would show a word of this marked passage.
pub data Uncovered { passage: Text }

// Each repeat was cleared in the light of the old text, so it has to be looked at again.
pub fn Document.retyped(self, text: Str) -> Document {
  claim if succeeds { result.id == @id and result.text == text }
  claim if succeeds { result.clearances.is_empty() and result.version > @version }

  // A word only shows more often than it did if no mark has lost it.
  claim if succeeds {
    every mark in @marks {
      every word: Text {
        result.times_shown(word) <= @times_shown(word)
          or @times_in(mark.span, word) == 0
          or (any kept in result.marks {
            kept.reason == mark.reason
              and result.times_in(kept.span, word) >= @times_in(mark.span, word)
          })
      }
    }
  }

  // A passage that stands just once, before and after, keeps its mark and its reason.
  claim if succeeds {
    every mark in @marks {
      every place: Span {
        if carrying.moves_to(place, text, mark.span, @text) {
          any kept in result.marks {
            kept.reason == mark.reason
              and kept.span.start <= place.start
              and place.end <= kept.span.end
          }
        }
      }
    }
  }

  carried = carrying.carry(@marks, @text, text)
  edited = Document { id: @id, text, version: @version + 1, marks: carrying.new_marks(carried) }
  shown_more = Counts(edited.shown_words()).surplus(Counts(@shown_words()))
  check_none_lost(shown_more, carried, self, edited)
  prove every word: Text {
    shown_more.has(word) == (edited.times_shown(word) > @times_shown(word))
  }

  prove every word: Text { edited.times_in(none, word) == 0 }
  edited
}

// Fails if a mark has lost one of the `watched` words.
fn check_none_lost(watched: Set<Text>, carried: [Carried], before: Document, after: Document) {
  claim if succeeds {
    every one in carried { keeps_all(watched, one, before, after) }
  }

  old_words = words.of(before.text).filter(it => watched.has(it.key))
  new_words = words.of(after.text).filter(it => watched.has(it.key))

  // Thousands of marks may have come to cover one long replacement, which is only counted once.
  var kept = Map<Span?, Counts>()
  for done, one in carried {
    invariant every i in 0..done { keeps_all(watched, carried[i], before, after) }
    invariant every span, counts in kept {
      every word: Text { counts.of(word) == after.times_in(span, word) }
    }

    if not kept.has(one.span) { kept[one.span] = Counts(after.words_in(one.span)) }
    lost = Counts(before.words_in(one.mark.span)).surplus(kept[one.span])
    if lost.any(word => watched.has(word)) or loses_partly_marked_word(one, old_words, new_words) {
      fail Uncovered { passage: one.mark.span.read(before.text) }
    }
  }
}

// A mark may hide just a part of a word, and then it's the whole word that would show.
fn loses_partly_marked_word(one: Carried, old_words: [Word], new_words: [Word]) -> Bool {
  had = words.touched(old_words, one.mark.span)
  has = if one.span is some(span) { words.touched(new_words, span) } else { [] }
  had.any(word => {
    not one.mark.span.contains(word.span)
      and had.count(it => it.key == word.key) > has.count(it => it.key == word.key)
  })
}

fn Document.shown_words(self) -> List<Text> {
  redaction.redact(@text, @marks).flat_map(passage => words.keys(passage.text))
}

fn Document.words_in(self, span: Span?) -> List<Text> {
  if span is some(marked) { words.keys(marked.read(@text)) } else { [] }
}

spec fn keeps_all(watched: Set<Text>, one: Carried, before: Document, after: Document) -> Bool {
  every word: Text {
    if watched.has(word) {
      after.times_in(one.span, word) >= before.times_in(one.mark.span, word)
    }
  }
}

spec fn Document.times_shown(self, word: Str) -> Int { words.times(@shown_words(), word) }

spec fn Document.times_in(self, span: Span?, word: Str) -> Int {
  words.times(@words_in(span), word)
}
