// One typed document, with the decisions that have been made about its text.
import ../share/reasons { Reason }
import ../share/span { Span }
import ./carrying { Carried }
import ./redaction { Mark }
import ./words

// A form shows the message that follows each `where`.
pub type Title = Text
  where not it.is_blank() and it.char_count() <= 200 and not it.has('\n'),
    "Enter a title of up to 200 characters, on one line."

pub type Body = Text
  where it.char_count() <= 50_000, "Keep the text to 50,000 characters, or split it in two."

// A document as it's typed.
pub data Wording { title: Title, body: Body }

// A supervisor's decision that a repeat may be shown, though the same words are withheld elsewhere
// for these reasons.
pub data Clearance { span: Span, reasons: List<Reason> }

// The title and the body are kept as one text, so a title is marked, checked for repeats and
// redacted by the same code as the rest.
pub data Document {
  id: Int,
  text: Text,
  version: Int = 1,  // This goes up whenever the text changes.
  marks: List<Mark> = [],
  clearances: List<Clearance> = [],
} where marks.all(mark => mark.span.fits(text))

const title_end = "\n\n"

pub fn Wording.as_text(self) -> Text { "{@title}{title_end}{@body}" }

pub fn Document.title(self) -> Str { @text.cut_text(title_end).0 }

pub fn Document.wording(self) -> Wording {
  (title, body) = @text.cut_text(title_end)
  Wording { title: Text(title), body: Text(body else "") }
}

// Why an edit is refused: it would show a word of this marked passage.
pub data Uncovered { passage: Text }

// Each repeat was cleared in the light of the old text, so it has to be looked at again.
pub fn Document.retyped(self, text: Str) -> Document {
  claim if succeeds { result.clearances.is_empty() and result.version > @version }

  // A word only shows more often than it did if no mark has lost it.
  claim if succeeds {
    every mark in @marks {
      every word: Text {
        result.times_shown(word) <= @times_shown(word)
          or @times_in(mark.span, word) == 0
          or (any kept in result.marks {
            kept.reason == mark.reason
              and result.times_in(kept.span, word) >= @times_in(mark.span, word)
          })
      }
    }
  }

  carried = carrying.carry(@marks, @text, text)
  edited = Document { id: @id, text, version: @version + 1, marks: carrying.new_marks(carried) }
  check_nothing_uncovered(self, edited, carried)
  edited
}

// Fails if a mark has lost one of its words, and the public copy shows that word more often.
fn check_nothing_uncovered(before: Document, after: Document, carried: [Carried]) {
  claim if succeeds {
    every one in carried { is_safe(one, before, after) }
  }

  shown_more = words.surplus(after.shown_words(), before.shown_words())
  if shown_more.is_empty() { return }
  (old_words, new_words) = (words.of(before.text), words.of(after.text))
  for one in carried {
    passage = one.mark.span.read(before.text)
    kept = if one.span is some(span) { words.keys(span.read(after.text)) } else { [] }
    lost = words.surplus(words.keys(passage), kept)

    // A mark may hide just a part of a word, and then it's the whole word that would show.
    kept_whole = if one.span is some(span) {
      words.touched(new_words, span).map(it => it.key)
    } else {
      []
    }

    lost_whole =
      words.surplus(words.touched(old_words, one.mark.span).map(it => it.key), kept_whole)
    if lost.union(lost_whole).any(word => shown_more.has(word)) { fail Uncovered { passage } }
  }
}

spec fn is_safe(one: Carried, before: Document, after: Document) -> Bool {
  every word: Text {
    kept = if one.span is some(span) { after.times_in(span, word) } else { 0 }
    kept >= before.times_in(one.mark.span, word)
      or after.times_shown(word) <= before.times_shown(word)
  }
}

fn Document.shown_words(self) -> List<Text> {
  redaction.redact(@text, @marks).flat_map(passage => words.keys(passage.text))
}

spec fn Document.times_shown(self, word: Str) -> Int { words.times(@shown_words(), word) }

spec fn Document.times_in(self, span: Span, word: Str) -> Int {
  words.times(words.keys(span.read(@text)), word)
}

// Some words that are withheld, wherever they came from.
pub data Phrase { text: Text, reason: Reason }

pub fn Document.marked_phrases(self) -> List<Phrase> {
  @marks.map(mark => Phrase { text: mark.span.read(@text), reason: mark.reason })
}
