// One typed document, with the decisions that have been made about its text.
import ../share/reasons { Reason }
import ../share/span { Span }
import ./carrying
import ./redaction { Mark }
import ./words

// A form shows the message that follows each `where`.
pub type Title = Text
  where not it.is_blank() and it.char_count() <= 200 and not it.has('\n'),
    "Enter a title of up to 200 characters, on one line."

pub type Body = Text
  where it.char_count() <= 50_000, "Keep the text to 50,000 characters, or split it in two."

// A document as it's typed.
pub data Wording { title: Title, body: Body }

// A supervisor's decision that a repeat may be shown, though the same words are withheld elsewhere
// for these reasons.
pub data Clearance { span: Span, reasons: List<Reason> }

// The title and the body are kept as one text, so a title is marked, checked for repeats and
// redacted by the same code as the rest.
pub data Document {
  id: Int,
  text: Text,
  version: Int = 1,  // This goes up whenever the text changes.
  marks: List<Mark> = [],
  clearances: List<Clearance> = [],
} where marks.all(mark => mark.span.fits(text))

const title_end = "\n\n"

pub fn Wording.as_text(self) -> Text { "{@title}{title_end}{@body}" }

pub fn Document.title(self) -> Str { @text.cut_text(title_end).0 }

pub fn Document.wording(self) -> Wording {
  (title, body) = @text.cut_text(title_end)
  Wording { title: Text(title), body: Text(body else "") }
}

// Each repeat was cleared in the light of the old text, so it has to be looked at again.
pub fn Document.retyped(self, text: Str) -> Document {
  claim result.clearances.is_empty() and result.version > @version

  // A word only shows more often than it did if no mark has lost it.
  claim if succeeds {
    every mark in @marks {
      every word: Text {
        result.times_shown(word) <= @times_shown(word)
          or @times_marked(mark, word) == 0
          or (any kept in result.marks {
            kept.reason == mark.reason
              and result.times_marked(kept, word) >= @times_marked(mark, word)
          })
      }
    }
  }

  Document { id: @id, text, version: @version + 1, marks: carrying.carry(@marks, @text, text) }
}

spec fn Document.times_shown(self, word: Str) -> Int {
  carrying.shown_words(@text, @marks).count(it => it == word)
}

spec fn Document.times_marked(self, mark: Mark, word: Str) -> Int {
  words.keys(mark.span.read(@text)).count(it => it == word)
}

// Some words that are withheld, wherever they came from.
pub data Phrase { text: Text, reason: Reason }

pub fn Document.marked_phrases(self) -> List<Phrase> {
  @marks.map(mark => Phrase { text: mark.span.read(@text), reason: mark.reason })
}
