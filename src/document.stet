// One typed document, with the decisions that have been made about its text.
import ../share/reasons { Reason }
import ../share/span { Span }
import ./redaction { Mark }

// A form shows the message that follows each `where`.
pub type Title = Text
  where not it.is_blank() and it.char_count() <= 200 and not it.has('\n'),
    "Enter a title of up to 200 characters, on one line."

pub type Body = Text
  where it.char_count() <= 50_000, "Keep the text to 50,000 characters, or split it in two."

// A document as it's typed.
pub data Wording { title: Title, body: Body }

// A supervisor's decision that a repeat may be shown, though the same words are withheld elsewhere
// for these reasons.
pub data Clearance { span: Span, reasons: List<Reason> }

// The title and the body are kept as one text, so a title is marked, checked for repeats and
// redacted by the same code as the rest.
pub data Document {
  id: Int,
  text: Text,
  version: Int = 1,  // This goes up whenever the text changes.
  marks: List<Mark> = [],
  clearances: List<Clearance> = [],
} where marks.all(mark => mark.span.fits(text))

const title_end = "\n\n"

pub fn Wording.as_text(self) -> Text { "{@title}{title_end}{@body}" }

pub fn Document.title(self) -> Str { @text.cut_text(title_end).0 }

pub fn Document.wording(self) -> Wording {
  (title, body) = @text.cut_text(title_end)
  Wording { title: Text(title), body: Text(body else "") }
}

// Some words that are withheld, wherever they came from.
pub data Phrase { text: Text, reason: Reason }

pub fn Document.marked_phrases(self) -> List<Phrase> {
  claim every phrase: Phrase { result.has(phrase) == @has_mark_on(phrase) }

  @marks.map(mark => Phrase { text: mark.span.read(@text), reason: mark.reason })
}

pub spec fn Document.has_mark_on(self, phrase: Phrase) -> Bool {
  any mark in @marks {
    mark.reason == phrase.reason and @text.slice(mark.span.start, mark.span.end) == phrase.text
  }
}

// Two details can share a place, as "Weis" and "Weiss" do in "Weiß". Clearing it for one of them
// mustn't reopen it for the other.
pub fn Document.clear(edit self, span: Span, why: [Reason]) {
  claim every now in @clearances {
    every reason in now.reasons {
      (now.span == span and why.has(reason))
        or (any was in old @clearances { was.span == now.span and was.reasons.has(reason) })
    }
  }

  earlier = @clearances.filter(it => it.span == span).flat_map(it => it.reasons)
  @reopen(span)
  @clearances.push(Clearance { span, reasons: reasons.in_order(earlier + why) })
}

pub fn Document.reopen(edit self, span: Span) { @clearances.retain(it => it.span != span) }
