// One typed document.

// A form shows the message that follows each `where`.
pub type Title = Text
  where not it.is_blank() and it.char_count() <= 200 and not it.has_controls(),
    "Enter a title of up to 200 characters, on one line."

pub type Body = Text
  where it.char_count() <= 50_000, "Keep the text to 50,000 characters, or split it in two."

// A document as it's typed.
pub data Wording { title: Title, body: Body }

// The title and the body are kept as one text, so a title is marked, checked for repeats and
// redacted by the same code as the rest.
pub data Document { id: Int, text: Text }

const title_end = "\n\n"

pub fn Wording.as_text(self) -> Text { "{@title}{title_end}{@body}" }

pub fn Document.title(self) -> Str { @text.cut_text(title_end).0 }
