// Builds files as plain values, and reads them back, for tests that need no server.
import ../../share/reasons { Reason }
import ../../share/span { Span }
import ../carrying
import ../case_file { CaseFile, Place }
import ../document { Document, Wording }
import ../ignoring { Grounds }
import ../matching
import ../public_text { Piece }
import ../redaction { Mark, VisibleText }
import ../repeats
import ../scanning { Repeat }
import ../sought

pub fn memo(body: Str) -> Wording { Wording { title: "Memo", body: Text(body) } }

// The documents have the ids 2, 3 and so on.
pub fn file_with(bodies: [Str]) -> CaseFile {
  var file = CaseFile(Wording { title: "File", body: "" })
  for body in bodies { _ = file.add_document(memo(body)) }

  file
}

// Where `phrase` first comes in the text.
pub fn span_of(phrase: Str, text: Str) -> Span {
  start = text.find_bytes(phrase) else panic("the phrase is in the text")
  Span { start, end: start + phrase.size }
}

pub fn place_of(file: CaseFile, document_id: Int, phrase: Str) -> Place {
  found = file.document(document_id)
  Place { document_id, version: found.version, span: span_of(phrase, found.text) }
}

pub fn mark(edit file: CaseFile, document_id: Int, phrase: Str, reason: Reason = :personal) {
  file.add_mark(place_of(file, document_id, phrase), reason)
}

pub fn all_repeats(file: CaseFile) -> List<Repeat> {
  repeats.in_file(file).flat_map(it => it.repeats)
}

// ## A document by itself

pub fn marked(text: Str, phrase: Str) -> Document {
  Document { id: 2, text, marks: [Mark { span: span_of(phrase, text), reason: :personal }] }
}

// The new text with the marks carried into it, whether or not saving it would be refused.
pub fn carried(before: Document, text: Str) -> Document {
  Document {
    id: 2,
    text,
    marks: carrying.new_marks(carrying.carry(before.marks, before.text, text)),
  }
}

// ## Public copies

// Writes a public copy as "Dear [personal+legal], hello".
pub fn written(visible: [VisibleText]) -> Text {
  var text = ""
  for one in visible {
    text.add(one.text)
    if not one.reasons.is_empty() { text.add("[{one.reasons.map(it => it.name).join("+")}]") }
  }

  text
}

pub fn written_pieces(pieces: [Piece]) -> Text {
  written(pieces.map(piece => match piece {
    :text(text) | :hit(text) => VisibleText { text, reasons: [] }
    :withheld(reasons) => VisibleText { text: "", reasons }
  }))
}

// Its padding isn't cut, so this shows any spacing that a mark has taken in or left out.
pub fn redacted(typed: Document) -> Text { written(redaction.redact(typed.text, typed.marks)) }

// ## Parts

pub fn roses() -> CaseFile {
  var file = file_with(["She lives at 14 Rose Street. Rose Tanaka rang. Rose is afraid."])
  mark(edit file, 2, "14 Rose Street")
  file
}

// What the Repeats screen would show of this part.
pub fn grounds_of(file: CaseFile, typed: Str) -> Grounds {
  Grounds.of(sought.details_and_parts(file)[matching.key_of(typed, :repeats)])
    else panic("it's a part")
}

pub fn ignore_as_shown(edit file: CaseFile, typed: Str) {
  shown = grounds_of(file, typed)
  _ = ignoring.ignore(edit file, typed, shown)
}
