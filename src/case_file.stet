// A file of documents that are checked and released together.
import calls
import unicode
import ../share/reasons { Reason }
import ../share/span { Span }
import ./document { Document, Phrase, Wording }
import ./ignoring { Grounds }
import ./padding
import ./redaction { Mark, VisibleText }
import ./retyping

pub type Note = Text
  where not it.is_blank() and it.char_count() <= 1_000, "Say why, in up to 1,000 characters."

// How far the office has got with a file that isn't public.
pub type Stage = drafting | in_review | sent_back(Note) | withdrawn(Note)

pub data CaseFile {
  // The first is the cover sheet, which has the file's title and its description.
  documents: List<Document>,
  next_document_id: Int = cover_id + 1,
  stage: Stage = :drafting,

  // What was marked in text that has since been edited or removed. Repeats of it are still found,
  // or else moving a paragraph would quietly release the name in it.
  remembered: List<Phrase> = [],

  // The parts that a supervisor has ignored, by their keys.
  ignored: Map<Text, Grounds> = Map(),
} where documents.size > 0

// Where a passage is, in one version of a document's text.
pub data Place { document_id: Int, version: Int, span: Span }

pub const cover_id = 1

// The whole file is checked for repeats after each change, and these limits keep that quick.
const max_documents = 100
const max_characters = 300_000
const max_marks = 3_000

pub fn CaseFile.new(cover: Wording) -> CaseFile {
  CaseFile { documents: [Document { id: cover_id, text: cover.as_text() }] }
}

pub fn CaseFile.title(self) -> Str { @documents[0].title() }

pub fn CaseFile.mark_count(self) -> Int { @documents.sum(it => it.marks.size) }

pub fn CaseFile.document(self, id: Int) -> read Document { @documents[@position_of(id)] }

pub fn CaseFile.position_of(self, document_id: Int) -> Size {
  @documents.find_where(it => it.id == document_id)
    else fail calls.not_found("That document is no longer in this file.")
}

pub fn CaseFile.public_copy(self) -> List<List<VisibleText>> {
  // The rule about releases calls this too, so only these claims would notice a mistake in it.
  claim result.size == @documents.size
  claim every i, typed in @documents {
    if redaction.redact(typed.text, typed.marks) returns redacted {
      result[i] == padding.cut(redacted)
    }
  }

  @documents.map(it => padding.cut(redaction.redact(it.text, it.marks)))
}

// Whether its repeats have to be looked for.
pub spec fn CaseFile.withholds(self, phrase: Phrase) -> Bool {
  @remembered.has(phrase) or (any typed in @documents { typed.has_mark_on(phrase) })
}

spec fn forgets_nothing(before: CaseFile, after: CaseFile) -> Bool {
  every phrase: Phrase {
    if before.withholds(phrase) { after.withholds(phrase) }
  }
}

// ## Documents

// Returns the new document's id.
pub fn CaseFile.add_document(edit self, wording: Wording) -> Int {
  if @documents.size >= max_documents {
    fail calls.invalid(
      "A file can have {max_documents} documents. Start another file for the rest."
    )
  }

  (id, text) = (@next_document_id, wording.as_text())
  @check_room_for(text.char_count())
  @documents.push(Document { id, text })
  @next_document_id += 1
  id
}

pub fn CaseFile.retype_document(edit self, id: Int, wording: Wording) {
  claim if fails { identical(self, old self) }
  claim forgets_nothing(old self, self) and identical(@ignored, old @ignored)
  claim if succeeds { @is_edit_of(old self, id, wording) }
  claim every typed in @documents { typed.clearances.is_empty() or (old @documents).has(typed) }

  (position, text) = (@position_of(id), wording.as_text())
  @check_room_for(text.char_count() - @documents[position].text.char_count())
  was_marked = @documents[position].marked_phrases()
  edited = retyping.retyped(@documents[position], text)
  @check_room_for_marks(edited.marks.size - was_marked.size)
  @documents[position] = edited
  still_marked = @documents[position].marked_phrases()
  @remember(was_marked.filter(phrase => not still_marked.has(phrase)))
}

// Whether that document is now what `retyping.retyped` gives, and no other has changed.
pub spec fn CaseFile.is_edit_of(self, before: CaseFile, id: Int, wording: Wording) -> Bool {
  opaque

  before.position_of(id) returns position
    and retyping.retyped(before.documents[position], wording.as_text()) returns edited
    and @documents == before.documents.with_item_at(position, edited)
}

pub fn CaseFile.remove_document(edit self, id: Int) {
  claim forgets_nothing(old self, self)

  position = @position_of(id)
  if position == 0 { fail calls.invalid("A file has to keep its cover sheet.") }
  removed = @documents.remove(position)
  @remember(removed.marked_phrases())
}

fn CaseFile.remember(edit self, phrases: [Phrase]) {
  claim @documents == old @documents and identical(@ignored, old @ignored)
  claim every phrase in old @remembered + phrases { @remembered.has(phrase) }

  for phrase in phrases {
    if not @remembered.has(phrase) { @remembered.push(phrase) }
  }
}

fn CaseFile.check_room_for(self, characters: Int) {
  if @documents.sum(it => it.text.char_count()) + characters > max_characters {
    fail calls.invalid(
      "A file can have {max_characters.with_commas()} characters. Start another file for the rest."
    )
  }
}

// ## Marks

// Gives the position of the place's document. A span means nothing in another version of the text,
// where it would hide the wrong words.
pub fn CaseFile.locate(self, place: Place) -> Size {
  position = @position_of(place.document_id)
  if @documents[position].version != place.version {
    fail calls.invalid("Someone has just edited that document. Check its text and try again.")
  }

  if not place.span.fits(@documents[position].text) {
    fail calls.invalid("That passage isn't in the document.")
  }

  position
}

pub fn CaseFile.text_at(self, place: Place) -> Str {
  place.span.read(@documents[@locate(place)].text)
}

pub fn CaseFile.add_mark(edit self, place: Place, reason: Reason) {
  claim keeps_marks(old self, self, except: none)
  claim every now in @documents {
    any was in old @documents {
      (now.id, now.text, now.clearances) == (was.id, was.text, was.clearances)
    }
  }

  // The mark is on the version of the text that it was selected in.
  claim if succeeds {
    any typed in @documents {
      (typed.id, typed.version) == (place.document_id, place.version)
        and typed.marks.has(Mark { span: place.span, reason })
    }
  }

  position = @locate(place)
  if unicode.trim(@text_at(place)).is_empty() {
    fail calls.invalid("Select some words to withhold.")
  }

  mark = Mark { span: place.span, reason }
  if @documents[position].marks.has(mark) { return }
  @check_room_for_marks(1)
  @documents[position].marks.push(mark)
}

pub fn CaseFile.remove_mark(edit self, place: Place, reason: Reason) {
  claim keeps_marks(old self, self, except: (place.document_id, Mark { span: place.span, reason }))

  position = @locate(place)
  @documents[position].marks.retain(mark => mark != Mark { span: place.span, reason })
}

// Whether each document has the same text and all of its marks, apart from one in the document with
// that id.
pub spec fn keeps_marks(before: CaseFile, after: CaseFile, except: (Int, Mark)?) -> Bool {
  after.documents.size == before.documents.size
    and (every i, was in before.documents {
      after.documents[i].text == was.text
        and (every mark in was.marks {
          after.documents[i].marks.has(mark) or except == (was.id, mark)
        })
    })
}

fn CaseFile.check_room_for_marks(self, added: Int) {
  if @mark_count() + added > max_marks {
    fail calls.invalid(
      "A file can have {max_marks.with_commas()} marks. Use fewer and longer ones, or split the file."
    )
  }
}
