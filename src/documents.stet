// Typing, editing and removing the documents in a file.
import calls { Edit, Seen }
import server/backend { Tx, User }
import ../share/span { Span }
import ./access
import ./case_file { CaseFile, cover_id }
import ./document { Document, Wording }
import ./ignoring
import ./marked_lines
import ./paragraphs
import ./proposal { Outcome, Proposal }
import ./public_text { PublicDocument }
import ./quoting { quote }
import ./redaction { Mark, VisibleText }
import ./repeat_limit
import ./repeats
import ./saving
import ./state { State }
import ./uncovering { Uncovered }

pub data ShownDocument {
  id: Int,
  version: Int,
  is_cover: Bool,
  may_change: Bool,
  text: Text,
  marks: List<Mark>,  // in the order that they start
  hidden: List<Span>,
  open_repeats: List<Span>,
  cleared: List<Span>,
  paragraphs: List<ParagraphStart>,  // in order
}

pub data ParagraphStart { at: Size, number: Int }

// With no id, this gives the cover sheet.
export query one(user: User, db: State, file_id: Text, id: Int?) -> ShownDocument {
  file = access.file(db, user, file_id)
  found = file.document(id else cover_id)
  here = repeats.in_document(file, found)
  hidden = redaction.hidden_stretches(found.text, found.marks)
  starts = paragraphs.starts_in_document(found.text, hidden)
  published = db.releases.get(file_id)?.documents.get(file.position_of(found.id))
  ShownDocument {
    id: found.id,
    version: found.version,
    is_cover: found.id == cover_id,
    may_change: not db.releases.has(file_id),
    text: found.text,
    marks: found.marks.sorted_by(mark => mark.span.start),
    hidden,
    open_repeats: here.filter(it => not it.is_cleared).map(it => it.place.span),
    cleared: here.filter(it => it.is_cleared).map(it => it.place.span),
    paragraphs: numbered(starts, published),
  }
}

// Marks once merged less, so an early release can have a first paragraph that would now be in its
// title. Counting back from its last keeps staff to the numbers that visitors see.
fn numbered(starts: [Size], published: List<VisibleText>?) -> List<ParagraphStart> {
  last = published.map(it => PublicDocument(it).paragraph_count()) else starts.size
  List.filled_by(starts.size, i => ParagraphStart {
    at: starts[i],
    number: last - starts.size + i + 1,
  })
}

export query wording(user: User, db: State, file_id: Text, id: Int) -> Wording {
  access.file(db, user, file_id).document(id).wording()
}

// Returns the new document's id.
export mutation add(user: User, edit db: State, edit tx: Tx, file_id: Text, typed: Wording) -> Int {
  var file = access.file_to_change(db, user, file_id)
  id = file.add_document(typed)
  repeat_limit.check(access.file(db, user, file_id), file)
  saving.save(edit db, tx, file_id, file, "added {quote(typed.title)}")
  id
}

// A save that changes a marked line is refused with the code "unconfirmed". The page then shows
// what `propose` gives, and sends the save again with that outcome.
export mutation retype(
  user: User,
  edit db: State,
  edit tx: Tx,
  file_id: Text,
  id: Int,
  confirmed: Outcome?,
  change: Edit<Wording>,
) -> Wording {
  claim if fails { identical(db, old db) }

  // No edit is saved but the one that `retyping.retyped` gave, so its claims hold of every save.
  claim if succeeds and not identical(db, old db) {
    access.file(db, user, file_id).is_edit_of(access.file(old db, user, file_id), id, result)
  }

  claim if succeeds and not identical(db, old db) {
    is_agreed(
      access.file(old db, user, file_id).document(id),
      access.file(db, user, file_id).document(id),
      confirmed,
    )
  }

  claim if succeeds {
    ignoring.ignores_nothing_new(
      access.file(old db, user, file_id).ignored,
      access.file(db, user, file_id).ignored,
    )
  }

  file = access.file_to_change(db, user, file_id)
  prove ignoring.ignores_nothing_new(file.ignored, file.ignored)
  before = file.document(id)
  typed = change.over(before.wording())

  // An edit reopens the repeats that were cleared, so saving the form as it was mustn't count.
  if typed == before.wording() { return typed }
  edited = retyped(file, id, typed)
  check_agreed(before, edited.document(id), confirmed)
  ending = if confirmed is none { "" } else { ", and confirmed the result" }
  saving.save(edit db, tx, file_id, edited, "edited {quote(typed.title)}{ending}")
  prove ignoring.ignores_nothing_new(file.ignored, access.file(db, user, file_id).ignored)
  typed
}

// What saving this would do. It's refused if the save would be.
export query propose(user: User, db: State, file_id: Text, id: Int, typed: Wording) -> Proposal {
  file = access.file_to_change(db, user, file_id)
  Proposal(file.document(id), retyped(file, id, typed).document(id))
}

fn retyped(file: CaseFile, id: Int, typed: Wording) -> CaseFile {
  claim if succeeds {
    result.is_edit_of(file, id, typed) and identical(result.ignored, file.ignored)
  }

  var edited = copy file
  edited.retype_document(id, typed) catch Uncovered(uncovered) {
    fail calls.invalid(
      "This would show words from the marked passage {quote(uncovered.passage)}, so nothing was saved. Make the changes in separate saves, or else remove that mark and mark the words again afterward."
    )
  }

  repeat_limit.check(file, edited)
  edited
}

fn check_agreed(before: Document, after: Document, confirmed: Outcome?) {
  claim succeeds == is_agreed(before, after, confirmed)

  must_ask = if confirmed is some(outcome) {
    outcome != Outcome(before, after)
  } else {
    marked_lines.differ(before, after)
  }

  if must_ask {
    fail calls.invalid("This has to be checked and confirmed before it's saved.")
      .with_code("unconfirmed")
  }
}

// A save that wasn't confirmed leaves the marked lines as they were. One that was replaces just
// what the officer was shown, with just what they were shown.
spec fn is_agreed(before: Document, after: Document, confirmed: Outcome?) -> Bool {
  shown = confirmed else return marked_lines.are_same(before, after)
  (shown.old_version, shown.old_marks) == (before.version, before.marks)
    and (shown.text, shown.marks) == (after.text, after.marks)
}

export mutation remove(
  user: User,
  edit db: State,
  edit tx: Tx,
  file_id: Text,
  id: Int,
  version: Seen<Int>,
) {
  var file = access.file_to_change(db, user, file_id)
  version.check_unchanged(file.document(id).version)
  action = "removed {quote(file.document(id).title())}"
  file.remove_document(id)
  saving.save(edit db, tx, file_id, file, action)
}
