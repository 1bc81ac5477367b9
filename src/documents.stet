// Typing, editing and removing the documents in a file.
import calls { Edit, Seen }
import server/backend { Tx, User }
import ../share/span { Span }
import ./access
import ./case_file { cover_id }
import ./document { Uncovered, Wording }
import ./history { quote }
import ./marked_lines
import ./redaction { Mark }
import ./repeats
import ./state { State }

pub data ShownDocument {
  id: Int,
  version: Int,
  is_cover: Bool,
  may_change: Bool,
  text: Text,
  marks: List<Mark>,  // in the order that they start
  hidden: List<Span>,
  open_repeats: List<Span>,
  cleared: List<Span>,
}

// With no id, this gives the cover sheet.
export query one(user: User, db: State, file_id: Text, id: Int?) -> ShownDocument {
  file = access.file(db, user, file_id)
  found = file.document(id else cover_id)
  here = repeats.all(file).filter(it => it.place.document_id == found.id)
  ShownDocument {
    id: found.id,
    version: found.version,
    is_cover: found.id == cover_id,
    may_change: not db.releases.has(file_id),
    text: found.text,
    marks: found.marks.sorted_by(mark => mark.span.start),
    hidden: redaction.hidden_stretches(found.text, found.marks),
    open_repeats: here.filter(it => not it.is_cleared).map(it => it.place.span),
    cleared: here.filter(it => it.is_cleared).map(it => it.place.span),
  }
}

export query wording(user: User, db: State, file_id: Text, id: Int) -> Wording {
  access.file(db, user, file_id).document(id).wording()
}

// Returns the new document's id.
export mutation add(user: User, edit db: State, edit tx: Tx, file_id: Text, typed: Wording) -> Int {
  var file = access.file_to_change(db, user, file_id)
  id = file.add_document(typed)
  history.save(edit db, tx, file_id, file, "added {quote(typed.title)}")
  id
}

export mutation retype(
  user: User,
  edit db: State,
  edit tx: Tx,
  file_id: Text,
  id: Int,
  change: Edit<Wording>,
) -> Wording {
  claim if fails { identical(db, old db) }

  // No edit is saved but the one that `Document.retyped` gave, so its claims hold of every save.
  claim if succeeds and not identical(db, old db) {
    access.file(db, user, file_id).is_edit_of(access.file(old db, user, file_id), id, result)
  }

  // A save only goes through if it leaves the marked lines as they were.
  claim if succeeds and not identical(db, old db) {
    marked_lines.are_same(
      access.file(old db, user, file_id).document(id),
      access.file(db, user, file_id).document(id),
    )
  }

  var file = access.file_to_change(db, user, file_id)
  saved = file.document(id).wording()
  typed = change.over(saved)

  // An edit reopens the repeats that were cleared, so saving the form as it was mustn't count.
  if typed == saved { return typed }
  file.retype_document(id, typed) catch Uncovered(uncovered) {
    fail calls.invalid(
      "This would show words from the marked passage {quote(uncovered.passage)}, so nothing was saved. Make the changes in separate saves, or else remove that mark and mark the words again afterward."
    )
  }

  history.save(edit db, tx, file_id, file, "edited {quote(typed.title)}")
  typed
}

export mutation remove(
  user: User,
  edit db: State,
  edit tx: Tx,
  file_id: Text,
  id: Int,
  version: Seen<Int>,
) {
  var file = access.file_to_change(db, user, file_id)
  version.check_unchanged(file.document(id).version)
  action = "removed {quote(file.document(id).title())}"
  file.remove_document(id)
  history.save(edit db, tx, file_id, file, action)
}
