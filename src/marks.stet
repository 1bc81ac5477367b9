// Marking passages to withhold.
import server/backend { Tx, User }
import ../share/reasons { Reason }
import ./access
import ./case_file { Place }
import ./document { Body }
import ./matching { Folded }
import ./quoting { quote }
import ./repeat_limit
import ./saving
import ./state { State }

// Where a phrase is in a document, for someone who would sooner type it than select it.
export query find(
  user: User,
  db: State,
  file_id: Text,
  document_id: Int,
  phrase: Body,
) -> List<Place> {
  file = access.file(db, user, file_id)
  searched = file.document(document_id)
  spans = Folded(searched.text, :searches).find(matching.key_of(phrase, :searches))
  spans.map(span => Place { document_id, version: searched.version, span })
}

export mutation add(
  user: User,
  edit db: State,
  edit tx: Tx,
  file_id: Text,
  place: Place,
  reason: Reason,
) {
  var file = access.file_to_change(db, user, file_id)
  marks_before = file.mark_count()
  file.add_mark(place, reason)
  if file.mark_count() == marks_before { return }
  repeat_limit.check(access.file(db, user, file_id), file)
  action = "marked {quote(file.text_at(place))} as {reason.label}"
  saving.save(edit db, tx, file_id, file, action)
}

export mutation remove(
  user: User,
  edit db: State,
  edit tx: Tx,
  file_id: Text,
  place: Place,
  reason: Reason,
) {
  var file = access.file_to_change(db, user, file_id)
  marks_before = file.mark_count()
  file.remove_mark(place, reason)
  if file.mark_count() == marks_before { return }
  action = "removed the {reason.label} mark from {quote(file.text_at(place))}"
  saving.save(edit db, tx, file_id, file, action)
}
