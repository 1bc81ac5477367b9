// How a file goes from a draft to the public, and back.
import calls { Seen }
import server/backend { Tx, User }
import ../share/roles { Role }
import ./access
import ./case_file { Note }
import ./history
import ./ignoring
import ./public_text { PublicCopy, PublicDocument }
import ./quoting { quote }
import ./repeat_counts
import ./saving
import ./state { Release, State }

export mutation ask_for_review(user: User, edit db: State, edit tx: Tx, file_id: Text) {
  var file = access.file_to_change(db, user, file_id)
  if file.stage is :in_review { return }
  file.stage = :in_review
  saving.save(edit db, tx, file_id, file, "asked for a review")
}

export mutation send_back(user: User, edit db: State, edit tx: Tx, file_id: Text, note: Note) {
  access.check_is_supervisor(tx, "send a file back")
  var file = access.file_to_change(db, user, file_id)
  if file.stage is not :in_review {
    fail calls.invalid("This file is no longer waiting for a review.")
  }

  file.stage = :sent_back(note)
  saving.save(edit db, tx, file_id, file, "sent the file back: {note}")
}

// Each of `ignored_parts` is in quotes, and shortened if it's long.
pub data Preview { revision: Int, contents: PublicCopy, ignored_parts: List<Text> }

// A release stays as it was published, though today's rules may give another copy of its file.
export query preview(user: User, db: State, file_id: Text) -> Preview {
  file = access.file(db, user, file_id)
  documents = db.releases.get(file_id)?.documents else file.public_copy()
  Preview {
    revision: db.revision(file_id),
    contents: PublicCopy(documents.map(it => PublicDocument(it))),
    ignored_parts: ignoring.ignored_parts(file).map(it => quote(it.text)),
  }
}

// `revision` is the one that the supervisor was shown, so they can't release a change unread.
export mutation release(
  user: User,
  edit db: State,
  edit tx: Tx,
  file_id: Text,
  revision: Seen<Int>,
) {
  // It's released just when a supervisor who has seen this revision finds no open repeat in it.
  claim succeeds
    == (tx.role >= Role.supervisor.rank()
      and revision.value == (old db).revision(file_id)
      and not (old db).releases.has(file_id)
      and access.file(old db, user, file_id) returns file
      and repeat_counts.count_open(file) == 0)
  claim if succeeds {
    db.releases.has(file_id) and repeat_counts.is_fully_reviewed(access.file(db, user, file_id))
  }

  claim if succeeds {
    repeat_counts.shows_no_part_unasked(access.file(db, user, file_id))
  }

  access.check_is_supervisor(tx, "release a file")
  file = access.file_to_change(db, user, file_id)
  revision.check_unchanged(
    db.revision(file_id),
    message: "Someone has changed this file since you read it. Check it, and then release it.",
  )

  open = repeat_counts.count_open(file)
  if open > 0 {
    fail calls.invalid(
      "This file still has {open.with_noun("repeat", "repeats")} to withhold or clear."
    )
  }

  // A corrected copy keeps its number, so that links to it work again.
  number = db.release_numbers.get(file_id) else (db.release_numbers.size() + 1)
  db.release_numbers.put(file_id, number)
  db.releases.put(file_id, Release { number, at: tx.now, documents: file.public_copy() })
  history.record(edit db, tx, file_id, "released the file")
}

export mutation withdraw(
  user: User,
  edit db: State,
  edit tx: Tx,
  file_id: Text,
  revision: Seen<Int>,
  note: Note,
) {
  access.check_is_supervisor(tx, "withdraw a release")
  var file = access.file(db, user, file_id)
  if not db.releases.has(file_id) { fail calls.invalid("This file isn't public.") }
  revision.check_unchanged(db.revision(file_id))
  db.releases.remove(file_id)
  file.stage = :withdrawn(note)
  saving.save(edit db, tx, file_id, file, "withdrew the release: {note}")
}
