// The office's list of files, and an overview of each.
import calls { Seen }
import fields
import server/backend { Tx, User }
import ./access
import ./account
import ./case_file { CaseFile }
import ./document { Wording }
import ./repeat_counts
import ./saving
import ./state { State }

pub table Status | label: Str {
  drafting       | "Draft"
  sent_back      | "Sent back"
  withdrawn      | "Withdrawn"
  in_review      | "In review"
  released       | "Released"
}

fn status_of(db: State, id: Str, file: CaseFile) -> Status {
  if db.releases.has(id) { return :released }
  match file.stage {
    :drafting => :drafting
    :in_review => :in_review
    :sent_back(_) => :sent_back
    :withdrawn(_) => :withdrawn
  }
}

pub data ListedFile {
  key id: Text,
  title: Text,
  status: Status,
  documents: Int,  // not counting the cover sheet
  marks: Int,
  open_repeats: Int,
  changed_at: Moment,
  changed_by: Text,
}

pub ListedFile is fields.Fields

export query list(user: User, db: State) -> List<ListedFile> {
  access.map_files(db, user, (id, file) => {
    stored = db.history.get((id, db.revision(id))) else panic("every file has a history")
    latest = access.entry(user, stored)
    ListedFile {
      id,
      title: file.title(),
      status: status_of(db, id, file),
      documents: file.documents.size - 1,
      marks: file.mark_count(),
      open_repeats: db.open_repeats(id),
      changed_at: latest.at,
      changed_by: account.name_of(db, stored.owner),
    }
  })
}

pub data ListedDocument { id: Int, title: Text, marks: Int, open_repeats: Int }

// `documents` starts with the cover sheet.
pub data Overview {
  id: Text,
  title: Text,
  revision: Int,
  status: Status,
  note: Text?,           // why it was sent back or withdrawn
  release_number: Int?,  // none if it has never been released
  documents: List<ListedDocument>,
  marks: Int,
  open_repeats: Int,
  cleared_repeats: Int,
  may_decide: Bool,
}

export query overview(user: User, db: State, id: Text) -> Overview {
  file = access.file(db, user, id)
  counts = repeat_counts.by_document(file)
  Overview {
    id,
    title: file.title(),
    revision: db.revision(id),
    status: status_of(db, id, file),
    note: if not db.releases.has(id) and file.stage is :sent_back(note) | :withdrawn(note) {
      Text(note)
    } else {
      none
    },
    release_number: db.release_numbers.get(id),
    documents: List.filled_by(counts.size, i => ListedDocument {
      id: file.documents[i].id,
      title: file.documents[i].title(),
      marks: file.documents[i].marks.size,
      open_repeats: counts[i].open,
    }),
    marks: file.mark_count(),
    open_repeats: counts.sum(it => it.open),
    cleared_repeats: counts.sum(it => it.cleared),
    may_decide: access.is_supervisor(user.role),
  }
}

// Returns the new file's id.
export mutation start(_user: User, edit db: State, edit tx: Tx, cover: Wording) -> Text {
  saving.save_new(edit db, edit tx, CaseFile(cover), "started the file")
}

// The file's history goes too, since it quotes the text.
export mutation delete(user: User, edit db: State, edit tx: Tx, id: Text, revision: Seen<Int>) {
  access.check_is_supervisor(tx, "delete a file")
  _ = access.file_to_change(db, user, id)
  if db.release_numbers.has(id) {
    fail calls.invalid("This file has been public, so it's kept as a record of that.")
  }

  revision.check_unchanged(db.revision(id))
  db.files.remove(id)
  for key in db.history.all().under(id).keys() { db.history.remove(key) }
}
