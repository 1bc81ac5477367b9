// The office's list of files.
import server/backend { Tx, User }
import ./access
import ./case_file { CaseFile }
import ./document { Wording }
import ./history
import ./repeats
import ./state { State }

pub data ListedFile { key id: Text, title: Text }

export query list(user: User, db: State) -> List<ListedFile> {
  access.map_files(db, user, (id, file) => ListedFile { id, title: file.title() })
}

pub data ListedDocument { id: Int, title: Text, marks: Int, open_repeats: Int }

// `documents` starts with the cover sheet.
pub data Overview {
  id: Text,
  title: Text,
  documents: List<ListedDocument>,
  marks: Int,
  open_repeats: Int,
  cleared_repeats: Int,
  may_decide: Bool,
}

export query overview(user: User, db: State, id: Text) -> Overview {
  file = access.file(db, user, id)
  found = repeats.all(file)
  open = found.filter(it => not it.is_cleared)
  Overview {
    id,
    title: file.title(),
    documents: file.documents.map(listed => ListedDocument {
      id: listed.id,
      title: listed.title(),
      marks: listed.marks.size,
      open_repeats: open.count(it => it.place.document_id == listed.id),
    }),
    marks: file.mark_count(),
    open_repeats: open.size,
    cleared_repeats: found.size - open.size,
    may_decide: access.is_supervisor(user.role),
  }
}

// Returns the new file's id.
export mutation start(_user: User, edit db: State, edit tx: Tx, cover: Wording) -> Text {
  id = tx.new_id()
  history.save(edit db, tx, id, CaseFile(cover), "started the file")
  id
}
