// The office's list of files.
import server/backend { Tx, User }
import ./access
import ./case_file { CaseFile }
import ./document { Wording }
import ./history
import ./state { State }

pub data ListedFile { key id: Text, title: Text }

export query list(user: User, db: State) -> List<ListedFile> {
  access.map_files(db, user, (id, file) => ListedFile { id, title: file.title() })
}

// Returns the new file's id.
export mutation start(_user: User, edit db: State, edit tx: Tx, cover: Wording) -> Text {
  id = tx.new_id()
  history.save(edit db, tx, id, CaseFile(cover), "started the file")
  id
}
