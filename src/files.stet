// The office's list of files.
import server/backend { Tx, User }
import server/private_rows { Private }
import ./access
import ./case_file { CaseFile }
import ./document { Wording }
import ./state { office, State }

pub data ListedFile { key id: Text, title: Text }

export query list(user: User, db: State) -> List<ListedFile> {
  access.map_files(db, user, (id, file) => ListedFile { id, title: file.title() })
}

// Returns the new file's id.
export mutation start(_user: User, edit db: State, edit tx: Tx, cover: Wording) -> Text {
  id = tx.new_id()
  db.files.insert(id, Private(office, CaseFile(cover)))
  id
}
