// Every file is saved here, together with the line of its history that says what was done.
import server/backend { Tx }
import server/private_rows { Private }
import ./case_file { CaseFile }
import ./history
import ./ignoring
import ./state { office, State }

// Returns the new file's id.
pub fn save_new(edit db: State, edit tx: Tx, take file: CaseFile, action: Str) -> Text {
  file_id = tx.new_id()
  db.files.insert(file_id, Private(office, file))
  history.record(edit db, tx, file_id, action)
  file_id
}

pub fn save(edit db: State, tx: Tx, file_id: Str, take file: CaseFile, action: Str) {
  // Any change to a file's marks or text may end the ignoring of a part. That's made final here,
  // where every change passes. Otherwise, undoing the change would have the part ignored again,
  // though no supervisor had asked for that.
  var saved = file
  ignoring.drop_ended(edit saved)
  db.files.put(file_id, Private(office, saved))
  history.record(edit db, tx, file_id, action)
}
