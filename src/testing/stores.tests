// Puts rows straight into a store, without any of the mutations' checks.
import server/private_rows { Private }
import server/saved_state
import ../../share/roles { Role }
import ../case_file { CaseFile }
import ../redaction
import ../state { Entry, office, Release, State }

pub const officer_rank = Role.officer.rank()
pub const supervisor_rank = Role.supervisor.rank()

// Saves a file and a line of history.
pub fn force_save(edit db: State, id: Str, file: CaseFile, author: Str = "ann") {
  db.files.put(id, Private(office, file))
  db.history.put((id, db.revision(id) + 1), entry_by(author))
}

pub fn entry_by(author: Str, action: Str = "did something") -> Private<Entry> {
  Private(author, Entry { at: Moment.epoch(), action })
}

pub fn force_release(edit db: State, id: Str, file: CaseFile) {
  number = db.releases.size() + 1
  db.release_numbers.put(id, number)
  db.releases.put(id, Release { number, at: Moment.epoch(), documents: file.public_copy() })
  db.history.put((id, db.revision(id) + 1), entry_by("ann"))
}

// A store in which this file has the id "public", and is release 1.
pub fn released(file: CaseFile) -> State {
  var db = State {}
  force_save(edit db, "public", file)
  force_release(edit db, "public", file)
  db
}

// The same, as an earlier version left it. That found no repeats in the file, and cut no padding.
pub fn released_long_ago(file: CaseFile) -> State {
  var db = released(file)
  uncut = file.documents.map(it => redaction.redact(it.text, it.marks))
  _ = db.releases.update("public", release => { release.documents = uncut })
  db
}

// Returns the name of the rule that Ann would break by this edit, if she had this rank.
pub fn broken_after(before: State, rank: Int, make_edit: fn(edit State)) -> Text? {
  var after = copy before, tx = saved_state.fake_tx("ann", Moment.epoch(), rank)
  make_edit(edit after)
  saved_state.run_rules(before, after, edit tx)
  tx.broken_rule.map(rule => "{rule.text()}")
}
