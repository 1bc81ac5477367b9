// Who may see and do what. Queries and mutations get their rows from these functions, and don't
// test the user themselves.
import calls
import server/backend { Staff, Tx, User }
import server/private_rows { Private }
import ../share/roles { Role }
import ./case_file { CaseFile }
import ./state { Entry, Release, State }

// ## What anyone may read

pub fn release(db: State, number: Int) -> Release {
  (_, found) = db.releases.find(it => it.number, number)
    else fail calls.not_found("That release doesn't exist, or has been withdrawn.")
  found
}

// Gives something for each release, from the highest number down.
pub fn map_releases<T: Owned>(db: State, describe: fn(Release) -> T) -> List<T> {
  db.releases.all_by(it => it.number).reversed().map(row => describe(row.value()))
}

// ## What the office may read and change

// Everyone who has an account works in the office, so any user may read. A visitor's query has no
// User to pass.
fn open<T>(_reader: User, stored: Private<T>) -> read T {
  from stored

  stored.read(private_rows.read_as(stored.owner)) else panic("the reader is for this row's owner")
}

pub fn file(db: State, user: User, id: Str) -> CaseFile {
  stored =
    db.files.get(id) else fail calls.not_found("That file doesn't exist, or has been deleted.")
  open(user, stored)
}

pub fn file_to_change(db: State, user: User, id: Str) -> CaseFile {
  if db.releases.has(id) {
    fail calls.invalid(
      "This file has been released. To change it, a supervisor has to withdraw it."
    )
  }

  file(db, user, id)
}

pub fn entry(user: User, stored: Private<Entry>) -> Entry { open(user, stored) }

// Gives something for each file, newest first.
pub fn map_files<T: Owned>(db: State, user: User, describe: fn(Str, CaseFile) -> T) -> List<T> {
  db.files.all().reversed().map(row => describe(row.key(), open(user, row.value())))
}

// ## Roles

pub fn is_supervisor(rank: Int) -> Bool { rank >= Role.supervisor.rank() }

// This asks `tx` for the role, as `State.rules` does, so that a proof can tell that they agree.
pub fn check_is_supervisor(tx: Tx, action: Str) {
  if not is_supervisor(tx.role) { fail calls.forbidden("Only a supervisor can {action}.") }
}

pub fn check_is_admin(staff: Staff) {
  if staff.role < Role.admin.rank() { fail calls.forbidden("Only an admin can give out roles.") }
}
