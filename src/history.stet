// Saves each change to a file together with a line that says who made it.
import unicode
import server/backend { Tx, User }
import server/private_rows { Private }
import ./access
import ./account
import ./case_file { CaseFile }
import ./ignoring
import ./state { Entry, office, State }

// Returns the new file's id. An `action` follows the person's name, as in "started the file".
pub fn save_new(edit db: State, edit tx: Tx, take file: CaseFile, action: Str) -> Text {
  file_id = tx.new_id()
  db.files.insert(file_id, Private(office, file))
  record(edit db, tx, file_id, action)
  file_id
}

pub fn save(edit db: State, tx: Tx, file_id: Str, take file: CaseFile, action: Str) {
  var saved = file
  ignoring.drop_ended(edit saved)
  db.files.put(file_id, Private(office, saved))
  record(edit db, tx, file_id, action)
}

pub fn record(edit db: State, tx: Tx, file_id: Str, action: Str) {
  entry = Entry { at: tx.now, action, open_repeats: db.open_repeats(file_id) }
  db.history.insert((file_id, db.revision(file_id) + 1), Private(tx.user_id, entry))
}

// Puts some text in quotes, on one short line.
pub fn quote(text: Str) -> Text {
  line = text.words().list().join(" ")
  start = unicode.first_graphemes(line, 80)
  if start == line { "“{line}”" } else { "“{start}…”" }
}

pub data Line { key revision: Int, at: Moment, author: Text, action: Text }

// `next` is what to pass as `before` for the following page, if there is one.
pub data HistoryPage { lines: List<Line>, next: Text? }

export query list(user: User, db: State, file_id: Text, before: Text?) -> HistoryPage {
  page = db.history.all().under(file_id).reversed().page(before else "", 50, (key, stored) => {
    entry = access.entry(user, stored)
    Line {
      revision: key.1,
      at: entry.at,
      author: account.name_of(db, stored.owner),
      action: entry.action,
    }
  })

  HistoryPage { lines: page.items, next: page.next }
}
