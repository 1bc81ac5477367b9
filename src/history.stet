// A file's history, which has a line for each change, and says who made it.
import server/backend { Tx, User }
import server/private_rows { Private }
import ./access
import ./account
import ./state { Entry, State }

// An `action` follows the person's name, as in "started the file".
pub fn record(edit db: State, tx: Tx, file_id: Str, action: Str) {
  entry = Entry { at: tx.now, action }
  db.history.insert((file_id, db.revision(file_id) + 1), Private(tx.user_id, entry))
}

pub data Line { key revision: Int, at: Moment, author: Text, action: Text }

// `next` is what to pass as `before` for the following page, if there is one.
pub data HistoryPage { lines: List<Line>, next: Text? }

export query list(user: User, db: State, file_id: Text, before: Text?) -> HistoryPage {
  page = db.history.all().under(file_id).reversed().page(before else "", 50, (key, stored) => {
    entry = access.entry(user, stored)
    Line {
      revision: key.1,
      at: entry.at,
      author: account.name_of(db, stored.owner),
      action: entry.action,
    }
  })

  HistoryPage { lines: page.items, next: page.next }
}
