// What the server saves, and the rules that it follows. Rows are held in memory, and each change is
// synced to a log on disk before the reply is sent.
import server/members
import server/private_rows { Private }
import server/saved_state
import server/store
import ../share/roles { Role }
import ./case_file { CaseFile }

// A form shows the message that follows each `where`.
pub type UserName = Text
  where not it.is_blank() and it.char_count() <= 100, "Enter a name of up to 100 characters."

// A line of a file's history. `open_repeats` is how many the change left. That saves the list of
// files from searching each of them, and nothing is decided by it.
pub data Entry { at: Moment, action: Text, open_repeats: Int }

// The owner of every file, since the whole office shares them.
pub const office = "office"

pub type State {
  // By user id. Show these to others, and not email addresses.
  pub names: store.Table<Text, UserName> = store.Table(),
  pub files: store.Table<Text, Private<CaseFile>> = store.Table(),  // by id

  // By file id and revision. An entry may quote withheld text, and its owner is its author.
  pub history: store.Table<(Text, Int), Private<Entry>> = store.Table(),
}

pub State is store.Tables

// Goes up with every change to the file.
pub fn State.revision(self, file_id: Str) -> Int { @history.count_under(file_id) }

pub const database = saved_state.Database<State>.new()

// Users sign in with an email address that they've shown is theirs. Their session is in a cookie.
pub const store_options: saved_state.Options = saved_state.Options {
  members: members.Options {
    token_transport: :cookie,
    names: :confirmed_emails,
    // So that an admin who leaves can be removed by another.
    top_role: Role.admin.rank(),
  },
}

pub State is saved_state.Stored {
  keeps_members = true
  keeps_jobs = true
  staff_role = Role.supervisor.rank()  // The lowest rank for an export that takes `Staff`.

  // This runs after every change, whichever mutation, job or sign-up made it. If a rule is broken,
  // nothing is saved.
  fn rules(before: State, after: State, edit tx: saved_state.Tx) {
    State { names, files, history } = after

    only_own_name = names.all_changes(before.names, (member_id, _, _) => member_id == tx.user_id)
    tx.guard_rule(
      "only a supervisor can set someone else's name",
      only_own_name or tx.role >= Role.supervisor.rank(),
    )

    is_recorded =
      files.all_changes(before.files, (id, _, _) => after.revision(id) > before.revision(id))
    kept_recorded = tx.keeps_rule("every change to a file is in its history", is_recorded)
    proved require kept_recorded

    is_signed = history.all_new_values(before.history, entry => entry.owner, id => id == tx.user_id)
    kept_signed = tx.keeps_rule("nobody writes history in someone else's name", is_signed)
    proved require kept_signed

    is_fixed = history.all_old_rows(before.history, _ => false)
    kept_fixed = tx.keeps_rule("history is never rewritten", is_fixed)
    proved require kept_fixed
  }
}
