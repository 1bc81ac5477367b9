// What the server saves, and the rules that it follows. Rows are held in memory, and each change is
// synced to a log on disk before the reply is sent.
import server/members
import server/private_rows { Private }
import server/saved_state
import server/store
import ../share/roles { Role }
import ./case_file { CaseFile }
import ./ignoring
import ./redaction { VisibleText }
import ./repeat_counts
import ./repeat_limit
import ./repeats

// A form shows the message that follows each `where`.
pub type UserName = Text
  where not it.is_blank() and it.char_count() <= 100, "Enter a name of up to 100 characters."

// A line of a file's history.
pub data Entry { at: Moment, action: Text }

pub Entry is store.Row { removed = ["open_repeats"] }

// The store works these out at each start and each save, so they always follow today's rules.
pub data FileIndexes { repeats: store.Index<Text>, open_repeats: store.Index<Text> }

pub FileIndexes is store.Indexes<Text, Private<CaseFile>> {
  fn add_keys(edit self, id: Text, stored: Private<CaseFile>) {
    counts = repeat_counts.by_document(stored.read_for_index(@repeats))
    @repeats.add_amount(id, counts.sum(it => it.open + it.cleared))
    @open_repeats.add_amount(id, counts.sum(it => it.open))
  }
}

// All that visitors can learn of a file. The first document is its cover sheet.
pub data Release { number: Int, at: Moment, documents: List<List<VisibleText>> }

pub data ReleaseIndexes { number: store.Index<Int> }

pub ReleaseIndexes is store.Indexes<Text, Release> {
  fn add_keys(edit self, _file_id: Text, release: Release) { @number.add_unique(release.number) }
}

// The owner of every file, since the whole office shares them.
pub const office = "office"

pub type State {
  // By user id. Show these to others, and not email addresses.
  pub names: store.Table<Text, UserName> = store.Table(),
  // by id
  pub files: store.Table<Text, Private<CaseFile>, store.InMemory, FileIndexes> = store.Table(),

  // By file id and revision. An entry may quote withheld text, and its owner is its author.
  pub history: store.Table<(Text, Int), Private<Entry>> = store.Table(),

  // These are by file id. A file keeps its number while its release is withdrawn.
  pub releases: store.Table<Text, Release, store.InMemory, ReleaseIndexes> = store.Table(),
  pub release_numbers: store.Table<Text, Int> = store.Table(),
}

pub State is store.Tables

// Goes up with every change to the file.
pub fn State.revision(self, file_id: Str) -> Int { @history.count_under(file_id) }

// This doesn't scan the file, so it's quick enough to ask of them all.
pub fn State.open_repeats(self, file_id: Str) -> Int {
  @files.sum_by(it => it.open_repeats, Text(file_id))
}

fn State.all_repeats(self, file_id: Str) -> Int { @files.sum_by(it => it.repeats, Text(file_id)) }

pub const database = saved_state.Database<State>.new()

// Users sign in with an email address that they've shown is theirs. Their session is in a cookie.
pub const store_options: saved_state.Options = saved_state.Options {
  members: members.Options {
    token_transport: :cookie,
    names: :confirmed_emails,
    // So that an admin who leaves can be removed by another.
    top_role: Role.admin.rank(),
  },
}

pub State is saved_state.Stored {
  keeps_members = true
  keeps_jobs = true
  staff_role = Role.supervisor.rank()  // The lowest rank for an export that takes `Staff`.

  // This runs after every change, whichever mutation, job or sign-up made it. If a rule is broken,
  // nothing is saved.
  fn rules(before: State, after: State, edit tx: saved_state.Tx) {
    State { names, files, history, releases, release_numbers } = after
    is_supervisor = tx.role >= Role.supervisor.rank()

    only_own_name = names.all_changes(before.names, (member_id, _, _) => member_id == tx.user_id)
    tx.guard_rule("only a supervisor can set someone else's name", only_own_name or is_supervisor)

    is_within_limit = files.all_changes(before.files, (id, old_file, new_file) => {
      after.all_repeats(id) <= max(repeat_limit.max_repeats, before.all_repeats(id))
        or only_removes_marks(inside(old_file), inside(new_file))
    })

    tx.guard_rule("only removing a mark takes a file past its limit on repeats", is_within_limit)

    is_recorded = files.all_changes(
      before.files,
      (id, _, _) => not files.has(id) or after.revision(id) > before.revision(id),
    )
    kept_recorded = tx.keeps_rule("every change to a file is in its history", is_recorded)
    proved require kept_recorded

    is_signed = history.all_new_values(before.history, entry => entry.owner, id => id == tx.user_id)
    kept_signed = tx.keeps_rule("nobody writes history in someone else's name", is_signed)
    proved require kept_signed

    is_fixed = history.all_changes(
      before.history,
      (key, old_entry, _) => old_entry is none or not files.has(key.0),
    )
    kept_fixed = tx.keeps_rule("history is never rewritten", is_fixed)
    proved require kept_fixed

    may_delete = files.all_changes(before.files, (id, _, _) => {
      files.has(id) or (is_supervisor and not before.release_numbers.has(id))
    })

    kept_records =
      tx.keeps_rule("only a supervisor deletes, and never what's been public", may_delete)
    proved require kept_records

    clears_nothing = files.all_changes(before.files, (_, old_file, new_file) => {
      clears_nothing_new(inside(old_file), inside(new_file))
    })

    kept_uncleared =
      tx.keeps_rule("only a supervisor clears a repeat", is_supervisor or clears_nothing)
    proved require kept_uncleared

    ignores_nothing = files.all_changes(before.files, (_, old_file, new_file) => {
      ignores_nothing_new(inside(old_file), inside(new_file))
    })

    kept_sought =
      tx.keeps_rule("only a supervisor ignores a part", is_supervisor or ignores_nothing)
    proved require kept_sought

    same_releases = releases.all_changes(before.releases, (_, _, _) => false)
    kept_supervised =
      tx.keeps_rule("only a supervisor releases or withdraws", is_supervisor or same_releases)
    proved require kept_supervised

    is_reviewed = releases.all_changes(before.releases, (id, _, release) => {
      release is none
        or (inside(files.get(id)) is some(file) and repeat_counts.count_open(file) == 0)
    })

    kept_reviewed = tx.keeps_rule("no file is released with an open repeat", is_reviewed)
    proved require kept_reviewed

    is_redacted = releases.all_changes(before.releases, (id, _, new_release) => {
      release = new_release else return true
      inside(files.get(id)) is some(file) and release.documents == file.public_copy()
    })

    kept_redacted = tx.keeps_rule("what's released is the file's public copy", is_redacted)
    proved require kept_redacted

    is_frozen =
      files.all_changes(before.files, (id, old_file, _) => old_file is none or not releases.has(id))
    kept_frozen = tx.keeps_rule("a released file doesn't change", is_frozen)
    proved require kept_frozen

    // The rule about deleting knows that a file has been public by its number.
    is_numbered = release_numbers.all_old_rows(before.release_numbers, _ => false)
      and releases.all_changes(before.releases, (id, _, release) => {
        release is none or release_numbers.get(id) == release?.number
      })

    kept_numbered = tx.keeps_rule("a released file keeps its number for good", is_numbered)
    proved require kept_numbered

    is_announced =
      releases.all_changes(before.releases, (id, _, _) => after.revision(id) > before.revision(id))
    kept_announced = tx.keeps_rule("each release and withdrawal is in the history", is_announced)
    proved require kept_announced
  }
}

// Only the rules may call this, as main.stet claims.
fn inside(row: Private<CaseFile>?) -> CaseFile? {
  stored = try row
  stored.read(private_rows.read_as(stored.owner))
}

// Whether each clearance was there before, and on the same text.
fn clears_nothing_new(old_file: CaseFile?, new_file: CaseFile?) -> Bool {
  file = new_file else return true
  earlier = old_file?.documents else []
  file.documents.all(now => {
    now.clearances.is_empty() or earlier.any(was => {
      was.id == now.id and was.text == now.text and now.clearances.all(it => was.clearances.has(it))
    })
  })
}

fn ignores_nothing_new(old_file: CaseFile?, new_file: CaseFile?) -> Bool {
  file = new_file else return true
  earlier = old_file else return file.ignored.is_empty()
  ignoring.ignores_nothing_new(earlier.ignored, file.ignored)
}

fn only_removes_marks(old_file: CaseFile?, new_file: CaseFile?) -> Bool {
  (some(earlier), some(file)) = (old_file, new_file) else return false
  file.mark_count() < earlier.mark_count()
    and file.documents.all(now => earlier.documents.any(was => {
      was.id == now.id and was.text == now.text and now.marks.all(it => was.marks.has(it))
    }))
}
