// These tests break each rule in `State.rules` on purpose. The mutations never do, so nothing else
// would notice if a rule were weakened or removed. The limit on repeats is in repeat_limit.tests.
import ./deciding
import ./testing/samples { file_with, ignore_as_shown, mark, place_of, roses }
import ./testing/stores {
  broken_after, entry_by, force_release, force_save, officer_rank, supervisor_rank,
}

fn with_a_repeat() -> CaseFile {
  var file = file_with(["Rose lives on ROSE Street."])
  mark(edit file, 2, "Rose")
  file
}

fn reviewed() -> CaseFile {
  var file = with_a_repeat()
  street = place_of(file, 2, "ROSE")
  deciding.decide(edit file, [street], :clear, [:personal])
  file
}

fn sample_state() -> State {
  var db = State {}
  force_save(edit db, "draft", with_a_repeat())
  for id in ["ready", "public"] { force_save(edit db, id, reviewed()) }
  force_release(edit db, "public", reviewed())
  db
}

fn broken_by(rank: Int, make_edit: fn(edit State)) -> Text? {
  broken_after(sample_state(), rank, make_edit)
}

test "only a supervisor can set someone else's name" {
  expect broken_by(officer_rank, db => db.names.put("ann", "Ann")) is none
  expect broken_by(supervisor_rank, db => db.names.put("bo", "Bo")) is none
  expect broken_by(officer_rank, db => db.names.put("bo", "Bo"))
    == "only a supervisor can set someone else's name"
}

test "every change is in the history, under its author's name, and stays there" {
  expect broken_by(officer_rank, db => force_save(edit db, "draft", file_with([]))) is none
  expect broken_by(
    supervisor_rank,
    db => db.files.put(each("draft", "new"), Private(office, file_with([]))),
  ) == "every change to a file is in its history"
  expect broken_by(supervisor_rank, db => force_save(edit db, "draft", file_with([]), "bo"))
    == "nobody writes history in someone else's name"
  expect broken_by(
    supervisor_rank,
    db => db.history.put(("draft", 1), entry_by("ann", "did nothing")),
  ) == "history is never rewritten"
  expect broken_by(supervisor_rank, db => db.history.remove(("draft", 1)))
    == "history is never rewritten"
}

test "only a supervisor clears a repeat, releases or withdraws" {
  expect broken_by(supervisor_rank, db => force_save(edit db, "draft", reviewed())) is none
  expect broken_by(officer_rank, db => force_save(edit db, each("draft", "new"), reviewed()))
    == "only a supervisor clears a repeat"
  expect broken_by(supervisor_rank, db => force_release(edit db, "ready", reviewed())) is none
  expect broken_by(officer_rank, db => force_release(edit db, "ready", reviewed()))
    == "only a supervisor releases or withdraws"
  expect broken_by(officer_rank, db => db.releases.remove("public"))
    == "only a supervisor releases or withdraws"
}

test "an officer can keep a clearance, but can't stretch it to new text or a new reason" {
  var file = reviewed()
  expect broken_by(officer_rank, db => force_save(edit db, "ready", file)) is none
  match each(0..3) {
    0 => file.documents[1].text.add(" She told us.")
    1 => file.documents[1].clearances[0].reasons.push(:source)
    else => file.documents[1].id += 1
  }

  expect broken_by(officer_rank, db => force_save(edit db, "ready", file))
    == "only a supervisor clears a repeat"
}

test "only a supervisor ignores a part, or stretches that to another detail or reason" {
  rule = "only a supervisor ignores a part"
  var file = roses()
  ignore_as_shown(edit file, "Rose")
  expect broken_by(supervisor_rank, db => force_save(edit db, "draft", file)) is none
  expect broken_by(officer_rank, db => force_save(edit db, each("draft", "new"), file)) == rule

  var before = sample_state()
  force_save(edit before, "draft", file)
  expect broken_after(before, officer_rank, db => force_save(edit db, "draft", file)) is none
  if each(true, false) {
    file.ignored["rose"].details.add("another")
  } else {
    file.ignored["rose"].reasons.push(:source)
  }

  expect broken_after(before, officer_rank, db => force_save(edit db, "draft", file)) == rule
}

test "a release is the public copy of a reviewed file, which then doesn't change" {
  expect broken_by(
    supervisor_rank,
    db => force_release(edit db, each("draft", "missing"), with_a_repeat()),
  ) == "no file is released with an open repeat"
  unmarked = file_with(["Rose lives on ROSE Street."])
  expect broken_by(supervisor_rank, db => force_release(edit db, each("ready", "public"), unmarked))
    == "what's released is the file's public copy"
  expect broken_by(supervisor_rank, db => force_save(edit db, "public", unmarked))
    == "a released file doesn't change"
}

test "a released file keeps its number, even once it's withdrawn" {
  rule = "a released file keeps its number for good"
  expect broken_by(supervisor_rank, db => db.release_numbers.put("public", 9)) == rule
  expect broken_by(supervisor_rank, db => {
    force_release(edit db, "ready", reviewed())
    db.release_numbers.remove("ready")
  }) == rule

  expect broken_by(supervisor_rank, db => {
    force_withdraw(edit db)
    db.release_numbers.remove("public")
  }) == rule
}

fn force_withdraw(edit db: State) {
  db.releases.remove("public")
  force_save(edit db, "public", reviewed())
}

test "each release and withdrawal is in the history" {
  rule = "each release and withdrawal is in the history"
  expect broken_by(supervisor_rank, db => force_withdraw(edit db)) is none
  expect broken_by(supervisor_rank, db => db.releases.remove("public")) == rule
  expect broken_by(supervisor_rank, db => {
    force_release(edit db, "ready", reviewed())
    db.history.remove(("ready", 2))
  }) == rule
}

fn force_delete(edit db: State, id: Str) {
  db.files.remove(id)
  db.history.remove((id, 1))
  db.releases.remove(id)
}

test "only a supervisor deletes a file, and never one that's been public" {
  rule = "only a supervisor deletes, and never what's been public"
  expect broken_by(supervisor_rank, db => force_delete(edit db, "draft")) is none
  expect broken_by(officer_rank, db => force_delete(edit db, "draft")) == rule
  expect broken_by(supervisor_rank, db => force_delete(edit db, "public")) == rule
}
