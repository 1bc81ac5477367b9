import calls { Edit }
import server/backend
import server/saved_state
import server/scenarios { TestClient }
import ../share/span { Span }
import ./case_file { Place }
import ./documents
import ./files
import ./ignoring
import ./main { play }
import ./marks
import ./review
import ./state { State }
import ./testing/samples { file_with, ignore_as_shown, mark, memo, place_of }
import ./testing/scenes { as_personal, new_file, officer }
import ./testing/stores { broken_after, force_save, officer_rank, supervisor_rank }

// It has 500,000 repeats of the runs of x's that are marked in document 2, and `extra` of "Jo".
fn crowded_file(extra: Int) -> CaseFile {
  var file =
    file_with(["{"x".repeat(12)} Jo", "x".repeat(25_006), "x".repeat(25_007), "Jo ".repeat(extra)])
  for length in 3..=12 { mark(edit file, 2, "x".repeat(length)) }
  mark(edit file, 2, "Jo")
  file
}

// It has 500,000 repeats, and would have one more if "Rose" weren't ignored.
fn crowded_but_for_a_part() -> CaseFile {
  var file = crowded_file(0)
  id = file.add_document(memo("Rose Tanaka, or Rose"))
  mark(edit file, id, "Rose Tanaka")
  ignore_as_shown(edit file, "Rose")
  file
}

test "a change is refused just if it raises the repeats, and to more than 500,000" {
  set_time_limit(120s)
  (before, after, is_allowed) =
    each((-1, 0, true), (0, 1, false), (2, 2, true), (2, 1, true), (2, 3, false))
  earlier = if before < 0 { file_with([]) } else { crowded_file(before) }
  if is_allowed {
    check(earlier, crowded_file(after))
  } else {
    expect check(earlier, crowded_file(after)) fails e and e.message.contains("500,000")
  }
}

test "a cleared repeat counts toward the limit" {
  set_time_limit(120s)
  var file = crowded_file(1)
  file.documents[4].clear(place_of(file, 5, "Jo").span, [:personal])
  expect repeat_counts.count_open(file) == 500_000
  expect check(file_with([]), file) fails _
}

// ## Through the mutations

test "a new document or a save that would pass the limit is refused, and can't be confirmed" {
  set_time_limit(120s)
  (ann, typed) = (backend.fake_user("ann"), memo("Jo"))
  var db = State {}, tx = saved_state.fake_tx("ann", Moment.epoch())
  force_save(edit db, "full", crowded_file(0))
  expect documents.add(ann, edit db, edit tx, "full", typed) fails calls.CallError(e)
    and e.message.contains("500,000")
  expect documents.retype(
    ann,
    edit db,
    edit tx,
    "full",
    5,
    none,
    Edit.of(memo(""), typed),
  ) fails calls.CallError(e) and e.message.contains("500,000")
  expect documents.propose(ann, db, "full", 5, typed) fails calls.CallError(e)
    and e.message.contains("500,000")
  expect db.revision("full") == 1
}

test "withholding a repeat is refused if it marks a new detail that would pass the limit" {
  set_time_limit(120s)
  var file = crowded_file(0), db = State {}
  var tx = saved_state.fake_tx("sam", Moment.epoch(), supervisor_rank)

  // This makes room for the ten repeats of "Weis". "Weiss" would have nine more.
  file.retype_document(3, memo("x".repeat(25_005)))
  file.retype_document(5, memo("Weis, {"Weiß, ".repeat(10)}"))
  mark(edit file, 5, "Weis")
  force_save(edit db, "full", file)
  (sam, places) = (backend.fake_user("sam"), [place_of(file, 5, "Weiß")])
  expect review.decide(
    sam,
    edit db,
    edit tx,
    "full",
    places,
    :withhold,
    as_personal(),
  ) fails calls.CallError(e) and e.message.contains("500,000")
}

test "removing a mark is never refused for the limit, and the file still opens" {
  set_time_limit(120s)
  var file = crowded_file(0), db = State {}
  var tx = saved_state.fake_tx("ann", Moment.epoch())
  file.retype_document(5, memo("Ask Jo"))
  mark(edit file, 5, "Ask Jo")
  force_save(edit db, "full", file)
  (ann, before) = (backend.fake_user("ann"), copy db)
  marks.remove(ann, edit db, edit tx, "full", place_of(file, 5, "Ask Jo"), :personal)
  saved_state.run_rules(before, db, edit tx)
  expect tx.broken_rule is none and files.overview(ann, db, "full").open_repeats == 500_001
}

test "a part isn't looked for again if that would make more than 500,000 repeats" {
  set_time_limit(120s)
  var db = State {}, tx = saved_state.fake_tx("sam", Moment.epoch(), supervisor_rank)
  force_save(edit db, "full", crowded_but_for_a_part())
  expect review.look_again(
    backend.fake_user("sam"),
    edit db,
    edit tx,
    "full",
    "Rose",
  ) fails calls.CallError(e) and e.message.contains("500,000")
}

// ## The store's rule, which no mutation breaks

test "only removing a mark takes a file past its limit on repeats" {
  set_time_limit(120s)
  rule = "only removing a mark takes a file past its limit on repeats"
  var before = State {}
  force_save(edit before, "draft", file_with([]))
  expect broken_after(before, officer_rank, db => force_save(edit db, "draft", crowded_file(0)))
    is none
  expect broken_after(before, officer_rank, db => force_save(edit db, "new", crowded_file(1)))
    == rule
}

test "having a part looked for again can't take a file past its limit" {
  set_time_limit(120s)
  var file = crowded_but_for_a_part(), before = State {}
  force_save(edit before, "full", file)
  _ = ignoring.look_again(edit file, "Rose")
  expect broken_after(before, supervisor_rank, db => force_save(edit db, "full", file))
    == "only removing a mark takes a file past its limit on repeats"
}

// ## Through the server

// Six documents, each with 640 lines of 69 such characters.
fn ruled_file(typist: TestClient, character: Str) -> Text {
  body = List.filled(640, character.repeat(69)).join("\n")
  new_file(typist, [body[..]; 6], "File")
}

// Marks a run of 3 at the start of the first line, of 4 on the third, and so on.
fn mark_run(marker: TestClient, file_id: Str, length: Int) {
  start = "Memo\n\n".size + 140 * (length - 3)
  place = Place { document_id: 2, version: 1, span: Span { start, end: start + length } }
  marker.send(Server.marks.add(file_id, place, :personal))
}

test "a file of dotted lines opens, with no repeats, after nine runs are marked" with scenarios {
  set_time_limit(120s)
  play(() => {
    ann = officer("ann")
    file = ruled_file(ann, ".")
    for length in 3..=11 { mark_run(ann, file, length) }
    opened = ann.send(Server.files.overview(file))
    expect (opened.marks, opened.open_repeats) == (9, 0)
  })
}

test "a mark that would give a file over 500,000 repeats is refused" with scenarios {
  set_time_limit(120s)
  play(() => {
    ann = officer("ann")
    file = ruled_file(ann, "x")
    mark_run(ann, file, 3)
    before = ann.send(Server.files.overview(file))
    expect before.open_repeats == 264_947
    expect mark_run(ann, file, 4) fails e and e.message.contains("500,000 repeats")
    expect ann.send(Server.files.overview(file)) == before
  })
}
