// The people in a scene, and the calls that they make.
import calls { Edit, Seen }
import test_tabs { BrowserTab }
import server/scenarios {
  Checkpoint, TestClient, anonymous, as_user, becomes_true, checkpoint, last_as_reply,
}
import ../../share/reasons { Reason }
import ../../share/roles { Role }
import ../account
import ../case_file { Place }
import ../document { Wording }
import ../documents
import ../files
import ../history
import ../ignoring { Grounds }
import ../marks
import ../people
import ../proposal { Outcome }
import ../releasing
import ../reset
import ../review
import ./samples { memo, written_pieces }

// ## People

// The settings in `play` add an admin, who is `signed_in("admin")`.
pub fn signed_in(name: Str) -> TestClient {
  signing_in = Server.account.sign_in("{name}@example.com", "a-password")
  as_user(name).with_login(anonymous().post_call(signing_in))
}

pub fn sign_in_by_form(tab: BrowserTab, name: Str, password: Str) {
  tab.type("Email", "{name}@example.com")
  tab.type("Password", password)
  tab.click("Sign in")
}

// Returns the code in the newest mail to them, which starts with a link that ends in it.
pub fn mailed_code(name: Str, since: Checkpoint) -> Text {
  to_them: Text = "MAIL {name.lower_ascii()}@example.com"
  expect becomes_true(20s, () => not since.outgoing_calls(to_them).is_empty())
  line = copy last_as_reply(since.outgoing_calls(to_them)).body.lines()[0]
  Text(line.cut('#').1 else line)
}

// Returns someone whom the admin has invited, and their account's id.
pub fn invited(name: Str, role: Role = :officer) -> (TestClient, Text) {
  (admin, since) = (signed_in("admin"), checkpoint())
  admin.send(Server.people.invite(name, "{name}@example.com", role))
  anonymous().send(Server.reset.set_password(mailed_code(name, since), "a-password"))
  (signed_in(name), id_of(admin, name))
}

pub fn officer(name: Str) -> TestClient { invited(name).0 }
pub fn supervisor(name: Str) -> TestClient { invited(name, :supervisor).0 }

pub fn id_of(staff: TestClient, name: Str) -> Text {
  everyone = staff.send(Server.people.list())
  copy (everyone.first_where(it => it.email == "{name}@example.com") else panic("not listed")).id
}

// ## Typing and marking

// Returns the file's id. Its documents have the ids 2, 3 and so on.
pub fn new_file(typist: TestClient, bodies: [Str], title: Str = "Inquiry") -> Text {
  id = typist.send(Server.files.start(Wording { title: Text(title), body: "" }))
  for body in bodies { _ = typist.send(Server.documents.add(id, memo(body))) }

  id
}

// Confirms the save, if it waits for that.
pub fn retype_as(typist: TestClient, file_id: Str, id: Int, body: Str) {
  save_as(typist, file_id, id, memo(body), none) catch e {
    if e.code != "unconfirmed" { fail e }
    shown = typist.send(Server.documents.propose(file_id, id, memo(body)))
    save_as(typist, file_id, id, memo(body), shown.outcome)
  }
}

pub fn save_as(typist: TestClient, file_id: Str, id: Int, typed: Wording, confirmed: Outcome?) {
  saved = typist.send(Server.documents.wording(file_id, id))
  _ = typist.send(Server.documents.retype(file_id, id, confirmed, Edit.of(saved, typed)))
}

// Marks the first place in that document that has the phrase.
pub fn mark_as(
  marker: TestClient,
  file_id: Str,
  document_id: Int,
  phrase: Str,
  reason: Reason = :personal,
) {
  places = marker.send(Server.marks.find(file_id, document_id, Text(phrase)))
  marker.send(Server.marks.add(file_id, places[0], reason))
}

// Jo Wu is marked in document 2, and repeated in document 3.
pub fn file_with_a_repeat(typist: TestClient) -> Text {
  file = new_file(typist, ["Ask Jo Wu.", "JO\nWU knows."])
  mark_as(typist, file, 2, "Jo Wu")
  file
}

// "Rose" has two repeats.
pub fn file_with_a_part(typist: TestClient) -> Text {
  file = new_file(typist, ["She lives at 14 Rose Street. Rose Tanaka rang. Rose is afraid."])
  mark_as(typist, file, 2, "14 Rose Street")
  file
}

pub fn history_of(reader: TestClient, file_id: Str) -> List<Text> {
  reader.send(Server.history.list(file_id, none)).lines.map(it => "{it.author} {it.action}")
}

// The public copy of the first document's text, as in "Ask [personal]."
pub fn public_body(reader: TestClient, file_id: Str) -> Text {
  body = reader.send(Server.releasing.preview(file_id)).contents.documents[1].body
  written_pieces(body.flat_map(it => it.pieces))
}

// ## Reviewing and releasing

pub fn open_repeats(reader: TestClient, file_id: Str) -> List<Place> {
  groups = reader.send(Server.review.list(file_id, false)).groups
  groups.flat_map(group => group.excerpts.map(it => it.place))
}

// The reasons that the list shows for a detail that `mark_as` has marked.
pub fn as_personal() -> Seen<List<Reason>> { Seen.of([Reason.personal]) }

// What the list of open repeats shows of this part.
pub fn as_listed(reader: TestClient, file_id: Str, text: Str) -> Seen<Grounds> {
  groups = reader.send(Server.review.list(file_id, false)).groups
  group = groups.first_where(it => it.detail == text) else panic("it's listed")
  Seen.of(group.origin?.grounds else panic("it's a part"))
}

pub fn ignore_as(boss: TestClient, file_id: Str, text: Str) {
  boss.send(Server.review.ignore(file_id, text, as_listed(boss, file_id, text)))
}

pub fn as_it_is(reader: TestClient, file_id: Str) -> Seen<Int> {
  Seen.of(reader.send(Server.files.overview(file_id)).revision)
}

pub fn release_as(boss: TestClient, file_id: Str) {
  boss.send(Server.releasing.release(file_id, as_it_is(boss, file_id)))
}

pub fn withdraw_as(boss: TestClient, file_id: Str) {
  boss.send(Server.releasing.withdraw(file_id, as_it_is(boss, file_id), "A name was missed."))
}
