import tasks
import test_tabs { css, open_tab }
import server/scenarios { TestClient, becomes_true }
import ./documents
import ./files { Status }
import ./main { play }
import ./marks
import ./public_text { Paragraph }
import ./reading_room
import ./review
import ./testing/samples { file_with, mark, memo }
import ./testing/scenes {
  as_it_is, as_personal, file_with_a_part, file_with_a_repeat, history_of, ignore_as, mark_as,
  new_file, officer, open_repeats, release_as, retype_as, supervisor, withdraw_as,
}
import ./testing/stores { released_long_ago }

fn status_of(reader: TestClient, file_id: Str) -> Status {
  reader.send(Server.files.overview(file_id)).status
}

test "a file is released only once each repeat is withheld or cleared" with scenarios {
  play(() => {
    sam = supervisor("sam")
    file = file_with_a_repeat(sam)
    expect release_as(sam, file) fails e
      and e.message == "This file still has 1 repeat to withhold or clear."
    sam.send(
      Server.review.decide(file, open_repeats(sam, file), each(:withhold, :clear), as_personal())
    )
    release_as(sam, file)
    expect status_of(sam, file) is :released
  })
}

test "a repeat that comes after the review stops the release" with scenarios {
  play(() => {
    (ann, sam) = (officer("ann"), supervisor("sam"))
    file = file_with_a_repeat(ann)
    sam.send(Server.review.decide(file, open_repeats(sam, file), :clear, as_personal()))
    match each(0..4) {
      0 => _ = ann.send(Server.documents.add(file, memo("jo wu again")))
      1 => retype_as(ann, file, 1, "About Jo Wu")
      2 => retype_as(ann, file, 3, "JO\nWU knows too much.")
      else => mark_as(ann, file, 2, "Memo")
    }

    expect release_as(sam, file) fails e and e.message.contains("still has 1 repeat")
  })
}

test "a change that the supervisor hasn't seen stops the release" with scenarios {
  play(() => {
    (ann, sam) = (officer("ann"), supervisor("sam"))
    file = new_file(ann, ["Harmless"])
    seen = as_it_is(sam, file)
    retype_as(ann, file, 2, "Jo Wu did it")
    expect sam.send(Server.releasing.release(file, seen)) fails e
      and e.message.contains("since you read it")
  })
}

test "if a release races a new document, just one of them happens" with scenarios {
  play(() => {
    (ann, sam) = (officer("ann"), supervisor("sam"))
    file = new_file(ann, ["Ask Jo Wu."])
    mark_as(ann, file, 2, "Jo Wu")
    seen = as_it_is(sam, file)
    replies = simulate(only: [], () => tasks.map_index(2, i => if i == 0 {
      sam.post_call(Server.releasing.release(file, seen))
    } else {
      ann.post_call(Server.documents.add(file, memo("Jo Wu did it")))
    }))

    expect replies.count(it => it.status() == 200) == 1
    after = sam.send(Server.files.overview(file))
    expect (after.status is :released) == (after.open_repeats == 0)
  })
}

test "a file is released once, even if the server crashes or its disk fails" with scenarios {
  play(() => {
    sam = supervisor("sam")
    file = new_file(sam, [])
    (same_call, seen) = (sam.with_header("idempotency-key", "k1"), as_it_is(sam, file))
    _ = simulate(() => same_call.post_call(Server.releasing.release(file, seen)))
    same_call.send(Server.releasing.release(file, seen))
    expect history_of(sam, file) == ["sam released the file", "sam started the file"]
  })
}

test "a released file can't be changed until it's withdrawn" with scenarios {
  play(() => {
    sam = supervisor("sam")
    file = file_with_a_repeat(sam)
    places = open_repeats(sam, file)
    sam.send(Server.review.decide(file, places, :clear, as_personal()))
    release_as(sam, file)
    replies = [
      sam.post_call(Server.documents.add(file, memo("More"))),
      sam.post_call(Server.documents.remove(file, 2, Seen.of(1))),
      sam.post_call(Server.marks.add(file, places[0], :legal)),
      sam.post_call(Server.marks.remove(file, places[0], :personal)),
      sam.post_call(Server.review.decide(file, places, :reopen, as_personal())),
      sam.post_call(Server.releasing.ask_for_review(file)),
    ]
    expect replies.all(it => it.contains("This file has been released"))
    expect retype_as(sam, file, 2, "Changed") fails e and e.message.contains("has been released")
    withdraw_as(sam, file)
    retype_as(sam, file, 2, "Changed")
  })
}

test "an officer can't release a file, send one back or withdraw one" with scenarios {
  play(() => {
    (ann, sam) = (officer("ann"), supervisor("sam"))
    file = new_file(ann, [])
    ann.send(Server.releasing.ask_for_review(file))
    expect ann.send(Server.releasing.send_back(file, "No")) fails e and e.kind is :forbidden
    expect release_as(ann, file) fails e and e.message == "Only a supervisor can release a file."
    release_as(sam, file)
    expect withdraw_as(ann, file) fails e and e.kind is :forbidden
  })
}

test "a draft can't be sent back or withdrawn, and asking twice for a review counts once"
    with scenarios {
  play(() => {
    sam = supervisor("sam")
    file = new_file(sam, ["Text."], "File")
    earlier = history_of(sam, file)
    expect sam.send(Server.releasing.send_back(file, "No")) fails e
      and e.message == "This file is no longer waiting for a review."
    expect withdraw_as(sam, file) fails e and e.message == "This file isn't public."
    for _ in 0..2 { sam.send(Server.releasing.ask_for_review(file)) }
    expect history_of(sam, file) == ["sam asked for a review"] + earlier
  })
}

test "an earlier release keeps its padding, and its preview shows what visitors get" {
  var file = file_with(["Jo Wu    Deck"])
  mark(edit file, 2, "Jo Wu")
  db = released_long_ago(file)
  published = reading_room.one(none, db, 1, "").contents
  expect published.documents[1].body
    == [Paragraph { number: 1, pieces: [:withheld([:personal]), :text("    Deck")] }]
  expect preview(backend.fake_user("ann"), db, "public").contents == published
}

// ## Through the page

test "a file is sent back, reviewed, released and withdrawn" with scenarios, test_tabs {
  play(() => {
    (ann, sam) = (officer("ann"), supervisor("sam"))
    file = file_with_a_repeat(ann)
    (desk, boss) = (ann.open_tab("/files/{file}"), sam.open_tab("/files/{file}/copy"))
    desk.click("Ask for a review")
    expect desk.is_visible("In review") and not desk.is_visible("Send back")
    expect becomes_true(15s, () => boss.is_visible("Send back"))
    boss.click("Send back")
    boss.type("What needs to be done?", "Page 2 is missing.")
    boss.click("Send it back")
    expect becomes_true(15s, () => desk.is_visible("Sent back: Page 2 is missing."))

    expect boss.is_visible("This copy can't be released yet. It shows 1 repeat of what's withheld.")
    expect not boss.is_visible("Release this copy")
    boss.click("Go to the repeats")
    boss.click("Withhold")
    boss.click("Public copy")
    previewed = boss.texts(css(".paper"))
    expect previewed[2] == "Memo ¶1 Withheld: Personal details knows."
    boss.click("Release this copy")
    boss.click("Release it")
    expect becomes_true(15s, () => desk.is_visible("Released"))
    expect not desk.is_visible("Edit text") and not desk.is_visible("Add a document")
    boss.click("Open in the reading room")
    expect boss.texts(css(".paper")) == previewed

    boss.back()
    boss.click("Withdraw the release")
    boss.type("Why is it being withdrawn?", "A name was missed.")
    boss.click("Withdraw it")
    expect boss.is_visible("Withdrawn: A name was missed.")
  })
}

test "Release is refused once if a colleague has changed the copy on the screen"
    with scenarios, test_tabs {
  play(() => {
    (ann, sam) = (officer("ann"), supervisor("sam"))
    file = new_file(ann, ["Harmless"])
    expect not ann.open_tab("/files/{file}/copy").is_visible("Release this copy")
    tab = sam.open_tab("/files/{file}/copy")
    retype_as(ann, file, 2, "Jo Wu did it")
    expect becomes_true(15s, () => tab.is_visible("Jo Wu did it"))
    for status in [Status.drafting, Status.released] {
      tab.click("Release this copy")
      tab.click("Release it")
      expect status_of(sam, file) == status
    }
  })
}

test "the Public copy screen names the ignored parts, and a visitor is told nothing of them"
    with scenarios, test_tabs {
  play(() => {
    (ann, sam) = (officer("ann"), supervisor("sam"))
    file = file_with_a_part(ann)
    _ = ann.send(Server.documents.add(file, memo("Mill Street")))
    tab = ann.open_tab("/files/{file}/copy")
    expect not tab.screen().contains("Ignored")
    for text in ["Street", "Rose"] { ignore_as(sam, file, text) }
    expect becomes_true(
      15s,
      () => tab.is_visible(
        "Ignored in this file: “Rose”, “Street”. Nothing checks whether this copy shows those parts of what's withheld."
      ),
    )

    release_as(sam, file)
    boss = sam.open_tab("/files/{file}/repeats")
    expect boss.count(css(".ignored li")) == 2 and not boss.is_visible("Look for it again")
    visitor = open_tab("/releases/1", browser: "visitor")
    expect visitor.screen().contains("Rose is afraid.") and not visitor.screen().contains("Ignored")
  })
}

test "a release is stopped by ignoring that wasn't seen, and by a part that's looked for again"
    with scenarios {
  play(() => {
    (sam, sue) = (supervisor("sam"), supervisor("sue"))
    file = file_with_a_part(sam)
    before_ignoring = as_it_is(sam, file)
    ignore_as(sue, file, "Rose")
    expect sam.send(Server.releasing.release(file, before_ignoring)) fails e
      and e.message.contains("since you read it")
    sue.send(Server.review.look_again(file, "Rose"))
    expect release_as(sam, file) fails e and e.message.contains("still has 2 repeats")
  })
}

test "a released file's screens offer no way to change it" with scenarios, test_tabs {
  play(() => {
    sam = supervisor("sam")
    file = file_with_a_repeat(sam)
    sam.send(Server.review.decide(file, open_repeats(sam, file), :clear, as_personal()))
    release_as(sam, file)
    tab = sam.open_tab("/files/{file}/repeats")
    tab.click("Cleared (1)")
    expect tab.texts(css("mark")) == ["JO WU"] and not tab.is_visible("Reopen")
    tab.visit("/files/{file}/documents/2")
    tab.click(css(".paper .run-withheld"))
    expect not tab.is_visible("Withhold as Medical")
    expect not tab.is_visible("Remove the Personal details mark from Jo Wu")
  })
}
