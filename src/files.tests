import test_tabs { css, open_tab }
import server/scenarios { anonymous, becomes_true }
import ./deciding
import ./main { play }
import ./public_text { Paragraph }
import ./reading_room
import ./releasing
import ./review
import ./testing/samples { all_repeats, file_with, mark }
import ./testing/scenes {
  as_it_is, as_personal, history_of, mark_as, new_file, officer, open_repeats, release_as,
  supervisor, withdraw_as,
}
import ./testing/stores { force_save, released, released_long_ago }

test "an officer starts a file, and a colleague sees it appear" with scenarios, test_tabs {
  play(() => {
    (tab, colleague) = (officer("ann").open_tab("/files"), officer("bo").open_tab("/files"))
    expect tab.is_visible("There are no files yet.")
    tab.click("New file")
    tab.type("Title", "Harbor inquiry")
    tab.type("Description", "Asked for by the Gazette.")
    tab.click("Start the file")
    expect tab.texts(css(".paper")) == ["Harbor inquiry Asked for by the Gazette."]
    expect becomes_true(15s, () => colleague.is_visible("Harbor inquiry"))
  })
}

test "the list has each file's figures and their totals, with the latest change first"
    with scenarios, test_tabs {
  play(() => {
    (ann, sam) = (officer("ann"), supervisor("sam"))
    roses = new_file(ann, ["Rose", "rose, rose", "ROSE", "Thorn"], "Roses")
    release_as(sam, new_file(ann, ["Text"], "Bridges"))
    piers = new_file(ann, [], "Piers")
    release_as(sam, piers)
    withdraw_as(sam, piers)
    tolls = new_file(ann, [], "Tolls")
    ann.send(Server.releasing.ask_for_review(tolls))
    sam.send(Server.releasing.send_back(tolls, "It's empty."))
    _ = new_file(ann, [], "Ferries")
    mark_as(ann, roses, 2, "Rose")
    sam.send(Server.review.decide(roses, open_repeats(sam, roses)[..1], :clear, as_personal()))
    ann.send(Server.releasing.ask_for_review(roses))

    tab = sam.open_tab("/files")

    // Of the four repeats, counting the one in the title, one has been cleared.
    expect tab.texts(css(".stats dd")) == ["3", "1", "3", "1"]
    expect tab.texts(css("tbody tr")) == [
      "Roses In review 4 1 3 now by ann",
      "Ferries Draft 0 0 0 now by ann",
      "Tolls Sent back 0 0 0 now by sam",
      "Piers Withdrawn 0 0 0 now by sam",
      "Bridges Released 1 0 0 now by sam",
    ]
  })
}

test "the list has the repeats that are now found in an earlier release, which stays public" {
  mail = "From: dana.reyes@example.com\n> ask Dana\n> Reyes today"
  var file = file_with(["Ask Dana Reyes.", mail])
  mark(edit file, 2, "Dana Reyes")
  db = released_long_ago(file)
  expect list(backend.fake_user("ann"), db).map(it => (it.status, it.open_repeats))
    == [(Status.released, 2)]
  expect reading_room.one(none, db, 1, "").contents.documents[2].body
    == [Paragraph { number: 1, pieces: [:text(Text(mail))] }]
}

type Times = Int where 0 <= it <= 4

test "however a file came to be saved, the list counts what its own screens do" (
  saves: List<(Bool, Times, Times)>,
) {
  ann = backend.fake_user("ann")
  var db = released(file_with([]))
  for (is_first, times, cleared) in saves {
    var file = file_with(["Rose", "rose ".repeat(times)])
    mark(edit file, 2, "Rose")
    places = all_repeats(file).map(it => it.place)
    deciding.decide(edit file, places[..min(cleared, times)], :clear, [:personal])
    force_save(edit db, if is_first { "first" } else { "second" }, file)
    for listed in list(ann, db) {
      expect listed.open_repeats == overview(ann, db, listed.id).open_repeats
    }
  }
}

test "a visitor is asked to sign in, and can't list or start files" with scenarios, test_tabs {
  play(() => {
    expect open_tab("/files").is_visible("Password")
    expect anonymous().send(Server.files.list()) fails e and e.kind is :signed_out
    expect anonymous().send(Server.files.start(Wording { title: "Mine", body: "" })) fails e
      and e.kind is :signed_out
  })
}

test "a supervisor deletes a file with its history, and an officer can't"
    with scenarios, test_tabs {
  play(() => {
    ann = officer("ann")
    (file, other) = (new_file(ann, ["Text"]), new_file(ann, []))
    expect not ann.open_tab("/files/{file}").is_visible("Delete file")
    expect ann.send(Server.files.delete(file, as_it_is(ann, file))) fails e and e.kind is :forbidden

    tab = supervisor("sam").open_tab("/files/{file}")
    tab.click("Delete file")
    tab.click("Delete it")
    expect tab.address() == "/files" and tab.count(css("tbody tr")) == 1
    expect history_of(ann, file).is_empty() and history_of(ann, other) == ["ann started the file"]
  })
}

test "a file isn't deleted if it has just changed, or has ever been public" with scenarios {
  play(() => {
    sam = supervisor("sam")
    file = new_file(sam, ["Text"])
    expect sam.send(Server.files.delete(file, Seen.of(1))) fails e and e.code == "changed_elsewhere"
    release_as(sam, file)
    withdraw_as(sam, file)
    expect sam.send(Server.files.delete(file, as_it_is(sam, file))) fails e
      and e.message.contains("has been public")
  })
}
