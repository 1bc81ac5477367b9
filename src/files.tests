import test_tabs { css, open_tab }
import server/scenarios { TestClient, anonymous, becomes_true }
import ./case_file { memo }
import ./documents
import ./main { play }
import ./marks { mark_as }
import ./people { officer, supervisor }
import ./releasing { release_as }
import ./review { open_repeats }

// Returns the file's id. Its documents have the ids 2, 3 and so on.
pub fn new_file(typist: TestClient, bodies: [Str], title: Str = "Inquiry") -> Text {
  id = typist.send(Server.files.start(Wording { title: Text(title), body: "" }))
  for body in bodies { _ = typist.send(Server.documents.add(id, memo(body))) }

  id
}

test "an officer starts a file, and a colleague sees it appear" with scenarios, test_tabs {
  play(() => {
    (tab, colleague) = (officer("ann").open_tab("/files"), officer("bo").open_tab("/files"))
    expect tab.is_visible("There are no files yet.")
    tab.click("New file")
    tab.type("Title", "Harbor inquiry")
    tab.type("Description", "Asked for by the Gazette.")
    tab.click("Start the file")
    expect tab.texts(css(".paper")) == ["Harbor inquiry Asked for by the Gazette."]
    expect becomes_true(15s, () => colleague.is_visible("Harbor inquiry"))
  })
}

test "the list has each file's figures and their totals, with the latest change first"
    with scenarios, test_tabs {
  play(() => {
    (ann, sam) = (officer("ann"), supervisor("sam"))
    roses = new_file(ann, ["Rose", "rose, rose", "ROSE", "Thorn"], "Roses")
    release_as(sam, new_file(ann, ["Text"], "Bridges"))
    for title in ["Piers", "Ferries"] { _ = new_file(ann, [], title) }
    mark_as(ann, roses, 2, "Rose")
    sam.send(Server.review.decide(roses, open_repeats(sam, roses)[..1], :clear))
    ann.send(Server.releasing.ask_for_review(roses))

    tab = sam.open_tab("/files")

    // Of the four repeats, counting the one in the title, one has been cleared.
    expect tab.texts(css(".stats dd")) == ["2", "1", "3", "1"]
    expect tab.texts(css("tbody tr")) == [
      "Roses In review 4 1 3 now by ann",
      "Ferries Draft 0 0 0 now by ann",
      "Piers Draft 0 0 0 now by ann",
      "Bridges Released 1 0 0 now by sam",
    ]
  })
}

test "a visitor is asked to sign in, and can't list or start files" with scenarios, test_tabs {
  play(() => {
    expect open_tab("/files").is_visible("Password")
    expect anonymous().send(Server.files.list()) fails e and e.kind is :signed_out
    expect anonymous().send(Server.files.start(Wording { title: "Mine", body: "" })) fails e
      and e.kind is :signed_out
  })
}
