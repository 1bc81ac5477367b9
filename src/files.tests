import test_tabs { css, open_tab }
import server/scenarios { TestClient, anonymous }
import ./case_file { memo }
import ./documents
import ./main { play }
import ./people { officer }

// Returns the file's id. Its documents have the ids 2, 3 and so on.
pub fn new_file(typist: TestClient, bodies: [Str], title: Str = "Inquiry") -> Text {
  id = typist.send(Server.files.start(Wording { title: Text(title), body: "" }))
  for body in bodies { _ = typist.send(Server.documents.add(id, memo(body))) }

  id
}

test "an officer starts files, and their colleagues see them, newest first"
    with scenarios, test_tabs {
  play(() => {
    tab = officer("ann").open_tab("/files")
    for title in ["Harbor inquiry", "Bridge repairs"] {
      tab.type("Title", title)
      tab.click("Start the file")
    }

    expect officer("bo").open_tab("/files").texts(css("main li"))
      == ["Bridge repairs", "Harbor inquiry"]
  })
}

test "a visitor is asked to sign in, and can't list or start files" with scenarios, test_tabs {
  play(() => {
    expect open_tab("/files").is_visible("Password")
    expect anonymous().send(Server.files.list()) fails e and e.kind is :signed_out
    expect anonymous().send(Server.files.start(Wording { title: "Mine", body: "" })) fails e
      and e.kind is :signed_out
  })
}
