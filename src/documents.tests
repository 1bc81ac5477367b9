import test_tabs { css }
import server/scenarios { TestClient, kill, start }
import ./case_file { memo }
import ./files { new_file }
import ./main { play }
import ./people { officer }

pub fn retype_as(typist: TestClient, file_id: Str, id: Int, body: Str) {
  saved = typist.send(Server.documents.wording(file_id, id))
  _ = typist.send(Server.documents.retype(file_id, id, Edit.of(saved, memo(body))))
}

pub fn history_of(reader: TestClient, file_id: Str) -> List<Text> {
  reader.send(Server.history.list(file_id, none)).lines.map(it => "{it.author} {it.action}")
}

test "the history says who made each change, and leaves out an edit that changed nothing"
    with scenarios {
  play(() => {
    (ann, bo) = (officer("ann"), officer("bo"))
    file = new_file(ann, ["One"])
    _ = new_file(ann, ["In another file"])
    retype_as(bo, file, 2, "Two")
    retype_as(ann, file, 2, "Two")
    ann.send(Server.documents.remove(file, 2, Seen.of(2)))
    expect history_of(bo, file)
      == ["ann removed “Memo”", "bo edited “Memo”", "ann added “Memo”", "ann started the file"]
  })
}

test "a page that's behind can't overwrite or remove a document" with scenarios {
  play(() => {
    (ann, bo) = (officer("ann"), officer("bo"))
    file = new_file(ann, ["One"])
    retype_as(bo, file, 2, "Two")
    expect ann.send(Server.documents.retype(file, 2, Edit.of(memo("One"), memo("Uno")))) fails e
      and e.code == "changed_elsewhere"
    expect ann.send(Server.documents.remove(file, 2, Seen.of(1))) fails e
      and e.code == "changed_elsewhere"
    expect ann.send(Server.documents.wording(file, 2)) == memo("Two")
  })
}

test "a document is added once, even if it's sent again after the server is killed" with scenarios {
  play(() => {
    ann = officer("ann")
    file = new_file(ann, [])
    same_call = ann.with_header("idempotency-key", "k1")
    _ = same_call.send(Server.documents.add(file, memo("One")))
    kill()
    start([])
    expect same_call.send(Server.documents.add(file, memo("One"))) == 2
    expect history_of(ann, file) == ["ann added “Memo”", "ann started the file"]
  })
}

// ## Through the page

test "an officer types a document, corrects it and removes it" with scenarios, test_tabs {
  play(() => {
    ann = officer("ann")
    tab = ann.open_tab("/files/{new_file(ann, [])}")
    expect not tab.is_visible("Remove")
    tab.click("Add a document")
    tab.type("Title", " ")
    tab.type("Text", "Dear Sir")
    tab.click("Add to the file")
    expect tab.is_visible("Enter a title of up to 200 characters, on one line.")
    tab.type("Title", "Letter")
    tab.click("Add to the file")
    expect tab.texts(css(".paper")) == ["Letter Dear Sir"]
    expect tab.texts(css(".file-totals")) == ["1 document · 0 marks"]

    tab.click("Edit text")
    tab.type("Text", "Dear Madam")
    tab.click("Save")
    expect tab.texts(css(".paper")) == ["Letter Dear Madam"]

    tab.click("Remove")
    tab.click("Remove it")
    expect tab.texts(css(".contents-list a > span")) == ["Cover sheet"]
    tab.click("History")
    expect tab.texts(css("main li p")) == [
      "ann removed “Letter”",
      "ann edited “Letter”",
      "ann added “Letter”",
      "ann started the file",
    ]
  })
}

test "a long history comes in pages" with scenarios, test_tabs {
  play(() => {
    ann = officer("ann")
    tab = ann.open_tab("/files/{new_file(ann, ["Text"; 51])}/history")
    expect tab.count(css("main li")) == 50
    tab.click("Older changes")
    expect tab.texts(css("main li p")) == ["ann added “Memo”", "ann started the file"]
  })
}
