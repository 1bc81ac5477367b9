import server/scenarios { TestClient, kill, start }
import ./case_file { memo }
import ./files { new_file }
import ./main { play }
import ./people { officer }

pub fn retype_as(typist: TestClient, file_id: Str, id: Int, body: Str) {
  saved = typist.send(Server.documents.wording(file_id, id))
  _ = typist.send(Server.documents.retype(file_id, id, Edit.of(saved, memo(body))))
}

pub fn history_of(reader: TestClient, file_id: Str) -> List<Text> {
  reader.send(Server.history.list(file_id, none)).lines.map(it => "{it.author} {it.action}")
}

test "the history says who made each change, and leaves out an edit that changed nothing"
    with scenarios {
  play(() => {
    (ann, bo) = (officer("ann"), officer("bo"))
    file = new_file(ann, ["One"])
    _ = new_file(ann, ["In another file"])
    retype_as(bo, file, 2, "Two")
    retype_as(ann, file, 2, "Two")
    ann.send(Server.documents.remove(file, 2, Seen.of(2)))
    expect history_of(bo, file)
      == ["ann removed “Memo”", "bo edited “Memo”", "ann added “Memo”", "ann started the file"]
  })
}

test "a page that's behind can't overwrite or remove a document" with scenarios {
  play(() => {
    (ann, bo) = (officer("ann"), officer("bo"))
    file = new_file(ann, ["One"])
    retype_as(bo, file, 2, "Two")
    expect ann.send(Server.documents.retype(file, 2, Edit.of(memo("One"), memo("Uno")))) fails e
      and e.code == "changed_elsewhere"
    expect ann.send(Server.documents.remove(file, 2, Seen.of(1))) fails e
      and e.code == "changed_elsewhere"
    expect ann.send(Server.documents.wording(file, 2)) == memo("Two")
  })
}

test "a document is added once, even if it's sent again after the server is killed" with scenarios {
  play(() => {
    ann = officer("ann")
    file = new_file(ann, [])
    same_call = ann.with_header("idempotency-key", "k1")
    _ = same_call.send(Server.documents.add(file, memo("One")))
    kill()
    start([])
    expect same_call.send(Server.documents.add(file, memo("One"))) == 2
    expect history_of(ann, file) == ["ann added “Memo”", "ann started the file"]
  })
}
