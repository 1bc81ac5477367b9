import calls { Edit }
import tasks
import test_tabs { BrowserTab, css }
import server/scenarios { TestClient, wait }
import ./carrying
import ./case_file { cover_id }
import ./document { Wording }
import ./documents
import ./files
import ./main { play }
import ./marks
import ./testing/samples { memo }
import ./testing/scenes { history_of, mark_as, new_file, officer, public_body, retype_as, save_as }

fn marked_file(typist: TestClient, body: Str, phrase: Str) -> Text {
  file = new_file(typist, [body], "File")
  mark_as(typist, file, 2, phrase)
  file
}

fn type_and_save(typist: TestClient, file_id: Str, body: Str) -> BrowserTab {
  tab = typist.open_tab("/files/{file_id}/documents/2/edit")
  tab.type("Text", body)
  tab.click("Save")
  tab
}

fn would_be_hidden(tab: BrowserTab) -> List<Text> { tab.texts(css(".would-be .run-withheld")) }

test "a save that changes a marked line waits until the officer confirms it"
    with scenarios, test_tabs {
  play(() => {
    ann = officer("ann")
    file = marked_file(ann, "Then Smyth saw it.", "Smyth")
    lines = history_of(ann, file)
    tab = type_and_save(ann, file, "Then Smith (not Smyth) saw it.")
    expect tab.texts(css(".was")) == ["Then Smyth Withheld: Personal details saw it."]
    expect tab.texts(css(".would-be"))
      == ["Memo Then Smith (not Smyth Withheld: Personal details) saw it."]
    expect would_be_hidden(tab) == ["Smyth"]

    tab.click("Keep editing")
    expect tab.value("Text") == "Then Smith (not Smyth) saw it."
    expect not tab.is_visible("Confirm and save") and history_of(ann, file) == lines
    expect public_body(ann, file) == "Then [personal] saw it."

    tab.click("Save")
    tab.click("Confirm and save")
    expect tab.texts(css(".paper")) == ["Memo Then Smith (not Smyth) saw it."]
    expect public_body(ann, file) == "Then Smith (not [personal]) saw it."
    expect history_of(ann, file) == [Text("ann edited “Memo”, and confirmed the result")] + lines
  })
}

test "two marks that are side by side are confirmed as one stretch, and stay two marks"
    with scenarios, test_tabs {
  play(() => {
    ann = officer("ann")
    file = marked_file(ann, "Ask Jo Wu now.", "Jo")
    mark_as(ann, file, 2, "Wu", :medical)
    tab = type_and_save(ann, file, "Ask Jo Wu today.")
    for side in [".was", ".would-be"] {
      expect tab.texts(css("{side} .run-withheld")) == ["Jo Wu"]
      expect tab.texts(css("{side} .badge")) == ["Withheld: Personal details, Medical"]
    }

    tab.click("Confirm and save")
    expect ann.send(Server.files.overview(file)).marks == 2
    expect public_body(ann, file) == "Ask [personal+medical] today."
  })
}

test "a save goes through at once if the marked lines are the same, in any order" with scenarios {
  (typed, waits) = each(
    ("Smyth saw it.\n\nThe gate was shut all night long.", false),
    ("The gate was open all night long.\n\nSmyth saw it.", false),
    ("The gate was open all night long.\n\nSmith saw it.", true),
    ("The gate was open all night long.", true),
  )
  play(() => {
    ann = officer("ann")
    file = marked_file(ann, "Smyth saw it.\n\nThe gate was open all night long.", "Smyth")
    if waits {
      expect save_as(ann, file, 2, memo(typed), none) fails e and e.code == "unconfirmed"
    } else {
      save_as(ann, file, 2, memo(typed), none)
      expect history_of(ann, file)[0] == "ann edited “Memo”"
    }
  })
}

test "a title is a line, and the cover sheet counts" with scenarios {
  play(() => {
    ann = officer("ann")
    saved = Wording { title: "About Smyth", body: "Ask Jo.\nIt rained." }
    file = ann.send(Server.files.start(saved))
    for id in [cover_id, ann.send(Server.documents.add(file, saved))] {
      for phrase in ["Smyth", "Jo"] { mark_as(ann, file, id, phrase) }
      for typed in [Wording { ..saved, title: "On Smyth" }, Wording { ..saved, body: "Tell Jo." }] {
        expect save_as(ann, file, id, typed, none) fails e and e.code == "unconfirmed"
      }

      save_as(ann, file, id, Wording { ..saved, body: "It snowed.\nAsk Jo." }, none)
    }
  })
}

test "if a colleague has made a mark meanwhile, confirming only shows the new result"
    with scenarios, test_tabs {
  play(() => {
    (ann, bo) = (officer("ann"), officer("bo"))
    file = marked_file(ann, "Dana Reys saw it.\n\nThe gate was open.", "Dana Reys")
    tab = type_and_save(ann, file, "Dana Reyes saw it.\n\nThe gate was open.")
    mark_as(bo, file, 2, "gate")
    wait(each(0s, 15s))
    tab.click("Confirm and save")
    expect history_of(ann, file)[0] == "bo marked “gate” as Personal details"
    expect would_be_hidden(tab) == ["Dana Reyes", "gate"] and tab.count(css(".was")) == 1
    expect tab.has_text(css(".alert"), "nothing was saved")

    tab.click("Confirm and save")
    expect public_body(ann, file) == "[personal] saw it.\n\nThe [personal] was open."
    expect ann.send(Server.documents.wording(file, 2)).body.starts_with("Dana Reyes")
  })
}

test "after a colleague's edit, confirming only shows the new result, and loses nothing unasked"
    with scenarios, test_tabs {
  play(() => {
    (ann, bo) = (officer("ann"), officer("bo"))
    file = marked_file(ann, "Ask Smyth.\nIt rained.", "Smyth")
    tab = type_and_save(ann, file, "Ask Smith.\nIt rained.")
    save_as(bo, file, 2, Wording { title: "Note", body: "Ask Smyth.\nIt snowed." }, none)
    wait(each(0s, 15s))
    tab.click("Confirm and save")
    expect history_of(ann, file)[0] == "bo edited “Note”"
    expect tab.texts(css(".would-be")) == ["Note Ask Smith Withheld: Personal details. It rained."]

    tab.click("Keep mine")
    tab.click("Confirm and save")
    expect ann.send(Server.documents.wording(file, 2))
      == Wording { title: "Note", body: "Ask Smith.\nIt rained." }
  })
}

test "a confirmation is only good for the result that was shown" with scenarios {
  play(() => {
    ann = officer("ann")
    file = marked_file(ann, "Ask Smyth.", "Smyth")
    shown = ann.send(Server.documents.propose(file, 2, memo("Ask Smith."))).outcome
    var typed = memo("Ask Smith.")
    match each(0..3) {
      0 => typed = memo("Ask Smeth.")
      1 => retype_as(ann, file, 2, "Ask Smyth.\n")
      else => {
        place = ann.send(Server.marks.find(file, 2, "Smyth"))[0]
        ann.send(Server.marks.remove(file, place, :personal))
      }
    }

    lines = history_of(ann, file)
    expect save_as(ann, file, 2, typed, shown) fails e and e.code == "unconfirmed"
    expect history_of(ann, file) == lines
  })
}

test "if a confirmation races a new mark, just one of them happens" with scenarios {
  play(() => {
    (ann, bo) = (officer("ann"), officer("bo"))
    file = marked_file(ann, "Ask Smyth, Jo.", "Smyth")
    change = Edit.of(memo("Ask Smyth, Jo."), memo("Ask Smith, Jo."))
    shown = ann.send(Server.documents.propose(file, 2, memo("Ask Smith, Jo."))).outcome
    place = bo.send(Server.marks.find(file, 2, "Jo"))[0]
    replies = simulate(only: [], () => tasks.map_index(2, i => if i == 0 {
      ann.post_call(Server.documents.retype(file, 2, shown, change))
    } else {
      bo.post_call(Server.marks.add(file, place, :personal))
    }))

    expect replies.count(it => it.status() == 200) == 1
  })
}

test "a refused save can't be confirmed" with scenarios {
  play(() => {
    ann = officer("ann")
    file = marked_file(ann, "The witness Reyes Dana saw it.", "Reyes Dana")
    typed = memo("The witness Dana Reyes saw it.")
    before = ann.send(Server.documents.one(file, 2))
    text = typed.as_text()
    marks = carrying.new_marks(carrying.carry(before.marks, before.text, text))
    forged = Outcome { old_version: before.version, old_marks: before.marks, text, marks }
    expect ann.send(Server.documents.propose(file, 2, typed)) fails e
      and e.message.contains("“Reyes Dana”")
    expect save_as(ann, file, 2, typed, forged) fails e and e.message.contains("“Reyes Dana”")
  })
}

test "neither Enter nor further typing confirms a save" with scenarios, test_tabs {
  play(() => {
    ann = officer("ann")
    file = marked_file(ann, "Ask Smyth.", "Smyth")
    tab = type_and_save(ann, file, "Ask Smith.")
    expect tab.is_focused(css("section h2"))
    tab.press_in("Title", "enter")
    expect tab.is_visible("Confirm and save")
    tab.type("Text", "Ask Smeth.")
    expect not tab.is_visible("Confirm and save")
    expect ann.send(Server.documents.wording(file, 2)) == memo("Ask Smyth.")
  })
}

test "a confirmed save is made once, even if its reply is lost" with scenarios, test_tabs {
  play(() => {
    ann = officer("ann")
    file = marked_file(ann, "Ask Smyth.", "Smyth")
    tab = type_and_save(ann, file, "Ask Smith.")
    tab.set_network(:lost_reply(1))
    tab.click("Confirm and save")
    wait(20s)
    expect history_of(ann, file).count(it => it.contains("edited")) == 1
    expect tab.texts(css(".paper .run-withheld")) == ["Smith"]
  })
}

test "a reload loses nothing that was typed for a save that had to wait" with scenarios, test_tabs {
  play(() => {
    ann = officer("ann")
    tab = type_and_save(ann, marked_file(ann, "Ask Smyth.", "Smyth"), "Ask Smith.")
    keeps_editing = each(true, false)
    if keeps_editing { tab.click("Keep editing") }
    tab.reload()
    if keeps_editing {
      expect tab.value("Text") == "Ask Smith."
    } else {
      expect tab.screen().contains("You had typed: “Ask Smith.”")
    }
  })
}

test "if a colleague's mark has made the save one to refuse, it's no longer offered"
    with scenarios, test_tabs {
  play(() => {
    (ann, bo) = (officer("ann"), officer("bo"))
    file = marked_file(ann, "Ask Smyth.\nThe witness Reyes Dana saw it.", "Smyth")
    tab = type_and_save(ann, file, "Ask Smith.\nThe witness Dana Reyes saw it.")
    mark_as(bo, file, 2, "Reyes Dana")
    tab.click("Confirm and save")
    expect tab.has_text(css("form"), "the marked passage “Reyes Dana”, so nothing was saved")
    expect not tab.is_visible("Confirm and save")
  })
}
