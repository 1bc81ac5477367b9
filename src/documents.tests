import test_tabs { BrowserTab, css }
import server/scenarios { TestClient, anonymous, kill, start }
import ./case_file { Place }
import ./files
import ./main { play }
import ./marks
import ./reading_room
import ./releasing
import ./testing/samples { memo, span_of }
import ./testing/scenes {
  history_of, mark_as, new_file, officer, open_repeats, public_body, release_as, retype_as, save_as,
  supervisor,
}

test "the history says who made each change, and leaves out an edit that changed nothing"
    with scenarios {
  play(() => {
    (ann, bo) = (officer("ann"), officer("bo"))
    file = new_file(ann, ["One"])
    _ = new_file(ann, ["In another file"])
    retype_as(bo, file, 2, "Two")
    retype_as(ann, file, 2, "Two")
    ann.send(Server.documents.remove(file, 2, Seen.of(2)))
    expect history_of(bo, file)
      == ["ann removed “Memo”", "bo edited “Memo”", "ann added “Memo”", "ann started the file"]
  })
}

test "a page that's behind can't overwrite or remove a document" with scenarios {
  play(() => {
    (ann, bo) = (officer("ann"), officer("bo"))
    file = new_file(ann, ["One"])
    retype_as(bo, file, 2, "Two")
    expect ann.send(
      Server.documents.retype(file, 2, none, Edit.of(memo("One"), memo("Uno")))
    ) fails e and e.code == "changed_elsewhere"
    expect ann.send(Server.documents.remove(file, 2, Seen.of(1))) fails e
      and e.code == "changed_elsewhere"
    expect ann.send(Server.documents.wording(file, 2)) == memo("Two")
  })
}

test "a document is added once, even if it's sent again after the server is killed" with scenarios {
  play(() => {
    ann = officer("ann")
    file = new_file(ann, [])
    same_call = ann.with_header("idempotency-key", "k1")
    _ = same_call.send(Server.documents.add(file, memo("One")))
    kill()
    start([])
    expect same_call.send(Server.documents.add(file, memo("One"))) == 2
    expect history_of(ann, file) == ["ann added “Memo”", "ann started the file"]
  })
}

// ## Editing marked text

test "a save that would show a marked word is refused, and changes nothing" with scenarios {
  (text, marked, edited) = each(
    (
      "She lives at Flat 2, 14 Elm Road with her son.",
      "Flat 2, 14 Elm Road",
      "She lives at 14 Elm Road, FLAT 2 with her son.",
    ),
    (
      "Dana Reys saw it.\n\nThe gate was open all night long.",
      "Dana Reys",
      "The gate was open all night long.\n\nDana Reyes saw it.",
    ),
  )
  play(() => {
    ann = officer("ann")
    file = new_file(ann, [text])
    mark_as(ann, file, 2, marked, :source)
    (shown, lines) = (ann.send(Server.documents.one(file, 2)), history_of(ann, file))
    expect retype_as(ann, file, 2, edited) fails e and e.message.contains("“{marked}”")
    expect ann.send(Server.documents.one(file, 2)) == shown and history_of(ann, file) == lines
  })
}

test "no save makes a title or the cover sheet show a marked word" with scenarios {
  play(() => {
    ann = officer("ann")
    saved = Wording { title: "About Reyes Dana", body: "Ask Wu Jo now." }
    file = ann.send(Server.files.start(saved))
    for id in [cover_id, ann.send(Server.documents.add(file, saved))] {
      mark_as(ann, file, id, "Reyes Dana")
      mark_as(ann, file, id, "Wu Jo")
      for (typed, quoted) in [
        (Wording { ..saved, title: "About Dana Reyes" }, "“Reyes Dana”"),
        (Wording { ..saved, body: "Ask Jo Wu now." }, "“Wu Jo”"),
        (Wording { title: "Wu: About Reyes Dana", body: "Ask Jo now." }, "“Wu Jo”"),
      ] {
        expect ann.send(Server.documents.retype(file, id, none, Edit.of(saved, typed))) fails e
          and e.message.contains(quoted)
      }
    }
  })
}

test "a name that's moved in one save and corrected in the next is never public" with scenarios {
  play(() => {
    sam = supervisor("sam")
    file = new_file(sam, ["Dana Reys saw it.\n\nThe gate was open all night long."])
    mark_as(sam, file, 2, "Dana Reys", :source)
    for name in ["Dana Reys", "Dana Reyes"] {
      retype_as(sam, file, 2, "The gate was open all night long.\n\n{name} saw it.")
      expect public_body(sam, file) == "The gate was open all night long.\n\n[source] saw it."
      expect open_repeats(sam, file).is_empty()
    }

    release_as(sam, file)
    for (query, total) in [("dana", 0), ("reyes", 0), ("gate", 1)] {
      expect anonymous().send(Server.reading_room.find(Text(query), 1)).total == total
    }
  })
}

test "a name that's corrected while its line is rewrapped is never public" with scenarios {
  play(() => {
    ann = officer("ann")
    file = new_file(ann, ["Please ask Smyth\nabout it."])
    mark_as(ann, file, 2, "Smyth")
    retype_as(ann, file, 2, "Please ask\nSmith about it.")
    expect public_body(ann, file) == "Please ask\n[personal] about it."
  })
}

test "a correction that leaves its mark on the old spelling isn't saved unasked" with scenarios {
  play(() => {
    ann = officer("ann")
    file = new_file(ann, ["Then Smyth saw it."])
    mark_as(ann, file, 2, "Smyth")
    lines = history_of(ann, file)
    typed = Edit.of(memo("Then Smyth saw it."), memo("Then Smith (not Smyth) saw it."))
    _ = ann.post_call(Server.documents.retype(file, 2, none, typed))
    expect public_body(ann, file) == "Then [personal] saw it."
    expect history_of(ann, file) == lines
  })
}

test "marked words can be deleted, and are still looked for" with scenarios {
  play(() => {
    ann = officer("ann")
    file = new_file(ann, ["The gate was open. Dana Reyes saw it."])
    mark_as(ann, file, 2, "Dana Reyes")
    retype_as(ann, file, 2, "The gate was open.")
    expect ann.send(Server.documents.one(file, 2)).marks.is_empty()
    _ = ann.send(Server.documents.add(file, memo("DANA REYES left.")))
    expect open_repeats(ann, file).size == 1
  })
}

test "a marked word can be typed again, if its mark loses nothing" with scenarios {
  play(() => {
    ann = officer("ann")
    named = new_file(ann, ["Dana Reyes saw it."])
    mark_as(ann, named, 2, "Dana Reyes")
    retype_as(ann, named, 2, "Dana Reyes saw it. Later DANA REYES left.")
    expect public_body(ann, named) == "[personal] saw it. Later DANA REYES left."
    expect open_repeats(ann, named).size == 1

    van = new_file(ann, ["The gate was open. He saw the man in the van."])
    mark_as(ann, van, 2, "the man in the van")
    retype_as(ann, van, 2, "The gate was open all the time. He saw the man in the van.")
    expect public_body(ann, van) == "The gate was open all the time. He saw [personal]."
  })
}

// ## Rewrapping

fn mark_every(marker: TestClient, file_id: Str, phrase: Str) {
  for place in marker.send(Server.marks.find(file_id, 2, Text(phrase))) {
    marker.send(Server.marks.add(file_id, place, :personal))
  }
}

test "a line break that moves from one name to another leaves both hidden" with scenarios {
  play(() => {
    ann = officer("ann")
    file = new_file(ann, ["Ask Bob\nJones now.\n\nTell Bob Jones later.\n\nPay Bob Jones today."])
    mark_every(ann, file, "Bob Jones")
    typed = "Ask Bob Jones now.\n\nTell Bob\nJones later.\n\nPay Bob Jones today."
    expect save_as(ann, file, 2, memo(typed), none) fails e and e.code == "unconfirmed"
    retype_as(ann, file, 2, typed)
    expect public_body(ann, file).replace("[personal]", "█")
      == "Ask █ now.\n\nTell █ later.\n\nPay █ today."
    expect ann.send(Server.files.overview(file)).marks == 3 and open_repeats(ann, file).is_empty()
  })
}

test "a rewrapped mark takes in none of the spacing around it" with scenarios {
  play(() => {
    ann = officer("ann")
    file = new_file(ann, ["They saw\nReyes leave with Reyes."])
    mark_every(ann, file, "Reyes")
    retype_as(ann, file, 2, "They saw Reyes\nleave with Reyes.")
    expect public_body(ann, file) == "They saw [personal]\nleave with [personal]."
  })
}

test "a mark doesn't follow its line break to someone else, though a word is corrected too"
    with scenarios {
  play(() => {
    ann = officer("ann")
    file = new_file(ann, ["The informant is Bob\nJones.\n\nThe mayor is Bob Jones. He cam."])
    mark_as(ann, file, 2, "Bob Jones", :source)
    retype_as(ann, file, 2, "The informant is Bob Jones.\n\nThe mayor is Bob\nJones. He came.")
    expect public_body(ann, file)
      == "The informant is [source].\n\nThe mayor is Bob\nJones. He came."
    expect open_repeats(ann, file) == [ann.send(Server.marks.find(file, 2, "Bob Jones"))[1]]
  })
}

test "rewrapping only lines that have no marks doesn't wait" with scenarios {
  play(() => {
    ann = officer("ann")
    file = new_file(ann, ["The gate was\nopen.\nAsk Bob Jones now.\nIt rained all day."])
    mark_as(ann, file, 2, "Bob Jones")
    save_as(ann, file, 2, memo("The gate was open.\nAsk Bob Jones now.\nIt rained\nall day."), none)
  })
}

test "a rewrap of Chinese is refused only if a marked word would show more often" with scenarios {
  play(() => {
    ann = officer("ann")
    file = new_file(ann, ["李明。我是李明啊。"], "File")
    mark_as(ann, file, 2, "李明")
    lines = history_of(ann, file)
    expect retype_as(ann, file, 2, "李\n明。我是\n李明\n啊。") fails e
      and e.message.contains("“李明”")
    expect history_of(ann, file) == lines
    retype_as(ann, file, 2, "李\n明。我是李明啊。")
    expect public_body(ann, file) == "[personal]。我是李明啊。"
  })
}

// ## Moving sentences

test "a sentence that's only moved takes its mark, though another has the name on one line"
    with scenarios {
  separator = each(" ", "\n", "\n\n")
  sentences = ["The informant is Bob\nJones.", "The mayor is Bob Jones.", "The gate was open."]
  bodies = [[0, 1, 2], [0, 2, 1], [1, 0, 2], [1, 2, 0], [2, 0, 1], [2, 1, 0]].map(
    order => order.map(i => sentences[i]).join(separator)
  )
  play(() => {
    ann = officer("ann")
    for before in bodies {
      for after in bodies.filter(it => it != before) {
        file = new_file(ann, [before], "File")
        span = span_of("Bob\nJones", memo(before).as_text())
        place = Place { document_id: 2, version: 1, span }
        ann.send(Server.marks.add(file, place, :source))
        retype_as(ann, file, 2, after)
        expect public_body(ann, file) == after.replace("Bob\nJones", "[source]")
      }
    }
  })
}

// ## Through the page

test "an officer types a document, corrects it and removes it" with scenarios, test_tabs {
  play(() => {
    ann = officer("ann")
    tab = ann.open_tab("/files/{new_file(ann, [])}")
    expect not tab.is_visible("Remove")
    tab.click("Add a document")
    tab.type("Title", " ")
    tab.type("Text", "Dear Sir")
    tab.click("Add to the file")
    expect tab.is_visible("Enter a title of up to 200 characters, on one line.")
    tab.type("Title", "Letter")
    tab.click("Add to the file")
    expect tab.texts(css(".paper")) == ["Letter Dear Sir"]
    expect tab.texts(css(".file-totals")) == ["1 document · 0 marks"]

    tab.click("Edit text")
    tab.type("Text", "Dear Madam")
    tab.click("Save")
    expect tab.texts(css(".paper")) == ["Letter Dear Madam"]

    tab.click("Remove")
    tab.click("Remove it")
    expect tab.texts(css(".contents-list a > span")) == ["Cover sheet"]
    tab.click("History")
    expect tab.texts(css("main li p")) == [
      "ann removed “Letter”",
      "ann edited “Letter”",
      "ann added “Letter”",
      "ann started the file",
    ]
  })
}

test "a refused save stays in the form, and is accepted once the mark is removed"
    with scenarios, test_tabs {
  play(() => {
    ann = officer("ann")
    file = new_file(ann, ["The witness Reyes Dana saw it."])
    mark_as(ann, file, 2, "Reyes Dana")
    lines = history_of(ann, file)
    tab = ann.open_tab("/files/{file}/documents/2/edit")
    tab.type("Text", "The witness Dana Reyes saw it.")
    tab.click("Save")
    expect public_body(ann, file) == "The witness [personal] saw it."
    expect history_of(ann, file) == lines
    expect tab.is_visible(
      "This would show words from the marked passage “Reyes Dana”, so nothing was saved. Make the changes in separate saves, or else remove that mark and mark the words again afterward."
    )
    expect tab.value("Text") == "The witness Dana Reyes saw it."
    expect not tab.is_visible("Confirm and save")

    place = ann.send(Server.marks.find(file, 2, "Reyes Dana"))[0]
    ann.send(Server.marks.remove(file, place, :personal))
    tab.click("Save")
    expect tab.texts(css(".paper")) == ["Memo The witness Dana Reyes saw it."]
  })
}

// Some browsers send such a field's text to a server, to check its spelling.
fn count_spellchecked(tab: BrowserTab) -> Int {
  tab.count(css(":is(input, textarea):not([spellcheck=false], [spellcheck=false] *)"))
}

test "nothing that's typed into a file is offered to a spelling service" with scenarios, test_tabs {
  play(() => {
    sam = supervisor("sam")
    file = new_file(sam, [])
    sam.send(Server.releasing.ask_for_review(file))
    tab = sam.open_tab("/files")
    for opener in ["New file", "Add a document", "Edit text", "Send back"] {
      tab.click(opener)
      expect tab.count(css("textarea")) == 1 and count_spellchecked(tab) == 0
      tab.visit("/files/{file}")
    }

    // That has to go for a field that's added later too.
    expect tab.count(css("[spellcheck=false] main")) == 1
  })
}

test "a long history comes in pages" with scenarios, test_tabs {
  play(() => {
    ann = officer("ann")
    tab = ann.open_tab("/files/{new_file(ann, ["Text"; 51])}/history")
    expect tab.count(css("main li")) == 50
    tab.click("Older changes")
    expect tab.texts(css("main li p")) == ["ann added “Memo”", "ann started the file"]
  })
}
