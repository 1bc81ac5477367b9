import tasks
import test_tabs { css, in_row }
import server/saved_state
import server/scenarios { TestClient, wait }
import ../share/common_words
import ../share/roles { Role }
import ./documents
import ./files
import ./main { play }
import ./marks
import ./public_text { Paragraph }
import ./reading_room
import ./releasing
import ./testing/samples { file_with, grounds_of, mark, memo }
import ./testing/scenes {
  as_listed, as_personal, file_with_a_part, file_with_a_repeat, history_of, ignore_as, mark_as,
  new_file, officer, open_repeats, release_as, retype_as, supervisor,
}
import ./testing/stores { released_long_ago }

test "a supervisor works through the repeats, singly and together" with scenarios, test_tabs {
  play(() => {
    sam = supervisor("sam")
    file = new_file(sam, [
      "Ann met Rose.",
      "ANN cannot do the planning. Tell A n n.",
      "ROSE Street, said rose.",
    ])
    mark_as(sam, file, 2, "Ann")
    mark_as(sam, file, 2, "Rose", :source)
    tab = sam.open_tab("/files/{file}/repeats")
    expect tab.texts(css("article hgroup p"))
      == ["Personal details · 4 repeats", "Confidential source · 2 repeats"]
    expect tab.texts(css("mark")) == ["ANN", "A n n", "ann", "ann", "ROSE", "rose"]
    expect tab.texts(css(".excerpt"))[2]
      == "Memo ANN cannot do the planning. Tell A n n. 2. Memo · Inside another word"
    expect tab.is_visible("To decide (6)") and tab.texts(css(".steps .badge")) == ["6"]

    tab.click(in_row("Ann", "Withhold 2 whole matches"))
    tab.click("Clear 2 inside other words")
    tab.click(in_row("ROSE", "Clear"))
    tab.click(in_row("rose", "Withhold"))
    expect tab.is_visible("There are no repeats left to decide.")

    tab.click("Cleared (3)")
    expect tab.texts(css("mark")) == ["ann", "ann", "ROSE"]
    tab.click(in_row("ROSE", "Reopen"))
    expect tab.is_visible("To decide (1)")
    expect history_of(sam, file)[..5] == [
      "sam reopened 1 repeat of “ROSE”",
      "sam withheld 1 repeat of “rose”",
      "sam cleared 1 repeat of “ROSE”",
      "sam cleared 2 repeats of “ann”",
      "sam withheld 2 repeats of “ANN”",
    ]

    tab.visit("/files/{file}/documents/3")
    expect tab.texts(css(".paper .run-withheld")) == ["ANN", "A n n"]
    expect tab.texts(css(".paper .run-cleared")) == ["ann", "ann"]
  })
}

test "an officer sees the repeats, but can't decide on one" with scenarios, test_tabs {
  play(() => {
    ann = officer("ann")
    file = file_with_a_repeat(ann)
    tab = ann.open_tab("/files/{file}/repeats")
    expect tab.texts(css("mark")) == ["JO WU"] and tab.count(css("li button")) == 0
    for decision in Decision.all {
      expect ann.send(
        Server.review.decide(file, open_repeats(ann, file), decision, as_personal())
      ) fails e and e.message == "Only a supervisor can decide on a repeat."
    }
  })
}

test "a repeat links to its place in the document" with scenarios, test_tabs {
  play(() => {
    ann = officer("ann")
    tab = ann.open_tab("/files/{file_with_a_repeat(ann)}/repeats")
    tab.click("2. Memo")
    expect tab.texts(css(".picked")) == ["JO WU"]
  })
}

test "of two repeats that start at the same place, a link picks its own" with scenarios, test_tabs {
  play(() => {
    ann = officer("ann")
    file = new_file(ann, ["Dana spoke. Dana Reyes lives here.", "Ask Dana Reyes now."])
    for name in ["Dana", "Dana Reyes"] { mark_as(ann, file, 2, name) }
    tab = ann.open_tab("/files/{file}/repeats")
    for i, name in ["Dana", "Dana Reyes"] {
      tab.visit("/files/{file}/repeats")
      tab.click(css("article:nth-of-type({i + 1}) a"))
      expect tab.texts(css("blockquote")) == [name]
    }

    tab.click("Withhold as Personal details")
    shown = ann.send(Server.releasing.preview(file)).contents.documents[2].body
    expect shown[0].pieces == [:text("Ask "), :withheld([:personal]), :text(" now.")]
  })
}

// The repeats start together, end together, overlap and are inside one another.
test "every link picks the words that are listed with it, open or cleared"
    with scenarios, test_tabs {
  set_time_limit(120s)
  (is_reversed, are_cleared) = (each(false, true), each(false, true))
  play(() => {
    sam = supervisor("sam")
    names: List<Text> = ["Zoë", "Zoë Wu", "Wu Lima", "Zoë Wu Lima", "Lima"]
    file = new_file(sam, ["Ask Zoë Wu Lima now."])
    for name in if is_reversed { names.reversed() } else { names } {
      mark_as(sam, file, sam.send(Server.documents.add(file, memo(name))), name)
    }

    if are_cleared {
      sam.send(Server.review.decide(file, open_repeats(sam, file), :clear, as_personal()))
    }

    tab = sam.open_tab("/files/{file}/repeats?cleared={are_cleared}")
    listed = tab.texts(css("mark"))
    expect listed.size == names.size
    for i, words in listed {
      tab.click(css("article:nth-of-type({i + 1}) a"))
      expect tab.texts(css("blockquote")) == [words]
      tab.back()
    }
  })
}

test "a link picks nothing else once its repeat has gone, or its document has been edited"
    with scenarios, test_tabs {
  is_edited = each(false, true)
  play(() => {
    ann = officer("ann")
    file = new_file(ann, ["Jo Wu, Jo Wu Li and Bo Li", "Ask Jo Wu Li."])
    for name in ["Jo Wu", "Jo Wu Li", "Bo Li"] { mark_as(ann, file, 2, name) }
    tab = ann.open_tab("/files/{file}/repeats")
    tab.click(css("article:first-of-type a"))
    expect tab.texts(css("blockquote")) == ["Jo Wu"]
    if is_edited {
      retype_as(officer("bo"), file, 3, "Ask Bo Li.")
      wait(15s)
    } else {
      mark_as(officer("bo"), file, 3, "Jo Wu")
      tab.reload()
    }

    expect tab.count(css(".paper .run-repeat")) == 1 and tab.count(css("blockquote")) == 0
  })
}

test "a link scrolls to its repeat" with scenarios, test_tabs {
  play(() => {
    ann = officer("ann")
    long = "A line.\n".repeat(80)
    file = new_file(ann, ["Jo Wu", "{long}Ask Jo Wu.\n{long}"])
    mark_as(ann, file, 2, "Jo Wu")
    tab = ann.open_tab("/files/{file}/repeats")
    tab.click("2. Memo")
    expect 60.0 < tab.bounding_box(css(".picked")).y < 700.0
  })
}

test "of two supervisors who decide on a repeat at once, just one succeeds" with scenarios {
  play(() => {
    deciders = [(supervisor("sam"), Decision.withhold), (supervisor("sue"), Decision.clear)]
    sam = deciders[0].0
    file = file_with_a_repeat(sam)
    places = open_repeats(sam, file)
    replies = simulate(only: [], () => {
      tasks.map_index(
        2,
        i => deciders[i].0.post_call(
          Server.review.decide(file, places, deciders[i].1, as_personal())
        ),
      )
    })

    expect replies.count(it => it.contains("Someone has already dealt with that repeat,")) == 1
    after = sam.send(Server.files.overview(file))
    expect (after.marks, after.cleared_repeats)
      == if replies[0].status() == 200 { (2, 0) } else { (1, 1) }
  })
}

test "nothing is decided if one of the documents has been edited since it was shown"
    with scenarios {
  play(() => {
    sam = supervisor("sam")
    file = new_file(sam, ["Rose", "Rose Street", "Rose Lane"])
    mark_as(sam, file, 2, "Rose")
    shown = open_repeats(sam, file)
    retype_as(sam, file, 4, "Rose lied")
    expect sam.send(Server.review.decide(file, shown, :clear, as_personal())) fails e
      and e.message.contains("just edited")
    expect open_repeats(sam, file).size == 2
  })
}

test "Clear doesn't answer a reason that a colleague has only just given"
    with scenarios, test_tabs {
  play(() => {
    (ann, sam) = (officer("ann"), supervisor("sam"))
    file = file_with_a_repeat(ann)
    tab = sam.open_tab("/files/{file}/repeats")
    tab.set_network(:late_request(3s))
    tab.click("Clear")
    mark_as(ann, file, 2, "Jo Wu", :source)
    wait(15s)
    expect open_repeats(sam, file).size == 1
  })
}

test "a press is stopped once if a new reason has appeared on the screen"
    with scenarios, test_tabs {
  play(() => {
    (ann, sam) = (officer("ann"), supervisor("sam"))
    file = file_with_a_repeat(ann)
    tab = sam.open_tab("/files/{file}/repeats")
    mark_as(ann, file, 2, "Jo Wu", :source)
    wait(15s)
    for left in [1, 0] {
      tab.click("Clear")
      expect open_repeats(sam, file).size == left
    }
  })
}

test "a long list of repeats is cut short, but all of them are counted" with scenarios, test_tabs {
  play(() => {
    sam = supervisor("sam")
    file = new_file(sam, ["Rose. ".repeat(204)])
    mark_as(sam, file, 2, "Rose")
    tab = sam.open_tab("/files/{file}/repeats")
    expect tab.has_text(css(".alert"), "These are the first 200 of 203.")
    tab.click("Withhold 200 whole matches")
    expect tab.count(css("mark")) == 3
  })
}

// ## Parts

test "parts are listed after whole details, and block a release until they're decided"
    with scenarios, test_tabs {
  play(() => {
    sam = supervisor("sam")
    file = new_file(sam, [
      "Maria Okonkwo fell. Ms Okonkwo is home. Signed: OKONKWO, Maria. Ask Maria Okonkwo.",
    ])
    mark_as(sam, file, 2, "Maria Okonkwo")
    tab = sam.open_tab("/files/{file}/documents/2")
    expect tab.texts(css(".paper .run-repeat")) == ["Okonkwo", "OKONKWO", "Maria", "Maria Okonkwo"]

    tab.visit("/files/{file}/repeats")
    expect tab.texts(css("article h2")) == ["Maria Okonkwo", "Maria", "Okonkwo"]
    expect tab.texts(css(".part-of")) == ["Part of “Maria Okonkwo”", "Part of “Maria Okonkwo”"]
    expect tab.is_visible("To decide (4)")
    tab.click(css("article:first-of-type button", text: "Clear"))
    expect tab.is_visible("To decide (3)")
    expect release_as(sam, file) fails e and e.message.contains("still has 3 repeats")

    tab.click(in_row("OKONKWO", "Clear"))
    tab.click("Cleared (2)")
    tab.click(in_row("OKONKWO", "Reopen"))
    tab.click("To decide (3)")
    tab.click("Withhold 2 whole matches")
    expect history_of(sam, file)[0] == "sam withheld 2 repeats of “Okonkwo”"

    // It's now a whole detail, so it's also listed inside the name that was cleared.
    expect tab.texts(css("article h2")) == ["Okonkwo", "Maria"] and tab.count(css(".part-of")) == 1
  })
}

test "a part names each detail that it comes from, and shortens a long one"
    with scenarios, test_tabs {
  play(() => {
    ann = officer("ann")
    long = "Reyes{" said so".repeat(20)}"
    file = new_file(ann, ["Daniel Reyes owns Reyes Marine. Mr Reyes left.", long])
    mark_as(ann, file, 2, "Daniel Reyes", :source)
    mark_as(ann, file, 2, "Reyes Marine", :commercial)
    tab = ann.open_tab("/files/{file}/repeats")
    expect tab.texts(css("article hgroup p")) == ["Confidential source, Commercial · 2 repeats"]
    expect tab.texts(css(".part-of")) == ["Part of “Daniel Reyes”, “Reyes Marine”"]
    mark_as(ann, file, 3, long)
    tab.reload()
    expect tab.texts(css(".part-of")) == ["Part of “Daniel Reyes”, “Reyes Marine”, “{long[..80]}…”"]
  })
}

test "an address's words are listed, and a number keeps its bracket" with scenarios, test_tabs {
  play(() => {
    sam = supervisor("sam")
    file = new_file(sam, [
      "Write to dana.reyes@mail.example.org or call (202) 555-0142.",
      "Reyes, Dana has 202-555-0142.",
    ])
    mark_as(sam, file, 2, "dana.reyes@mail.example.org")
    mark_as(sam, file, 2, "(202) 555-0142")
    tab = sam.open_tab("/files/{file}/repeats")
    expect (tab.texts(css("article h2")), tab.texts(css("mark")))
      == (["(202) 555-0142", "dana", "reyes"], ["202-555-0142", "Dana", "Reyes"])
    expect release_as(sam, file) fails e and e.message.contains("still has 3 repeats")
  })
}

test "an officer can read the words that are never parts" with scenarios, test_tabs {
  play(() => {
    ann = officer("ann")
    tab = ann.open_tab("/files/{new_file(ann, [])}/repeats")
    tab.click("Which words are looked for as parts?")
    expect tab.texts(css("details dd")).size == common_words.lists.size
    expect tab.is_visible("a, an, the") and tab.has_text(css("details"), "mr, mrs, ms")
  })
}

test "a file that was released with a part showing stays public, and the list counts that part" {
  var file = file_with(["Ask Dana Reyes.", "Ms Reyes left."])
  mark(edit file, 2, "Dana Reyes")
  db = released_long_ago(file)
  expect files.list(backend.fake_user("ann"), db).map(it => (it.status, it.open_repeats))
    == [(files.Status.released, 1)]
  expect reading_room.one(none, db, 1, "").contents.documents[2].body
    == [Paragraph { number: 1, pieces: [:text("Ms Reyes left.")] }]
}

// ## Ignoring a part

fn ignored_in(reader: TestClient, file_id: Str) -> List<Text> {
  reader.send(Server.review.list(file_id, false)).ignored.map(it => it.text)
}

test "a supervisor ignores a part and has it looked for again, and an officer can do neither"
    with scenarios, test_tabs {
  play(() => {
    (ann, sam) = (officer("ann"), supervisor("sam"))
    file = new_file(ann, ["She lives at 14 Rose Street. The Mill Street pier is shut."])
    mark_as(ann, file, 2, "14 Rose Street")
    (desk, boss) = (ann.open_tab("/files/{file}/repeats"), sam.open_tab("/files/{file}/repeats"))
    expect desk.is_visible("To decide (1)") and not desk.is_visible("Ignore in this file")
    expect ignore_as(ann, file, "Street") fails e and e.kind is :forbidden

    earlier = history_of(sam, file)
    boss.click("Ignore in this file")
    expect boss.is_visible("There are no repeats left to decide.")
    expect history_of(sam, file) == ["sam ignored the part “Street”"] + earlier

    _ = ann.send(Server.documents.add(file, memo("Quay Street is open. Post to 14 ROSE STREET.")))
    wait(15s)
    expect desk.texts(css("mark")) == ["14 ROSE STREET"]
      and not boss.is_visible("Ignore in this file")
    expect desk.texts(css(".ignored li")) == ["Street Personal details Part of “14 Rose Street”"]
    expect ann.send(Server.review.look_again(file, "Street")) fails e and e.kind is :forbidden

    boss.click("Look for it again")
    expect boss.is_visible("To decide (3)") and not boss.is_visible("Ignored parts")
    expect history_of(sam, file)[0] == "sam had the part “Street” looked for again"
  })
}

test "ignoring that a mark has ended doesn't start again when that's removed" with scenarios {
  play(() => {
    (ann, sam) = (officer("ann"), supervisor("sam"))
    file = file_with_a_part(ann)
    ignore_as(sam, file, "Rose")
    name = ann.send(Server.marks.find(file, 2, "Rose Tanaka"))[0]
    ann.send(Server.marks.add(file, name, :personal))
    expect ignored_in(sam, file).is_empty() and open_repeats(sam, file).size == 1
    ann.send(Server.marks.remove(file, name, :personal))
    expect ignored_in(sam, file).is_empty() and open_repeats(sam, file).size == 2
  })
}

test "Ignore doesn't answer a detail that a colleague has only just marked"
    with scenarios, test_tabs {
  play(() => {
    (ann, sam) = (officer("ann"), supervisor("sam"))
    file = file_with_a_part(ann)
    tab = sam.open_tab("/files/{file}/repeats")
    tab.set_network(:late_request(3s))
    tab.click("Ignore in this file")
    mark_as(ann, file, 2, "Rose Tanaka")
    wait(15s)
    expect tab.screen().contains("That part now comes from another detail")
    expect open_repeats(sam, file).size == 1 and history_of(sam, file)[0].starts_with("ann marked")
  })
}

test "Ignore is stopped once if another detail has appeared on the screen"
    with scenarios, test_tabs {
  play(() => {
    (ann, sam) = (officer("ann"), supervisor("sam"))
    file = file_with_a_part(ann)
    tab = sam.open_tab("/files/{file}/repeats")
    mark_as(ann, file, 2, "Rose Tanaka")
    wait(15s)
    for left in [1, 0] {
      tab.click("Ignore in this file")
      expect open_repeats(sam, file).size == left
    }
  })
}

test "if ignoring races a mark on another detail, the part isn't left ignored" with scenarios {
  play(() => {
    (ann, sam) = (officer("ann"), supervisor("sam"))
    file = file_with_a_part(ann)
    shown = as_listed(sam, file, "Rose")
    name = ann.send(Server.marks.find(file, 2, "Rose Tanaka"))[0]
    _ = simulate(only: [], () => tasks.map_index(2, i => if i == 0 {
      sam.post_call(Server.review.ignore(file, "Rose", shown))
    } else {
      ann.post_call(Server.marks.add(file, name, :personal))
    }))

    expect ignored_in(sam, file).is_empty() and open_repeats(sam, file).size == 1
  })
}

test "an earlier release's part can't be ignored until it's withdrawn, and then blocks a release" {
  var file = file_with(["Ask Dana Reyes.", "Ms Reyes left."])
  mark(edit file, 2, "Dana Reyes")
  var db = released_long_ago(file)
  var tx = saved_state.fake_tx("sam", Moment.epoch(), Role.supervisor.rank())
  (sam, shown) = (backend.fake_user("sam"), Seen.of(grounds_of(file, "Reyes")))
  expect ignore(sam, edit db, edit tx, "public", "Reyes", shown) fails calls.CallError(e)
    and e.message.contains("has been released")
  releasing.withdraw(sam, edit db, edit tx, "public", Seen.of(2), "A name shows.")
  expect releasing.release(sam, edit db, edit tx, "public", Seen.of(3)) fails calls.CallError(e)
    and e.message.contains("still has 1 repeat")
  ignore(sam, edit db, edit tx, "public", "Reyes", shown)
  releasing.release(sam, edit db, edit tx, "public", Seen.of(4))
  expect look_again(sam, edit db, edit tx, "public", "Reyes") fails calls.CallError(e)
    and e.message.contains("has been released")
}
