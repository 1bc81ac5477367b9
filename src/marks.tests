import random { Rng }
import test_tabs { BrowserTab, css }
import server/scenarios { TestClient, becomes_true, wait }
import ../share/span { Span }
import ./documents
import ./main { play }
import ./testing/pointer { drag, ends_of, move_to, Point }
import ./testing/samples { span_of }
import ./testing/scenes {
  history_of, mark_as, new_file, officer, open_repeats, public_body, retype_as,
}

fn open_memo(reader: TestClient, file_id: Str) -> BrowserTab {
  reader.open_tab("/files/{file_id}/documents/2")
}

fn find_next(tab: BrowserTab, phrase: Str) {
  tab.type("Find a phrase", phrase)
  tab.click("Find next")
}

test "an officer finds a phrase and marks it, and its repeats light up" with scenarios, test_tabs {
  play(() => {
    ann = officer("ann")
    tab = open_memo(ann, new_file(ann, ["Zoë Wu rang. Ask ZOË\nWU or zoe wu.", "Zoë Wu left."]))
    find_next(tab, "Bo")
    expect tab.is_visible("That isn't in this document.")
    find_next(tab, "zoë wu")
    tab.click("Find next")
    expect tab.is_visible("2 of 3")
    tab.click("Withhold as Confidential source")

    expect tab.texts(css(".paper .run-withheld")) == ["ZOË WU"]
    expect tab.texts(css(".paper .run-repeat")) == ["Zoë Wu", "zoe wu"]
    expect tab.texts(css(".marks small")) == ["Confidential source"]
    expect tab.texts(css(".contents-list small"))
      == ["0 marks", "1 mark · 2 repeats", "0 marks · 1 repeat"]
    expect tab.texts(css(".file-totals")) == ["2 documents · 1 mark"]
  })
}

test "a passage that's selected with the pointer is marked by a number key"
    with scenarios, test_tabs {
  play(() => {
    ann = officer("ann")
    file = new_file(ann, ["Zoë 😀 Wu has bad asthma today."])
    mark_as(ann, file, 2, "has")
    mark_as(ann, file, 2, "today")
    tab = open_memo(ann, file)

    // The run between the two marks starts at byte 22, though the browser counts it as 19.
    drag(tab, ends_of(tab, css("#at-22")))
    tab.press("2")
    made = ann.send(Server.documents.one(file, 2)).marks[1]
    expect made.span == Span { start: 23, end: 33 } and made.reason is :medical
    expect not tab.is_visible("Cancel")
  })
}

test "a selection starts where it's dragged from, even after a phrase was found"
    with scenarios, test_tabs {
  play(() => {
    ann = officer("ann")
    tab = open_memo(ann, new_file(ann, ["Please ask Jo Wu"]))
    find_next(tab, "ask")
    drag(tab, ends_of(tab, css("#at-16")))
    expect tab.texts(css("blockquote")) == ["Jo Wu"] and tab.count(css(".picked")) == 0
  })
}

test "a phrase that's found is scrolled into view" with scenarios, test_tabs {
  play(() => {
    ann = officer("ann")
    long = "A line.\n".repeat(80)
    tab = open_memo(ann, new_file(ann, ["{long}Ask Jo Wu.\n{long}"]))
    find_next(tab, "Jo Wu")
    expect 60.0 < tab.bounding_box(css(".picked")).y < 700.0
  })
}

test "a repeat that's half marked shows what's left, and a stretch has its own reasons"
    with scenarios, test_tabs {
  play(() => {
    ann = officer("ann")
    file = new_file(ann, ["Ask Jo Wu about the lease.", "Jo Wu"])
    mark_as(ann, file, 3, "Jo Wu")
    mark_as(ann, file, 2, "Ask Jo", :legal)
    mark_as(ann, file, 2, "Jo")
    mark_as(ann, file, 2, "lease", :commercial)
    tab = open_memo(ann, file)
    expect tab.texts(css(".paper .run-repeat")) == ["Wu"]
    expect tab.attribute(css(".paper span", text: "Jo"), "data-tip")
      == "Personal details, Legal advice"
    expect tab.attribute(css(".paper span", text: "lease"), "data-tip") == "Commercial"
  })
}

test "a mark is removed, and Undo brings it back" with scenarios, test_tabs {
  play(() => {
    ann = officer("ann")
    file = new_file(ann, ["Ask Jo Wu about the lease."])
    mark_as(ann, file, 2, "Jo Wu")
    mark_as(ann, file, 2, "lease", :commercial)
    tab = open_memo(ann, file)
    tab.click(css(".paper .run-withheld", text: "Jo Wu"))
    expect tab.texts(css(".marks small")) == ["Personal details"]
    tab.click("Remove the Personal details mark from Jo Wu")
    expect tab.texts(css(".paper .run-withheld")) == ["lease"]
    tab.click("Undo")
    expect tab.texts(css(".paper .run-withheld")) == ["Jo Wu", "lease"]
  })
}

test "a mark that arrives after a colleague's edit is refused, and hides nothing"
    with scenarios, test_tabs {
  play(() => {
    (ann, bo) = (officer("ann"), officer("bo"))
    file = new_file(ann, ["Ask Jo Wu."])
    tab = open_memo(ann, file)
    find_next(tab, "Jo Wu")
    tab.set_network(:late_request(3s))
    tab.click("Withhold as Personal details")
    retype_as(bo, file, 2, "Please go and ask Jo Wu.")
    expect becomes_true(
      15s,
      () => tab.has_text(css("body"), "Someone has just edited that document."),
    )
    wait(15s)  // The page has sent it again, and the first try is still on its way.
    expect ann.send(Server.documents.one(file, 2)).marks.is_empty()
  })
}

test "a mark is made once, even if its reply is lost" with scenarios, test_tabs {
  play(() => {
    ann = officer("ann")
    file = new_file(ann, ["Ask Jo Wu."])
    tab = open_memo(ann, file)
    find_next(tab, "Jo Wu")
    tab.set_network(:lost_reply(1))
    tab.click("Withhold as Medical")
    wait(20s)
    expect history_of(ann, file)[..2] == ["ann marked “Jo Wu” as Medical", "ann added “Memo”"]
    expect tab.texts(css(".paper .run-withheld")) == ["Jo Wu"]
  })
}

test "Find a phrase minds a full stop between two words, though finding repeats doesn't"
    with scenarios {
  play(() => {
    ann = officer("ann")
    file = new_file(ann, ["Ask Dana Reyes, DANA-REYES or dana.reyes today."], "File")
    text = ann.send(Server.documents.one(file, 2)).text
    expect ann.send(Server.marks.find(file, 2, "Dana Reyes")).map(it => Text(it.span.read(text)))
      == ["Dana Reyes", "DANA-REYES"]
    mark_as(ann, file, 2, "Dana Reyes")
    expect open_repeats(ann, file).map(it => Text(it.span.read(text)))
      == ["DANA-REYES", "dana.reyes"]
  })
}

test "making or removing a mark twice isn't refused, and is in the history once" with scenarios {
  play(() => {
    ann = officer("ann")
    file = new_file(ann, ["Ask Jo Wu now."], "File")
    (place, earlier) = (ann.send(Server.marks.find(file, 2, "Jo Wu"))[0], history_of(ann, file))
    for _ in 0..2 { ann.send(Server.marks.add(file, place, :medical)) }
    for _ in 0..2 { ann.send(Server.marks.remove(file, place, :medical)) }
    expect history_of(ann, file)
      == ["ann removed the Medical mark from “Jo Wu”", "ann marked “Jo Wu” as Medical"] + earlier
  })
}

// ## A selection, while the file changes

const informant = "The informant is the sister of Reyes who lives above the bakery."

// Where each phrase first starts and ends on the paper. It's measured in a tab of its own, since
// finding a phrase cuts up the text.
fn phrase_ends(reader: TestClient, file_id: Str, phrases: [Str]) -> List<(Point, Point)> {
  tab = open_memo(reader, file_id)
  ends = phrases.map(phrase => {
    tab.click(css(".paper h2"))
    find_next(tab, phrase)
    ends_of(tab, css(".picked"))
  })

  tab.close()
  ends
}

fn informant_ends(reader: TestClient, file_id: Str) -> (Point, Point) {
  ends = phrase_ends(reader, file_id, ["the sister", "bakery"])
  (ends[0].0, ends[1].1)
}

test "a selection stays as it was when a colleague's highlights arrive" with scenarios, test_tabs {
  play(() => {
    (ann, bo) = (officer("ann"), officer("bo"))
    file = new_file(ann, [informant, "Reyes was there, said the informant."], "File")
    ends = informant_ends(ann, file)
    tab = open_memo(ann, file)
    drag(tab, ends)
    for i, phrase in ["Reyes", "informant"] {
      mark_as(bo, file, 3, phrase)
      expect becomes_true(15s, () => tab.count(css(".paper .run-repeat")) == i + 1)
      expect tab.texts(css("blockquote")) == ["the sister of Reyes who lives above the bakery"]
    }

    tab.click("Withhold as Confidential source")
    expect public_body(ann, file) == "The informant is [source]."
  })
}

test "a selection stays as it was when the officer's own last mark arrives"
    with scenarios, test_tabs {
  play(() => {
    ann = officer("ann")
    file = new_file(ann, ["Ask Reyes.\n\n{informant}"])
    ends = informant_ends(ann, file)
    tab = open_memo(ann, file)
    find_next(tab, "Reyes")
    tab.set_network(:late_request(3s))
    tab.click("Withhold as Personal details")
    drag(tab, ends)
    expect tab.count(css(".paper .run-repeat")) == 0
    expect becomes_true(15s, () => tab.count(css(".paper .run-repeat")) == 1)
    tab.press("3")
    wait(15s)
    expect public_body(ann, file) == "Ask [personal].\n\nThe informant is [source]."
  })
}

// The words of a document, in order. The first is in its title.
table Token | text: Str | gap: Str {
  title     | "Memo"    | "\n\n"
  first     | "Zoë"     | " 😀 "
  second    | "rang"    | ".\n\n"
  third     | "Reyes"   | " "
  fourth    | "about"   | "\n"
  last      | "flour"   | "."
}

fn joined(tokens: [Token]) -> Text { tokens.map(it => "{it.text}{it.gap}").join("") }

fn Token.span(self) -> Span { span_of(@text, joined(Token.all)) }

// A colleague marks these words or takes that mark off. In the other document, that changes which
// words are repeats in this one.
data Meanwhile { from: Token, to: Token, is_elsewhere: Bool }

fn any_token(edit rng: Rng) -> Token { Token.all[rng.below(Token.all.size)] }

fn any_change(edit rng: Rng) -> Meanwhile {
  Meanwhile { from: any_token(edit rng), to: any_token(edit rng), is_elsewhere: rng.below(2) == 0 }
}

fn toggle(colleague: TestClient, file_id: Str, change: Meanwhile) {
  span = change.from.span().joined(change.to.span())
  place = Place { document_id: if change.is_elsewhere { 3 } else { 2 }, version: 1, span }
  shown = colleague.send(Server.documents.one(file_id, place.document_id))
  if shown.marks.any(it => it.span == span) {
    colleague.send(Server.marks.remove(file_id, place, :personal))
  } else {
    colleague.send(Server.marks.add(file_id, place, :personal))
  }

  wait(2s)
}

// Each case takes seconds in Chromium, so this draws just a few.
test "what's marked is what was dragged over, whatever a colleague marks or unmarks meanwhile"
    with scenarios, test_tabs {
  set_time_limit(120s)
  var rng = random.new(each(0..16))
  (from, to) = (any_token(edit rng), any_token(edit rng))
  changes = List.filled_by(6, _ => any_change(edit rng))
  (earlier, during, later) = (changes[..2], changes[2..4], changes[4..])
  play(() => {
    (ann, bo) = (officer("ann"), officer("bo"))
    body = joined(Token.all[1..])
    file = new_file(ann, [body, body])
    ends = phrase_ends(ann, file, [from.text, to.text])
    (start, end) = if Int(from) <= Int(to) {
      (ends[0].0, ends[1].1)
    } else {
      (ends[0].1, ends[1].0)
    }

    for change in earlier { toggle(bo, file, change) }

    tab = open_memo(ann, file)
    move_to(tab, start)
    tab.pointer_down()
    for change in during {
      toggle(bo, file, change)
      move_to(tab, Point { x: (start.x + end.x) / 2.0, y: end.y })
    }

    move_to(tab, end)
    tab.pointer_up()
    for change in later { toggle(bo, file, change) }

    tab.press("3")
    made = ann.send(Server.documents.one(file, 2)).marks.filter(it => it.reason is :source)
    expect made.map(it => it.span) == [from.span().joined(to.span())]
  })
}

test "a tooltip that comes up in a drag's way doesn't take it to the end of the document"
    with scenarios, test_tabs {
  play(() => {
    (ann, bo) = (officer("ann"), officer("bo"))
    file = new_file(ann, ["Ask Reyes about\nthe old mill. It was shut."])
    ends = phrase_ends(ann, file, ["Reyes", "mill"])
    tab = open_memo(ann, file)
    move_to(tab, ends[0].0)
    tab.pointer_down()
    mark_as(bo, file, 2, "Ask Reyes about")
    wait(2s)
    move_to(tab, ends[0].1)
    wait(2s)
    move_to(tab, ends[1].1)
    tab.pointer_up()
    expect tab.texts(css("blockquote")) == ["Reyes about the old mill"]
  })
}

test "a mark that's picked from the list stays picked, though a selection came before it"
    with scenarios, test_tabs {
  play(() => {
    (ann, bo) = (officer("ann"), officer("bo"))
    file = new_file(ann, [informant, "The bakery."])
    mark_as(ann, file, 2, "Reyes")
    ends = informant_ends(ann, file)
    tab = open_memo(ann, file)
    drag(tab, ends)
    tab.click(css(".marks .plain"))
    mark_as(bo, file, 3, "bakery")
    expect becomes_true(15s, () => tab.count(css(".paper .run-repeat")) == 1)
    expect tab.texts(css("blockquote")) == ["Reyes"]
  })
}

test "a colleague's edit leaves nothing picked, wherever the selection ran"
    with scenarios, test_tabs {
  play(() => {
    (ann, bo) = (officer("ann"), officer("bo"))
    file = new_file(ann, [informant])
    (from, to) = informant_ends(ann, file)
    tab = open_memo(ann, file)
    if each(true, false) { move_to(tab, from) } else { tab.point_at(css("h1"), 1.0, 8.0) }
    tab.pointer_down()
    move_to(tab, to)
    tab.pointer_up()
    expect tab.has_text(css("blockquote"), "the bakery")
    retype_as(bo, file, 2, "Note this. {informant}")
    expect becomes_true(15s, () => tab.has_text(css(".paper"), "Note this."))
    expect tab.count(css("blockquote")) == 0
  })
}
