import test_tabs { BrowserTab, css, open_tab }
import server/scenarios { TestClient, anonymous, becomes_true, kill, start }
import ./document { Wording }
import ./documents
import ./files
import ./main { play }
import ./releasing
import ./review
import ./testing/samples { file_with, memo }
import ./testing/scenes {
  as_personal, mark_as, new_file, open_repeats, public_body, release_as, supervisor, withdraw_as,
}
import ./testing/stores { released, released_long_ago }

// Jo Wu is withheld from the title and from both documents.
fn released_file(boss: TestClient) -> Text {
  file = new_file(
    boss,
    ["The ferry hit Jo Wu, who has asthma, at noon.", "JO WU took the late ferry."],
    "About Jo Wu",
  )
  mark_as(boss, file, 2, "Jo Wu")
  mark_as(boss, file, 2, "Wu, who has asthma", :medical)

  // "Wu" is listed after the whole name, as a part of both marks, and is hidden along with it.
  boss.send(Server.review.decide(file, open_repeats(boss, file)[..2], :withhold, as_personal()))
  release_as(boss, file)
  file
}

test "a visitor reads and downloads a release, and is never sent what's withheld"
    with scenarios, test_tabs {
  play(() => {
    expect open_tab("/").is_visible("Nothing has been released yet.")
    sam = supervisor("sam")
    _ = released_file(sam)
    _ = new_file(sam, [], "Unreleased")
    tab = open_tab("/")
    expect tab.is_visible("1 released file") and tab.has_text(css("article small"), "2 documents")
    tab.click(css("article a"))
    expect tab.texts(css(".paper")) == [
      "About Withheld: Personal details",
      "Memo ¶1 The ferry hit Withheld: Personal details, Medical, at noon.",
      "Memo ¶1 Withheld: Personal details took the late ferry.",
    ]
    expect tab.texts(css(".tally")) == ["Personal details · 3 places", "Medical · 1 place"]

    tab.click("Download")
    expect tab.downloads()[0]
      .text()
      .contains("Memo\n\n¶1 The ferry hit [Withheld: Personal details, Medical], at noon.")
    for secret in ["Jo Wu", "JO WU", "asthma", "Unreleased"] {
      expect not tab.received_text().contains(secret)
    }
  })
}

test "a withdrawn release leaves an open screen, and its correction has the same address"
    with scenarios, test_tabs {
  play(() => {
    sam = supervisor("sam")
    file = released_file(sam)
    tab = open_tab("/releases/1")
    withdraw_as(sam, file)
    expect becomes_true(
      15s,
      () => tab.is_visible("That release doesn't exist, or has been withdrawn."),
    )
    expect anonymous().send(Server.reading_room.list(1)).total == 0

    release_as(sam, new_file(sam, []))
    mark_as(sam, file, 2, "noon", :security)
    release_as(sam, file)
    kill()
    start([])
    tab.reload()
    expect tab.texts(css("#document-1"))
      == ["Memo ¶1 The ferry hit Withheld: Personal details, Medical, at Withheld: Security."]
  })
}

test "repeats are found past punctuation and in other digits, but a search minds both"
    with scenarios {
  play(() => {
    sam = supervisor("sam")
    file = new_file(sam, [
      "J. Smith, badge 4471, is on (202) 555-0142.",
      "J Smith, ٤٤٧١, 202.555.0142, on 15 June",
    ])
    for phrase in ["J. Smith", "4471", "(202) 555-0142"] { mark_as(sam, file, 2, phrase) }
    found = open_repeats(sam, file)
    expect found.size == 3
    sam.send(Server.review.decide(file, found, :withhold, as_personal()))
    release_as(sam, file)
    for (query, position) in [("15", some(2)), ("1.5", none), ("١٥", none)] {
      results = anonymous().send(Server.reading_room.find(Text(query), 1))
      expect results.matches.first()?.position == position
    }
  })
}

test "a column's padding doesn't tell how long a withheld name was" with scenarios, test_tabs {
  play(() => {
    sam = supervisor("sam")
    typed = "Jo Wu          Deck\nMaria Okonkwo  Pier\nTom Hale       Gate\n      4471\t\nEnd"
    file = new_file(sam, [typed])
    for phrase in ["Jo Wu", "Maria Okonkwo", "4471"] { mark_as(sam, file, 2, phrase) }
    expected = "[P] Deck\n[P] Pier\nTom Hale       Gate\n[P]\nEnd"
    expect public_body(sam, file).replace("personal", "P") == expected
    expect sam.open_tab("/files/{file}/documents/2/edit").value("Text") == typed

    previewed = sam.send(Server.releasing.preview(file)).contents
    release_as(sam, file)
    expect anonymous().send(Server.reading_room.one(1, "")).contents == previewed
    tab = open_tab("/releases/1")
    tab.click("Download")
    downloaded = tab.downloads()[0].text().replace("Withheld: Personal details", "P")
    expect downloaded.ends_with("Memo\n\n¶1 {expected}\n")
  })
}

test "the releases come in pages, with the highest number first" with scenarios, test_tabs {
  play(() => {
    sam = supervisor("sam")
    for number in 1..=21 { release_as(sam, new_file(sam, [], "File {number}")) }
    tab = open_tab("/")
    expect tab.count(css("article")) == 20 and tab.texts(css("h3"))[0] == "File 21"
    tab.click("Next page")
    expect tab.texts(css("h3")) == ["File 1"] and not tab.is_visible("Next page")
    for page in [Int.max_value(), -Int.max_value()] {
      expect anonymous().send(Server.reading_room.list(page)).releases.is_empty()
    }
  })
}

test "a visitor searches, and follows a result to its highlighted release"
    with scenarios, test_tabs {
  play(() => {
    sam = supervisor("sam")
    file = released_file(sam)
    release_as(sam, new_file(sam, ["A train.", "A ferry."], "Later"))
    _ = new_file(sam, ["An unreleased ferry."])
    tab = open_tab("/")
    tab.type("Search the releases", "ferry t")
    tab.click("Search")
    expect tab.is_visible("2 documents match")
    expect tab.texts(css("article p")) == [
      "Withheld: Personal details took the late ferry.",
      "The ferry hit Withheld: Personal details, Medical, at noon.",
    ]
    expect tab.texts(css("article small"))[0]
      == "¶1 · 3 matches · Release 1: About Withheld: Personal details"

    tab.click(css("article:first-of-type a"))
    expect tab.is_visible("5 matches in this file for ferry t")
    expect tab.texts(css(".paper mark")) == ["T", "ferry", "t", "t", "ferry"]

    tab.visit("/?q=asthma")
    expect tab.is_visible("No released document shows all of those words.")
    withdraw_as(sam, file)
    tab.visit("/?q=ferry")
    expect tab.texts(css("article p")) == ["A ferry."]
  })
}

// Which of the queries find a release that has just this text.
fn finding(text: Str, queries: [Str]) -> List<Text> {
  db = released(file_with([text]))
  queries.filter(it => find(none, db, Text(it), 1).total == 1).map(it => Text(it))
}

test "a word that's hyphenated at the end of a line is found by its start" {
  queries = ["witness", "witnesses", "nesses", "there", `"witness"`]
  expect finding("The wit-\nnesses read the report.", queries) == ["witness", "witnesses", "nesses"]
}

test "a word doesn't start or end at a separate accent, in a ligature or at a soft hyphen" {
  queries = ["resume", "flaw", "inspect", "sume", "law", "tion", `"inspec"`]
  expect finding("Her re\u{301}sume\u{301} had a \u{fb02}aw on inspec\u{ad}tion.", queries)
    == ["resume", "flaw", "inspect"]
}

test "a soft hyphen ends a word for repeats, but not for a search" with scenarios {
  play(() => {
    sam = supervisor("sam")
    file = new_file(sam, ["Ask Jo now.", "Mr Jo\u{ad}nes met Mr Jones."], "File")
    mark_as(sam, file, 2, "Jo")
    listed = sam.send(Server.review.list(file, false)).groups.flat_map(it => it.excerpts)
    expect listed.map(it => (it.before, it.text, it.is_inside_word))
      == [("Memo\n\nMr ", "Jo", false)]
    sam.send(Server.review.decide(file, open_repeats(sam, file), :clear, as_personal()))
    release_as(sam, file)
    expect anonymous().send(Server.reading_room.find(`"jo"`, 1)).total == 0
    found = anonymous().send(Server.reading_room.find("jones", 1))
    expect found.matches.map(it => (it.position, it.hits)) == [(2, 2)]
  })
}

test "results come in pages, by their hits, then the latest release, then the documents' order"
    with scenarios, test_tabs {
  play(() => {
    sam = supervisor("sam")
    release_as(sam, new_file(sam, ["A ferry."; 19] + ["A ferry, a ferry."], "File"))
    release_as(sam, new_file(sam, ["A ferry."], "File"))
    pages = [1, 2].map(page => anonymous().send(Server.reading_room.find("ferry", page)))
    expect pages[0].matches.map(it => (it.number, it.position))
      == [(1, 20), (2, 1)] + List.filled_by(18, i => (1, i + 1))
    expect pages[1].matches.map(it => (it.number, it.position)) == [(1, 19)]

    tab = open_tab("/?q=ferry")
    expect tab.is_visible("21 documents match") and tab.count(css("article")) == 20
    tab.click("Next page")
    expect tab.count(css("article")) == 1 and not tab.is_visible("Next page")
  })
}

// ## Paragraph numbers

fn download_of(tab: BrowserTab) -> Text {
  tab.click("Download")
  tab.downloads().reversed()[0].text()
}

test "each document's paragraphs are numbered from 1, and so are the description's"
    with scenarios, test_tabs {
  play(() => {
    sam = supervisor("sam")
    cover = Wording { title: "File", body: "Asked for in May.\n\nAnswered in June." }
    file = sam.send(Server.files.start(cover))
    for body in ["A.\n\nB.", "C."] { _ = sam.send(Server.documents.add(file, memo(body))) }

    expected: List<Text> = [
      "File ¶1 Asked for in May. ¶2 Answered in June.",
      "Memo ¶1 A. ¶2 B.",
      "Memo ¶1 C.",
    ]
    preview = sam.open_tab("/files/{file}/copy")
    expect preview.texts(css(".paper")) == expected and preview.count(css(".paper a")) == 0
    release_as(sam, file)
    tab = open_tab("/releases/1")
    expect tab.texts(css(".paper")) == expected and tab.count(css(".paper a")) == 5
    expect download_of(tab)
      == "File\n\n¶1 Asked for in May.\n\n¶2 Answered in June.\n\n* * *\n\nMemo\n\n¶1 A.\n\n¶2 B.\n\n* * *\n\nMemo\n\n¶1 C.\n"
  })
}

test "in a download, a paragraph's first line starts with its number" with scenarios, test_tabs {
  play(() => {
    sam = supervisor("sam")
    file = new_file(sam, ["Ask Dana Reyes.\n\nThe gate was shut.\nIt rained."], "File")
    mark_as(sam, file, 2, "Dana Reyes")
    release_as(sam, file)
    expect download_of(open_tab("/releases/1")).ends_with(
      "Memo\n\n¶1 Ask [Withheld: Personal details].\n\n¶2 The gate was shut.\nIt rained.\n"
    )

    release_as(sam, new_file(sam, ["\n\n  One.\n \n\n\tTwo.\n\n"], "File"))
    expect download_of(open_tab("/releases/2"))
      == "File\n\n\n\n* * *\n\nMemo\n\n\n\n¶1   One.\n \n\n¶2 \tTwo.\n\n\n"
  })
}

// Whether it's in the window, and not under the bar at the top.
fn is_in_view(tab: BrowserTab, target: Str) -> Bool { 60.0 < tab.bounding_box(target).y < 600.0 }

test "a number's address opens the release at that paragraph" with scenarios, test_tabs {
  play(() => {
    sam = supervisor("sam")
    long = "A line.\n".repeat(60)
    release_as(sam, new_file(sam, ["{long}\nNot this.", "First.\n{long}\nSecond.\n\n{long}"]))
    (tab, second) = (open_tab("/releases/1"), css(".paragraph", text: "¶2 Second."))
    expect not is_in_view(tab, second)
    tab.click(css("#document-2 a", text: "¶2"))
    expect tab.address() == "/releases/1#document-2-paragraph-2"
    expect is_in_view(tab, second) and is_in_view(open_tab(tab.address()), second)
  })
}

test "a search result names the paragraph where the first match below the title starts"
    with scenarios, test_tabs {
  play(() => {
    sam = supervisor("sam")
    typed = "See the memo.\n\nThe north\n\ngate was shut.\n\nThe gate is open."
    release_as(sam, new_file(sam, [typed], "File"))
    tab = open_tab("/?q=gate")
    expect tab.texts(css("article small")) == ["¶3 · 2 matches · Release 1: File"]
    tab.click(css("article a"))
    expect tab.address() == "/releases/1?q=gate#document-1-paragraph-3"
    expect tab.texts(css("#document-1-paragraph-3")) == ["¶3 gate was shut."]

    tab.visit("/?q=%22north%20gate%22")
    expect tab.texts(css("article small")) == ["¶2 · 1 match · Release 1: File"]
    tab.click(css("article a"))
    expect tab.is_visible("1 match in this file for \"north gate\"")
    expect tab.texts(css(".paper mark")) == ["north", "gate"]

    tab.visit("/?q=memo")
    expect tab.texts(css("article small")) == ["¶1 · 2 matches · Release 1: File"]
    for query in ["3", "¶3", "¶"] {
      expect anonymous().send(Server.reading_room.find(Text(query), 1)).total == 0
    }
  })
}

test "a result that matches only in its title names no paragraph" with scenarios, test_tabs {
  play(() => {
    sam = supervisor("sam")
    file = new_file(sam, ["Ask Dana Reyes.\n\nThe gate was shut.\nIt rained."], "File")
    mark_as(sam, file, 2, "Dana Reyes")
    release_as(sam, file)
    tab = open_tab("/?q=memo")
    expect tab.texts(css("article small")) == ["1 match · Release 1: File"]
    tab.click(css("article a"))
    expect tab.address() == "/releases/1?q=memo#document-1"
  })
}

test "a result's link scrolls to its paragraph" with scenarios, test_tabs {
  play(() => {
    sam = supervisor("sam")
    long = "A line.\n\n".repeat(40)
    release_as(sam, new_file(sam, ["{long}The gate.\n\n{long}"]))
    tab = open_tab("/?q=gate")
    tab.click(css("article a"))
    expect is_in_view(tab, css(".paragraph", text: "¶41 The gate."))
  })
}

test "an earlier release has numbers, and the same text, number and date" {
  db = released_long_ago(file_with(["First.\n\nSecond."]))
  shown = one(none, db, 1, "")
  expect (shown.number, shown.at) == (1, Moment.epoch())
  expect shown.contents.documents[1].body.map(it => (it.number, it.pieces))
    == [(1, [:text("First.\n\n")]), (2, [:text("Second.")])]
}
