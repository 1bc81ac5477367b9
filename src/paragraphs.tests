import test_tabs { BrowserTab, css, open_tab }
import server/backend
import server/scenarios { becomes_true }
import ./case_file { CaseFile }
import ./documents
import ./files
import ./main { play }
import ./reading_room
import ./redaction { Mark, VisibleText }
import ./releasing
import ./state { State }
import ./testing/pointer { drag, ends_of }
import ./testing/samples { file_with, mark, written, written_pieces }
import ./testing/scenes { mark_as, new_file, officer, release_as, supervisor }
import ./testing/stores { released, released_long_ago }
import ./testing/typing { chars_with }

// Each paragraph's first line.
fn first_lines(body: Str) -> List<Text> { starts(body).map(at => Text(body[at..].cut('\n').0)) }

test "blank lines separate paragraphs, and a single line break doesn't" {
  expect first_lines("One.\nStill one.\n\nTwo.\n \n\n\nThree.") == ["One.", "Two.", "Three."]
  expect first_lines("\n \n  Zoë\n\n.\n\n\n") == ["  Zoë", "."]
  expect first_lines("One.\r\n\r\nTwo.\r\nStill two.") == ["One.\r", "Two.\r"]
  expect starts(each("", "\n", " \n\n\t")).is_empty()
}

test "a line of any spacing or invisible character is blank" {
  for property in ["White_Space", "Default_Ignorable_Code_Point"] {
    for char in chars_with(property) { expect first_lines("One\n{char}\nTwo") == ["One", "Two"] }
  }
}

test "only a line feed ends a line" {
  other = each("\r", "\u{b}", "\u{c}", "\u{85}", "\u{2028}", "\u{2029}")
  expect starts("One{other}{other}Still one") == [0]
}

// ## The same number everywhere

type Token = word | space | invisible | line_break | blank_line
type Position = Int where 0 <= it < 40
type Length = Int where 1 <= it <= 8

// A file with one document, in which each word is different. Marks may start in its title.
fn drawn_file(tokens: [Token], marks: [(Position, Length)]) -> CaseFile {
  typed = List.filled_by(tokens.size, i => match tokens[i] {
    :word => "w{i}é."
    :space => " "
    :invisible => "\u{200b}"
    :line_break => "\n"
    :blank_line => "\n\n"
  })

  var file = file_with([typed.join("")]), edges: List<Size> = [0, 2, 4, 5, 6]
  for token in typed { edges.push(edges[edges.size - 1] + token.size) }

  for (position, length) in marks {
    first = position % (edges.size - 1)
    span = Span { start: edges[first], end: edges[min(first + length, edges.size - 1)] }
    file.documents[1].marks.push(Mark { span, reason: :personal })
  }

  file
}

// The word's paragraph, as a visitor would count down the page. In the title, that's none.
fn counted_by_hand(published: Str, word: Str) -> Int? {
  var count = 0, was_blank = true
  for i, line in published.split('\n').list() {
    is_blank = line.replace("\u{200b}", "").is_blank()
    if i > 0 and was_blank and not is_blank { count += 1 }
    if line.contains(word) {
      return if i == 0 { none } else { count }
    }

    was_blank = i == 0 or is_blank
  }

  panic("the word is shown")
}

// Checks each word that shows in the release "public" on the marking screen, on the Public copy
// screen, in a search result and in the release that the result opens.
fn expect_one_numbering(db: State) {
  ann = backend.fake_user("ann")
  published = written((db.releases.get("public") else panic("it's released")).documents[1])
  desk = documents.one(ann, db, "public", 2)
  preview = releasing.preview(ann, db, "public").contents.documents[1]
  expect preview.body.map(it => written_pieces(it.pieces)).join("")
    == (published.cut('\n').1 else "").trim_prefix("\n")

  for word in List.filled_by(desk.text.size, i => "w{i}é").filter(it => published.contains(it)) {
    expected = counted_by_hand(published, word)
    at = desk.text.find_bytes(word) else panic("it was typed")
    expect desk.paragraphs.last_where(it => it.at <= at)?.number == expected
    expect reading_room.find(none, db, word, 1).matches.map(it => it.paragraph) == [expected]
    for shown in [preview, reading_room.one(none, db, 1, word).contents.documents[1]] {
      expect shown.body.first_where(it => written_pieces(it.pieces).contains(word))?.number
        == expected
    }
  }
}

test "a word that shows has the same number everywhere, whatever is marked" (
  tokens: List<Token>,
  marks: List<(Position, Length)>,
  is_padding_cut: Bool,
) {
  file = drawn_file(tokens, marks[..min(marks.size, 1 + tokens.size / 6)])
  var db = if is_padding_cut { released(file) } else { released_long_ago(file) }
  expect_one_numbering(db)

  // Staff see the same while it isn't public.
  ann = backend.fake_user("ann")
  while_public = documents.one(ann, db, "public", 2).paragraphs
  db.releases.remove("public")
  expect documents.one(ann, db, "public", 2).paragraphs == while_public
}

test "words that a mark joins to the title have no number" {
  var file = file_with(["Jo w1é.\nw2é.\n\nw3é."])
  mark(edit file, 2, "mo\n\nJo")
  db = released(file)
  expect ["w1é", "w2é", "w3é"].map(
    it => reading_room.find(none, db, Text(it), 1).matches[0].paragraph
  ) == [none, 1, 2]
  expect_one_numbering(db)
}

test "staff see an early release's numbers, though its marks would now merge into the title" {
  var file = file_with(["Jo\u{200b}\nWu left.\n\nSecond.\n\nThird."])
  for phrase in ["mo\n\nJo", "Wu"] { mark(edit file, 2, phrase) }

  var db = released_long_ago(file)
  _ = db.releases.update("public", release => {
    release.documents[1] = [
      VisibleText { text: "Me", reasons: [:personal] },
      VisibleText { text: "\u{200b}\n", reasons: [:personal] },
      VisibleText { text: " left.\n\nSecond.\n\nThird.", reasons: [] },
    ]
  })

  expect reading_room.find(none, db, "second", 1).matches[0].paragraph == 2
  desk = documents.one(backend.fake_user("ann"), db, "public", 2)
  expect desk.paragraphs.map(it => "¶{it.number} {desk.text[it.at..].cut('\n').0}")
    == ["¶2 Second.", "¶3 Third."]
}

// ## On the marking screen

// Each number on the marking screen, with the run of text that it stands beside.
fn numbers_on(tab: BrowserTab) -> List<Text> {
  List.filled_by(tab.count(css(".paper [data-number]")), i => {
    "¶{i + 1} {tab.texts(css("[data-number='{i + 1}'] + span")).join("")}"
  })
}

test "the marking screen, the Public copy screen and the release have the same numbers"
    with scenarios, test_tabs {
  play(() => {
    sam = supervisor("sam")
    file = new_file(sam, ["One.\nStill one.\n\nTwo.\n \n\n\nThree."], "File")
    expected: List<Text> = ["¶1 One. Still one.", "¶2 Two.", "¶3 Three."]
    tab = sam.open_tab("/files/{file}")
    expect numbers_on(tab).is_empty()
    tab.visit("/files/{file}/documents/2")
    expect numbers_on(tab) == expected
    expect tab.texts(css(".paper")) == ["Memo One. Still one. Two. Three."]
    tab.click("Public copy")
    expect tab.texts(css(".paragraph")) == expected
    release_as(sam, file)
    visitor = open_tab("/releases/1", browser: "visitor")
    expect visitor.texts(css(".paragraph")) == expected
    expect visitor.texts(css("#document-0")) == ["File"]
  })
}

test "a selection is marked exactly, and a number is never found or a repeat"
    with scenarios, test_tabs {
  play(() => {
    ann = officer("ann")
    file = new_file(ann, ["Room 2 is shut.\n\nThe gate is open.\n\nAsk Dana."], "File")
    tab = ann.open_tab("/files/{file}/documents/2")
    for phrase in ["Dana", "2"] {
      // Finding it gives it a run of its own to drag across.
      tab.type("Find a phrase", phrase)
      tab.click("Find next")
      expect tab.is_visible("1 of 1")
      tab.click("Cancel")
      drag(tab, ends_of(tab, css(".paper span", text: phrase)))
      tab.click("Withhold as Personal details")
    }

    shown = ann.send(Server.documents.one(file, 2))
    expect shown.hidden.map(it => Text(it.read(shown.text))) == ["2", "Dana"]
    expect ann.send(Server.files.overview(file)).open_repeats == 0
    tab.click("Public copy")
    expect tab.texts(css(".paragraph")) == [
      "¶1 Room Withheld: Personal details is shut.",
      "¶2 The gate is open.",
      "¶3 Ask Withheld: Personal details.",
    ]
  })
}

test "the form has no numbers, and a save renumbers a colleague's screen too"
    with scenarios, test_tabs {
  play(() => {
    (ann, bo) = (officer("ann"), officer("bo"))
    file = new_file(ann, ["First.\n\nSecond."], "File")
    address = "/files/{file}/documents/2"
    (tab, colleague) = (ann.open_tab(address), bo.open_tab(address))
    tab.click("Edit text")
    expect tab.value("Text") == "First.\n\nSecond." and not tab.screen().contains("¶")
    tab.type("Text", "New.\n\nFirst.\n\nSecond.")
    tab.click("Save")
    expect numbers_on(tab) == ["¶1 New.", "¶2 First.", "¶3 Second."]
    expect becomes_true(15s, () => numbers_on(colleague) == numbers_on(tab))
  })
}

test "a blank line isn't counted while it's hidden, by staff or by visitors"
    with scenarios, test_tabs {
  play(() => {
    (ann, sam) = (officer("ann"), supervisor("sam"))
    file = new_file(ann, ["Ask Jo\n\nor\n\nWu today.\n\nLast."])
    tab = ann.open_tab("/files/{file}/documents/2")
    unmarked = numbers_on(tab)
    expect unmarked == ["¶1 Ask Jo", "¶2 or", "¶3 Wu today.", "¶4 Last."]
    mark_as(sam, file, 2, "Jo or Wu")
    expect becomes_true(15s, () => numbers_on(tab) == ["¶1 Ask", "¶2 Last."])
    expect sam.open_tab("/files/{file}/copy").texts(css(".paragraph"))
      == ["¶1 Ask Withheld: Personal details today.", "¶2 Last."]
    tab.click(css(".marks .icon"))
    expect numbers_on(tab) == unmarked
  })
}

test "on a phone and in print, each number stands on the paper beside its first line"
    with scenarios, test_tabs {
  play(() => {
    sam = supervisor("sam")
    file = new_file(sam, ["{"x".repeat(90)}\n\n".repeat(12)])
    release_as(sam, file)
    (address, text) = each(
      ("/files/{file}/documents/2", "[data-number] + span"),
      ("/files/{file}/copy", ".paragraph"),
      ("/releases/1", ".paragraph"),
    )

    tab = sam.open_tab(address)
    tab.resize(320, 700)
    for is_printing in [false, true] {
      tab.set_printing(is_printing)
      (paper, lines) = (tab.bounding_boxes(css(".paper"))[0], tab.bounding_boxes(css(text)))
      numbers = tab.bounding_boxes(css(".paragraph-number"))
      expect numbers.size == 12 and not tab.overflows_horizontally(css("html"))
      for i, number in numbers {
        expect 0.0 <= paper.x <= number.x and number.x + number.width <= lines[i].x
        expect (number.y - lines[i].y).abs() < 10.0
      }
    }
  })
}
