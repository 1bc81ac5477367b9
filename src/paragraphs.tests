import test_tabs { BrowserTab, css, open_tab }
import server/scenarios { becomes_true }
import ./files { new_file }
import ./main { play }
import ./marks { drag_across, mark_as }
import ./people { officer, supervisor }
import ./releasing { release_as }
import ./documents

// Each paragraph's first line.
fn first_lines(body: Str) -> List<Text> { starts(body).map(at => Text(body[at..].cut('\n').0)) }

test "blank lines separate paragraphs, and a single line break doesn't" {
  expect first_lines("One.\nStill one.\n\nTwo.\n \n\n\nThree.") == ["One.", "Two.", "Three."]
  expect first_lines("\n \n  Zoë\n\n.\n\n\n") == ["  Zoë", "."]
  expect first_lines("One.\r\n\r\nTwo.\r\nStill two.") == ["One.\r", "Two.\r"]
  expect starts(each("", "\n", " \n\n\t")).is_empty()
}

test "a line of any spacing or invisible character is blank" {
  for property in ["White_Space", "Default_Ignorable_Code_Point"] {
    for char in matching.chars_with(property) {
      expect first_lines("One\n{char}\nTwo") == ["One", "Two"]
    }
  }
}

test "only a line feed ends a line" {
  other = each("\r", "\u{b}", "\u{c}", "\u{85}", "\u{2028}", "\u{2029}")
  expect starts("One{other}{other}Still one") == [0]
}

// ## On the marking screen

// Each number on the marking screen, with the run of text that it stands beside.
fn numbers_on(tab: BrowserTab) -> List<Text> {
  List.filled_by(tab.count(css(".paper [data-number]")), i => {
    "¶{i + 1} {tab.texts(css("[data-number='{i + 1}'] + span")).join("")}"
  })
}

test "the marking screen, the Public copy screen and the release have the same numbers"
    with scenarios, test_tabs {
  play(() => {
    sam = supervisor("sam")
    file = new_file(sam, ["One.\nStill one.\n\nTwo.\n \n\n\nThree."], "File")
    expected: List<Text> = ["¶1 One. Still one.", "¶2 Two.", "¶3 Three."]
    tab = sam.open_tab("/files/{file}")
    expect numbers_on(tab).is_empty()
    tab.visit("/files/{file}/documents/2")
    expect numbers_on(tab) == expected
    expect tab.texts(css(".paper")) == ["Memo One. Still one. Two. Three."]
    tab.click("Public copy")
    expect tab.texts(css(".paper p")) == expected
    release_as(sam, file)
    visitor = open_tab("/releases/1", browser: "visitor")
    expect visitor.texts(css(".paper p")) == expected
    expect visitor.texts(css("#document-0")) == ["File"]
  })
}

test "a selection is marked exactly, and a number is never found or a repeat"
    with scenarios, test_tabs {
  play(() => {
    ann = officer("ann")
    file = new_file(ann, ["Room 2 is shut.\n\nThe gate is open.\n\nAsk Dana."], "File")
    tab = ann.open_tab("/files/{file}/documents/2")
    for phrase in ["Dana", "2"] {
      // Finding it gives it a run of its own to drag across.
      tab.type("Find a phrase", phrase)
      tab.click("Find next")
      expect tab.is_visible("1 of 1")
      tab.click("Cancel")
      drag_across(tab, css(".paper span", text: phrase))
      tab.click("Withhold as Personal details")
    }

    shown = ann.send(Server.documents.one(file, 2))
    expect shown.hidden.map(it => Text(it.read(shown.text))) == ["2", "Dana"]
    expect ann.send(Server.files.overview(file)).open_repeats == 0
    tab.click("Public copy")
    expect tab.texts(css(".paper p")) == [
      "¶1 Room Withheld: Personal details is shut.",
      "¶2 The gate is open.",
      "¶3 Ask Withheld: Personal details.",
    ]
  })
}

test "the form has no numbers, and a save renumbers a colleague's screen too"
    with scenarios, test_tabs {
  play(() => {
    (ann, bo) = (officer("ann"), officer("bo"))
    file = new_file(ann, ["First.\n\nSecond."], "File")
    address = "/files/{file}/documents/2"
    (tab, colleague) = (ann.open_tab(address), bo.open_tab(address))
    tab.click("Edit text")
    expect tab.value("Text") == "First.\n\nSecond." and not tab.screen().contains("¶")
    tab.type("Text", "New.\n\nFirst.\n\nSecond.")
    tab.click("Save")
    expect numbers_on(tab) == ["¶1 New.", "¶2 First.", "¶3 Second."]
    expect becomes_true(15s, () => numbers_on(colleague) == numbers_on(tab))
  })
}

test "a blank line isn't counted while it's hidden, by staff or by visitors"
    with scenarios, test_tabs {
  play(() => {
    (ann, sam) = (officer("ann"), supervisor("sam"))
    file = new_file(ann, ["Ask Jo\n\nor\n\nWu today.\n\nLast."])
    tab = ann.open_tab("/files/{file}/documents/2")
    unmarked = numbers_on(tab)
    expect unmarked == ["¶1 Ask Jo", "¶2 or", "¶3 Wu today.", "¶4 Last."]
    mark_as(sam, file, 2, "Jo or Wu")
    expect becomes_true(15s, () => numbers_on(tab) == ["¶1 Ask", "¶2 Last."])
    expect sam.open_tab("/files/{file}/copy").texts(css(".paper p"))
      == ["¶1 Ask Withheld: Personal details today.", "¶2 Last."]
    tab.click(css(".marks .icon"))
    expect numbers_on(tab) == unmarked
  })
}
