// Follows the steps in README.md, so change the two together.
import test_tabs { css, open_tab }
import server/scenarios
import ./main { play }
import ./testing/scenes { sign_in_by_form }

test "the README's example runs as it's shown" with scenarios, test_tabs {
  play(() => {
    tab = open_tab("/")
    tab.click("Staff sign-in")
    sign_in_by_form(tab, "admin", "a-password")
    tab.click("New file")
    tab.type("Title", "Pier 4 accident")
    tab.click("Start the file")
    tab.click("Add a document")
    tab.type("Title", "Report")
    tab.type(
      "Text",
      "Dana Reyes fell from the gangway.\n\nDANA REYES went to hospital, and Reyes Street was shut.",
    )
    tab.click("Add to the file")

    tab.type("Find a phrase", "Dana Reyes")
    tab.click("Find next")
    tab.click("Withhold as Personal details")
    expect tab.texts(css(".paper .run-repeat")) == ["DANA REYES", "Reyes"]

    tab.click(css(".steps a[href$=repeats]"))
    expect tab.is_visible("To decide (2)")
    tab.click(css("article:first-of-type button", text: "Withhold"))
    expect tab.texts(css("mark")) == ["Reyes"]
    tab.click("Clear")
    expect tab.is_visible("There are no repeats left to decide.")

    tab.click("Public copy")
    expect tab.texts(css(".paragraph")) == [
      "¶1 Withheld: Personal details fell from the gangway.",
      "¶2 Withheld: Personal details went to hospital, and Reyes Street was shut.",
    ]
    tab.click("Release this copy")
    tab.click("Release it")
    expect tab.is_visible("This is public, as release 1.")

    visitor = open_tab("/", browser: "visitor")
    visitor.type("Search the releases", "hospital")
    visitor.click("Search")
    expect visitor.is_visible("1 document matches")
      and visitor.texts(css("article h3")) == ["Report"]
    expect visitor.texts(css("article small")) == ["¶2 · 1 match · Release 1: Pier 4 accident"]
    visitor.type("Search the releases", "dana")
    visitor.click("Search")
    expect visitor.is_visible("No released document shows all of those words.")
  })
}
