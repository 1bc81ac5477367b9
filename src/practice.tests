import test_tabs { css }
import server/scenarios
import ./main { play }
import ./testing/scenes { officer, supervisor }

test "a supervisor adds the practice file, and an officer can't" with scenarios, test_tabs {
  play(() => {
    ann = officer("ann")
    expect not ann.open_tab("/files").is_visible("Add a practice file")
    expect ann.send(Server.practice.add()) fails e and e.kind is :forbidden

    tab = supervisor("sam").open_tab("/files")
    tab.click("Add a practice file")
    expect tab.texts(css(".contents-list small"))
      == ["0 marks", "5 marks · 2 repeats", "0 marks · 4 repeats", "2 marks · 3 repeats"]
  })
}
