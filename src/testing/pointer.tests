// Selects text on the marking screen's paper, as a pointer would.
import test_tabs { BrowserTab, css }

// It's measured from the paper's top left corner.
pub data Point { x: F64, y: F64 }

pub fn move_to(tab: BrowserTab, point: Point) { tab.point_at(css(".paper"), point.x, point.y) }

pub fn drag(tab: BrowserTab, from: Point, to: Point) {
  move_to(tab, from)
  tab.pointer_down()
  move_to(tab, to)
  tab.pointer_up()
}

pub fn drag_across(tab: BrowserTab, target: Str) {
  (run, paper) = (tab.bounding_box(target), tab.bounding_box(css(".paper")))
  tab.point_at(target, 1.0, 8.0)
  tab.pointer_down()
  for distance in [run.width / 2.0, run.width - 1.0] {
    tab.point_at(css(".paper"), run.x - paper.x + distance, run.y - paper.y + 8.0)
  }

  tab.pointer_up()
}
