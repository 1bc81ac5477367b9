// Selects text on the marking screen's paper, as a pointer would.
import test_tabs { BrowserTab, css }

// It's measured from the paper's top left corner.
pub data Point { x: F64, y: F64 }

pub fn move_to(tab: BrowserTab, point: Point) { tab.point_at(css(".paper"), point.x, point.y) }

// Just inside where the target's text starts and ends. It may be several runs.
pub fn ends_of(tab: BrowserTab, target: Str) -> (Point, Point) {
  (runs, paper) = (tab.bounding_boxes(target), tab.bounding_box(css(".paper")))
  (first, last) = (runs[0], runs[runs.size - 1])
  (
    Point { x: first.x - paper.x + 1.0, y: first.y - paper.y + 8.0 },
    Point { x: last.x + last.width - paper.x - 1.0, y: last.y - paper.y + 8.0 },
  )
}

// It stops halfway, so that the page reacts to a selection while the drag is still going on.
pub fn drag(tab: BrowserTab, ends: (Point, Point)) {
  (from, to) = ends
  move_to(tab, from)
  tab.pointer_down()
  move_to(tab, Point { x: (from.x + to.x) / 2.0, y: to.y })
  move_to(tab, to)
  tab.pointer_up()
}
