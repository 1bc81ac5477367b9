// Measures the browser's selection in the paper's text, however that's cut into elements.
import browser
import ../../share/span { Span }

// The part of the selection that's on the paper, without the spaces at its ends.
pub fn span(paper: HTMLElement) -> Span? {
  selection = try document.get_selection()
  if selection.is_collapsed { return none }
  range = selection.get_range_at(0)
  through = text_up_to(paper, range.end_container, range.end_offset)
  start = text_up_to(paper, range.start_container, range.start_offset).size
  selected = (try through.slice(start, through.size)).trim_start()
  if selected.is_empty() { return none }
  Span { start: through.size - selected.size, end: through.trim_end().size }
}

fn text_up_to(paper: HTMLElement, node: Node, offset: Int) -> Text {
  range = Range()
  range.select_node_contents(paper)
  if range.compare_point(node, offset) <= 0 { range.set_end(node, offset) }
  range.to_string()
}

// Where a drag began and where it has got to, in the browser's UTF-16 units. An end that's off the
// paper is none.
pub data Ends { anchor: Int? = none, focus: Int? = none }

pub fn ends(paper: HTMLElement) -> Ends {
  selection = document.get_selection() else return Ends {}
  Ends {
    anchor: position_of(paper, selection.anchor_node, selection.anchor_offset),
    focus: position_of(paper, selection.focus_node, selection.focus_offset),
  }
}

fn position_of(paper: HTMLElement, node: Node?, offset: Int) -> Int? {
  if paper.contains(node) { text_up_to(paper, try node, offset).utf16_size() } else { none }
}

// A drag that's under way carries on from there.
pub fn restore(paper: HTMLElement, was: Ends) {
  if was == Ends {} or ends(paper) == was { return }
  selection = document.get_selection() else return
  (some(anchor_node), some(focus_node)) = (selection.anchor_node, selection.focus_node) else return
  anchor = point_at(paper, was.anchor) else (anchor_node, selection.anchor_offset)
  focus = point_at(paper, was.focus) else (focus_node, selection.focus_offset)
  selection.set_base_and_extent(anchor.0, anchor.1, focus.0, focus.1)
}

const text_nodes = 4  // The browser's NodeFilter.SHOW_TEXT.

fn point_at(paper: HTMLElement, position: Int?) -> (Node, Int)? {
  var offset = try position
  walker = document.create_tree_walker(paper, text_nodes)
  while walker.next_node() is some(node) {
    size = (node.node_value else "").utf16_size()
    if offset <= size { return (node, offset) }
    offset -= size
  }

  none
}
