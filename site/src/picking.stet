// Which passage an officer has in hand on the marking screen. There are two ways to pick one, and
// the latest wins:
// - They point at it, by a click, a link, Find a phrase or the list of marks. The paper highlights
//   it.
// - They select it, by a drag. The browser highlights it.
import ../../share/span { Span }

pub type Picking {
  // What would be marked if they chose a reason. It outlasts the selection, which the browser
  // ends when they go to a field.
  pub readonly picked: Span?,

  // The last passage that they pointed at. It outlasts being picked, so that starting a selection
  // doesn't cut the text up differently.
  pub readonly pointed_at: Span?,

  // What the browser has selected on the paper.
  pub readonly selected: Span? = none,
}

pub fn Picking.new(pointed_at: Span?) -> Picking { Picking { picked: pointed_at, pointed_at } }

pub fn Picking.point_at(edit self, span: Span?) { (@picked, @pointed_at) = (span, span) }

pub fn Picking.follow_selection(edit self, span: Span?) {
  @selected = span
  if span is not none { @picked = span }
}

pub fn Picking.unpick(edit self) { @picked = none }

pub fn Picking.is_pointed_at_picked(self) -> Bool { @picked == @pointed_at }

// If this one stayed, it would be reported again, in place of what has been picked since.
pub fn Picking.has_stale_selection(self) -> Bool { @selected is not none and @selected != @picked }
