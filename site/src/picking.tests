const name = Span { start: 4, end: 9 }
const street = Span { start: 20, end: 30 }

test "a selection replaces what was pointed at, and stays picked once the browser has ended it" {
  var picking = Picking(name)
  expect picking.picked == name and picking.is_pointed_at_picked()
  picking.follow_selection(street)
  expect not picking.has_stale_selection()
  picking.follow_selection(none)
  expect picking.picked == street and picking.pointed_at == name
  expect not picking.is_pointed_at_picked()
}

test "pointing at another passage, or cancelling, makes the selection stale" {
  var picking = Picking(none)
  picking.follow_selection(street)
  if each(true, false) { picking.point_at(name) } else { picking.unpick() }
  expect picking.picked != street and picking.has_stale_selection()
}
