test "a match is inside a word only if its letters or its digits run on" {
  expect is_inside("planning", Span { start: 2, end: 5 })
  expect is_inside("ANNUAL", Span { start: 0, end: 3 })
  expect is_inside("1975", Span { start: 2, end: 4 })
  expect not is_inside("Ann's", Span { start: 0, end: 3 })
  expect not is_inside("MrWu", Span { start: 2, end: 4 })
  expect not is_inside("aged7", Span { start: 4, end: 5 })
  expect not is_inside("我是李明啊", Span { start: 6, end: 12 })
}
