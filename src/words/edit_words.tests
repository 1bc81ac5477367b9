test "a word is a run of letters or digits, whatever its capitals and accents" {
  expect keys("Flat 2B, O’Neill-Wu_Jo.") == ["flat", "2b", "o", "neill", "wu", "jo"]
  expect keys("José JOSE\u{a0}Jose\u{301}s Straße") == ["jose", "jose", "joses", "strasse"]
  expect keys(each("", " … ", " \u{301}", "❤\u{fe0f}")).is_empty()
}

test "a word's span is in bytes" {
  expect of("“Zoë” Wu").map(it => (it.span.start, it.span.end)) == [(3, 7), (11, 13)]
}
