test "a detail is listed without the punctuation at its ends" {
  for char in matching.chars_with("P") {
    expect without_outer_punctuation("{char}Jo{char}Wu{char}") == "Jo{char}Wu"
  }
}

test "a detail keeps its signs and accents" {
  phrase = each("$184,500", "+44", "Jose\u{301}")
  expect without_outer_punctuation(phrase) == phrase
}
