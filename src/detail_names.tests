import ./testing/typing { chars_with }

test "a detail is listed without the punctuation at its ends" {
  for char in chars_with("P") { expect of("{char}Jo{char}Wu{char}") == "Jo{char}Wu" }
}

test "a detail keeps its signs and accents" {
  phrase = each("$184,500", "+44", "Jose\u{301}")
  expect of(phrase) == phrase
}

table Bracket | open: Str | close: Str {
  round       | "("       | ")"
  square      | "["       | "]"
  curly       | "\{"      | "}"
  angle       | "<"       | ">"
  wide        | "（"      | "）"
  corner      | "【"      | "】"
}

// Three words, each of which may be in brackets, as may the first two and the last two.
data Bracketed { words: (Bracket?, Bracket?, Bracket?), pair: Bracket?, is_first_pair: Bool }

fn within(bracket: Bracket?, text: Str) -> Text {
  "{bracket?.open else ""}{text}{bracket?.close else ""}"
}

fn Bracketed.text(self) -> Text {
  (a, b, c) = (within(@words.0, "202"), within(@words.1, "Jo"), within(@words.2, "Wu"))
  if @is_first_pair { "{within(@pair, "{a} {b}")} {c}" } else { "{a} {within(@pair, "{b} {c}")}" }
}

test "a detail keeps both of a pair of brackets, or neither if they're around all of it" (
  detail: Bracketed,
  around: Bracket?,
) {
  (before, after) = each(("", ""), ("“", ",”"), (") ", " ("))
  expect of("{before}{within(around, detail.text())}{after}") == detail.text()
}

test "a bracket isn't kept for the sake of another kind" {
  expect of("(age <5)") == "age <5"
  expect of("(Jo] Wu") == "Jo] Wu"
}
