import ./redaction { Mark, redact }

// `secret` is withheld, between the other two.
fn public_document(before: Str, secret: Str, after: Str) -> PublicDocument {
  span = Span { start: before.size, end: before.size + secret.size }
  PublicDocument(redact("{before}{secret}{after}", [Mark { span, reason: :medical }]))
}

// Gives none if the document isn't a result.
fn hits(query: Str) -> List<Text>? {
  report =
    public_document("The Report\n\nThe early\nferry hit ", "Jo Wu", " near the café's ferryboat.")
  found = highlight(report, terms_of(query))
  if not found.has_every_term { return none }
  (found.shown.title + found.shown.body).filter_map(it => if it is :hit(text) {
    some(Text(text))
  } else {
    none
  })
}

test "a word matches the start of a word, whatever its capitals and accents" {
  expect hits("FERRY,") == ["ferry", "ferry"]
  expect hits("cafe report") == ["Report", "café"]
  expect hits(each("boat", "there")) is none
}

test "a phrase in quotes matches whole words in order, even across a line break" {
  expect hits(each(`"early ferry"`, "“early ferry”", `early "early ferry`)) == ["early\nferry"]
  expect hits(each(`"ferry early"`, `"early fer"`)) is none
}

test "a search can be typed with another language's spaces and quotes" {
  expect hits("report\u{3000}near") == ["Report", "near"]
  expect hits("„early ferry“ near report") == ["Report", "early\nferry", "near"]
}

test "every kind of space parts two words" {
  for space in matching.chars_with("White_Space") {
    expect hits("near{space}report") == ["Report", "near"]
  }
}

test "every kind of quote makes a phrase, apart from single ones, which may be apostrophes" {
  for quote in matching.chars_with("Quotation_Mark") {
    is_single = quote is '\'' | '‘'..='\u{201b}' | '‹' | '›' | '\u{ff07}'
    expect (hits("{quote}ferry early{quote}") is not none) == is_single
    expect hits("{quote}early ferry{quote} near report") is not none
  }
}

test "a result has every word, and an empty search has no results" {
  expect hits(each("ferry train", "", " ? ", `""`)) is none
}

test "nothing matches in a hidden stretch, across one, or in its reasons" {
  expect hits(each("jo", "wu ferry", `"hit jo"`, `"hit near"`, "medical", "withheld")) is none
}

test "a snippet is a few lines round the first hit" {
  long = public_document("Title\n\n{"before ".repeat(50)}ferry ", "Jo Wu", " after".repeat(50))
  expect snippet(highlight(long, terms_of("ferry")).shown.body) == [
    :text("… {"before ".repeat(12)}"),
    :hit("ferry"),
    :text(" "),
    :withheld([:medical]),
    :text("{" after".repeat(23)} …"),
  ]
}

test "highlighting never adds or loses any text" (text: Text, query: Text) {
  plain = PublicDocument { title: [], body: [:text("{text} {query}")] }
  pieces = highlight(plain, terms_of(query)).shown.body
  expect pieces.map(it => if it is :text(part) | :hit(part) { Text(part) } else { "?" }).join("")
    == "{text} {query}"
  expect not snippet(pieces).is_empty()
}
