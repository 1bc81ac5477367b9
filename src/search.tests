import ./character_kinds
import ./redaction { Mark, redact }
import ./testing/typing { chars_with }

// `secret` is withheld, between the other two.
fn public_document(before: Str, secret: Str, after: Str) -> PublicDocument {
  span = Span { start: before.size, end: before.size + secret.size }
  PublicDocument(redact("{before}{secret}{after}", [Mark { span, reason: :medical }]))
}

// Gives none if the document isn't a result.
fn hits(query: Str) -> List<Text>? {
  report =
    public_document("The Report\n\nThe early\nferry hit ", "Jo Wu", " near the café's ferryboat.")
  found = highlight(report, terms_of(query))
  if not found.has_every_term { return none }
  (found.shown.title + found.shown.body).filter_map(it => if it is :hit(text) {
    some(Text(text))
  } else {
    none
  })
}

test "a word matches the start of a word, whatever its capitals and accents" {
  expect hits("FERRY,") == ["ferry", "ferry"]
  expect hits("cafe report") == ["Report", "café"]
  expect hits(each("boat", "there")) is none
}

test "a phrase in quotes matches whole words in order, even across a line break" {
  expect hits(each(`"early ferry"`, "“early ferry”", `early "early ferry`)) == ["early\nferry"]
  expect hits(each(`"ferry early"`, `"early fer"`)) is none
}

test "a search can be typed with another language's spaces and quotes" {
  expect hits("report\u{3000}near") == ["Report", "near"]
  expect hits("„early ferry“ near report") == ["Report", "early\nferry", "near"]
}

test "every kind of space parts two words" {
  for space in chars_with("White_Space") { expect hits("near{space}report") == ["Report", "near"] }
}

test "every kind of quote makes a phrase, apart from single ones, which may be apostrophes" {
  for quote in chars_with("Quotation_Mark") {
    is_single = quote is '\'' | '‘'..='\u{201b}' | '‹' | '›' | '\u{ff07}'
    expect (hits("{quote}ferry early{quote}") is not none) == is_single
    expect hits("{quote}early ferry{quote} near report") is not none
  }
}

test "a result has every word, and an empty search has no results" {
  expect hits(each("ferry train", "", " ? ", `""`)) is none
}

test "nothing matches in a hidden stretch, across one, or in its reasons" {
  expect hits(each("jo", "wu ferry", `"hit jo"`, `"hit near"`, "medical", "withheld")) is none
}

test "a snippet is a few lines round the first hit" {
  long = public_document("Title\n\n{"before ".repeat(50)}ferry ", "Jo Wu", " after".repeat(50))
  expect snippet(highlight(long, terms_of("ferry")).shown.body) == [
    :text("… {"before ".repeat(12)}"),
    :hit("ferry"),
    :text(" "),
    :withheld([:medical]),
    :text("{" after".repeat(23)} …"),
  ]
}

test "highlighting never adds or loses any text" (text: Text, query: Text) {
  plain = PublicDocument { title: [], body: [:text("{text} {query}")] }
  pieces = highlight(plain, terms_of(query)).shown.body
  expect pieces.map(it => if it is :text(part) | :hit(part) { Text(part) } else { "?" }).join("")
    == "{text} {query}"
  expect not snippet(pieces).is_empty()
}

// ## However a word is typed

table Typing  | typed: Str        | plain: Str {
  letter      | "a"               | "a"
  other       | "f"               | "f"
  capital     | "L"               | "L"
  digit       | "1"               | "1"
  space       | " "               | " "
  stop        | "."               | "."
  hyphen      | "a-f"             | "a-f"
  accent      | "e\u{301}"        | "e"
  accents     | "E\u{323}\u{302}" | "E"
  fl          | "\u{fb02}"        | "fl"
  ff          | "\u{fb00}"        | "ff"
  ffi         | "\u{fb03}\u{301}" | "ffi"
  ae          | "æ"               | "ae"
  capital_ae  | "Æ"               | "AE"
  digraph     | "\u{1c5}"         | "Dz"
  soft_hyphen | "\u{ad}"          | ""
  joiner      | "\u{200d}"        | ""
  wrapped     | "a-\nf"           | "a-f"
  indented    | "a‐ \r\n\tf"      | "a-f"
  soft_wrap   | "a\u{ad}\nf"      | "af"
  soft_alone  | "a \u{ad}\nf"     | "a f"
  line        | "a\nf"            | "a f"
  paragraph   | "a-\n\nf"         | "a- f"
  dash        | "a—\nf"           | "a— f"
}

type Typings = List<Typing> where it.size <= 6

fn count_hits(text: Str, query: Str) -> Int {
  highlight(PublicDocument { title: [], body: [:text(Text(text))] }, terms_of(query)).hits
}

test "every search has the same hits as it would in the plainly typed text" (drawn: Typings) {
  (typed, plain) = (drawn.map(it => it.typed).join(""), drawn.map(it => it.plain).join(""))
  key = matching.key_of(plain, :searches)
  for start in 0..key.size {
    for end in start + 1..=key.size {
      for query in [Text(key[start..end]), "\"{key[start..end]}\""] {
        expect (query, count_hits(typed, query)) == (query, count_hits(plain, query))
      }
    }
  }
}

test "every letter with capitals has the same hits, whether or not its accents are separate" {
  for char in chars_with("LC") {
    plain = unicode.nfkd("{char}")

    // A few, such as ŉ, come apart into a letter and some punctuation.
    if plain == "{char}" or plain.chars.any(character_kinds.is_punctuation) { continue }
    key = matching.key_of(plain, :searches)
    queries = [key.first_chars(1), key[key.first_chars(1).size..]].flat_map(it => [
      "{it}x",
      "\"{it}\"",
      "\"x{it}\"",
    ])
    for query in queries + ["x", "\"x\""] {
      for (before, after) in [("", ""), ("x", ""), ("", "x"), ("x", "x")] {
        expect (char, query, count_hits("{before}{char}{after}", query))
          == (char, query, count_hits("{before}{plain}{after}", query))
      }
    }
  }
}

test "no invisible character starts or ends a word" {
  for char in chars_with("Default_Ignorable_Code_Point") {
    expect ["tion", `"inspec"`, "inspect"].map(it => count_hits("inspec{char}tion", it))
      == [0, 0, 1]
  }
}
