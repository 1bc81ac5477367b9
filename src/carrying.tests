import ./redaction { redact, written }

// Marks the first `phrase` in `before`, and gives the public copy of `after`.
fn after_edit(before: Str, phrase: Str, after: Str) -> Text {
  start = before.find_bytes(phrase) else panic("the phrase is in the text")
  mark = Mark { span: Span { start, end: start + phrase.size }, reason: :personal }
  written(redact(after, new_marks(carry([mark], before, after))))
}

test "a mark stays on its words when the text around them changes" {
  expect after_edit("Ask Jo Wu now", "Jo Wu", "Please, do ask Jo Wu") == "Please, do ask [personal]"
  expect after_edit("Ask (Jo Wu) now", "Jo Wu", "Ask (“Jo Wu”) now") == "Ask (“[personal]”) now"
  expect after_edit("Jo, or else Jo", "Jo", "Café: Jo, or else Jo")
    == "Café: [personal], or else Jo"
}

test "a mark covers a correction to its words" {
  expect after_edit("Ask Jo Smyth now", "Jo Smyth", "Ask Jo Smith now") == "Ask [personal] now"
  expect after_edit("Ask Jo Wu now", "Jo Wu", "Ask Jo Mei Wu now") == "Ask [personal] now"
  expect after_edit("Ask Jo Wu now", "Jo Wu", "Ask Joanna Woo now") == "Ask [personal] now"
  expect after_edit("Ask Jo Wu now", "Jo Wu", "Ask Wu now") == "Ask [personal] now"
}

test "a mark goes when its words are deleted" {
  expect after_edit("Ask Jo Wu now", "Jo Wu", "Ask now") == "Ask now"
}

type Word = the | cat | sat | down

test "an edit that keeps a marked word never leaves just part of it marked" (
  before: (List<Word>, List<Word>),
  after: (List<Word>, List<Word>),
) {
  shown = after_edit(around_name(before), "Zoë", around_name(after))
  expect shown.contains("Zoë") or not (shown.contains("Z") or shown.contains("ë"))
}

fn around_name(words: (List<Word>, List<Word>)) -> Text {
  "{words.0.map(it => it.name).join(" ")} Zoë {words.1.map(it => it.name).join(" ")}"
}

test "after any edit, a mark still fits the text" (
  head: Text,
  marked: Text,
  tail: Text,
  after: Text,
) {
  span = Span { start: head.size, end: head.size + marked.size + 1 }
  edited = each("{after}", "{head}{after}{tail}", "{after}{marked}")
  for mark in new_marks(carry([Mark { span, reason: :legal }], "{head}x{marked}{tail}", edited)) {
    expect mark.span.fits(edited)
  }
}
