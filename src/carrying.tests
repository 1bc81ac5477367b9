import ./document { Document }
import ./testing/samples { carried, marked, redacted }
import ./testing/typing { ProseGap }

// Marks the first `phrase` in `before`, and gives the public copy of `after`.
fn after_edit(before: Str, phrase: Str, after: Str) -> Text {
  redacted(carried(marked(before, phrase), after))
}

test "a mark stays on its words when the text around them changes" {
  expect after_edit("Ask Jo Wu now", "Jo Wu", "Please, do ask Jo Wu") == "Please, do ask [personal]"
  expect after_edit("Ask (Jo Wu) now", "Jo Wu", "Ask (“Jo Wu”) now") == "Ask (“[personal]”) now"
  expect after_edit("Jo, or else Jo", "Jo", "Café: Jo, or else Jo")
    == "Café: [personal], or else Jo"
}

test "a mark covers a correction to its words" {
  expect after_edit("Ask Jo Smyth now", "Jo Smyth", "Ask Jo Smith now") == "Ask [personal] now"
  expect after_edit("Ask Jo Wu now", "Jo Wu", "Ask Jo Mei Wu now") == "Ask [personal] now"
  expect after_edit("Ask Jo Wu now", "Jo Wu", "Ask Joanna Woo now") == "Ask [personal] now"
  expect after_edit("Ask Jo Wu now", "Jo Wu", "Ask Wu now") == "Ask [personal] now"
  expect after_edit("Ask jo now", "jo", "Ask jo_wu now") == "Ask [personal] now"
  expect after_edit("Ask ปู now", "ปู", "Ask ปู่ now") == "Ask [personal] now"
}

test "a mark only reaches past punctuation if words may have crossed it" {
  expect after_edit("Ask Smyth. Teh end", "Smyth", "Ask Smith. The end")
    == "Ask [personal]. The end"
  expect after_edit("Ask Smyth. It ends", "Smyth", "Ask Smith. So this ends")
    == "Ask [personal] ends"
}

test "a mark goes when its words are deleted" {
  expect after_edit("Ask Jo Wu now", "Jo Wu", "Ask now") == "Ask now"
}

test "a moved passage takes its mark, and leaves none on the text that took its place" {
  expect after_edit("Jo met Bo today", "Jo", "Bo met Jo today") == "Bo met [personal] today"
  expect after_edit("It was seen by Jo Wu.", "Jo Wu", "Jo Wu saw it all happen.")
    == "[personal] saw it all happen."
  expect after_edit(
    "Jo Wu saw it.\n\nThe gate was open all night.",
    "Jo Wu",
    "Update:\n\nThe gate was open all night.\n\nJo Wu saw it.",
  ) == "Update:\n\nThe gate was open all night.\n\n[personal] saw it."
}

// Moves `first` to the end of a longer text, and gives what the public copy has there.
fn after_move(first: Str, phrase: Str, moved: Str) -> Text {
  rest = "The gate was open all night long, and nobody came to shut it.\n"
  after_edit("{first}\n{rest}", phrase, "{rest}{moved}").trim_prefix(rest)
}

test "a passage only stands inside a longer word if it was marked inside one" {
  expect after_move("Ann, Annual", "Ann", "Ann, Annual") == "[personal], Annual"
  expect after_move("Ann", "Ann", "Annual MaryAnn") == "Annual MaryAnn"
  expect after_move("MrWu left", "Wu", "MrWu left") == "Mr[personal] left"
  expect after_move("我是李明啊", "李明", "我是李明啊") == "我是[personal]啊"
}

test "a passage isn't followed if it stands twice, before or after" {
  expect after_move("Jo, Jo", "Jo", "Jo") == "Jo"
  expect after_move("Jo Jo", "Jo Jo", "Jo Jo Jo") == "Jo Jo Jo"
  expect after_move("Jo, JO", "Jo", "Jo, JO") == "[personal], JO"
}

test "a correction stays hidden, though the old spelling is still somewhere in the text" {
  expect after_edit("Ask Smyth now.", "Smyth", "Ask Smith now. Not Smyth.")
    == "Ask [personal] now. Not [personal]."
  expect after_edit(
    "Jo Smyth saw it all at noon.",
    "Jo Smyth",
    "Jo Smith heard it all at noon. Not Jo Smyth.",
  ) == "[personal] it all at noon. Not [personal]."
  expect after_edit("At Flat 2 now", "Flat 2", "At Flat 2B now") == "At [personal] now"
  expect after_edit("Ref A123 now", "123", "Ref A9123 now") == "Ref [personal] now"
}

test "a correction isn't taken for a move because its neighbor is corrected too" {
  expect after_edit("Ask Mr Smyth about it now.", "Smyth", "Ask Dr Smith about it now. Not Smyth.")
    == "Ask [personal] about it now. Not [personal]."
}

test "a passage that has grown into a longer word is also marked where it now stands alone" {
  expect after_edit("Ask 李明 now.", "李明", "Ask 李明啊 now. Not 李明.")
    == "Ask [personal]啊 now. Not [personal]."
  expect after_edit("Ask 李明 now.", "李明", "Ask 李明啊 now.") == "Ask [personal]啊 now."
  expect after_edit("Do ask 李明 about it. 李明啊", "李明", "李明. Do ask 李明啊 about it.")
    == "[personal]. Do ask [personal]啊 about it."
}

test "a name that really moves takes its mark, though another is wrapped where it was" {
  rest = "The gate was open all night."
  expect after_edit(
    "The mayor is Bob Jones.\n\nThe informant is Bob\nJones.\n\n{rest}",
    "Bob\nJones",
    "The informant is Bob\nJones.\n\nThe mayor is Bob Jones.\n\n{rest}",
  ) == "The informant is [personal].\n\nThe mayor is Bob Jones.\n\n{rest}"
}

test "a rewrapped name keeps its mark, though sentences come and go elsewhere" {
  expect after_edit(
    "The gate was open. The informant is Bob\nJones. The mayor is Bob Jones.",
    "Bob\nJones",
    "The informant is Bob Jones. The mayor is Bob\nJones. The mill was shut.",
  ) == "The informant is [personal]. The mayor is Bob\nJones. The mill was shut."
}

test "spacing that was marked stays marked only where it's unchanged" {
  expect after_edit("Ask Jo now\nor later", " Jo ", "Ask Jo now or later")
    == "Ask[personal]now or later"
  expect after_edit("Ask Jo now", " Jo ", "Ask\nJo  now") == "Ask\n[personal] now"
}

test "a mark keeps to its own characters if a rewrap joins or splits a word" {
  expect after_edit("Ask Ann ual", "Ann", "Ask Annual") == "Ask [personal]ual"
  expect after_edit("Ask Smith-Jones now", "Smith-Jones", "Ask Smith-\nJones now")
    == "Ask [personal] now"
}

type Filler = the | cat | sat | down

test "an edit that keeps a marked word never leaves just part of it marked" (
  before: (List<Filler>, List<Filler>),
  after: (List<Filler>, List<Filler>),
) {
  shown = after_edit(around_name(before), "Zoë", around_name(after))
  expect shown.contains("Zoë") or not (shown.contains("Z") or shown.contains("ë"))
}

fn around_name(words: (List<Filler>, List<Filler>)) -> Text {
  "{words.0.map(it => it.name).join(" ")} Zoë {words.1.map(it => it.name).join(" ")}"
}

test "after any edit, a mark still fits the text" (
  head: Text,
  middle: Text,
  tail: Text,
  after: Text,
) {
  span = Span { start: head.size, end: head.size + middle.size + 1 }
  edited = each("{after}", "{head}{after}{tail}", "{after}{middle}")
  for mark in new_marks(carry([Mark { span, reason: :legal }], "{head}x{middle}{tail}", edited)) {
    expect mark.span.fits(edited)
  }
}

// ## Proofreading

// An `extra` word is in just one of the two versions.
type Fate = kept | corrected | extra

// A word, with what follows it in each version.
data Drawn { fate: Fate, is_marked: Bool, old_gap: ProseGap, new_gap: ProseGap }

// An edit that moves no word. If it both added and deleted some, that could amount to a move.
data Proofreading { drawn: List<Drawn>, adds_extras: Bool } where drawn.size <= 10

// No two words are spelled alike, so a test can tell where each one went.
fn Drawn.new_spelling(self, i: Int) -> Text {
  if @fate is :corrected { "Smith{i}" } else { "Smyth{i}" }
}

// A `footnote` is added well below the words.
fn Proofreading.result(self, footnote: Str = "") -> Document {
  var before = "", after = "", marks = List<Mark>()
  for i, word in @drawn {
    if word.fate is not :extra or not @adds_extras {
      start = before.size
      before.add("Smyth{i}")
      if word.is_marked {
        marks.push(Mark { span: Span { start, end: before.size }, reason: :legal })
      }

      before.add(word.old_gap.text)
    }

    if word.fate is not :extra or @adds_extras {
      after.add(word.new_spelling(i) + word.new_gap.text)
    }
  }

  rest = if footnote.is_empty() { "" } else { "The gate was open all night long. ".repeat(5) }
  before.add(rest)
  after.add(rest + footnote)
  carried(Document { id: 2, text: before, marks }, after)
}

test "a marked word stays hidden, however it and what's around it are corrected" (
  change: Proofreading,
) {
  old_spellings = List.filled_by(change.drawn.size, i => "Not Smyth{i} here.").join(" ")
  shown = redacted(change.result(footnote: each("", old_spellings)))
  for i, word in change.drawn {
    if word.is_marked and word.fate is not :extra {
      expect not shown.cut_text("Not ").0.contains(word.new_spelling(i))
    }
  }
}

test "if no word comes or goes, each marked word keeps a mark that has no other" (
  any_change: Proofreading,
) {
  change = Proofreading {
    ..any_change,
    drawn: any_change.drawn.filter(it => it.fate is not :extra),
  }

  after = change.result()
  details = after.marks.map(it => Text(it.span.read(after.text).trim_chars(ascii_set(" \n,.-"))))
  for i, word in change.drawn {
    if word.is_marked { expect details.has(word.new_spelling(i)) }
  }
}
