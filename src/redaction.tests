import ./testing/samples { written }

fn mark(start: Size, end: Size, reason: Reason = :personal) -> Mark {
  Mark { span: Span { start, end }, reason }
}

test "a marked passage gives way to its reason" {
  expect written(redact("Dear Ann, hello", [])) == "Dear Ann, hello"
  expect written(redact("Dear Ann, hello", [mark(5, 8)])) == "Dear [personal], hello"
  expect written(redact("Zoë", [mark(0, 4, :medical)])) == "[medical]"
}

test "marks that overlap, nest or touch become one stretch, with each reason once" {
  expect written(redact("abcdefgh", [mark(3, 6, :legal), mark(1, 4)])) == "a[personal+legal]gh"
  expect written(redact("abcdefgh", [mark(1, 7, :legal), mark(2, 3), mark(4, 5)]))
    == "a[personal+legal]h"
  expect written(redact("abcdefgh", [mark(1, 3), mark(3, 5)])) == "a[personal]fgh"
  expect written(redact("abcdefgh", [mark(1, 3), mark(4, 5, :legal)])) == "a[personal]d[legal]fgh"
}

test "a name that's marked word by word doesn't show how many words it has" {
  expect written(redact("Jo Bo\nWu.", [mark(0, 2), mark(3, 5), mark(6, 8)])) == "[personal]."
  expect written(redact("Jo\n\nWu.", [mark(0, 2), mark(4, 6)])) == "[personal]\n\n[personal]."
}

test "an invisible character between two marks doesn't split their placeholder" {
  expect written(redact("Jo \u{200e}Wu.", [mark(0, 2), mark(6, 8)])) == "[personal]."
}

test "any kind of spacing joins two marks, and nothing else does" {
  (between, expected) =
    each((" \t\r\n ", 1), ("\u{a0}\u{3000}\u{feff}", 1), ("\n \n", 2), (" - ", 2), (",", 2))
  marks = [mark(0, 2), mark(2 + between.size, 4 + between.size)]
  expect hidden_stretches("Jo{between}Wu", marks).size == expected
}

test "the copy is the same whatever was withheld, and however long it was" (
  before: Text,
  secret: Text,
  other_secret: Text,
  after: Text,
) {
  expect hiding(before, "x{secret}", after) == hiding(before, "{other_secret}yz", after)
}

fn hiding(before: Str, secret: Str, after: Str) -> List<VisibleText> {
  redact("{before}{secret}{after}", [mark(before.size, before.size + secret.size)])
}

type Start = Int where 0 <= it < 20
type Length = Int where 1 <= it <= 6

test "a public copy is the same as when the letters are hidden one at a time" (
  drawn: List<(Start, Length, Reason)>,
) {
  text = "abcdefghijklmnopqrstuvwxyz"
  marks = drawn.map(((start, length, reason)) => mark(start, start + length, reason))
  var expected = "", pending = List<Reason>()
  for at in 0..text.size {
    here = marks.filter(it => it.span.start <= at < it.span.end).map(it => it.reason)
    if here.is_empty() {
      expected.add(written([VisibleText { text: "", reasons: reasons.in_order(pending) }]))
      expected.add(text[at..at + 1])
      pending.clear()
    }

    pending.extend(here)
  }

  expect written(redact(text, marks)) == expected
}
