// Each job has its own idea of a word, and this shows them side by side. They differ on purpose.
import ../../share/span { Span }
import ../ink { Ink }
import ./edit_words
import ./part_words
import ./repeat_words
import ./rewrap_words
import ./search_words

// Whether an edit, a search and a repeat each take `head` to end inside a word.
fn is_inside(head: Str, tail: Str) -> (Bool, Bool, Bool) {
  text = "{head}{tail}"
  (
    edit_words.is_inside(edit_words.of(text), head.size),
    search_words.is_inside(text, head.size),
    repeat_words.is_inside(text, Span { start: 0, end: head.size }),
  )
}

test "an edit, a search and a repeat differ on where a word ends" {
  expect is_inside("Jo", "nes") == (true, true, true)
  expect is_inside("Jo", " Wu") == (false, false, false)
  expect is_inside("Mr", "Wu") == (true, false, false)
  expect is_inside("李明", "啊") == (true, false, false)
  expect is_inside("Jose\u{301}", "phine") == (true, true, false)
  expect is_inside("Jo", "\u{ad}nes") == (false, true, false)
}

test "an edit, a rewrap and a detail's parts split a text into different words" {
  text = "O'Neill AB12,34 李明"
  expect edit_words.of(text).map(it => Text(it.span.read(text)))
    == ["O", "Neill", "AB12", "34", "李明"]
  expect rewrap_words.of(Ink(text)).filter(it => it.is_word).map(it => Text(it.text))
    == ["O", "Neill", "AB12", "34", "李", "明"]
  expect part_words.of(text).map(it => Text(it.span.read(text)))
    == ["O'Neill", "AB", "12,34", "李明"]
}
