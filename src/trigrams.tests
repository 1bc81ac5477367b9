// Two letters make many near misses and overlaps.
fn spelled(bits: [Bool]) -> List<u8> {
  bits.map(bit => if bit { u8('a') } else { u8('b') })
}

type Key = List<Bool> where 1 <= it.size <= 6

test "a key is found in the same places, in order, with an index or without" (
  key_bits: Key,
  text_bits: List<Bool>,
) {
  (key, text) = (spelled(key_bits), spelled(text_bits + text_bits + key_bits + text_bits))
  var expected = List<Size>()
  for at in 0..text.size {
    if text[at..].starts_with(key) { expected.push(at) }
  }

  expect find(key, text, none) == expected and find(key, text, Index(text)) == expected
}

test "a key isn't found in a text that's too short for it" {
  text = each("", "ab", "abc", "bcd")
  expect find("abcd", text, Index(text)).is_empty()
}
