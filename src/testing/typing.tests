// What the tests type with.
import unicode

// What may come between two words.
pub table Gap  | text: Str {
  space        | " "
  line         | "\n"
  paragraph    | "\n\n"
  spaces       | "  "
  indent       | "\r\n\t"
  hard         | "\u{a0}"
  comma        | ", "
  sentence_end | ".  "
  hyphen       | "-"
  stop         | "."
  at_sign      | "@"
  plus         | "+"
  slashes      | "//"
}

// All that a rewrap changes.
pub type Spacing = Gap where it is :space | :line | :paragraph | :spaces | :indent | :hard

// What an edit of ordinary prose meets.
pub type ProseGap = Gap where it is :space | :line | :paragraph | :comma | :sentence_end | :hyphen

// The characters that are in a Unicode category, or have a property.
pub fn chars_with(name: Str) -> List<Char> {
  var chars = List<Char>()
  for range in (unicode.property_ranges(name) else panic("Unicode has that name")).chunks(2) {
    for code in range[0]..=range[1] { chars.push(Char.of(code) else panic("it's a character")) }
  }

  chars
}
