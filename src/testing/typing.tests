// What the tests type with.
import unicode

// The characters that are in a Unicode category, or have a property.
pub fn chars_with(name: Str) -> List<Char> {
  var chars = List<Char>()
  for range in (unicode.property_ranges(name) else panic("Unicode has that name")).chunks(2) {
    for code in range[0]..=range[1] { chars.push(Char.of(code) else panic("it's a character")) }
  }

  chars
}
