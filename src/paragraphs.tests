// Each paragraph's first line.
fn first_lines(body: Str) -> List<Text> { starts(body).map(at => Text(body[at..].cut('\n').0)) }

test "blank lines separate paragraphs, and a single line break doesn't" {
  expect first_lines("One.\nStill one.\n\nTwo.\n \n\n\nThree.") == ["One.", "Two.", "Three."]
  expect first_lines("\n \n  Zoë\n\n.\n\n\n") == ["  Zoë", "."]
  expect first_lines("One.\r\n\r\nTwo.\r\nStill two.") == ["One.\r", "Two.\r"]
  expect starts(each("", "\n", " \n\n\t")).is_empty()
}

test "a line of any spacing or invisible character is blank" {
  for property in ["White_Space", "Default_Ignorable_Code_Point"] {
    for char in matching.chars_with(property) {
      expect first_lines("One\n{char}\nTwo") == ["One", "Two"]
    }
  }
}

test "only a line feed ends a line" {
  other = each("\r", "\u{b}", "\u{c}", "\u{85}", "\u{2028}", "\u{2029}")
  expect starts("One{other}{other}Still one") == [0]
}
