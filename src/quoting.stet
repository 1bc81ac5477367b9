// Quotes a file's text in a refusal, on a screen or in its history.
import unicode

// Puts some text in quotes, on one short line.
pub fn quote(text: Str) -> Text {
  line = text.words().list().join(" ")
  start = unicode.first_graphemes(line, 80)
  if start == line { "“{line}”" } else { "“{start}…”" }
}

expect quote("Jo\n  Wu ") == "“Jo Wu”"
expect quote("é".repeat(81)) == "“{"é".repeat(80)}…”"
