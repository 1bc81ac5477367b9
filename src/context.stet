// Shortens the text on either side of something that's quoted, to about `reach` bytes.

// The end of a text, from the start of a word.
pub fn lead_in(text: Str, reach: Int) -> Text {
  if text.size <= reach { return text }
  (cut_word, rest) = text.last_bytes(reach).cut(' ')
  "… {rest else cut_word}"
}

// The start of a text, up to the end of a word.
pub fn lead_out(text: Str, reach: Int) -> Text {
  if text.size <= reach { return text }
  "{text.first_bytes(reach).cut_last(' ').0} …"
}

expect lead_in("a short one ", 110) == "a short one "
  and lead_out(" a short one", 110) == " a short one"

expect lead_in("élan ".repeat(30), 110) == "… {"élan ".repeat(18)}"
expect lead_out(" élan".repeat(30), 110) == "{" élan".repeat(18)} …"
expect lead_out("x".repeat(200), 110) == "{"x".repeat(110)} …"
