// The kinds of character that matching, redaction, padding and paragraphs all go by.
import unicode

// Whether it's spacing, a line break or an invisible character.
pub fn is_unseen(char: Char) -> Bool {
  char.is_space() or unicode.category(char) is :control or unicode.is_default_ignorable(char)
}

// This includes the vowel points of Hebrew and Arabic, which are usually left out. It doesn't
// include the voicing marks of Japanese, which never are.
pub fn is_accent(char: Char) -> Bool {
  unicode.category(char) is :nonspacing_mark
    and unicode.script(char) is :inherited | :hebrew | :arabic
    and char is not '\u{3099}' | '\u{309a}'
}

// A typist may split a word with a hyphen at the end of a line. Quotes are ignored, and not just
// made alike, because ´ is typed both for an apostrophe and for an accent.
pub fn is_hyphen_or_quote(char: Char) -> Bool {
  match char {
    '−' | '⁃' | '⁓' | '\u{640}' => true  // The last one stretches an Arabic word.
    '\'' | '"' | '`' | '‘'..='\u{201f}' | '«' | '»' | '‹' | '›' | '⹂' | '「'..='』'
      | '\u{301d}'..='\u{301f}' => true

    // Letters and primes that look like quotes.
    '\u{2b9}'..='\u{2bf}' | '\u{5f3}' | '\u{5f4}' | '\u{2032}'..='\u{2037}' => true
    else => unicode.category(char) is :dash_punctuation
  }
}

// Unicode counts some of these as symbols, but they're typed as brackets and quotes.
pub fn is_punctuation(char: Char) -> Bool {
  char is '<' | '>' | '´'
    or is_hyphen_or_quote(char)
    or unicode.category(char).label.starts_with("P")
}

// Whether a reader would take two characters that are side by side to be in one word.
// A script that has no capitals may have no spaces either, so its words can end anywhere.
pub fn runs_on(before: Char, after: Char) -> Bool {
  if unicode.is_digit(before) { return unicode.is_digit(after) }
  if unicode.is_lower(before) { return unicode.is_lower(after) }
  unicode.is_upper(before) and (unicode.is_lower(after) or unicode.is_upper(after))
}
