// What a word is for a visitor's search. It ends where it would for repeats if the text were
// plainly typed, so never at a separate accent, at an invisible character or in a ligature.
import unicode
import ../character_kinds
import ../matching

// Whether the position is inside a word, whatever accents and invisible characters are around it.
pub fn is_inside(text: Str, position: Size) -> Bool {
  var head = unicode.split_suffix_where(text[..position], is_passed_over).0
  var tail = unicode.split_prefix_where(text[position..], is_passed_over).1
  between = text[head.size..text.size - tail.size]
  (some(before), some(after)) = (head.next_back(), tail.next_char()) else return false

  // A letter such as ǅ starts as a capital and ends as a small letter.
  character_kinds.runs_on(
    if is_titlecase(before) { unicode.lower_char(before) } else { before },
    if is_titlecase(after) { 'A' } else { after },
  ) and not has_spacing(between)
}

// One accent, the Greek iota below, counts as a small letter.
fn is_passed_over(char: Char) -> Bool {
  if Int(char) < 128 { return char.is_space() }
  char.is_space()
    or unicode.is_default_ignorable(char)
    or (character_kinds.is_accent(char) and not unicode.is_lower(char))
}

fn is_titlecase(char: Char) -> Bool { unicode.category(char) is :titlecase_letter }

// The line break after a hyphen doesn't count, and nor does the spacing on either side of that.
pub fn has_spacing(text: Str) -> Bool {
  var rest = text
  while rest.cut('\n') is (line, some(below)) {
    var kept = unicode.split_suffix_where(line, it => is_passed_over(it) and not is_hyphen(it)).0
    if kept.next_back().map(is_hyphen) != true or has_space(kept) { return true }
    rest = unicode.split_prefix_where(below, it => it.is_space() and it != '\n').1
  }

  has_space(rest)
}

fn has_space(text: Str) -> Bool { text.chars.any(it => it.is_space()) }

// A dash isn't one, since it parts two words.
fn is_hyphen(char: Char) -> Bool {
  char is '-' | '\u{ad}' | '\u{58a}' | '\u{5be}' | '‐' | '‑' | '⸗' | '﹣' | '－'
}

// Whether it stands for several letters of one word, as ﬂ and æ do, or adds one to another.
pub fn is_ligature(char: Char) -> Bool { Int(char) >= 128 and ligatures.has(char) }

const ligatures: Set<Char> = find_ligatures()

fn find_ligatures() -> Set<Char> {
  var found = Set<Char>()
  for range in (unicode.property_ranges("Cased") else panic("Unicode has that name")).chunks(2) {
    for code in range[0]..=range[1] {
      char = Char.of(code) else continue
      if character_kinds.is_accent(char) or matching.key_of("{char}", :searches).char_count() > 1 {
        found.add(char)
      }
    }
  }

  found
}
