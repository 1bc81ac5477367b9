import ./testing/typing { chars_with, Spacing }

// An edit's key is the same as a search's, so these tests check both.
fn key(phrase: Str) -> Text {
  expect key_of(phrase, :edits) == key_of(phrase, :searches)
  key_of(phrase, :searches)
}

fn found(phrase: Str, text: Str) -> List<Text> {
  Folded(text, :searches).find(key(phrase)).map(span => Text(span.read(text)))
}

test "capitals, spacing and line breaks make no difference to a match" {
  typed = each(
    "MARIA OKONKWO",
    "maria  okonkwo",
    "Maria\r\n\tOkonkwo",
    "MariaOkonkwo",
    "M a r i a Okonkwo",
    "Maria\u{a0}Okon-\nkwo",
    "Maria\u{200b} Okon\u{ad}kwo",
  )
  expect found("Maria Okonkwo", "To: {typed}, today") == [typed]
  expect found(typed, "To: Maria Okonkwo, today") == ["Maria Okonkwo"]
}

test "accents, curly quotes, ligatures and another alphabet's capitals make no difference to a match" {
  expect found("José", "JOSE, Jose\u{301} and josé") == ["JOSE", "Jose\u{301}", "josé"]
  expect found("O'Neill", "Mr O’NEILL") == ["O’NEILL"]
  expect found("Griffin Straße", "Griﬃn STRASSE") == ["Griﬃn STRASSE"]
  expect found("Οδυσσεύς", "ΟΔΥΣΣΕΥΣ") == ["ΟΔΥΣΣΕΥΣ"]
  expect found("Işık İpek", "IŞIK ipek") == ["IŞIK ipek"]
}

test "any style of quotes matches any other" {
  expect found("Jo „Tiger“ Wu", "Jo 'Tiger' Wu, Jo «Tiger» Wu").size == 2
  for char in chars_with("Quotation_Mark")
      + "{quote_letters}`´′\u{2033}\u{2035}׳\u{5f4}".char_list() {
    expect key("O{char}Neill") == "oneill"
  }
}

const quote_letters = "ʹ\u{2ba}ʻʼʽʾʿ\u{374}"

test "every place is found once, even where two overlap" {
  expect found("ana", "banana") == ["ana", "ana"]
  expect found("s", "ß") == ["ß"]
}

test "different letters don't match, and a phrase with none is nowhere" {
  expect found("Maria", "Marla, Mar.ia").is_empty()
  expect found(each("", " ", "-"), "a - b").is_empty()
}

test "any phrase is found after it's retyped with other capitals and spacing" (
  phrase: Text,
  habits: List<(Bool, Spacing?)>,
  before: Text,
) {
  var retyped = ""
  for i, char in phrase.char_list() {
    (is_capital, spacing) = habits.get(i) else (false, none)
    retyped.add(if is_capital { unicode.upper("{char}") } else { unicode.lower("{char}") })
    retyped.add(spacing?.text else "")
  }

  expect found("x{phrase}y", "{before}X{retyped}Y.").has("X{retyped}Y")
}

test "every character has the same key as its capital and its small form" {
  for code in 0..0x1_f000 {
    char = Char.of(code) else continue
    if unicode.lower_char(char) == char and unicode.upper("{char}") == "{char}" { continue }
    expect key(unicode.upper("{char}")) == key("{char}")
    expect key(unicode.lower("{char}")) == key("{char}")
  }
}

// The claims take each character's key as it comes, so these tests go through them all.
test "no spacing, line break, hyphen or invisible character counts" {
  for char in chars_with(each("White_Space", "Cc", "Pd", "Dash", "Default_Ignorable_Code_Point")) {
    expect key("Jo{char}Wu") == "jowu"
  }
}

test "every Latin letter of Europe's main alphabets matches plain ones, unless it has none" {
  for char in chars_with("Latin").filter(it => Int(it) < 0x180) {
    is_plain = key("{char}").bytes[0] is 'a'..='z'
    expect is_plain != "ÞþŊŋĸ".contains("{char}")
  }
}

test "no accent, or vowel point of Hebrew or Arabic, counts" {
  for char in chars_with(each("scx=Latin", "scx=Hebrew", "scx=Arabic")) {
    if unicode.category(char).label == "Mn" { expect key("Jo{char}Wu") == "jowu" }
  }
}

test "every letter and digit that can be seen counts" {
  for char in chars_with(each("L", "Nd", "Nl")) {
    // Unicode's letters include a stroke that stretches Arabic words, and lone vowel points.
    is_ignored = unicode.is_default_ignorable(char)
      or quote_letters.contains("{char}")
      or char is '\u{640}' | '\u{fc5e}'..='\u{fc63}' | '\u{fcf2}'..='\u{fcf4}'
        | '\u{fe70}'..='\u{fe72}' | '\u{fe74}'..='\u{fe7f}'
    expect key("{char}").is_empty() == is_ignored
  }

  plain = "abcdefghijklmnopqrstuvwxyz0123456789"
  expect key(plain) == plain
}
