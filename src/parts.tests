import ./testing/typing { chars_with }

test "a run of letters is a part if it has a capital, or the passage has at most four runs" {
  expect of("Maria Okonkwo") == ["Maria", "Okonkwo"]
  expect of("a badly fractured wrist") == ["badly", "fractured", "wrist"]
  expect of("a badly fractured left wrist").is_empty()
  expect of("badly fractured wrist, 2 x").is_empty()
  expect of("later seen with deVries and ǅemal near HQ") == ["deVries", "ǅemal", "HQ"]
  expect of("محمد علي") == ["محمد", "علي"]
}

test "one letter is never a part, however it's typed" {
  expect of("J. Wu") == ["Wu"]
  expect of(each("É", "E\u{301}", "ß", "J's", "J\u{200b}")).is_empty()
}

test "a run ends at a hyphen, a stop, and where letters meet digits" {
  expect of("Smith-Jones") == ["Smith", "Jones"]
  expect of("dana.reyes@example.com") == ["dana", "reyes", "example", "com"]
  expect of("AB1234cd") == ["AB", "1234", "cd"]
}

test "an apostrophe between letters doesn't end a run, but a final 's is dropped" {
  mark = each("'", "’", "‘", "`", "´", "ʼ", "′")
  expect of("O{mark}Neill{mark}s") == ["O{mark}Neill"]
  expect of("REYES{mark}S") == ["REYES"]
  expect of("{mark}Jones{mark} D{mark}souza") == ["Jones", "D{mark}souza"]
  expect of("Jo{mark}{mark}Wu") == ["Jo", "Wu"]
  expect of("pat o{mark}neill{mark}s old firm").size == 4
}

test "a run of four or more digits is a part, and may have single punctuation marks in it" {
  expect of("(202) 555-0142") == ["555-0142", "0142"]
  expect of("555 0142, 1,23 and 12--34, or 12$34 in all") == ["0142"]
  expect of("٤٤٧١") == ["٤٤٧١"]
  for char in chars_with("P") {
    expect of("{char}1{char}2{char}34{char}") == ["1{char}2{char}34"]
  }
}

test "each group of four or more digits in a run is a part" {
  for char in chars_with("P") {
    number = "4111{char}111{char}44710"
    expect of("card {number} was used at the shop") == [number[..], "4111", "44710"]
  }
}

test "a passage with no spacing inside it is short, however many runs it has" {
  edge = each("", " ", "\n\u{200b} ")
  expect of("{edge}dana.reyes@mail.example.org{edge}")
    == ["dana", "reyes", "mail", "example", "org"]
  for space in chars_with("White_Space") {
    expect of("dana.reyes{space}mail.example.org").is_empty()
  }
}

test "an accent or an invisible character doesn't end a run" {
  word =
    each("Jose\u{301}phine", "Okon\u{ad}kwo", "O\u{200e}'\u{200e}Neill", "शर्मा", "12\u{2060},34")
  expect of("({word})") == [word]
  expect of("Reyes's\u{200e}") == ["Reyes"]
}

test "a word on the list is never a part, in any capitals" {
  for word in common {
    expect of("{word} {unicode.upper(word)} {word.replace("'", "’")}'s").is_empty()
  }

  expect of("The Mr She Of And Would I'm").is_empty()
}

test "a name that only looks like a word on the list is a part" {
  name = each("May", "Will", "Đỗ", "Tô", "Hell", "Lord")
  expect of("Mr {name}") == [name]
}

test "any text can be split, and each part is in it" (passage: Text) {
  for part in of(passage) { expect passage.contains(part) }
}
