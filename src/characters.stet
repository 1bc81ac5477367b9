// Reads a text's characters by their positions in bytes, which is how spans and claims give them.

// Whether a character starts at this position, and passes the test.
pub spec fn is_at(text: Str, position: Int, passes: fn(Char) -> Bool) -> Bool {
  starting_at(text, position) is some(char) and passes(char)
}

pub spec fn starting_at(text: Str, position: Int) -> Char? {
  if 0 <= position < text.size and utf8_whole(text, position) {
    Char.of(utf8_point(text, position))
  } else {
    none
  }
}

// Gives the character that starts here, and where it ends.
pub fn read(text: Str, start: Size) -> (Char, Size) {
  require start < text.size
  claim starting_at(text, start) == result.0
  claim start < result.1 and text.is_boundary(result.1)
  claim every inside in start + 1..result.1 { not text.is_boundary(inside) }

  var rest = text[start..]
  char = rest.next_char() else panic("there's some text left")
  (char, text.size - rest.size)
}

// Where the run of characters that pass the test ends. It may be empty.
pub fn run_end(text: Str, start: Size, passes: fn(Char) -> Bool) -> Size {
  require text.is_boundary(start)
  claim start <= result and text.is_boundary(result) and not is_at(text, result, passes)
  claim all_pass(text, start, result, passes)

  var end = start
  while end < text.size {
    (char, next) = read(text, end)
    if not passes(char) { break }
    end = next
  }

  end
}

pub spec fn all_pass(text: Str, start: Int, end: Int, passes: fn(Char) -> Bool) -> Bool {
  every position in start..end {
    not text.is_boundary(position) or is_at(text, position, passes)
  }
}

expect read("Zoë!", 2) == ('ë', 4)
expect [0, 4, 5].map(start => run_end("Zoë!", start, it => it != '!')) == [4, 4, 5]
