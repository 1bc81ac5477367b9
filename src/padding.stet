// Cuts the padding beside each placeholder. In columns that are lined up with spaces, it would tell
// how long the hidden text was.
import ./character_kinds
import ./redaction { VisibleText }

pub fn cut(visible: [VisibleText]) -> List<VisibleText> {
  claim result.size == visible.size
  claim every i, was in visible {
    result[i].reasons == was.reasons
      and without_padding(result[i].text.char_list()) == without_padding(was.text.char_list())
  }

  List.filled_by(visible.size, i => {
    chars = visible[i].text.char_list()
    VisibleText {
      text: Text.from_chars(cut_ends(chars, at_start: i > 0, at_end: i < visible.size - 1)),
      reasons: visible[i].reasons,
    }
  })
}

fn cut_ends(chars: [Char], at_start: Bool, at_end: Bool) -> List<Char> {
  claim without_padding(result) == without_padding(chars)

  rest: List<Char> = if at_start { cut_start(chars) } else { chars }
  if not at_end { return rest }
  backward = cut_start(rest.reversed())
  proof reversing_keeps_the_rest(rest)
  proof reversing_keeps_the_rest(backward)
  backward.reversed()
}

// `chars` lead away from a placeholder. Invisible ones stay, but padding is still seen through
// them.
fn cut_start(chars: [Char]) -> List<Char> {
  // Padding gives way to something that only depends on what follows it, and so not on its width.
  claim every width in 1..=chars.size {
    if chars[..width].all(is_padding) { result == with_any_padding(chars[width..]) }
  }

  claim without_padding(result) == without_padding(chars)

  end = chars.find_where(ends_padding) else chars.size
  first = chars[..end].find_where(is_padding) else return chars
  is_mid_line = end < chars.size and not is_line_break(chars[end])
  space: List<Char> = if is_mid_line { [' '] } else { [] }
  invisible = chars[first..end].filter(it => not is_padding(it))
  prove chars == chars[..first] + chars[first..end] + chars[end..]
  prove without_padding(space) == []
  prove without_padding(invisible) == without_padding(chars[first..end])
  prove every width in 1..=chars.size {
    if chars[..width].all(is_padding) {
      first == 0
        and width <= end
        and (chars[width..].find_where(ends_padding) else (chars.size - width)) == end - width
        and without_padding(chars[..end]) == without_padding(chars[width..end])
    }
  } by {
    prove every i in 0..width { is_padding(chars[i]) and not ends_padding(chars[i]) }
    prove chars[..end] == chars[..width] + chars[width..end]
  }

  chars[..first] + space + invisible + chars[end..]
}

fn is_padding(char: Char) -> Bool { char.is_space() and not is_line_break(char) }

fn ends_padding(char: Char) -> Bool { is_line_break(char) or not character_kinds.is_unseen(char) }

fn is_line_break(char: Char) -> Bool { char is '\n'..='\r' | '\u{85}' | '\u{2028}' | '\u{2029}' }

spec fn without_padding(chars: [Char]) -> [Char] { chars.filter(it => not is_padding(it)) }

// What follows a placeholder, if some padding came between it and `rest`.
spec fn with_any_padding(rest: [Char]) -> [Char] {
  end = rest.find_where(ends_padding) else return without_padding(rest)
  kept = without_padding(rest[..end]) + rest[end..]
  if is_line_break(rest[end]) { kept } else { [' '] + kept }
}

proof fn reversing_keeps_the_rest(chars: [Char]) {
  claim without_padding(chars.reversed()) == without_padding(chars).reversed()

  if chars.size > 0 {
    reversing_keeps_the_rest(chars[1..])
    prove chars == chars[..1] + chars[1..]
    prove chars.reversed() == chars[1..].reversed() + chars[..1]
    reversed_join(without_padding(chars[..1]), without_padding(chars[1..]))
  }
}
