// What a word is for a rewrap: what a line is never broken inside. So unlike an edit's word, it's
// just one letter in a script that's written without spaces.
import unicode
import ../ink { Ink }

// A word, or any other character. `first` and `size` count the ink's characters.
pub data Token { text: Str, first: Size, size: Size, is_word: Bool }

pub fn of(typed: Ink) -> List<Token> {
  var found = List<Token>(), first: Size = 0
  for end in 1..=typed.chars.size {
    if end < typed.chars.size
        and typed.gap(end).is_empty()
        and are_in_one_word(typed.chars[end - 1], typed.chars[end]) {
      continue
    }

    text = typed.span(first, end).read(typed.text)
    is_word = unicode.is_word_char(typed.chars[first])
    found.push(Token { text, first, size: end - first, is_word })
    first = end
  }

  found
}

fn are_in_one_word(char: Char, next: Char) -> Bool {
  unicode.mark_category(next) is not none or (is_in_spaced_word(char) and is_in_spaced_word(next))
}

fn is_in_spaced_word(char: Char) -> Bool {
  (unicode.is_word_char(char) or char == '_')
    and unicode.script(char) is not :han | :hiragana | :katakana | :thai | :lao | :khmer | :myanmar
}
