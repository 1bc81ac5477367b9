// Splits a text into words, and compares how often they come. A word is a run of letters or digits.
import unicode
import ../share/span { Span }
import ./matching

// Two words are the same if they have the same key, which has no capitals or accents.
pub data Word { span: Span, key: Text }

pub fn of(text: Str) -> List<Word> {
  var found = List<Word>(), rest = text
  while not rest.is_empty() {
    (_, from_word) = unicode.split_prefix_where(rest, it => not unicode.is_word_char(it))
    (run, after_word) = unicode.split_prefix_where(from_word, unicode.is_word_char)
    (start, end) = (text.size - from_word.size, text.size - after_word.size)
    key = matching.key_of(run)
    if not key.is_empty() { found.push(Word { span: Span { start, end }, key }) }
    rest = after_word
  }

  found
}

pub fn keys(text: Str) -> List<Text> { of(text).map(it => it.key) }
