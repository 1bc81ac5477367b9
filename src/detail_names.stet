// Names a detail for the Repeats screen, from the passage that was marked.
import unicode
import ../share/span { Span }
import ./character_kinds

// It leaves out the punctuation at the ends, since someone who selects a name may catch the comma
// after it. A bracket stays if its partner does, as
// in "(202) 555-0142".
pub fn of(phrase: Str) -> Str {
  (lead, rest) = unicode.split_prefix_where(phrase, is_outer)
  (first, last) = (lead.size, lead.size + unicode.split_suffix_where(rest, is_outer).0.size)
  if last - first == phrase.size { return phrase }
  var start = first, end = last
  for pair in brackets(phrase) {
    if first <= pair.start < last { end = max(end, pair.end) }
    if first < pair.end <= last { start = min(start, pair.start) }
  }

  phrase[start..end]
}

fn is_outer(char: Char) -> Bool {
  character_kinds.is_punctuation(char) or character_kinds.is_unseen(char)
}

// Each pair of brackets, with what's between them.
fn brackets(phrase: Str) -> List<Span> {
  var pairs = List<Span>(), starts_by_closer = Map<Char, List<Size>>()
  for (at, char) in unicode.char_indices(phrase) {
    if closer_of(char) is some(closer) {
      starts_by_closer.get_or_insert(closer, []).push(at)
    } else if edit starts_by_closer.get(char) is some(starts) and starts.pop() is some(start) {
      pairs.push(Span { start, end: at + char.utf8_size() })
    }
  }

  pairs
}

// Unicode has a closing bracket next to its opening one, or next but one.
fn closer_of(char: Char) -> Char? {
  if char == '<' { return '>' }
  if unicode.category(char) is not :open_punctuation { return none }
  [1, 2]
    .filter_map(step => Char.of(Int(char) + step))
    .first_where(it => unicode.category(it) is :close_punctuation)
}
