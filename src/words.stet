// Splits a text into words, and compares how often they come. A word is a run of letters or digits.
import unicode
import ../share/span { Span }
import ./matching

// Two words are the same if they have the same key, which has no capitals or accents.
pub data Word { span: Span, key: Text }

pub fn of(text: Str) -> List<Word> {
  var found = List<Word>(), rest = text
  while not rest.is_empty() {
    (_, from_word) = unicode.split_prefix_where(rest, it => not unicode.is_word_char(it))
    (run, after_word) = unicode.split_prefix_where(from_word, unicode.is_word_char)
    (start, end) = (text.size - from_word.size, text.size - after_word.size)
    key = matching.key_of(run)
    if not key.is_empty() { found.push(Word { span: Span { start, end }, key }) }
    rest = after_word
  }

  found
}

pub fn keys(text: Str) -> List<Text> { of(text).map(it => it.key) }

// The words that are wholly or partly in the span. `all` is a text's words, in order.
pub fn touched(all: [Word], span: Span) -> [Word] {
  from all

  rest = all[all.partition_point(it => it.span.end <= span.start)..]
  rest[..rest.partition_point(it => it.span.start < span.end)]
}

// Whether the position has letters or digits of one word on both sides.
pub fn is_inside(all: [Word], position: Size) -> Bool {
  all.get(all.partition_point(it => it.span.end <= position)) is some(word)
    and word.span.start < position
}

// ## Counting

// How often each key comes.
pub type Counts { by_key: Map<Text, Size> }

pub fn Counts.new(all: [Text]) -> Counts {
  claim every key: Text { result.of(key) == times(all, key) }

  var by_key = Map<Text, Size>()
  for done, next in all {
    invariant every key: Text { (by_key.get(key) else 0) == times(all[..done], key) }

    by_key.get_or_insert(next, 0) += 1
  }

  Counts { by_key }
}

pub fn Counts.of(self, key: Str) -> Int { @by_key.get(key) else 0 }

// The keys that come more often here than in `other`.
pub fn Counts.surplus(self, other: Counts) -> Set<Text> {
  claim every key: Text { result.has(key) == (@of(key) > other.of(key)) }

  Set.of(@by_key.keys().filter(key => @of(key) > other.of(key)))
}

pub spec fn times(all: [Text], key: Str) -> Int { all.count(it => it == key) }
