// What a word is for an edit: a run of letters or digits, in any script. Marks are carried by
// these, and a save is refused by how often they come.
import unicode
import ../../share/span { Span }
import ../characters
import ../matching

// Two words are the same if they have the same key, which has no capitals or accents.
pub data Word { span: Span, key: Text }

pub fn of(text: Str) -> List<Word> {
  claim are_the_words(result, text)

  var found = List<Word>(), start: Size = 0
  while start < text.size {
    invariant text.is_boundary(start)
    invariant start == text.size or not follows_letter(text, start)

    // It has found just the words that start before here.
    invariant are_in_order(found)
    invariant every word in found { word.span.end <= start and is_word_of(text, word) }
    invariant every word: Word {
      if is_word_of(text, word) and word.span.start < start { found.has(word) }
    }

    end = characters.run_end(text, start, unicode.is_word_char)
    prove every span: Span {
      if is_run(text, span) and start <= span.start <= end {
        span.start == start and span.end == end
      }
    }

    if start < end {
      key = matching.key_of(text[start..end], :edits)
      if not key.is_empty() { found.push(Word { span: Span { start, end }, key }) }
    }

    start = if end < text.size { characters.read(text, end).1 } else { end }
  }

  found
}

// Whether the list has each of the text's words once, in order, and nothing else.
pub spec fn are_the_words(all: [Word], text: Str) -> Bool {
  are_in_order(all)
    and (every word in all { is_word_of(text, word) })
    and (every word: Word {
      if is_word_of(text, word) { all.has(word) }
    })
}

pub spec fn are_in_order(all: [Word]) -> Bool {
  every later in 0..all.size {
    every earlier in 0..later { all[earlier].span.end <= all[later].span.start }
  }
}

// A run of nothing but accents has no key, and isn't a word.
pub spec fn is_word_of(text: Str, word: Word) -> Bool {
  is_run(text, word.span)
    and text.slice(word.span.start, word.span.end) is some(typed)
    and word.key == matching.key_of(typed, :edits)
    and not word.key.is_empty()
}

// Whether it has only letters or digits, and there are no more on either side of it.
spec fn is_run(text: Str, span: Span) -> Bool {
  text.is_boundary(span.start)
    and text.is_boundary(span.end)
    and characters.all_pass(text, span.start, span.end, unicode.is_word_char)
    and not follows_letter(text, span.start)
    and not characters.is_at(text, span.end, unicode.is_word_char)
}

spec fn follows_letter(text: Str, position: Int) -> Bool {
  any before in 0..position {
    characters.is_at(text, before, unicode.is_word_char)
      and (every inside in before + 1..position { not text.is_boundary(inside) })
  }
}

pub fn keys(text: Str) -> List<Text> {
  claim every key: Text { times(result, key) == times_in(text, key) }

  of(text).map(it => it.key)
}

// The words that are wholly or partly in the span. `all` is a text's words, in order.
pub fn touched(all: [Word], span: Span) -> [Word] {
  from all

  claim if are_in_order(all) { result == all.filter(it => touches(it, span)) }

  rest = all[all.partition_point(it => it.span.end <= span.start)..]
  rest[..rest.partition_point(it => it.span.start < span.end)]
}

pub spec fn touches(word: Word, span: Span) -> Bool {
  word.span.start < span.end and span.start < word.span.end
}

// Whether the position has letters or digits of one word on both sides.
pub fn is_inside(all: [Word], position: Size) -> Bool {
  claim if are_in_order(all) {
    result == (any word in all { word.span.start < position < word.span.end })
  }

  all.get(all.partition_point(it => it.span.end <= position)) is some(word)
    and word.span.start < position
}

pub spec fn is_mid_word(text: Str, position: Size) -> Bool {
  any word: Word {
    is_word_of(text, word) and word.span.start < position < word.span.end
  }
}

// ## Counting

// How often each key comes.
pub type Counts { by_key: Map<Text, Size> }

pub fn Counts.new(all: [Text]) -> Counts {
  claim every key: Text { result.of(key) == times(all, key) }

  var by_key = Map<Text, Size>()
  for done, next in all {
    invariant every key: Text { (by_key.get(key) else 0) == times(all[..done], key) }

    by_key.get_or_insert(next, 0) += 1
  }

  Counts { by_key }
}

pub fn Counts.of(self, key: Str) -> Int { @by_key.get(key) else 0 }

// The keys that come more often here than in `other`.
pub fn Counts.surplus(self, other: Counts) -> Set<Text> {
  claim every key: Text { result.has(key) == (@of(key) > other.of(key)) }

  Set.of(@by_key.keys().filter(key => @of(key) > other.of(key)))
}

pub spec fn times(all: [Text], key: Str) -> Int { all.count(it => it == key) }

pub spec fn times_in(text: Str, key: Str) -> Int { of(text).count(it => it.key == key) }

// How many of the words have this key, and are wholly or partly in the span.
pub spec fn times_touched(all: [Word], span: Span?, key: Str) -> Int {
  all.count(it => it.key == key and span is some(marked) and touches(it, marked))
}

// Whether a word that has this key is partly in the span, and partly out of it.
pub spec fn is_cut(all: [Word], span: Span, key: Str) -> Bool {
  any word in all {
    word.key == key
      and touches(word, span)
      and (word.span.start < span.start or span.end < word.span.end)
  }
}
