// Finds a phrase in a text, however either of them was typed.
import unicode
import ../share/span { Span }
import ./character_kinds
import ./characters
import ./trigrams

part proofs/matching

// Whom a match is for. Finding repeats also ignores punctuation, and which script a digit is in.
// The others don't, so that "1.5" isn't taken for "15". Find a phrase counts as a search.
pub type Purpose = edits | searches | repeats

// A text without its capitals, accents, spacing, line breaks, hyphens, quotes and invisible
// characters. `sources` says where each byte of `text_key` came from.
pub type Folded {
  pub readonly text: Str,
  pub readonly purpose: Purpose,
  text_key: Text,
  sources: List<Span>,
  index: trigrams.Index? = none,
}
  claim @index is not some(index) or index.is_of(@text_key)
  claim @text_key.bytes == key_between(@text, 0, @text.size, @purpose)
    and @sources.size == @text_key.size
  claim every i, source in @sources { is_source(source, i, @text, @purpose) }

pub fn Folded.new(text: Str, purpose: Purpose) -> Folded {
  claim result.text == text and result.purpose == purpose

  var text_key = "", sources = List<Span>(), start: Size = 0
  while start < text.size {
    invariant start <= text.size and text_key.bytes == key_between(text, 0, start, purpose)

    (char, end) = characters.read(text, start)
    prove every inside in start + 1..end + 1 {
      key_between(text, 0, inside, purpose) == key_between(text, 0, start + 1, purpose)
    }

    if Int(char) < 128 {
      text_key.add(ascii_keys[Int(purpose)][Int(char)])
    } else {
      text_key.add(fold(char, purpose))
    }

    sources.grow_by(text_key.size - sources.size, Span { start, end })
    start = end
  }

  Folded { text, purpose, text_key, sources }
}

// Makes `find` much quicker, in about the time of some hundreds of searches.
pub fn Folded.add_index(edit self) {
  claim @text == old @text and @purpose == old @purpose

  @index = trigrams.Index(@text_key)
}

const ascii_keys: List<List<Text>> =
  Purpose.all.map(purpose => List.filled_by(128, code => fold(Char(u8(code)), purpose)))

fn fold(char: Char, purpose: Purpose) -> Text {
  var key = ""
  for plain in unicode.nfkd(unicode.fold_full(unicode.nfkd("{char}"))).chars {
    if is_ignored(plain) or (purpose is :repeats and character_kinds.is_punctuation(plain)) {
      continue
    }

    if purpose is :repeats and unicode.digit_value(plain) is some(digit) {
      key.add("{digit}")
    } else {
      key.add(plain_form(plain))
    }
  }

  key
}

// The keys of the characters that start in this range, one after another.
pub spec fn key_between(text: Str, start: Int, end: Int, purpose: Purpose) -> [u8] {
  decreases max(0, end - start)

  if end <= start {
    []
  } else {
    key_between(text, start, end - 1, purpose) + key_at(text, end - 1, purpose)
  }
}

spec fn key_at(text: Str, position: Int, purpose: Purpose) -> [u8] {
  opaque

  char = characters.starting_at(text, position) else return []
  if Int(char) < 128 {
    ascii_keys[Int(purpose)][Int(char)].bytes
  } else {
    fold(char, purpose).bytes
  }
}

// Whether it's the character that gives byte `i` of the text's key.
spec fn is_source(source: Span, i: Int, text: Str, purpose: Purpose) -> Bool {
  key_between(text, 0, source.start, purpose).size
      <= i
      < key_between(text, 0, source.start + 1, purpose).size
    and text.is_boundary(source.end)
    and (every inside in source.start + 1..source.end { not text.is_boundary(inside) })
}

fn is_ignored(char: Char) -> Bool {
  character_kinds.is_unseen(char)
    or character_kinds.is_accent(char)
    or character_kinds.is_hyphen_or_quote(char)
}

// Unicode doesn't take these letters apart.
fn plain_form(char: Char) -> Text {
  match char {
    'æ' => "ae"
    'đ' | 'ð' => "d"
    'ħ' => "h"
    'ı' => "i"  // Its capital is I.
    'ł' => "l"
    'ø' => "o"
    'œ' => "oe"
    'ŧ' => "t"
    else => "{char}"
  }
}

// Two phrases match if they have the same key.
pub fn key_of(phrase: Str, purpose: Purpose) -> Text {
  claim result.bytes == key_between(phrase, 0, phrase.size, purpose)

  Folded(phrase, purpose).text_key
}

// Gives every place that has this key, in order, even where two overlap.
pub fn Folded.find(self, key: Str) -> List<Span> {
  claim every span: Span {
    if spells(@text, span, key, @purpose) { result.has(span) }
  }

  claim every span in result { has_key(@text, span, key, @purpose) }

  var found = List<Span>()
  prove every span: Span {
    if spells(@text, span, key, @purpose) { @leads_to(span, key) }
  } by {
    a_place_is_in_the_text_key(self, span, key)
  }

  if key.is_empty() { return found }
  starts = trigrams.find(key, @text_key, @index)
  for done, at in starts {
    invariant every span: Span {
      if spells(@text, span, key, @purpose)
          and starts[..done].has(key_between(@text, 0, span.start, @purpose).size) {
        found.has(span)
      }
    }

    end = characters.run_end(@text, @sources[at + key.size - 1].end, character_kinds.is_accent)
    span = Span { start: @sources[at].start, end }
    proof a_match_has_the_key(self, at, span, key)

    // One character may fold to several, as ß does to ss, and so have the key twice.
    if found.last() != span { found.push(span) }
  }

  found
}

// The key may begin or end partway through a character, as "Weis" does in "Weiß".
pub spec fn has_key(text: Str, span: Span, key: Str, purpose: Purpose) -> Bool {
  whole = key_between(text, span.start, span.end, purpose)
  any at in 0..whole.size { appears_at(whole, key, at) }
}

// Whether the span has just this key. It starts with a character that counts, and ends with one and
// all of its accents.
pub spec fn spells(text: Str, span: Span, key: Str, purpose: Purpose) -> Bool {
  any last in span.start..span.end { spells_up_to(last, text, span, key, purpose) }
}

spec fn spells_up_to(last: Int, text: Str, span: Span, key: Str, purpose: Purpose) -> Bool {
  key_between(text, span.start, last + 1, purpose) == key.bytes
    and key_at(text, span.start, purpose).size > 0
    and key_at(text, last, purpose).size > 0
    and characters.all_pass(text, last + 1, span.end, character_kinds.is_accent)
    and text.is_boundary(span.end)
    and not characters.is_at(text, span.end, character_kinds.is_accent)
}
