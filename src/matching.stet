// Finds a phrase in a text, however either of them was typed.
import unicode
import ../share/span { Span }
import ./characters
import ./trigrams

part proofs/matching

// Finding repeats also ignores punctuation, and which script a digit is in. Searching and comparing
// words don't, so that a search for "1.5" doesn't find "15".
pub type Purpose = words | repeats

// A text without its capitals, accents, spacing, line breaks, hyphens, quotes and invisible
// characters. `sources` says where each byte of `letters` came from.
pub type Folded {
  pub readonly text: Str,
  pub readonly purpose: Purpose,
  letters: Text,
  sources: List<Span>,
  index: trigrams.Index? = none,
}
  claim @index is not some(index) or index.is_of(@letters)
  claim @letters.bytes == key_between(@text, 0, @text.size, @purpose)
    and @sources.size == @letters.size
  claim every i, source in @sources { is_source(source, i, @text, @purpose) }

pub fn Folded.new(text: Str, purpose: Purpose = :words) -> Folded {
  claim result.text == text and result.purpose == purpose

  var letters = "", sources = List<Span>(), start: Size = 0
  while start < text.size {
    invariant start <= text.size and letters.bytes == key_between(text, 0, start, purpose)

    (char, end) = characters.read(text, start)
    prove every inside in start + 1..end + 1 {
      key_between(text, 0, inside, purpose) == key_between(text, 0, start + 1, purpose)
    }

    if Int(char) < 128 {
      letters.add(ascii_keys[Int(purpose)][Int(char)])
    } else {
      letters.add(fold(char, purpose))
    }

    sources.grow_by(letters.size - sources.size, Span { start, end })
    start = end
  }

  Folded { text, purpose, letters, sources }
}

// Makes `find` much quicker, in about the time of some hundreds of searches.
pub fn Folded.add_index(edit self) {
  claim @text == old @text and @purpose == old @purpose

  @index = trigrams.Index(@letters)
}

const ascii_keys: List<List<Text>> =
  Purpose.all.map(purpose => List.filled_by(128, code => fold(Char(u8(code)), purpose)))

fn fold(char: Char, purpose: Purpose) -> Text {
  var key = ""
  for part in unicode.nfkd(unicode.fold_full(unicode.nfkd("{char}"))).chars {
    if is_ignored(part) or (purpose is :repeats and is_punctuation(part)) { continue }
    if purpose is :repeats and unicode.digit_value(part) is some(digit) {
      key.add("{digit}")
    } else {
      key.add(plain_form(part))
    }
  }

  key
}

// The keys of the characters that start in this range, one after another.
pub spec fn key_between(text: Str, start: Int, end: Int, purpose: Purpose) -> [u8] {
  decreases max(0, end - start)

  if end <= start {
    []
  } else {
    key_between(text, start, end - 1, purpose) + key_at(text, end - 1, purpose)
  }
}

spec fn key_at(text: Str, position: Int, purpose: Purpose) -> [u8] {
  opaque

  char = characters.starting_at(text, position) else return []
  if Int(char) < 128 {
    ascii_keys[Int(purpose)][Int(char)].bytes
  } else {
    fold(char, purpose).bytes
  }
}

// Whether it's the character that gives byte `i` of the text's key.
spec fn is_source(source: Span, i: Int, text: Str, purpose: Purpose) -> Bool {
  key_between(text, 0, source.start, purpose).size
      <= i
      < key_between(text, 0, source.start + 1, purpose).size
    and text.is_boundary(source.end)
    and (every inside in source.start + 1..source.end { not text.is_boundary(inside) })
}

fn is_ignored(char: Char) -> Bool {
  is_unseen(char) or is_accent(char) or is_hyphen_or_quote(char)
}

// Whether it's spacing, a line break or an invisible character.
pub fn is_unseen(char: Char) -> Bool {
  char.is_space() or unicode.category(char) is :control or unicode.is_default_ignorable(char)
}

// This includes the vowel points of Hebrew and Arabic, which are usually left out. It doesn't
// include the voicing marks of Japanese, which never are.
pub fn is_accent(char: Char) -> Bool {
  unicode.category(char) is :nonspacing_mark
    and unicode.script(char) is :inherited | :hebrew | :arabic
    and char is not '\u{3099}' | '\u{309a}'
}

// A typist may split a word with a hyphen at the end of a line. Quotes are ignored, and not just
// made alike, because ´ is typed both for an apostrophe and for an accent.
fn is_hyphen_or_quote(char: Char) -> Bool {
  match char {
    '−' | '⁃' | '⁓' | '\u{640}' => true  // The last one stretches an Arabic word.
    '\'' | '"' | '`' | '‘'..='\u{201f}' | '«' | '»' | '‹' | '›' | '⹂' | '「'..='』'
      | '\u{301d}'..='\u{301f}' => true

    // Letters and primes that look like quotes.
    '\u{2b9}'..='\u{2bf}' | '\u{5f3}' | '\u{5f4}' | '\u{2032}'..='\u{2037}' => true
    else => unicode.category(char) is :dash_punctuation
  }
}

// Unicode counts some of these as symbols, but they're typed as brackets and quotes.
pub fn is_punctuation(char: Char) -> Bool {
  char is '<' | '>' | '´'
    or is_hyphen_or_quote(char)
    or unicode.category(char).label.starts_with("P")
}

// Unicode doesn't take these letters apart.
fn plain_form(char: Char) -> Text {
  match char {
    'æ' => "ae"
    'đ' | 'ð' => "d"
    'ħ' => "h"
    'ı' => "i"  // Its capital is I.
    'ł' => "l"
    'ø' => "o"
    'œ' => "oe"
    'ŧ' => "t"
    else => "{char}"
  }
}

// Two phrases match if they have the same key.
pub fn key_of(phrase: Str, purpose: Purpose = :words) -> Text {
  claim result.bytes == key_between(phrase, 0, phrase.size, purpose)

  Folded(phrase, purpose).letters
}

// Gives every place that has this key, in order, even where two overlap.
pub fn Folded.find(self, key: Str) -> List<Span> {
  claim every span: Span {
    if spells(@text, span, key, @purpose) { result.has(span) }
  }

  claim every span in result { has_key(@text, span, key, @purpose) }

  var found = List<Span>()
  prove every span: Span {
    if spells(@text, span, key, @purpose) { @leads_to(span, key) }
  } by {
    a_place_is_in_the_letters(self, span, key)
  }

  if key.is_empty() { return found }
  starts = trigrams.find(key, @letters, @index)
  for done, at in starts {
    invariant every span: Span {
      if spells(@text, span, key, @purpose)
          and starts[..done].has(key_between(@text, 0, span.start, @purpose).size) {
        found.has(span)
      }
    }

    end = characters.run_end(@text, @sources[at + key.size - 1].end, is_accent)
    span = Span { start: @sources[at].start, end }
    proof a_match_has_the_key(self, at, span, key)

    // One character may fold to several, as ß does to ss, and so have the key twice.
    if found.last() != span { found.push(span) }
  }

  found
}

// The key may begin or end partway through a character, as "Weis" does in "Weiß".
pub spec fn has_key(text: Str, span: Span, key: Str, purpose: Purpose) -> Bool {
  whole = key_between(text, span.start, span.end, purpose)
  any at in 0..whole.size { appears_at(whole, key, at) }
}

// Whether the span has just this key. It starts with a character that counts, and ends with one and
// all of its accents.
pub spec fn spells(text: Str, span: Span, key: Str, purpose: Purpose) -> Bool {
  any last in span.start..span.end { spells_up_to(last, text, span, key, purpose) }
}

spec fn spells_up_to(last: Int, text: Str, span: Span, key: Str, purpose: Purpose) -> Bool {
  key_between(text, span.start, last + 1, purpose) == key.bytes
    and key_at(text, span.start, purpose).size > 0
    and key_at(text, last, purpose).size > 0
    and characters.all_pass(text, last + 1, span.end, is_accent)
    and text.is_boundary(span.end)
    and not characters.is_at(text, span.end, is_accent)
}

// Whether it's only part of a longer word or number, as "Ann" is in "planning".
pub fn is_inside_word(text: Str, span: Span) -> Bool {
  splits_word(text, span.start) or splits_word(text, span.end)
}

fn splits_word(text: Str, position: Size) -> Bool {
  var head = text[..position]
  before = head.next_back() else return false
  after = first_char(text[position..]) else return false
  runs_on(before, after)
}

// A script that has no capitals may have no spaces either, so its words can end anywhere.
pub fn runs_on(before: Char, after: Char) -> Bool {
  if unicode.is_digit(before) { return unicode.is_digit(after) }
  if unicode.is_lower(before) { return unicode.is_lower(after) }
  unicode.is_upper(before) and (unicode.is_lower(after) or unicode.is_upper(after))
}

fn first_char(text: Str) -> Char? {
  var rest = text
  rest.next_char()
}
