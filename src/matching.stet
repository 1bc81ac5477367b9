// Finds a phrase in a text, however either of them was typed.
import unicode
import ../share/span { Span }

// A text without its capitals, accents, spacing, line breaks, hyphens and invisible characters.
// `sources` says where each byte of `letters` came from.
pub type Folded { pub readonly letters: Text = "", sources: List<Span> = [] }

pub fn Folded.new(text: Str) -> Folded {
  var folded = Folded {}
  for (start, char) in unicode.char_indices(text) {
    source = Span { start, end: start + char.utf8_size() }
    if Int(char) < 128 {
      folded.add(unicode.lower_char(char), source)
    } else {
      for part in unicode.nfkd(unicode.fold_full(unicode.nfkd("{char}"))).chars {
        folded.add(part, source)
      }
    }
  }

  folded
}

fn Folded.add(edit self, char: Char, source: Span) {
  if is_ignored(char) { return }
  @letters.push_char(plain_form(char))
  @sources.grow_by(@letters.size - @sources.size, source)
}

// Hyphens are ignored because a typist may split a word with one at the end of a line.
fn is_ignored(char: Char) -> Bool {
  is_unseen(char) or is_accent(char) or unicode.category(char) is :dash_punctuation
}

// Whether it's spacing, a line break or an invisible character.
pub fn is_unseen(char: Char) -> Bool {
  char.is_space() or unicode.category(char) is :control or unicode.is_default_ignorable(char)
}

fn is_accent(char: Char) -> Bool { char is '\u{300}'..='\u{36f}' }

fn plain_form(char: Char) -> Char {
  match char {
    '‘'..='\u{201f}' | '"' | '`' | 'ʼ' | '«' | '»' | '‹' | '›' | '⹂' | '「'..='』'
      | '\u{301d}'..='\u{301f}' => '\''
    'ı' => 'i'  // Its capital is I.
    else => char
  }
}

// Two phrases are the same detail if they have the same key.
pub fn key_of(phrase: Str) -> Text { Folded(phrase).letters }

// Gives every place that has this key, in order, even where two overlap. `text` is the one that was
// folded.
pub fn Folded.find(self, key: Str, text: Str) -> List<Span> {
  var found = List<Span>(), from = 0
  if key.is_empty() { return found }
  while @letters.bytes[from..].find_bytes(key) is some(distance) {
    at = from + distance
    end = past_accents(text, @sources[at + key.size - 1].end)
    span = Span { start: @sources[at].start, end }

    // One character may fold to several, as ß does to ss, and so have the key twice.
    if found.last() != span { found.push(span) }
    from = at + 1
  }

  found
}

fn past_accents(text: Str, position: Size) -> Size {
  var rest = text[position..]
  while first_char(rest) is some(char) and is_accent(char) { _ = rest.next_char() }

  text.size - rest.size
}

// Whether it's only part of a longer word or number, as "Ann" is in "planning".
pub fn is_inside_word(text: Str, span: Span) -> Bool {
  splits_word(text, span.start) or splits_word(text, span.end)
}

// A script that has no capitals may have no spaces either, so its words can end anywhere.
pub fn splits_word(text: Str, position: Size) -> Bool {
  var head = text[..position]
  before = head.next_back() else return false
  after = first_char(text[position..]) else return false
  if unicode.is_digit(before) { return unicode.is_digit(after) }
  if unicode.is_lower(before) { return unicode.is_lower(after) }
  unicode.is_upper(before) and (unicode.is_lower(after) or unicode.is_upper(after))
}

fn first_char(text: Str) -> Char? {
  var rest = text
  rest.next_char()
}
