// Searches a public copy. Each piece of shown text is searched by itself, so nothing matches in a
// hidden stretch or across one.
import unicode
import ../share/span { Span }
import ./context
import ./matching { Folded }
import ./public_text { Piece, PublicDocument }
import ./words/search_words

pub type Query = Text where it.char_count() <= 200, "Search for up to 200 characters."

// A phrase that was in quotes has to match whole words, and any other word may be the start of one.
pub data Term { key: Text, is_quoted: Bool }

pub fn terms_of(query: Str) -> List<Term> {
  var terms = Set<Term>()
  for i, typed in unicode.split_where(query, is_double_quote) {
    is_quoted = i % 2 == 1
    for phrase in if is_quoted { [typed] } else { unicode.words(typed) } {
      key = matching.key_of(
        unicode.trim_where(phrase, it => not unicode.is_word_char(it)),
        :searches,
      )
      if not key.is_empty() { terms.add(Term { key, is_quoted }) }
    }
  }

  terms.keys()
}

// A single quote may be an apostrophe, so it doesn't start a phrase.
fn is_double_quote(char: Char) -> Bool {
  unicode.nfkd("{char}").chars.any(it => {
    it is '"' | '“'..='\u{201f}' | '«' | '»' | '⹂' | '「'..='』' | '\u{301d}'..='\u{301f}'
  })
}

pub data Highlighted { shown: PublicDocument, hits: Int, has_every_term: Bool }

pub fn highlight(plain: PublicDocument, terms: [Term]) -> Highlighted {
  var found = Set<Term>()
  title = highlight_pieces(plain.title, terms, edit found)
  body = highlight_pieces(plain.body, terms, edit found)
  Highlighted {
    hits: title.count(it => it is :hit(_)) + body.count(it => it is :hit(_)),
    has_every_term: not terms.is_empty() and found.size == terms.size,
    shown: PublicDocument { title, body },
  }
}

fn highlight_pieces(pieces: [Piece], terms: [Term], edit found: Set<Term>) -> List<Piece> {
  var highlighted = List<Piece>()
  for piece in pieces {
    if piece is :text(text) and not terms.is_empty() {
      highlighted.append(split_at_hits(text, find_terms(text, terms, edit found)))
    } else {
      highlighted.push(piece)
    }
  }

  highlighted
}

fn find_terms(text: Str, terms: [Term], edit found: Set<Term>) -> List<Span> {
  folded = Folded(text, :searches)
  var hits = List<Span>()
  for term in terms {
    spans = folded.find(term.key).filter(span => is_hit(text, span, term))
    if not spans.is_empty() { found.add(term) }
    hits.extend(spans)
  }

  hits
}

fn is_hit(text: Str, span: Span, term: Term) -> Bool {
  if search_words.is_inside(text, span.start) { return false }

  // A match may start or end partway through a ligature, and its span then has more letters.
  typed = span.read(text)
  key = if typed.chars.any(search_words.is_ligature) {
    matching.key_of(typed, :searches)
  } else {
    term.key
  }

  // Matching ignores spaces, so "there" would otherwise be the start of "the report".
  if not term.is_quoted and not search_words.has_spacing(typed) { return key.starts_with(term.key) }

  key == term.key and not search_words.is_inside(text, span.end)
}

// Of two hits that overlap, this keeps the one that starts first, or else the longer.
fn split_at_hits(text: Str, hits: [Span]) -> List<Piece> {
  var pieces = List<Piece>(), done = 0
  for hit in hits.sorted_by(it => (it.start, -it.end)) {
    if hit.start < done { continue }
    if hit.start > done { pieces.push(:text(text[done..hit.start])) }
    pieces.push(:hit(hit.read(text)))
    done = hit.end
  }

  if done < text.size { pieces.push(:text(text[done..])) }
  pieces
}

// The number of the paragraph that the first hit starts in.
pub fn first_paragraph_hit(body: [Piece]) -> Int? {
  public_text.paragraph_of(body, try body.find_where(it => it is :hit(_)))
}

// A few lines round the first hit, or else from the start.
pub fn snippet(pieces: [Piece]) -> List<Piece> {
  first_hit = pieces.find_where(it => it is :hit(_)) else 0
  before = fill(pieces[..first_hit].reversed(), 90, (text, room) => context.lead_in(text, room))
  before.reversed() + fill(pieces[first_hit..], 170, (text, room) => context.lead_out(text, room))
}

const placeholder_size = 20

// Takes pieces from the start until they've filled `size` bytes.
fn fill(pieces: [Piece], size: Int, shorten: fn(Str, Int) -> Text) -> List<Piece> {
  var kept = List<Piece>(), room = size
  for piece in pieces {
    if room <= 0 { break }
    kept.push(if piece is :text(text) { :text(shorten(text, room)) } else { piece })
    room -= if piece is :text(text) | :hit(text) { text.size } else { placeholder_size }
  }

  kept
}
