// Lays out a public copy for reading. Nothing here is given a file's full text.
import ../share/reasons { Reason }
import ./paragraphs
import ./redaction { VisibleText }

// A hit is text that matches a search.
pub type Piece = text(Text) | hit(Text) | withheld(List<Reason>)

pub data PublicDocument { title: List<Piece>, body: List<Piece> }

pub fn PublicDocument.new(visible: [VisibleText]) -> PublicDocument {
  (title, body) = split_title(visible)
  PublicDocument { title: pieces(title), body: pieces(body) }
}

// The title runs to the first line break that's shown.
fn split_title(visible: [VisibleText]) -> (List<VisibleText>, List<VisibleText>) {
  at = visible.find_where(it => it.text.has('\n')) else return (visible, [])
  (title_end, rest) = visible[at].text.cut('\n')
  body_start = VisibleText { text: (rest else "").trim_prefix("\n"), reasons: visible[at].reasons }
  (visible[..at] + [VisibleText { text: title_end, reasons: [] }], [body_start] + visible[at + 1..])
}

fn pieces(visible: [VisibleText]) -> List<Piece> {
  var all = List<Piece>()
  for one in visible {
    if not one.text.is_empty() { all.push(:text(one.text)) }
    if not one.reasons.is_empty() { all.push(:withheld(one.reasons)) }
  }

  all
}

// A paragraph runs up to the next, so it ends with the blank lines between them. Any that come
// before the first have no number.
pub data Paragraph { number: Int?, pieces: List<Piece> }

// Cuts the text below a title into paragraphs. Search it first, since a phrase may cross two.
pub fn numbered(body: [Piece]) -> List<Paragraph> {
  // Nothing is added, lost or moved, and the same text is highlighted.
  claim result.flat_map(it => contents(it.pieces)) == contents(body)

  starts = starts_in(body)
  var cut = List<Paragraph>(), current = Paragraph { number: none, pieces: [] }
  var offset = 0, count = 0
  for i, piece in body {
    invariant starts.get(count) is not some(next) or next >= offset
    invariant cut.flat_map(it => contents(it.pieces)) + contents(current.pieces)
      == contents(body[..i])

    var done = 0
    size = counted_text(piece).size
    while starts.get(count) is some(start) and start < offset + size {
      invariant 0 <= done <= size and (starts.get(count) is not some(next) or next >= offset + done)
      invariant cut.flat_map(it => contents(it.pieces)) + contents(current.pieces)
        == contents(body[..i]) + units(piece)[..done]

      if start > offset + done { current.pieces.push(piece.slice(done, start - offset)) }
      if not current.pieces.is_empty() { cut.push(current) }
      (done, count) = (start - offset, count + 1)
      current = Paragraph { number: count, pieces: [] }
    }

    current.pieces.push(piece.slice(done, size))
    offset += size
  }

  if not current.pieces.is_empty() { cut.push(current) }
  cut
}

// The number of the paragraph that the piece at this index starts in.
pub fn paragraph_of(body: [Piece], index: Size) -> Int {
  offset = body[..index].sum(it => counted_text(it).size)
  starts_in(body[..index + 1]).count(start => start <= offset)
}

pub fn PublicDocument.paragraph_count(self) -> Int { starts_in(@body).size }

fn starts_in(body: [Piece]) -> List<Size> { paragraphs.starts(body.map(counted_text).join("")) }

// A placeholder counts as one letter, so its line isn't blank.
fn counted_text(piece: Piece) -> Str {
  if piece is :text(text) | :hit(text) { text } else { "x" }
}

fn Piece.slice(self, start: Int, end: Int) -> Piece {
  match self {
    :text(text) => :text(text[start..end])
    :hit(text) => :hit(text[start..end])
    :withheld(_) => self
  }
}

// What a reader gets from some pieces, wherever they're cut.
type Unit = plain(u8) | highlighted(u8) | placeholder(List<Reason>)

spec fn contents(pieces: [Piece]) -> [Unit] { pieces.flat_map(units) }

spec fn units(piece: Piece) -> [Unit] {
  match piece {
    :text(text) => text.bytes.map(it => Unit.plain(it))
    :hit(text) => text.bytes.map(it => Unit.highlighted(it))
    :withheld(why) => [Unit.placeholder(why)]
  }
}

pub data NumberedDocument { title: List<Piece>, body: List<Paragraph> }

// How many hidden stretches show this reason.
pub data Tally { key reason: Reason, stretches: Int }

// A whole file, starting with its cover sheet.
pub data PublicCopy { documents: List<NumberedDocument>, tallies: List<Tally> }

pub fn PublicCopy.new(documents: [PublicDocument]) -> PublicCopy {
  tallies = Reason.all.map(reason => Tally {
    reason,
    stretches: documents.sum(it => times_given(reason, it.title) + times_given(reason, it.body)),
  })

  PublicCopy {
    documents: documents.map(it => NumberedDocument { title: it.title, body: numbered(it.body) }),
    tallies: tallies.filter(it => it.stretches > 0),
  }
}

fn times_given(reason: Reason, pieces: [Piece]) -> Int {
  pieces.count(it => it is :withheld(why) and why.has(reason))
}
