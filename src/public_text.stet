// Lays out a public copy for reading. Nothing here is given a file's full text.
import ../share/reasons { Reason }
import ./redaction { Passage }

// A hit is text that matches a search.
pub type Piece = text(Text) | hit(Text) | withheld(List<Reason>)

pub data PublicDocument { title: List<Piece>, body: List<Piece> }

pub fn PublicDocument.new(passages: [Passage]) -> PublicDocument {
  (title, body) = split_title(passages)
  PublicDocument { title: pieces(title), body: pieces(body) }
}

// The title runs to the first line break that's shown.
fn split_title(passages: [Passage]) -> (List<Passage>, List<Passage>) {
  at = passages.find_where(it => it.text.has('\n')) else return (passages, [])
  (title_end, rest) = passages[at].text.cut('\n')
  body_start = Passage { text: (rest else "").trim_prefix("\n"), reasons: passages[at].reasons }
  (passages[..at] + [Passage { text: title_end, reasons: [] }], [body_start] + passages[at + 1..])
}

fn pieces(passages: [Passage]) -> List<Piece> {
  var all = List<Piece>()
  for passage in passages {
    if not passage.text.is_empty() { all.push(:text(passage.text)) }
    if not passage.reasons.is_empty() { all.push(:withheld(passage.reasons)) }
  }

  all
}

// How many hidden stretches show this reason.
pub data Tally { key reason: Reason, stretches: Int }

// A whole file, starting with its cover sheet.
pub data PublicCopy { documents: List<PublicDocument>, tallies: List<Tally> }

pub fn PublicCopy.new(documents: [List<Passage>]) -> PublicCopy {
  tallies = Reason.all.map(reason => Tally {
    reason,
    stretches: documents.sum(passages => passages.count(it => it.reasons.has(reason))),
  })

  PublicCopy {
    documents: documents.map(it => PublicDocument(it)),
    tallies: tallies.filter(it => it.stretches > 0),
  }
}
