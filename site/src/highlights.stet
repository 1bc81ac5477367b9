// Cuts a document into runs, each of which is drawn in one way.
import ../../share/span { Span }
import ../../src/documents { ShownDocument }

// Where two of these overlap, the later one shows.
pub type Tone = plain | cleared | repeat | withheld

// `source` is the whole of the stretch or the repeat that this run is a part of. `paragraph` is
// the number of the one that it starts.
pub data Run { span: Span, tone: Tone, source: Span, is_picked: Bool, paragraph: Int? = none }

pub fn title_end(shown: ShownDocument) -> Size { shown.text.find('\n') else shown.text.size }

pub fn runs(shown: ShownDocument, pointed_at: Span?, is_picked: Bool) -> List<Run> {
  layers = shown.cleared.map(span => (Tone.cleared, span))
    + shown.open_repeats.map(span => (Tone.repeat, span))
    + shown.hidden.map(span => (Tone.withheld, span))

  var edges: List<Size> = [title_end(shown), shown.text.size]
  for (_, span) in layers { edges.extend([span.start, span.end]) }
  edges.extend(shown.paragraphs.map(it => it.at))
  if pointed_at is some(span) { edges.extend([span.start, span.end]) }

  var cut = List<Run>(), start: Size = 0
  for end in edges.sorted() {
    if end == start { continue }
    span = Span { start, end }
    cut.push(Run {
      span,
      tone: :plain,
      source: span,
      is_picked: is_picked and pointed_at?.contains(span) == true,
    })

    start = end
  }

  // There may be 500,000 repeats, so each looks only at its own runs.
  for (tone, source) in layers {
    first = cut.partition_point(it => it.span.start < source.start)
    for i in first..cut.partition_point(it => it.span.start < source.end) {
      (cut[i].tone, cut[i].source) = (tone, source)
    }
  }

  for paragraph in shown.paragraphs {
    cut[cut.partition_point(it => it.span.start < paragraph.at)].paragraph = paragraph.number
  }

  cut
}
