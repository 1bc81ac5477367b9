// Remembers where a document's repeats of whole details are, so that parts aren't listed in them.
import ../share/reasons { Reason }
import ../share/span { Span }

// For each list of reasons and each byte of the text, `reach` has the furthest end of a repeat that
// has that byte. So it's no larger, and no slower to ask, if there are millions of repeats.
pub type Covers { text_size: Size, reach: Map<List<Reason>, List<u32>> = Map() }

pub fn Covers.new(text_size: Size) -> Covers {
  claim every span: Span {
    every reason: Reason { not result.holds(span, reason) }
  }

  Covers { text_size }
}

// Adds the repeats of one detail, which are in order.
pub fn Covers.add(edit self, spans: [Span], why: [Reason]) {
  claim every span: Span {
    every reason: Reason {
      not @holds(span, reason)
        or (old self).holds(span, reason)
        or (why.has(reason) and (any added in spans { added.contains(span) }))
    }
  }

  if spans.is_empty() { return }
  if not @reach.has(why) { @reach[why] = List.filled(@text_size, u32(0)) }
  edit reach = @reach[why]
  for i, span in spans {
    // Where two overlap, the later one reaches at least as far.
    stop = min(span.end, spans.get(i + 1)?.start else span.end)
    for position in span.start..stop { reach[position] = max(reach[position], u32(span.end)) }
  }
}

// Whether it's inside one repeat that has all of these reasons.
pub fn Covers.has(self, span: Span, why: [Reason]) -> Bool {
  claim if result {
    every reason in why { @holds(span, reason) }
  }

  @reach.any((given, reach) => span.end <= reach[span.start] and why.all(it => given.has(it)))
}

pub spec fn Covers.holds(self, span: Span, reason: Reason) -> Bool {
  any given, reach in @reach {
    given.has(reason) and span.start < reach.size and span.end <= reach[span.start]
  }
}
