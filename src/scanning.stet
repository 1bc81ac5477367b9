// Finds the places in one document where something that's withheld would still show. Listing,
// counting and limiting repeats all go by this.
import ../share/reasons { Reason }
import ../share/span { Span }
import ./case_file { Place }
import ./covers { Covers }
import ./document { Document, Phrase }
import ./matching { Folded }
import ./redaction
import ./sought { Sought }
import ./words/repeat_words

// A place that has a detail, and isn't wholly hidden. It's open until it's cleared.
pub data Repeat { place: Place, is_inside_word: Bool, is_cleared: Bool }

// An initial or an age would turn up inside too many other words and numbers for anyone to read.
const shortest_detail_inside_words = 3

// Nobody chose to mark a part, and "Pat" is in too many words such as "patrol".
const shortest_part_inside_words = 5

// A document that's ready to be scanned for one detail after another, and then for their parts.
pub type Scanner {
  pub readonly scanned: read Document,
  folded: Folded,
  hidden: List<Span>,
  cleared_for: Map<Span, List<Reason>>,
  pub readonly covers: Covers,
}
  claim @folded.text == @scanned.text and @folded.purpose is :repeats
  claim @hidden == redaction.hidden_stretches(@scanned.text, @scanned.marks)
  claim every span, reasons in @cleared_for {
    every reason in reasons { is_cleared_for(reason, span, @scanned) }
  }

// It's quicker to read a text for each of this many keys than to index it.
const most_keys_without_index = 200

pub fn Scanner.new(scanned: Document, key_count: Size) -> Scanner {
  claim identical(result.scanned, scanned) and has_only_cleared(result.covers, scanned)

  var folded = Folded(scanned.text, :repeats)
  if key_count > most_keys_without_index { folded.add_index() }
  Scanner {
    scanned,
    folded,
    hidden: redaction.hidden_stretches(scanned.text, scanned.marks),
    cleared_for: Map.of(scanned.clearances, it => (it.span, it.reasons)),
    covers: Covers(scanned.text.size),
  }
}

pub fn Scanner.find(edit self, key: Str, wanted: Sought) -> List<Repeat> {
  claim identical(@scanned, old @scanned)
  claim wanted.is_part() or has_all(result, key, wanted.reasons, @scanned)

  // A part may be left out for being inside a whole repeat, so that has to have been cleared too.
  claim if has_only_cleared(old @covers, @scanned) and result.all(it => it.is_cleared) {
    has_only_cleared(@covers, @scanned) and is_settled(key, wanted, @scanned)
  }

  if wanted.is_part() { @find_part(key, wanted.reasons) } else { @find_whole(key, wanted.reasons) }
}

fn Scanner.find_whole(edit self, key: Str, why: [Reason]) -> List<Repeat> {
  claim identical(@scanned, old @scanned) and has_all(result, key, why, @scanned)
  claim if has_only_cleared(old @covers, @scanned) and result.all(it => it.is_cleared) {
    has_only_cleared(@covers, @scanned)
  }

  spans = showing(key, false, @folded, @hidden)
  @covers.add(spans, why)
  @as_repeats(spans, why)
}

fn Scanner.find_part(self, key: Str, why: [Reason]) -> List<Repeat> {
  claim if has_only_cleared(@covers, @scanned) and result.all(it => it.is_cleared) {
    every span: Span {
      every reason in why {
        not shows_part(span, key, @scanned) or is_within_clearance(reason, span, @scanned)
      }
    }
  }

  @as_repeats(showing(key, true, @folded, @hidden).filter(it => not @covers.has(it, why)), why)
}

fn Scanner.as_repeats(self, spans: [Span], why: [Reason]) -> List<Repeat> {
  claim every span in spans { has_place(result, span, why, @scanned) }

  spans.map(span => Repeat {
    place: Place { document_id: @scanned.id, version: @scanned.version, span },
    is_inside_word: repeat_words.is_inside(@scanned.text, span),

    // A clearance doesn't answer a reason that was only given afterward.
    is_cleared: @cleared_for.get(span) is some(weighed) and why.all(it => weighed.has(it)),
  })
}

fn showing(key: Str, is_part: Bool, folded: Folded, hidden: [Span]) -> List<Span> {
  proved require folded.purpose is :repeats
  claim every span: Span {
    if shows(key, is_part, span, folded.text, hidden) { result.has(span) }
  }

  // Most keys aren't in most documents.
  spans = folded.find(key)
  if spans.is_empty() { return [] }
  shortest = if is_part { shortest_part_inside_words } else { shortest_detail_inside_words }
  is_short = key.char_count() < shortest
  spans.filter(span => {
    not (is_short and repeat_words.is_inside(folded.text, span))
      and hidden.get(hidden.partition_point(it => it.end < span.end))?.contains(span) != true
  })
}

// ## What the claims mean

pub spec fn key_of(phrase: Phrase) -> Text { matching.key_of(phrase.text, :repeats) }

pub spec fn is_repeat(span: Span, key: Str, scanned: Document) -> Bool {
  shows(key, false, span, scanned.text, redaction.hidden_stretches(scanned.text, scanned.marks))
}

pub spec fn shows_part(span: Span, key: Str, scanned: Document) -> Bool {
  shows(key, true, span, scanned.text, redaction.hidden_stretches(scanned.text, scanned.marks))
}

// Whether the key is there, and any of it can be read. A detail of one or two characters doesn't
// count inside a word, and nor does a part of up to four.
spec fn shows(key: Str, is_part: Bool, span: Span, text: Str, hidden: [Span]) -> Bool {
  matching.spells(text, span, key, :repeats)
    and not redaction.is_within(span, hidden)
    and (key.char_count() > (if is_part { 4 } else { 2 }) or not repeat_words.is_inside(text, span))
}

pub spec fn is_cleared_for(reason: Reason, span: Span, scanned: Document) -> Bool {
  any clearance in scanned.clearances { clearance.span == span and clearance.reasons.has(reason) }
}

pub spec fn is_within_clearance(reason: Reason, span: Span, scanned: Document) -> Bool {
  any clearance in scanned.clearances {
    clearance.span.start <= span.start
      and span.end <= clearance.span.end
      and clearance.reasons.has(reason)
  }
}

pub spec fn has_only_cleared(covers: Covers, scanned: Document) -> Bool {
  every span: Span {
    every reason: Reason {
      not covers.holds(span, reason) or is_within_clearance(reason, span, scanned)
    }
  }
}

pub spec fn is_settled(key: Str, wanted: Sought, scanned: Document) -> Bool {
  every span: Span {
    every reason in wanted.reasons {
      (wanted.is_part()
          or not is_repeat(span, key, scanned)
          or is_cleared_for(reason, span, scanned))
        and (not shows_part(span, key, scanned) or is_within_clearance(reason, span, scanned))
    }
  }
}

pub spec fn has_all(found: [Repeat], key: Str, why: [Reason], scanned: Document) -> Bool {
  every span: Span {
    if is_repeat(span, key, scanned) { has_place(found, span, why, scanned) }
  }
}

spec fn has_place(found: [Repeat], span: Span, why: [Reason], scanned: Document) -> Bool {
  any repeat in found {
    repeat.place == Place { document_id: scanned.id, version: scanned.version, span }
      and (not repeat.is_cleared or (every reason in why { is_cleared_for(reason, span, scanned) }))
  }
}
