// Finds the places where something that's withheld in a file would still show, and settles them.
// Repeats are never saved, so they're always those of the current text.
import calls
import ../share/reasons { Reason }
import ../share/span { Span }
import ./case_file { CaseFile, Place }
import ./covers { Covers }
import ./document { Document, Phrase }
import ./ignoring
import ./matching { Folded }
import ./redaction
import ./sought { Detail }
import ./words/repeat_words

// A place that has a detail, and isn't wholly hidden. It's open until it's cleared.
pub data Repeat { place: Place, is_inside_word: Bool, is_cleared: Bool }

// An initial or an age would turn up inside too many other words and numbers for anyone to read.
const shortest_detail_inside_words = 3

// Nobody chose to mark a part, and "Pat" is in too many words such as "patrol".
const shortest_part_inside_words = 5

// Open or cleared. A file's screens hold them in memory, and couldn't be opened with many more.
pub const max_repeats = 500_000

// Whole details come before parts.
pub fn details(file: CaseFile) -> List<Detail> {
  // Whatever is withheld has a detail, which lists all of its repeats in every document.
  claim every phrase: Phrase {
    if file.withholds(phrase) {
      any detail in result {
        not detail.is_part
          and detail.reasons.has(phrase.reason)
          and (every searched in file.documents { lists_all(detail, key_of(phrase), searched) })
      }
    }
  }

  var by_key = sought.in_file(file)
  spec unsearched = by_key
  for done, searched in file.documents {
    // Searching a document drops no detail, and changes no reason.
    invariant every key, detail in unsearched {
      by_key.get(key) is some(now)
        and now.reasons == detail.reasons
        and now.is_part == detail.is_part
    }

    invariant every key, detail in by_key {
      every i in 0..done { lists_all(detail, key, file.documents[i]) }
    }

    add_repeats(edit by_key, searched)
  }

  by_key.values()
}

fn add_repeats(edit by_key: Map<Text, Detail>, searched: Document) {
  claim every key, detail in by_key { lists_all(detail, key, searched) }
  claim every key: Text { has_grown((old by_key).get(key), by_key.get(key)) }

  var search = Search(searched, by_key.size)
  for key, edit detail in by_key { detail.repeats.append(search.find(key, detail)) }
}

// A document that's ready to be searched for one detail after another, and then for their parts.
type Search {
  searched: read Document,
  folded: Folded,
  hidden: List<Span>,
  cleared_for: Map<Span, List<Reason>>,
  covers: Covers,
}
  claim @folded.text == @searched.text and @folded.purpose is :repeats
  claim @hidden == redaction.hidden_stretches(@searched.text, @searched.marks)
  claim every span, reasons in @cleared_for {
    every reason in reasons { is_cleared_for(reason, span, @searched) }
  }

// It's quicker to read a text for each of this many keys than to index it.
const most_keys_without_index = 200

fn Search.new(searched: Document, key_count: Size) -> Search {
  claim identical(result.searched, searched) and has_only_cleared(result.covers, searched)

  var folded = Folded(searched.text, :repeats)
  if key_count > most_keys_without_index { folded.add_index() }
  Search {
    searched,
    folded,
    hidden: redaction.hidden_stretches(searched.text, searched.marks),
    cleared_for: Map.of(searched.clearances, it => (it.span, it.reasons)),
    covers: Covers(searched.text.size),
  }
}

fn Search.find(edit self, key: Str, detail: Detail) -> List<Repeat> {
  claim identical(@searched, old @searched)
  claim detail.is_part or has_all(result, key, detail.reasons, @searched)

  // A part may be left out for being inside a whole repeat, so that has to have been cleared too.
  claim if has_only_cleared(old @covers, @searched) and result.all(it => it.is_cleared) {
    has_only_cleared(@covers, @searched) and is_settled(key, detail, @searched)
  }

  if detail.is_part { @find_part(key, detail.reasons) } else { @find_whole(key, detail.reasons) }
}

fn Search.find_whole(edit self, key: Str, why: [Reason]) -> List<Repeat> {
  claim identical(@searched, old @searched) and has_all(result, key, why, @searched)
  claim if has_only_cleared(old @covers, @searched) and result.all(it => it.is_cleared) {
    has_only_cleared(@covers, @searched)
  }

  spans = showing(key, false, @folded, @hidden)
  @covers.add(spans, why)
  @as_repeats(spans, why)
}

fn Search.find_part(self, key: Str, why: [Reason]) -> List<Repeat> {
  claim if has_only_cleared(@covers, @searched) and result.all(it => it.is_cleared) {
    every span: Span {
      every reason in why {
        not shows_part(span, key, @searched) or is_within_clearance(reason, span, @searched)
      }
    }
  }

  @as_repeats(showing(key, true, @folded, @hidden).filter(it => not @covers.has(it, why)), why)
}

fn Search.as_repeats(self, spans: [Span], why: [Reason]) -> List<Repeat> {
  claim every span in spans { has_place(result, span, why, @searched) }

  spans.map(span => Repeat {
    place: Place { document_id: @searched.id, version: @searched.version, span },
    is_inside_word: repeat_words.is_inside(@searched.text, span),

    // A clearance doesn't answer a reason that was only given afterward.
    is_cleared: @cleared_for.get(span) is some(weighed) and why.all(it => weighed.has(it)),
  })
}

fn showing(key: Str, is_part: Bool, folded: Folded, hidden: [Span]) -> List<Span> {
  proved require folded.purpose is :repeats
  claim every span: Span {
    if shows(key, is_part, span, folded.text, hidden) { result.has(span) }
  }

  // Most keys aren't in most documents.
  spans = folded.find(key)
  if spans.is_empty() { return [] }
  shortest = if is_part { shortest_part_inside_words } else { shortest_detail_inside_words }
  is_short = key.char_count() < shortest
  spans.filter(span => {
    not (is_short and repeat_words.is_inside(folded.text, span))
      and hidden.get(hidden.partition_point(it => it.end < span.end))?.contains(span) != true
  })
}

pub fn in_document(file: CaseFile, searched: Document) -> List<Repeat> {
  var by_key = sought.in_file(file)
  add_repeats(edit by_key, searched)
  by_key.values().flat_map(it => it.repeats)
}

// ## Counting

pub data Count { open: Size = 0, cleared: Size = 0 }

// Gives one for each document. Removing a mark can leave millions, so this never lists them all.
pub fn counts(file: CaseFile) -> List<Count> {
  claim if result.sum(it => it.open) == 0 {
    every searched in file.documents {
      every key, detail in sought.in_file(file) { is_settled(key, detail, searched) }
    }
  }

  by_key = sought.in_file(file)
  file.documents.map(searched => count_in(searched, by_key))
}

fn count_in(searched: Document, by_key: Map<Text, Detail>) -> Count {
  claim if result.open == 0 {
    every key, detail in by_key { is_settled(key, detail, searched) }
  }

  var search = Search(searched, by_key.size)
  var count = Count {}
  for key, detail in by_key {
    invariant every done, earlier in by_key {
      count.open > 0 or _rest.has(done) or is_settled(done, earlier, searched)
    }

    invariant count.open > 0 or has_only_cleared(search.covers, searched)

    found = search.find(key, detail)
    count.open += found.count(it => not it.is_cleared)
    count.cleared += found.count(it => it.is_cleared)
  }

  count
}

pub fn count_open(file: CaseFile) -> Int {
  claim if result == 0 { is_fully_reviewed(file) and shows_no_part_unasked(file) }

  open = counts(file).sum(it => it.open)
  if open == 0 {
    proof settled_parts_are_reviewed(file, sought.in_file(file))
  }

  open
}

proof fn settled_parts_are_reviewed(file: CaseFile, by_key: Map<Text, Detail>) {
  require sought.has_every_part(file, by_key)
  require every searched in file.documents {
    every key, detail in by_key { is_settled(key, detail, searched) }
  }

  claim shows_no_part_unasked(file)
}

// A file that's already past the limit may be changed, so long as that doesn't take it further.
pub fn check_limit(before: CaseFile, after: CaseFile) {
  if has_more_than(max_repeats, after)
      and has_more_than(counts(before).sum(it => it.open + it.cleared), after) {
    fail calls.invalid(
      "A file can have {max_repeats.with_commas()} repeats, and this would give it more. Mark longer passages, or split the file."
    )
  }
}

// This stops as soon as it knows, since one document can add hundreds of millions.
fn has_more_than(most: Int, file: CaseFile) -> Bool {
  by_key = sought.in_file(file)
  var total = 0
  for searched in file.documents {
    var search = Search(searched, by_key.size)
    for key, detail in by_key {
      total += search.find(key, detail).size
      if total > most { return true }
    }
  }

  false
}

// ## What the claims mean

// Whether each place that shows something withheld has been cleared, for the reason that it's
// withheld for.
pub spec fn is_fully_reviewed(file: CaseFile) -> Bool {
  every phrase: Phrase {
    every searched in file.documents {
      every span: Span {
        if file.withholds(phrase) and is_repeat(span, key_of(phrase), searched) {
          is_cleared_for(phrase.reason, span, searched)
        }
      }
    }
  }
}

// Whether each place that shows a part of something withheld is within a place that was cleared for
// that reason, unless the part was ignored for that very detail and reason.
pub spec fn shows_no_part_unasked(file: CaseFile) -> Bool {
  every phrase: Phrase {
    every key: Text {
      every searched in file.documents {
        every span: Span {
          if file.withholds(phrase)
              and sought.is_part_of(phrase, key)
              and shows_part(span, key, searched) {
            is_within_clearance(phrase.reason, span, searched)
              or ignoring.was_ignored_for(phrase, key, file)
          }
        }
      }
    }
  }
}

spec fn key_of(phrase: Phrase) -> Text { matching.key_of(phrase.text, :repeats) }

spec fn is_repeat(span: Span, key: Str, searched: Document) -> Bool {
  shows(key, false, span, searched.text, redaction.hidden_stretches(searched.text, searched.marks))
}

spec fn shows_part(span: Span, key: Str, searched: Document) -> Bool {
  shows(key, true, span, searched.text, redaction.hidden_stretches(searched.text, searched.marks))
}

// Whether the key is there, and any of it can be read. A detail of one or two characters doesn't
// count inside a word, and nor does a part of up to four.
spec fn shows(key: Str, is_part: Bool, span: Span, text: Str, hidden: [Span]) -> Bool {
  matching.spells(text, span, key, :repeats)
    and not redaction.is_within(span, hidden)
    and (key.char_count() > (if is_part { 4 } else { 2 }) or not repeat_words.is_inside(text, span))
}

spec fn is_cleared_for(reason: Reason, span: Span, searched: Document) -> Bool {
  any clearance in searched.clearances { clearance.span == span and clearance.reasons.has(reason) }
}

spec fn is_within_clearance(reason: Reason, span: Span, searched: Document) -> Bool {
  any clearance in searched.clearances {
    clearance.span.start <= span.start
      and span.end <= clearance.span.end
      and clearance.reasons.has(reason)
  }
}

spec fn has_only_cleared(covers: Covers, searched: Document) -> Bool {
  every span: Span {
    every reason: Reason {
      not covers.holds(span, reason) or is_within_clearance(reason, span, searched)
    }
  }
}

spec fn is_settled(key: Str, detail: Detail, searched: Document) -> Bool {
  every span: Span {
    every reason in detail.reasons {
      (detail.is_part
          or not is_repeat(span, key, searched)
          or is_cleared_for(reason, span, searched))
        and (not shows_part(span, key, searched) or is_within_clearance(reason, span, searched))
    }
  }
}

spec fn lists_all(detail: Detail, key: Str, searched: Document) -> Bool {
  detail.is_part or has_all(detail.repeats, key, detail.reasons, searched)
}

spec fn has_all(found: [Repeat], key: Str, why: [Reason], searched: Document) -> Bool {
  every span: Span {
    if is_repeat(span, key, searched) { has_place(found, span, why, searched) }
  }
}

spec fn has_place(found: [Repeat], span: Span, why: [Reason], searched: Document) -> Bool {
  any repeat in found {
    repeat.place == Place { document_id: searched.id, version: searched.version, span }
      and (not repeat.is_cleared
        or (every reason in why { is_cleared_for(reason, span, searched) }))
  }
}

spec fn has_grown(earlier: Detail?, later: Detail?) -> Bool {
  was = earlier else return later is none
  later is some(now)
    and (now.reasons, now.is_part) == (was.reasons, was.is_part)
    and (every repeat in was.repeats { now.repeats.has(repeat) })
}

// ## Deciding

pub type Decision = withhold | clear | reopen

// Fails if any of the places no longer needs this decision, as when a colleague got there first.
pub fn decide(edit file: CaseFile, places: [Place], decision: Decision, shown: [Reason]) {
  // Nothing is newly cleared but one of these places, for a reason that the supervisor was shown.
  claim clears_only(places, shown, old file, file)
  claim case_file.keeps_marks(old file, file, except: none)

  var waiting = reasons_by_place(file, shown, are_cleared: decision is :reopen)
  for place in places {
    invariant clears_only(places, shown, old file, file) and are_all_shown(waiting, shown)

    position = file.locate(place)
    why = waiting.swap_remove(place) else fail calls.invalid(
      "Someone has already dealt with that repeat, or given a new reason for it. Check the list again."
    )

    match decision {
      :withhold => {
        file.documents[position].reopen(place.span)
        for reason in why { file.add_mark(place, reason) }
      }
      :clear => file.documents[position].clear(place.span, why)
      :reopen => file.documents[position].reopen(place.span)
    }
  }
}

// The open repeats, or else the cleared ones, each with the reasons that its words are withheld
// for. It leaves out a detail that has a reason which wasn't `shown`.
fn reasons_by_place(
  file: CaseFile,
  shown: [Reason],
  are_cleared: Bool,
) -> Map<Place, List<Reason>> {
  claim are_all_shown(result, shown)

  var found = Map<Place, List<Reason>>()
  for detail in details(file) {
    if not detail.reasons.all(it => shown.has(it)) { continue }
    for repeat in detail.repeats {
      if repeat.is_cleared == are_cleared {
        found.get_or_insert(repeat.place, []).extend(detail.reasons)
      }
    }
  }

  found
}

spec fn clears_only(places: [Place], shown: [Reason], before: CaseFile, after: CaseFile) -> Bool {
  after.documents.size == before.documents.size
    and (every i, now in after.documents {
      every span: Span {
        every reason: Reason {
          not is_cleared_for(reason, span, now)
            or is_cleared_for(reason, span, before.documents[i])
            or (shown.has(reason)
              and places.has(Place { document_id: now.id, version: now.version, span }))
        }
      }
    })
}

spec fn are_all_shown(by_place: Map<Place, List<Reason>>, shown: [Reason]) -> Bool {
  every _, why in by_place {
    every reason in why { shown.has(reason) }
  }
}
