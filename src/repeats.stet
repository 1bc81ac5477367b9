// Finds the places where something that's withheld in a file would still show, and settles them.
// Repeats are never saved, so they're always those of the current text.
import calls
import unicode
import ../share/reasons { Reason }
import ./case_file { CaseFile, Place }
import ./document { Clearance, Document }
import ./matching { Folded }
import ./redaction

// Something that's withheld, as it was first typed, with every reason that it's been marked for.
pub data Detail { text: Text, reasons: List<Reason> = [], repeats: List<Repeat> = [] }

// A place that has a detail, and isn't wholly hidden. It's open until it's cleared.
pub data Repeat { place: Place, is_inside_word: Bool, is_cleared: Bool }

// An initial or an age would turn up inside too many other words and numbers for anyone to read.
const shortest_found_inside_words = 3

pub fn details(file: CaseFile) -> List<Detail> {
  var by_key = Map<Text, Detail>()
  for phrase in file.documents.flat_map(it => it.marked_phrases()) + file.remembered {
    text = without_outer_punctuation(phrase.text)
    edit detail = by_key.get_or_insert(matching.key_of(text), Detail { text })
    detail.reasons = reasons.in_order(detail.reasons + [phrase.reason])
  }

  for searched in file.documents { add_repeats(edit by_key, searched) }

  by_key.values()
}

// Someone who selects a name may catch the comma after it, which mustn't stop it being found.
fn without_outer_punctuation(phrase: Str) -> Str {
  bare = unicode.trim_where(phrase, it => is_punctuation(it) or matching.is_unseen(it))
  if bare.is_empty() { phrase } else { bare }
}

// Unicode counts these three as symbols, but they're typed as brackets and quotes.
fn is_punctuation(char: Char) -> Bool {
  char is '<' | '>' | '`' or unicode.category(char).label.starts_with("P")
}

fn add_repeats(edit by_key: Map<Text, Detail>, searched: Document) {
  folded = Folded(searched.text)
  hidden = redaction.hidden_stretches(searched.text, searched.marks)
  cleared_for = Map.of(searched.clearances, it => (it.span, it.reasons))
  for key, edit detail in by_key {
    for span in folded.find(key) {
      is_inside_word = matching.is_inside_word(searched.text, span)
      if is_inside_word and key.char_count() < shortest_found_inside_words { continue }
      if hidden.any(stretch => stretch.contains(span)) { continue }

      // A clearance doesn't answer a reason that was only given afterward.
      is_cleared =
        cleared_for.get(span) is some(weighed) and detail.reasons.all(it => weighed.has(it))
      place = Place { document_id: searched.id, version: searched.version, span }
      detail.repeats.push(Repeat { place, is_inside_word, is_cleared })
    }
  }
}

pub fn all(file: CaseFile) -> List<Repeat> { details(file).flat_map(it => it.repeats) }

pub fn count_open(file: CaseFile) -> Int { all(file).count(it => not it.is_cleared) }

// ## Deciding

pub type Decision = withhold | clear | reopen

// Fails if any of the places no longer needs this decision, as when a colleague got there first.
pub fn decide(edit file: CaseFile, places: [Place], decision: Decision) {
  var waiting = reasons_by_place(file, are_cleared: decision is :reopen)
  for place in places {
    position = file.locate(place)
    why = waiting.swap_remove(place)
      else fail calls.invalid("Someone has already dealt with that repeat. Check the list again.")

    match decision {
      :withhold => {
        file.documents[position].reopen(place.span)
        for reason in why { file.add_mark(place, reason) }
      }
      :clear => file.documents[position].clear(place.span, why)
      :reopen => file.documents[position].reopen(place.span)
    }
  }
}

// The open repeats, or else the cleared ones, each with the reasons that its words are withheld
// for.
fn reasons_by_place(file: CaseFile, are_cleared: Bool) -> Map<Place, List<Reason>> {
  var found = Map<Place, List<Reason>>()
  for detail in details(file) {
    for repeat in detail.repeats {
      if repeat.is_cleared == are_cleared {
        found.get_or_insert(repeat.place, []).extend(detail.reasons)
      }
    }
  }

  found
}
