// Withholds, clears and reopens a file's repeats.
import calls
import ../share/reasons { Reason }
import ../share/span { Span }
import ./case_file { CaseFile, Place }
import ./repeats
import ./scanning { is_cleared_for }

pub type Decision = withhold | clear | reopen

// Fails if any of the places no longer needs this decision, as when a colleague got there first.
pub fn decide(edit file: CaseFile, places: [Place], decision: Decision, shown: [Reason]) {
  // Nothing is newly cleared but one of these places, for a reason that the supervisor was shown.
  claim clears_only(places, shown, old file, file)
  claim case_file.keeps_marks(old file, file, except: none)

  var waiting = reasons_by_place(file, shown, are_cleared: decision is :reopen)
  for place in places {
    invariant clears_only(places, shown, old file, file) and are_all_shown(waiting, shown)

    position = file.locate(place)
    why = waiting.swap_remove(place) else fail calls.invalid(
      "Someone has already dealt with that repeat, or given a new reason for it. Check the list again."
    )

    match decision {
      :withhold => {
        file.documents[position].reopen(place.span)
        for reason in why { file.add_mark(place, reason) }
      }
      :clear => file.documents[position].clear(place.span, why)
      :reopen => file.documents[position].reopen(place.span)
    }
  }
}

// The open repeats, or else the cleared ones, each with the reasons that its words are withheld
// for. It leaves out a detail that has a reason which wasn't `shown`.
pub fn reasons_by_place(
  file: CaseFile,
  shown: [Reason],
  are_cleared: Bool,
) -> Map<Place, List<Reason>> {
  claim are_all_shown(result, shown)

  var found = Map<Place, List<Reason>>()
  for listing in repeats.in_file(file) {
    why = listing.sought.reasons
    if not why.all(it => shown.has(it)) { continue }
    for repeat in listing.repeats {
      if repeat.is_cleared == are_cleared { found.get_or_insert(repeat.place, []).extend(why) }
    }
  }

  found
}

// ## What the claims mean

spec fn clears_only(places: [Place], shown: [Reason], before: CaseFile, after: CaseFile) -> Bool {
  after.documents.size == before.documents.size
    and (every i, now in after.documents {
      every span: Span {
        every reason: Reason {
          not is_cleared_for(reason, span, now)
            or is_cleared_for(reason, span, before.documents[i])
            or (shown.has(reason)
              and places.has(Place { document_id: now.id, version: now.version, span }))
        }
      }
    })
}

spec fn are_all_shown(by_place: Map<Place, List<Reason>>, shown: [Reason]) -> Bool {
  every _, why in by_place {
    every reason in why { shown.has(reason) }
  }
}
