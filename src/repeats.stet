// Lists a file's repeats. They're never saved, so they're always those of the current text.
import ./case_file { CaseFile }
import ./document { Document, Phrase }
import ./scanning { has_all, key_of, Repeat, Scanner }
import ./sought { Sought }

// The repeats of one detail or part, in all of a file's documents.
pub data Listing { sought: Sought, repeats: List<Repeat> }

// Whole details come before parts.
pub fn in_file(file: CaseFile) -> List<Listing> {
  // Whatever is withheld has a detail, which lists all of its repeats in every document.
  claim every phrase: Phrase {
    if file.withholds(phrase) {
      any listing in result {
        not listing.sought.is_part()
          and listing.sought.reasons.has(phrase.reason)
          and (every scanned in file.documents { lists_all(listing, key_of(phrase), scanned) })
      }
    }
  }

  var by_key = with_no_repeats(sought.in_file(file))
  spec unscanned = by_key
  for done, scanned in file.documents {
    // Scanning a document drops no detail, and changes no reason.
    invariant every key, listing in unscanned {
      by_key.get(key) is some(now) and identical(now.sought, listing.sought)
    }

    invariant every key, listing in by_key {
      every i in 0..done { lists_all(listing, key, file.documents[i]) }
    }

    add_repeats(edit by_key, scanned)
  }

  by_key.values()
}

fn with_no_repeats(by_key: Map<Text, Sought>) -> Map<Text, Listing> {
  claim every key, wanted in by_key {
    result.get(key) is some(listing) and identical(listing.sought, wanted)
  }

  var listings = Map<Text, Listing>()
  for key, wanted in by_key { listings[key] = Listing { sought: wanted, repeats: [] } }

  listings
}

fn add_repeats(edit by_key: Map<Text, Listing>, scanned: Document) {
  claim every key, listing in by_key { lists_all(listing, key, scanned) }
  claim every key: Text { has_grown((old by_key).get(key), by_key.get(key)) }

  var scanner = Scanner(scanned, by_key.size)
  for key, edit listing in by_key { listing.repeats.append(scanner.find(key, listing.sought)) }
}

pub fn in_document(file: CaseFile, scanned: Document) -> List<Repeat> {
  by_key = sought.in_file(file)
  var scanner = Scanner(scanned, by_key.size), found = List<Repeat>()
  for key, wanted in by_key { found.append(scanner.find(key, wanted)) }

  found
}

// ## What the claims mean

spec fn lists_all(listing: Listing, key: Str, scanned: Document) -> Bool {
  listing.sought.is_part() or has_all(listing.repeats, key, listing.sought.reasons, scanned)
}

spec fn has_grown(earlier: Listing?, later: Listing?) -> Bool {
  was = earlier else return later is none
  later is some(now)
    and identical(now.sought, was.sought)
    and (every repeat in was.repeats { now.repeats.has(repeat) })
}
