// Lists a file's repeats. They're never saved, so they're always those of the current text.
import ./case_file { CaseFile }
import ./document { Document, Phrase }
import ./scanning { has_all, key_of, Repeat, Scanner }
import ./sought { Detail }

// Whole details come before parts.
pub fn details(file: CaseFile) -> List<Detail> {
  // Whatever is withheld has a detail, which lists all of its repeats in every document.
  claim every phrase: Phrase {
    if file.withholds(phrase) {
      any detail in result {
        not detail.is_part
          and detail.reasons.has(phrase.reason)
          and (every scanned in file.documents { lists_all(detail, key_of(phrase), scanned) })
      }
    }
  }

  var by_key = sought.in_file(file)
  spec unscanned = by_key
  for done, scanned in file.documents {
    // Scanning a document drops no detail, and changes no reason.
    invariant every key, detail in unscanned {
      by_key.get(key) is some(now)
        and now.reasons == detail.reasons
        and now.is_part == detail.is_part
    }

    invariant every key, detail in by_key {
      every i in 0..done { lists_all(detail, key, file.documents[i]) }
    }

    add_repeats(edit by_key, scanned)
  }

  by_key.values()
}

fn add_repeats(edit by_key: Map<Text, Detail>, scanned: Document) {
  claim every key, detail in by_key { lists_all(detail, key, scanned) }
  claim every key: Text { has_grown((old by_key).get(key), by_key.get(key)) }

  var scanner = Scanner(scanned, by_key.size)
  for key, edit detail in by_key { detail.repeats.append(scanner.find(key, detail)) }
}

pub fn in_document(file: CaseFile, scanned: Document) -> List<Repeat> {
  var by_key = sought.in_file(file)
  add_repeats(edit by_key, scanned)
  by_key.values().flat_map(it => it.repeats)
}

// ## What the claims mean

spec fn lists_all(detail: Detail, key: Str, scanned: Document) -> Bool {
  detail.is_part or has_all(detail.repeats, key, detail.reasons, scanned)
}

spec fn has_grown(earlier: Detail?, later: Detail?) -> Bool {
  was = earlier else return later is none
  later is some(now)
    and (now.reasons, now.is_part) == (was.reasons, was.is_part)
    and (every repeat in was.repeats { now.repeats.has(repeat) })
}
