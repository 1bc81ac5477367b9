// Counts a file's repeats, and says what it means for a release that none is open.
import ../share/span { Span }
import ./case_file { CaseFile }
import ./document { Document, Phrase }
import ./ignoring
import ./scanning {
  has_only_cleared, is_cleared_for, is_repeat, is_settled, is_within_clearance, key_of, Scanner,
  shows_part,
}
import ./sought { Sought }

pub data Count { open: Size = 0, cleared: Size = 0 }

// Removing a mark can leave millions, so this never lists them all.
pub fn by_document(file: CaseFile) -> List<Count> {
  claim if result.sum(it => it.open) == 0 {
    every scanned in file.documents {
      every key, wanted in sought.in_file(file) { is_settled(key, wanted, scanned) }
    }
  }

  by_key = sought.in_file(file)
  file.documents.map(scanned => count_in(scanned, by_key))
}

fn count_in(scanned: Document, by_key: Map<Text, Sought>) -> Count {
  claim if result.open == 0 {
    every key, wanted in by_key { is_settled(key, wanted, scanned) }
  }

  var scanner = Scanner(scanned, by_key.size)
  var count = Count {}
  for key, wanted in by_key {
    invariant every done, earlier in by_key {
      count.open > 0 or _rest.has(done) or is_settled(done, earlier, scanned)
    }

    invariant count.open > 0 or has_only_cleared(scanner.covers, scanned)

    found = scanner.find(key, wanted)
    count.open += found.count(it => not it.is_cleared)
    count.cleared += found.count(it => it.is_cleared)
  }

  count
}

pub fn count_open(file: CaseFile) -> Int {
  claim if result == 0 { is_fully_reviewed(file) and shows_no_part_unasked(file) }

  open = by_document(file).sum(it => it.open)
  if open == 0 {
    proof settled_parts_are_reviewed(file, sought.in_file(file))
  }

  open
}

proof fn settled_parts_are_reviewed(file: CaseFile, by_key: Map<Text, Sought>) {
  require sought.has_every_part(file, by_key)
  require every scanned in file.documents {
    every key, wanted in by_key { is_settled(key, wanted, scanned) }
  }

  claim shows_no_part_unasked(file)
}

// ## What the claims mean

// Whether each place that shows something withheld has been cleared, for the reason that it's
// withheld for.
pub spec fn is_fully_reviewed(file: CaseFile) -> Bool {
  every phrase: Phrase {
    every scanned in file.documents {
      every span: Span {
        if file.withholds(phrase) and is_repeat(span, key_of(phrase), scanned) {
          is_cleared_for(phrase.reason, span, scanned)
        }
      }
    }
  }
}

// Whether each place that shows a part of something withheld is within a place that was cleared for
// that reason, unless the part was ignored for that very detail and reason.
pub spec fn shows_no_part_unasked(file: CaseFile) -> Bool {
  every phrase: Phrase {
    every key: Text {
      every scanned in file.documents {
        every span: Span {
          if file.withholds(phrase)
              and sought.is_part_of(phrase, key)
              and shows_part(span, key, scanned) {
            is_within_clearance(phrase.reason, span, scanned)
              or ignoring.was_ignored_for(phrase, key, file)
          }
        }
      }
    }
  }
}
