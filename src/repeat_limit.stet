// Keeps a file from having more repeats than its screens can hold in memory.
import calls
import ./case_file { CaseFile }
import ./repeat_counts
import ./scanning { Scanner }
import ./sought

// Open or cleared.
pub const max_repeats = 500_000

// A file that's already past the limit may be changed, so long as that doesn't take it further.
pub fn check(before: CaseFile, after: CaseFile) {
  if has_more_than(max_repeats, after)
      and has_more_than(repeat_counts.by_document(before).sum(it => it.open + it.cleared), after) {
    fail calls.invalid(
      "A file can have {max_repeats.with_commas()} repeats, and this would give it more. Mark longer passages, or split the file."
    )
  }
}

// This stops as soon as it knows, since one document can add hundreds of millions.
fn has_more_than(most: Int, file: CaseFile) -> Bool {
  by_key = sought.in_file(file)
  var total = 0
  for scanned in file.documents {
    var scanner = Scanner(scanned, by_key.size)
    for key, wanted in by_key {
      total += scanner.find(key, wanted).size
      if total > most { return true }
    }
  }

  false
}
