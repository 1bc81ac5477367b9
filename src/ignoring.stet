// Lets a supervisor ignore a part throughout one file.
import calls
import ../share/reasons { Reason }
import ./case_file { CaseFile }
import ./history { quote }
import ./matching
import ./sought { Detail }

// Why a part is looked for: the ids of the details that it comes from, and their reasons.
pub data Grounds { details: Set<Text>, reasons: List<Reason> }

pub fn Grounds.of(part: Detail) -> Grounds {
  Grounds { details: part.sources, reasons: part.reasons }
}

pub fn Grounds.include(self, other: Grounds) -> Bool {
  claim result
    == ((every id in other.details { @details.has(id) })
      and (every reason in other.reasons { @reasons.has(reason) }))

  @details.has_all(other.details) and other.reasons.all(it => @reasons.has(it))
}

pub fn is_ignored(file: CaseFile, key: Str, detail: Detail) -> Bool {
  detail.is_part and file.ignored.get(key) is some(weighed) and weighed.include(Grounds.of(detail))
}

// In the order that they'd be listed in.
pub fn ignored_parts(file: CaseFile) -> List<Detail> { in_force(file).values() }

fn in_force(file: CaseFile) -> Map<Text, Detail> {
  claim every key, detail in result { is_ignored(file, key, detail) }

  if file.ignored.is_empty() { return Map() }
  var by_key = sought.details_and_parts(file)
  by_key.retain((key, detail) => is_ignored(file, key, detail))
  by_key
}

// Returns the part, as it's listed.
pub fn ignore(edit file: CaseFile, typed: Str, shown: Grounds) -> Text {
  claim identical(file, CaseFile { ..old file, ignored: file.ignored })

  // Nothing is newly ignored but this part, and only on grounds that the supervisor was shown.
  claim every key, grounds in file.ignored {
    (old file).ignored.get(key) == grounds
      or (key == matching.key_of(typed, :repeats) and shown.include(grounds))
  }

  key = matching.key_of(typed, :repeats)
  by_key = sought.details_and_parts(file)
  found = by_key.get(key) else fail calls.invalid("That's no longer a part of anything withheld.")
  if not found.is_part {
    fail calls.invalid("{quote(found.text)} is a whole detail, so it can't be ignored.")
  }

  if is_ignored(file, key, found) { fail calls.invalid("Someone has already ignored that part.") }
  if not shown.include(Grounds.of(found)) {
    fail calls.invalid(
      "That part now comes from another detail, or has a new reason. Check the list again."
    )
  }

  file.ignored[key] = Grounds.of(found)
  found.text
}

// Returns the part, as it's listed.
pub fn look_again(edit file: CaseFile, typed: Str) -> Text {
  key = matching.key_of(typed, :repeats)
  by_key = in_force(file)
  found = by_key.get(key) else fail calls.invalid("That part is already being looked for.")
  _ = file.ignored.swap_remove(key)
  found.text
}

// Keeps just the grounds that each ignored part still has. Otherwise, ignoring that has ended would
// start again when someone removed a mark, or made one again.
pub fn drop_ended(edit file: CaseFile) {
  claim identical(file, CaseFile { ..old file, ignored: file.ignored })
  claim ignores_nothing_new((old file).ignored, file.ignored)

  var kept = Map<Text, Grounds>()
  for key, detail in in_force(file) { kept[key] = Grounds.of(detail) }

  file.ignored = kept
}

pub fn ignores_nothing_new(before: Map<Text, Grounds>, after: Map<Text, Grounds>) -> Bool {
  after.all((key, now) => before.get(key) is some(was) and was.include(now))
}
