// Lets a supervisor ignore a part throughout one file.
import calls
import ../share/reasons { Reason }
import ./case_file { CaseFile }
import ./document { Phrase }
import ./history { quote }
import ./matching
import ./sought { Detail }

// Why a part is looked for: the ids of the details that it comes from, and their reasons.
pub data Grounds { details: Set<Text>, reasons: List<Reason> }

pub fn Grounds.of(part: Detail) -> Grounds {
  Grounds { details: part.sources, reasons: part.reasons }
}

pub fn Grounds.include(self, other: Grounds) -> Bool {
  claim result
    == ((every id in other.details { @details.has(id) })
      and (every reason in other.reasons { @reasons.has(reason) }))

  @details.has_all(other.details) and other.reasons.all(it => @reasons.has(it))
}

pub fn is_ignored(file: CaseFile, key: Str, detail: Detail) -> Bool {
  detail.is_part and file.ignored.get(key) is some(weighed) and weighed.include(Grounds.of(detail))
}

// Whether the part with this key was ignored with that phrase's detail and its reason in view.
pub spec fn was_ignored_for(phrase: Phrase, key: Str, file: CaseFile) -> Bool {
  file.ignored.get(key) is some(weighed)
    and weighed.details.has(sought.id_for(phrase))
    and weighed.reasons.has(phrase.reason)
}

// In the order that they'd be listed in.
pub fn ignored_parts(file: CaseFile) -> List<Detail> { in_force(file).values() }

fn in_force(file: CaseFile) -> Map<Text, Detail> {
  claim every key, detail in result { is_ignored(file, key, detail) }

  if file.ignored.is_empty() { return Map() }
  var by_key = sought.details_and_parts(file)
  by_key.retain((key, detail) => is_ignored(file, key, detail))
  by_key
}

// Returns the part, as it's listed.
pub fn ignore(edit file: CaseFile, typed: Str, shown: Grounds) -> Text {
  claim identical(file, CaseFile { ..old file, ignored: file.ignored })

  // Nothing is newly ignored but this part, and only on grounds that the supervisor was shown.
  claim ignores_only(matching.key_of(typed, :repeats), shown, old file, file)

  key = matching.key_of(typed, :repeats)
  by_key = sought.details_and_parts(file)
  found = by_key.get(key) else fail calls.invalid("That's no longer a part of anything withheld.")
  if not found.is_part {
    fail calls.invalid("{quote(found.text)} is a whole detail, so it can't be ignored.")
  }

  if is_ignored(file, key, found) { fail calls.invalid("Someone has already ignored that part.") }
  if not shown.include(Grounds.of(found)) {
    fail calls.invalid(
      "That part now comes from another detail, or has a new reason. Check the list again."
    )
  }

  file.ignored[key] = Grounds.of(found)
  found.text
}

pub spec fn ignores_only(chosen: Str, shown: Grounds, before: CaseFile, after: CaseFile) -> Bool {
  every key, now in after.ignored {
    (before.ignored.get(key) is some(was) and was.include(now))
      or (key == chosen and shown.include(now))
  }
}

// Returns the part, as it's listed.
pub fn look_again(edit file: CaseFile, typed: Str) -> Text {
  key = matching.key_of(typed, :repeats)
  by_key = in_force(file)
  found = by_key.get(key) else fail calls.invalid("That part is already being looked for.")
  _ = file.ignored.swap_remove(key)
  found.text
}

// Keeps just the grounds that each ignored part still has. Otherwise, ignoring that has ended would
// start again when someone removed a mark, or made one again.
pub fn drop_ended(edit file: CaseFile) { file.ignored = current_grounds(file) }

fn current_grounds(file: CaseFile) -> Map<Text, Grounds> {
  claim ignores_nothing_new(file.ignored, result)

  var kept = Map<Text, Grounds>()
  for key, detail in in_force(file) { kept[key] = Grounds.of(detail) }

  kept
}

pub fn ignores_nothing_new(before: Map<Text, Grounds>, after: Map<Text, Grounds>) -> Bool {
  after.all((key, now) => before.get(key) is some(was) and was.include(now))
}
