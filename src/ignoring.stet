// Lets a supervisor ignore a part throughout one file.
import calls
import ../share/reasons { Reason }
import ./case_file { CaseFile }
import ./document { Phrase }
import ./matching
import ./quoting { quote }
import ./sought { Sought }

// Why a part is looked for: the ids of the details that it comes from, and their reasons.
pub data Grounds { details: Set<Text>, reasons: List<Reason> }

// A whole detail has none.
pub fn Grounds.of(wanted: Sought) -> Grounds? {
  :part(sources) = wanted.kind else return none
  Grounds { details: sources, reasons: wanted.reasons }
}

pub fn Grounds.include(self, other: Grounds) -> Bool {
  claim result
    == ((every id in other.details { @details.has(id) })
      and (every reason in other.reasons { @reasons.has(reason) }))

  @details.has_all(other.details) and other.reasons.all(it => @reasons.has(it))
}

pub fn is_ignored(file: CaseFile, key: Str, wanted: Sought) -> Bool {
  file.ignored.get(key) is some(weighed)
    and Grounds.of(wanted) is some(now)
    and weighed.include(now)
}

// Whether the part with this key was ignored with that phrase's detail and its reason in view.
pub spec fn was_ignored_for(phrase: Phrase, key: Str, file: CaseFile) -> Bool {
  file.ignored.get(key) is some(weighed)
    and weighed.details.has(sought.id_for(phrase))
    and weighed.reasons.has(phrase.reason)
}

// An ignored part as it's listed, with the grounds that it has now.
pub data Ignored { text: Text, grounds: Grounds }

// In the order that they'd be listed in.
pub fn ignored_parts(file: CaseFile) -> List<Ignored> { in_force(file).values() }

fn in_force(file: CaseFile) -> Map<Text, Ignored> {
  claim every key, part in result {
    file.ignored.get(key) is some(weighed) and weighed.include(part.grounds)
  }

  if file.ignored.is_empty() { return Map() }
  var found = Map<Text, Ignored>()
  for key, wanted in sought.details_and_parts(file) {
    if is_ignored(file, key, wanted) and Grounds.of(wanted) is some(grounds) {
      found[key] = Ignored { text: wanted.text, grounds }
    }
  }

  found
}

// Returns the part, as it's listed.
pub fn ignore(edit file: CaseFile, typed: Str, shown: Grounds) -> Text {
  claim identical(file, CaseFile { ..old file, ignored: file.ignored })

  // Nothing is newly ignored but this part, and only on grounds that the supervisor was shown.
  claim ignores_only(matching.key_of(typed, :repeats), shown, old file, file)

  key = matching.key_of(typed, :repeats)
  by_key = sought.details_and_parts(file)
  found = by_key.get(key) else fail calls.invalid("That's no longer a part of anything withheld.")
  grounds = Grounds.of(found)
    else fail calls.invalid("{quote(found.text)} is a whole detail, so it can't be ignored.")
  if is_ignored(file, key, found) { fail calls.invalid("Someone has already ignored that part.") }
  if not shown.include(grounds) {
    fail calls.invalid(
      "That part now comes from another detail, or has a new reason. Check the list again."
    )
  }

  file.ignored[key] = grounds
  found.text
}

pub spec fn ignores_only(chosen: Str, shown: Grounds, before: CaseFile, after: CaseFile) -> Bool {
  every key, now in after.ignored {
    (before.ignored.get(key) is some(was) and was.include(now))
      or (key == chosen and shown.include(now))
  }
}

// Returns the part, as it's listed.
pub fn look_again(edit file: CaseFile, typed: Str) -> Text {
  key = matching.key_of(typed, :repeats)
  by_key = in_force(file)
  found = by_key.get(key) else fail calls.invalid("That part is already being looked for.")
  _ = file.ignored.swap_remove(key)
  found.text
}

// Keeps just the grounds that each ignored part still has. `saving.save` says why.
pub fn drop_ended(edit file: CaseFile) { file.ignored = current_grounds(file) }

fn current_grounds(file: CaseFile) -> Map<Text, Grounds> {
  claim ignores_nothing_new(file.ignored, result)

  var kept = Map<Text, Grounds>()
  for key, part in in_force(file) { kept[key] = part.grounds }

  kept
}

pub fn ignores_nothing_new(before: Map<Text, Grounds>, after: Map<Text, Grounds>) -> Bool {
  after.all((key, now) => before.get(key) is some(was) and was.include(now))
}
