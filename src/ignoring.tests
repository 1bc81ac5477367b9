import ./deciding
import ./repeat_counts
import ./repeats
import ./testing/samples {
  all_repeats, file_with, grounds_of, ignore_as_shown, mark, memo, place_of, roses,
}

fn ignored_texts(file: CaseFile) -> List<Text> { ignored_parts(file).map(it => it.text) }

fn mark_rose_alone(edit file: CaseFile) {
  var place = place_of(file, 2, "Rose Tanaka")
  place.span.end = place.span.start + 4
  file.add_mark(place, :personal)
}

test "an ignored part has no repeats, even after edits or in new documents, but its detail does" {
  var file = file_with(["She lives at 14 Rose Street. The Mill Street pier is shut."])
  mark(edit file, 2, "14 Rose Street")
  expect repeat_counts.count_open(file) == 1
  ignore_as_shown(edit file, "Street")
  expect repeat_counts.count_open(file) == 0 and ignored_texts(file) == ["Street"]

  file.retype_document(2, memo("She lives at 14 Rose Street. The Mill Street pier is open."))
  _ = file.add_document(memo("Quay Street is open. Post to 14 ROSE STREET."))
  drop_ended(edit file)
  expect all_repeats(file).map(it => it.place) == [place_of(file, 3, "14 ROSE STREET")]
  expect look_again(edit file, "STREET") == "Street"
  expect repeat_counts.count_open(file) == 3 and ignored_texts(file).is_empty()
}

test "a further detail, a new reason or becoming a whole detail ends ignoring, and refuses it" {
  var file = roses()
  shown = grounds_of(file, "Rose")
  expect repeat_counts.count_open(file) == 2
  is_ignored_first = each(true, false)
  if is_ignored_first { _ = ignore(edit file, "Rose", shown) }
  change = each(0..3)
  match change {
    0 => mark(edit file, 2, "Rose Tanaka")
    1 => mark(edit file, 2, "14 Rose Street", :source)
    else => mark_rose_alone(edit file)
  }

  expect ignored_texts(file).is_empty() and repeat_counts.count_open(file) == [1, 2, 1][change]
  before = copy file
  expect ignore(edit file, "Rose", shown) fails _ and file == before
}

test "a whole detail can't be ignored, even one that's also a part" {
  var file = roses()
  mark_rose_alone(edit file)
  expect ignore(edit file, each("Rose", "14 Rose Street"), grounds_of(roses(), "Rose")) fails e
    and e.message.contains("is a whole detail")
}

test "ignoring outlasts another mark on the same detail, and the loss of a detail or of its text" {
  var file = roses()
  mark(edit file, 2, "Rose Tanaka", :source)
  ignore_as_shown(edit file, "Rose")
  _ = file.add_document(memo("14 ROSE STREET has a rose."))
  match each(0..3) {
    0 => mark(edit file, 3, "14 ROSE STREET")
    1 => file.remove_mark(place_of(file, 2, "Rose Tanaka"), :source)
    else => file.remove_document(2)
  }

  drop_ended(edit file)
  expect ignored_texts(file).map(it => it.lower_ascii()) == ["rose"]
}

test "two long details that begin alike aren't taken for each other" {
  start = "Rose{" said so".repeat(30)}"
  var file = file_with(["{start} today", "{start} again"])
  mark(edit file, 2, "{start} today")
  ignore_as_shown(edit file, "Rose")
  mark(edit file, 3, "{start} again")
  expect ignored_texts(file).is_empty()
}

test "a part isn't ignored twice, or looked for again unless it's ignored" {
  var file = roses()
  expect look_again(edit file, "Rose") fails e and e.message.contains("already")
  ignore_as_shown(edit file, "Rose")
  expect ignore_as_shown(edit file, "Rose") fails e and e.message.contains("already")
  expect ignore(edit file, "afraid", grounds_of(roses(), "Rose")) fails e
    and e.message.contains("no longer")
}

test "an ignored part's cleared places aren't counted, and are still cleared if it's looked for" {
  var file = roses()
  deciding.decide(edit file, [all_repeats(file)[0].place], :clear, [:personal])
  ignore_as_shown(edit file, "Rose")
  expect repeat_counts.by_document(file)[1] == repeat_counts.Count {}
  _ = look_again(edit file, "Rose")
  expect repeat_counts.by_document(file)[1] == repeat_counts.Count { open: 1, cleared: 1 }
}

// ## Against a plain model

table Source | text: Str {
  address    | "14 Rose Street"
  name       | "Rose Tanaka"
  alone      | "Rose"
}

type Step = toggle(Source, Bool) | ignore_it | look_for_it

test "a part is ignored from when that's asked for until it's undone or has something new" (
  steps: List<Step>,
) {
  var file = file_with(Source.all.map(it => it.text)), is_expected = false
  var marked = Set<(Source, Bool)>()
  for step in steps {
    match step {
      :toggle(source, is_medical) => {
        place = place_of(file, 2 + Int(source), source.text)
        reason = if is_medical { Reason.medical } else { Reason.personal }
        if marked.swap_remove((source, is_medical)) {
          file.remove_mark(place, reason)
          if marked.is_empty() { is_expected = false }
        } else {
          is_new = not marked.any(it => it.0 == source) or not marked.any(it => it.1 == is_medical)
          if is_new { is_expected = false }
          marked.add((source, is_medical))
          file.add_mark(place, reason)
        }
      }
      :ignore_it => {
        if is_expected or marked.is_empty() or marked.any(it => it.0 is :alone) { continue }
        ignore_as_shown(edit file, "Rose")
        is_expected = true
      }
      :look_for_it => {
        if is_expected { _ = look_again(edit file, "Rose") }
        is_expected = false
      }
    }

    drop_ended(edit file)
    expect ignored_texts(file) == if is_expected { ["Rose"] } else { [] }
    expect repeats.in_file(file).any(it => it.sought.text == "Rose")
      == (not is_expected and not marked.is_empty())
  }
}
