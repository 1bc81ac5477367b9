import random
import ../share/reasons { Reason }
import ./redaction { redact }
import ./testing/samples { carried, marked, redacted }
import ./testing/typing { ProseGap, Spacing }
import ./uncovering { Uncovered }
import ./words/edit_words

// Each spelling says which word it is, so these tests don't rely on src/words/edit_words.stet.
table Spelling | text: Str | word: Str {
  dana         | "Dana"    | "dana"
  shouted      | "DANA"    | "dana"
  longer       | "Danaë"   | "danae"
  reyes        | "Reyes"   | "reyes"
  accented     | "Réyes"   | "reyes"
  number       | "14"      | "14"
  the          | "the"     | "the"
  gate         | "gate"    | "gate"
}

// A few words, which an edit may move, turn round, delete or add to.
data Clause {
  first: Spelling,
  rest: List<(ProseGap, Spelling)>,
  end: ProseGap,
  is_marked: Bool,
  new_place: u8,
  change: Change,
} where rest.size <= 3

type Change = unchanged | turned_round | deleted | first_retyped(Spelling) | followed_by(Spelling)

// Each clause is marked for a reason of its own, by which its mark can be told from the others.
type Clauses = List<Clause> where it.size <= 8

fn joined(first: Spelling, rest: [(ProseGap, Spelling)]) -> Text {
  "{first.text}{rest.map(((gap, next)) => "{gap.text}{next.text}").join("")}"
}

fn original(clauses: [Clause]) -> Document {
  var text = "", marks = List<Mark>()
  for i, clause in clauses {
    start = text.size
    text.add(joined(clause.first, clause.rest))
    if clause.is_marked {
      marks.push(Mark { span: Span { start, end: text.size }, reason: Reason.all[i] })
    }

    text.add(clause.end.text)
  }

  Document { id: 2, text, marks }
}

fn edited(clauses: [Clause]) -> Text {
  var text = ""
  for clause in clauses.sorted_by(it => it.new_place) {
    text.add(match clause.change {
      :unchanged => joined(clause.first, clause.rest)
      :turned_round =>
        clause.rest.map(((gap, next)) => "{next.text}{gap.text}").join("") + clause.first.text
      :deleted => ""
      :first_retyped(first) => joined(first, clause.rest)
      :followed_by(last) => "{joined(clause.first, clause.rest)} {last.text}"
    })

    text.add(clause.end.text)
  }

  text
}

fn times_typed(text: Str, word: Str) -> Int {
  typed = text.replace(",", " ").replace(".", " ").replace("-", " ")
  typed.words().list().count(run => Spelling.all.any(it => it.text == run and it.word == word))
}

fn times_public(typed: Document, word: Str) -> Int {
  redact(typed.text, typed.marks).sum(it => times_typed(it.text, word))
}

// A word that's in two marks counts once.
fn times_withheld(typed: Document, reason: Reason, word: Str) -> Int {
  hidden = redaction.hidden_stretches(typed.text, typed.marks.filter(it => it.reason == reason))
  hidden.sum(it => times_typed(it.read(typed.text), word))
}

fn is_uncovered(mark: Mark, before: Document, after: Document) -> Bool {
  Spelling.all.any(it => {
    times_withheld(after, mark.reason, it.word) < times_withheld(before, mark.reason, it.word)
      and times_public(after, it.word) > times_public(before, it.word)
  })
}

test "no save takes a word out of a mark and leaves it showing more often" (clauses: Clauses) {
  before = original(clauses)
  after = retyped(before, edited(clauses)) catch Uncovered(_) { return }
  expect not before.marks.any(mark => is_uncovered(mark, before, after))
}

test "a save is only refused for a mark that would lose a word that then shows more often" (
  clauses: Clauses,
) {
  (before, text) = (original(clauses), edited(clauses))
  unchecked = carried(before, text)
  if before.marks.first_where(it => is_uncovered(it, before, unchecked)) is some(mark) {
    expect retyped(before, text) fails e and e.passage == mark.span.read(before.text)
  } else {
    expect retyped(before, text).marks == unchecked.marks
  }
}

test "a mark that has a word twice can't let one of them out" {
  expect retyped(
    marked("Ask Wu Jo Wu about it now", "Wu Jo Wu"),
    "Ask Wu Jo about it now, WÚ",
  ) fails _
}

test "a word that was partly marked can't come out whole" {
  expect retyped(
    marked("Ask MsDana Reyes about it now", "Dana Reyes"),
    "Ask Reyes about it now, MsDana",
  ) fails _
  expect retyped(
    marked("我是李明啊。门整夜都开着没有关。李明走了。", "李明"),
    "门整夜都开着没有关。李明走了。我是李明啊。",
  ) fails _
}

test "a mark can lose a word that shows no more often than it did" {
  expect redacted(retyped(marked("The cat saw the man go", "the man"), "The cat saw a man go"))
    == "The cat saw [personal] go"
  expect redacted(retyped(marked("Ask Jo Smyth now", "Jo Smyth"), "Ask Jo Smith now, Jo"))
    == "Ask [personal] now, Jo"
}

// ## Moving marked text

// Each place where the passage stands as whole words.
fn places(passage: Str, text: Str) -> List<Span> {
  padded = " {text} "
  var found = List<Span>()
  for start in 0..text.size {
    end = start + passage.size
    if text.slice(start, end) == passage
        and " ,.-\n".has(padded[start])
        and " ,.-\n".has(padded[end + 1]) {
      found.push(Span { start, end })
    }
  }

  found
}

fn evenly_spaced(text: Str) -> Text {
  text.replace(",", " , ").replace(".", " . ").replace("-", " - ").words().list().join(" ")
}

// Where the mark belongs in `text`, if its passage stands just once there and in `before`. If it's
// also there with other spacing, the edit may be a rewrap, which comes first.
fn expected_mark(mark: Mark, before: Document, text: Str) -> Mark? {
  passage = mark.span.read(before.text)
  if places(passage, before.text).size != 1 { return none }
  if places(evenly_spaced(passage), evenly_spaced(text)).size != 1 { return none }
  [span] = places(passage, text) else return none
  Mark { ..mark, span }
}

test "a passage that stands once before and after keeps its mark, whatever else changes" (
  clauses: Clauses,
) {
  (drawn, text) = (original(clauses), edited(clauses))
  before = Document {
    ..drawn,
    marks: drawn.marks.filter(it => expected_mark(it, drawn, text) is not none),
  }

  after = retyped(before, text)
  for mark in before.marks.filter_map(it => expected_mark(it, before, text)) {
    expect after.marks.any(it => it.reason == mark.reason and it.span.contains(mark.span))
  }
}

test "if passages that stand once are only moved, their marks hide nothing else" (drawn: Clauses) {
  clauses = drawn.map(it => Clause { ..it, change: :unchanged })
  (all, text) = (original(clauses), edited(clauses))
  before = Document {
    ..all,
    marks: all.marks.filter(it => expected_mark(it, all, text) is not none),
  }

  expect retyped(before, text).marks
    == before.marks.filter_map(it => expected_mark(it, before, text))
}

// Each sentence has a word that no other has, before the name or after it, or in place of it.
type Frame = name_last | name_first | no_name

data Sentence { frame: Frame, in_name: Spacing, is_marked: Bool, new_place: u8 }

type Sentences = List<Sentence> where it.size <= 8

// A name is only marked if it stands once, so no other sentence has it with the same spacing.
fn in_order(sentences: [Sentence], order: [Int], separator: Spacing) -> Document {
  var text = "", marks = List<Mark>()
  for i in order {
    one = sentences[i]
    name = "Bob{one.in_name.text}Jones"
    typed = match one.frame {
      :name_last => "The witness{i} is {name}."
      :name_first => "{name} is witness{i}."
      :no_name => "The gate{i} was open."
    }

    copies = sentences.count(it => it.frame is not :no_name and it.in_name == one.in_name)
    if i != order[0] { text.add(separator.text) }
    if one.is_marked and copies == 1 and typed.find_bytes(name) is some(at) {
      span = Span { start: text.size + at, end: text.size + at + name.size }
      marks.push(Mark { span, reason: Reason.all[i] })
    }

    text.add(typed)
  }

  Document { id: 2, text, marks }
}

test "a sentence that's only moved takes its mark, however its name is spaced in the others" (
  sentences: Sentences,
  separator: Spacing,
) {
  order = List.filled_by(sentences.size, i => Int(i))
  before = in_order(sentences, order, separator)
  after = in_order(sentences, order.sorted_by(i => sentences[i].new_place), separator)
  expect retyped(before, after.text).marks == after.marks.sorted_by(it => Int(it.reason))
}

// ## Rewrapping

// Chinese has no spaces, so its lines are broken anywhere.
table Term | text: Str | is_chinese: Bool {
  bob      | "Bob"     | false
  jones    | "Jones"   | false
  ask      | "ask"     | false
  now      | "now."    | false
  family   | "李"      | true
  given    | "明"      | true
}

// A word with what follows it in each version. It may begin a mark on itself and up to two more.
data Wrapped { term: Term, was: Spacing, now: Spacing, marked: Int, reason: Reason }
  where 0 <= marked <= 3

type Correction = nothing | respelled | deleted | doubled | punctuated

fn gap_after(i: Int, all: [Wrapped], spacing: Spacing) -> Str {
  is_chinese = all[i].term.is_chinese and all.get(i + 1)?.term.is_chinese == true
  if is_chinese and spacing is :space { "" } else { spacing.text }
}

// The words are given as they're spelled, and each mark is worked out from its words' positions.
fn wrapped(all: [Wrapped], spellings: [Text], is_new: Bool) -> Document {
  var text = "", starts = List<Size>(), ends = List<Size>(), marks = List<Mark>()
  for i, word in all {
    starts.push(text.size)
    text.add(spellings[i])
    ends.push(text.size)
    text.add(gap_after(i, all, if is_new { word.now } else { word.was }))
  }

  for i, word in all {
    if word.marked == 0 { continue }
    span = Span { start: starts[i], end: ends[min(all.size, i + word.marked) - 1] }
    marks.push(Mark { span, reason: word.reason })
  }

  Document { id: 2, text, marks }
}

fn is_marked(at: Int, all: [Wrapped]) -> Bool {
  for i in 0..=at {
    if at < i + all[i].marked { return true }
  }

  false
}

// The word at `at` is corrected, unless it's marked. It's misspelled "teh", like no other.
fn check_rewrap(all: [Wrapped], at: Int, correction: Correction) {
  var was = all.map(it => Text(it.term.text)), now = all.map(it => Text(it.term.text))
  if correction is not :nothing and not is_marked(at, all) and not all[at].term.is_chinese {
    was[at] = "teh"
    now[at] = match correction {
      :respelled => all[at].term.text
      :doubled => "the the"
      :punctuated => "teh,"
      else => ""
    }
  }

  (before, after) = (wrapped(all, was, is_new: false), wrapped(all, now, is_new: true))
  expect carried(before, after.text).marks == after.marks

  // Breaking a line of Chinese makes other words of it, so a marked one may come to show more.
  if edit_words.keys(wrapped(all, now, is_new: false).text) == edit_words.keys(after.text) {
    expect retyped(before, after.text).marks == after.marks
  }
}

test "a rewrap leaves each mark on its own words, even with an unmarked word corrected" (
  first: Wrapped,
  rest: List<Wrapped>,
  at: u8,
  correction: Correction,
) {
  check_rewrap([first] + rest, Int(at) % (rest.size + 1), correction)
}

test "a rewrapped mark stays, though a correction beside it makes the same word" {
  expect redacted(retyped(marked("teh\n\nBob Bob\n", "Bob"), "Bob Bob Bob "))
    == "Bob [personal] Bob "
}

test "a rewrap leaves each mark in place in a long document that has one name all through it" (
  seed: u32,
  correction: Correction,
) {
  var rng = random.new(seed), all = List<Wrapped>()
  for _ in 0..40 {
    for term in [Term.ask, Term.bob, Term.jones, Term.now] {
      all.push(Wrapped {
        term,
        was: if rng.below(30) == 0 { :line } else { :space },
        now: if rng.below(30) == 0 { :line } else { :space },
        marked: if term is :bob and rng.below(3) > 0 { 2 } else { 0 },
        reason: Reason.all[rng.below(3)],
      })
    }
  }

  check_rewrap(all, rng.below(all.size), correction)
}
