import ./redaction { redact }

// Each spelling says which word it is, so these tests don't rely on src/words.stet.
table Spelling | text: Str | word: Str {
  dana         | "Dana"    | "dana"
  shouted      | "DANA"    | "dana"
  longer       | "Danaë"   | "danae"
  reyes        | "Reyes"   | "reyes"
  accented     | "Réyes"   | "reyes"
  number       | "14"      | "14"
  the          | "the"     | "the"
  gate         | "gate"    | "gate"
}

table Gap   | text: Str {
  space     | " "
  comma     | ", "
  hyphen    | "-"
  paragraph | "\n\n"
}

// A few words, which an edit may move, turn round, delete or add to.
data Clause {
  first: Spelling,
  rest: List<(Gap, Spelling)>,
  end: Gap,
  is_marked: Bool,
  new_place: u8,
  change: Change,
} where rest.size <= 3

type Change = unchanged | turned_round | deleted | first_retyped(Spelling) | followed_by(Spelling)

// Each clause is marked for a reason of its own, by which its mark can be told from the others.
type Clauses = List<Clause> where it.size <= 8

fn joined(first: Spelling, rest: [(Gap, Spelling)]) -> Text {
  "{first.text}{rest.map(((gap, next)) => "{gap.text}{next.text}").join("")}"
}

fn original(clauses: [Clause]) -> Document {
  var text = "", marks = List<Mark>()
  for i, clause in clauses {
    start = text.size
    text.add(joined(clause.first, clause.rest))
    if clause.is_marked {
      marks.push(Mark { span: Span { start, end: text.size }, reason: Reason.all[i] })
    }

    text.add(clause.end.text)
  }

  Document { id: 2, text, marks }
}

fn edited(clauses: [Clause]) -> Text {
  var text = ""
  for clause in clauses.sorted_by(it => it.new_place) {
    text.add(match clause.change {
      :unchanged => joined(clause.first, clause.rest)
      :turned_round =>
        clause.rest.map(((gap, next)) => "{next.text}{gap.text}").join("") + clause.first.text
      :deleted => ""
      :first_retyped(first) => joined(first, clause.rest)
      :followed_by(last) => "{joined(clause.first, clause.rest)} {last.text}"
    })

    text.add(clause.end.text)
  }

  text
}

fn times_in(text: Str, word: Str) -> Int {
  typed = text.replace(",", " ").replace("-", " ")
  typed.words().list().count(run => Spelling.all.any(it => it.text == run and it.word == word))
}

fn times_public(typed: Document, word: Str) -> Int {
  redact(typed.text, typed.marks).sum(passage => times_in(passage.text, word))
}

fn times_withheld(typed: Document, reason: Reason, word: Str) -> Int {
  typed.marked_phrases().filter(it => it.reason == reason).sum(it => times_in(it.text, word))
}

test "no save takes a word out of a mark and leaves it showing more often" (clauses: Clauses) {
  before = original(clauses)
  after = before.retyped(edited(clauses))
  for mark in before.marks {
    for word in Spelling.all.map(it => it.word) {
      expect times_public(after, word) <= times_public(before, word)
        or times_withheld(after, mark.reason, word) >= times_withheld(before, mark.reason, word)
    }
  }
}
