// A made-up file to learn on. It's partly marked, and has each kind of repeat of a whole detail.
import server/backend { Tx, User }
import ../share/reasons { Reason }
import ../share/span { Span }
import ./access
import ./case_file { CaseFile, Place }
import ./document { Wording }
import ./saving
import ./state { State }

// Returns the new file's id.
export mutation add(_user: User, edit db: State, edit tx: Tx) -> Text {
  access.check_is_supervisor(tx, "add a practice file")
  saving.save_new(edit db, edit tx, practice_file(), "added this practice file")
}

fn practice_file() -> CaseFile {
  var file = CaseFile(cover)
  add_marked(edit file, report, [
    ("Maria Okonkwo", :personal),
    ("a fractured wrist", :medical),
    ("Rose", :source),
    ("555 0142", :personal),
    ("4471", :security),
  ])
  add_marked(edit file, statement, [])
  add_marked(edit file, letter, [
    ("$184,500", :commercial),
    ("Counsel advises that we would lose a claim, and should settle for up to $184,500", :legal),
  ])
  file
}

// Marks just the first place that has each phrase.
fn add_marked(edit file: CaseFile, wording: Wording, phrases: [(Str, Reason)]) {
  document_id = file.add_document(wording)
  for (phrase, reason) in phrases {
    start = wording.as_text().find_bytes(phrase) else panic("the phrase is in the document")
    span = Span { start, end: start + phrase.size }
    file.add_mark(Place { document_id, version: 1, span }, reason)
  }
}

const cover = Wording {
  title: "Practice file: the Pier 4 gangway collapse",
  body: "Reports, statements and letters about the collapse of a passenger gangway on October 14. The people and the events in this file are made up.",
}

const report = Wording {
  title: "Harbor master's incident report",
  body: """
    At 7:52 on the morning of October 14, the passenger gangway at Pier 4 came away from its upper hinge while the early ferry was boarding. Eleven people were on it. One of them, Maria Okonkwo, fell onto the pontoon and was taken to hospital with a fractured wrist.

    A member of the maintenance crew, whom I will call Rose, came to my office that afternoon. Rose says that the bolts were reported in June, and that the work order was closed without a repair.

    The pier was closed at 8:05, and passengers were sent to the Rose Street landing. Engineers entered by the service gate (code 4471) and found that two of the four hinge bolts had rusted through.

    The injured passenger can be reached on 555 0142. I recommend that every gangway of this design is inspected before the winter timetable begins.
    """,
}

const statement = Wording {
  title: "Statement of MARIA OKONKWO",
  body: """
    I take the early ferry every weekday. On October 14 I was about halfway down the gangway when I heard a crack behind me, and the floor dropped to the left.

    The hospital told me that I had a fractured
    wrist, and I was off work for six weeks. Nobody from the harbor has called, though I left my number, 555-0142, on two occasions.

    Signed, Maria  Okonkwo
    """,
}

const letter = Wording {
  title: "Letter to the Harbor Board",
  body: """
    Dear members of the Board,

    The inspection of the remaining gangways is complete. Three more have been closed, and the cost of repairs rose sharply as a result. No question of prosecution has been raised.

    We have now heard from the lawyers for Maria Okon-
    kwo. Counsel advises that we would lose a claim, and should settle for up to $184,500. I ask the Board to decide at its December meeting.

    Yours sincerely,
    The Director of Operations
    """,
}
