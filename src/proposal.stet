// What an officer is asked to confirm, when a save would change a line that holds marked text.
import ../share/reasons { Reason }
import ./document { Document }
import ./marked_lines
import ./redaction { Mark }

// What a save would replace, and with what. A confirmation is for just one of these.
pub data Outcome { old_version: Int, old_marks: List<Mark>, text: Text, marks: List<Mark> }

pub fn Outcome.new(before: Document, after: Document) -> Outcome {
  Outcome {
    old_version: before.version,
    old_marks: before.marks,
    text: after.text,
    marks: after.marks,
  }
}

// Some text that's hidden for these reasons, or that shows if there are none.
pub data Segment { text: Text, reasons: List<Reason> = [] }

// `changed_lines` are as they were, and `result` is the whole document as it would be.
pub data Proposal { outcome: Outcome, changed_lines: List<List<Segment>>, result: List<Segment> }

pub fn Proposal.new(before: Document, after: Document) -> Proposal {
  Proposal {
    outcome: Outcome(before, after),
    changed_lines: marked_lines.lost(before, after).map(line => segments(line.text, line.marks)),
    result: segments(after.text, after.marks),
  }
}

fn segments(text: Str, marks: [Mark]) -> List<Segment> {
  var all = List<Segment>(), done: Size = 0
  for hidden in redaction.hidden_stretches(text, marks) {
    all.push(Segment { text: text[done..hidden.start] })
    all.push(Segment { text: hidden.read(text), reasons: redaction.reasons_for(hidden, marks) })
    done = hidden.end
  }

  all.push(Segment { text: text[done..] })
  all
}
