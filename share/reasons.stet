// Why a passage may be withheld. Visitors see these, so they're a fixed list, which can't give away
// what it hides. A placeholder lists its reasons in this order.

pub table Reason | label: Str            | meaning: Str {
  personal       | "Personal details"    | "It would identify a private person, or say how to reach them."
  medical        | "Medical"             | "It's about someone's health or their care."
  source         | "Confidential source" | "It would identify someone who spoke in confidence."
  investigation  | "Investigation"       | "It would harm an investigation or a trial."
  legal          | "Legal advice"        | "It's privileged advice from a lawyer."
  commercial     | "Commercial"          | "It's a trade secret, or a price that was given in confidence."
  security       | "Security"            | "It would put people, buildings or systems at risk."
  deliberation   | "Internal advice"     | "It's frank advice that was given before a decision."
}

// Gives each of the reasons once, in the table's order.
pub fn in_order(reasons: [Reason]) -> List<Reason> { Reason.all.filter(it => reasons.has(it)) }

pub fn labels(reasons: [Reason]) -> Text { reasons.map(it => it.label).join(", ") }
