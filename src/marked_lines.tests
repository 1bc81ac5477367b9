import ../share/reasons { Reason }

// Brackets show what's marked, as in "Ask [Jo].".
fn document(bracketed: Str, reason: Reason = :personal) -> Document {
  var text = "", marks = List<Mark>(), start: Size = 0
  for char in bracketed.chars {
    match char {
      '[' => start = text.size
      ']' => marks.push(Mark { span: Span { start, end: text.size }, reason })
      else => text.push_char(char)
    }
  }

  Document { id: 2, text, marks }
}

test "marked lines are the same if they've only moved, whatever happens to the others" {
  before = document("[Jo] and [Bo]\nplain\nZoë [Wu\nLi]")
  var after = document("new\n\nZoë [Wu\nLi]\n[Jo] and [Bo]\n")
  after.marks.reverse()
  expect not differ(before, after)
}

test "a line differs if its text does, or any of its marks" {
  before = document("Ask [Jo] Wu, Jo.")
  after = each(
    document("Ask [Jo] Wu, Jo!"),
    document("Ask [Jo Wu], Jo."),
    document("Ask Jo Wu, [Jo]."),
    document("Ask [Jo] Wu, [Jo]."),
    document("Ask Jo Wu, Jo."),
    document("Ask [Jo] Wu, Jo.", :legal),
    document("Ask [Jo]\nWu, Jo."),
  )
  expect differ(before, after) and differ(after, before)
  expect lost(before, after).map(it => it.text) == ["Ask Jo Wu, Jo."]
}

test "a line that stands twice counts twice" {
  (twice, once) = (document("[Jo]\n[Jo]"), document("[Jo]\nJo"))
  expect differ(twice, once) and differ(once, twice)
  expect lost(twice, once).size == 1 and lost(once, twice).is_empty()
}

test "lines that one mark runs across count as one" {
  before = document("[Bo]\nAsk [Jo\nWu] now")
  expect lost(before, document("[Bo]\nAsk [Jo]\n[Wu] now")).map(it => it.text) == ["Ask Jo\nWu now"]
}
