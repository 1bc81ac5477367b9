import ./testing/samples { file_with, mark, memo, place_of }

test "a passage is marked once for each reason, and each mark is removed by itself" {
  var file = file_with(["Ask Jo Wu"])
  for reason in [Reason.personal, Reason.source, Reason.personal] {
    mark(edit file, 2, "Jo Wu", reason)
  }

  expect file.mark_count() == 2
  file.remove_mark(place_of(file, 2, "Jo Wu"), :personal)
  expect file.document(2).marked_phrases() == [Phrase { text: "Jo Wu", reason: :source }]
}

test "a mark is refused if it's blank, outside the text, or cuts a character in two" {
  var file = file_with(["Zoë Wu"])
  (start, end) = each((10, 11), (11, 14), (6, 9))
  place = Place { document_id: 2, version: 1, span: Span { start, end } }
  expect file.add_mark(place, :personal) fails e and e.kind is :invalid
}

test "a mark is refused if the text has changed since it was selected" {
  var file = file_with(["Ask Jo Wu"])
  place = place_of(file, 2, "Jo Wu")
  file.retype_document(2, memo("Please ask Jo Wu"))
  expect file.add_mark(place, :personal) fails e and e.message.contains("just edited")
}

test "the cover sheet stays, and a removed document's id isn't used again" {
  var file = file_with(["One"])
  expect file.remove_document(cover_id) fails e and e.message.contains("cover sheet")
  file.remove_document(2)
  expect file.add_document(memo("Two")) == 3
}

test "a full file takes no more text, documents or marks" {
  var long = file_with([])
  for _ in 0..6 { _ = long.add_document(memo("x".repeat(49_990))) }
  expect long.add_document(memo("x".repeat(50))) fails e and e.message.contains("300,000")
  long.retype_document(2, memo("x".repeat(50_000)))
  expect long.retype_document(3, memo("x".repeat(50_000))) fails calls.CallError(e)
    and e.message.contains("300,000")

  var many = file_with(["x"; 99])
  expect many.add_document(memo("x")) fails e and e.message.contains("100 documents")

  long.documents[1].marks =
    List.filled_by(3_000, i => Mark { span: Span { start: i, end: i + 1 }, reason: :legal })
  expect mark(edit long, 3, "Memo") fails e and e.message.contains("3,000 marks")
}

test "an edit that makes two marks of one can't take a file past its limit" {
  var file = file_with(["Ask Smyth now.", "x".repeat(2_999)])
  file.documents[2].marks =
    List.filled_by(2_999, i => Mark { span: Span { start: i, end: i + 1 }, reason: :legal })
  mark(edit file, 2, "Smyth")
  expect file.retype_document(2, memo("Ask Smith now. Not Smyth.")) fails calls.CallError(e)
    and e.message.contains("3,000 marks")
  file.retype_document(2, memo("Ask Smith now."))
  expect file.mark_count() == 3_000
}
