// The addresses of passages on the marking screen.
import router
import ../../share/span { Span }
import ../../src/case_file { Place }
import ../../src/documents { ShownDocument }

// The id of the run of text that starts where this span does.
pub fn anchor(span: Span) -> HtmlName { "at-{span.start}" }

// Several repeats can start at one place, and other words may be there in another version.
pub fn address_of(file_id: Str, place: Place) -> Href {
  Place { document_id, version, span } = place
  "/files/{file_id}/documents/{document_id}?version={version}&end={span.end}#{anchor(span)}"
}

// The repeat that the page's own address names, if it's still there.
pub fn linked_repeat(shown: ShownDocument) -> Span? {
  if router.query("version") != "{shown.version}" { return none }
  (start, end) = (router.fragment(), router.query("end"))
  (shown.open_repeats + shown.cleared).first_where(it => start == anchor(it) and end == "{it.end}")
}
