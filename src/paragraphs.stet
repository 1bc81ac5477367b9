// Finds where paragraphs start. They're counted as a visitor sees them, in the office too, since a
// gap in the numbers would tell how long a hidden stretch was.
import ../share/span { Span }
import ./characters
import ./character_kinds

// Where each paragraph's first line starts, in the text below a title.
pub fn starts(body: Str) -> List<Size> {
  claim every position: Size { result.has(position) == starts_paragraph(body, position) }
  claim every i in 1..result.size { result[i - 1] < result[i] }

  var found = List<Size>(), line_start: Size = 0, follows_blank = true
  while line_start < body.size {
    invariant line_start > body.size or starts_line(body, line_start)
    invariant line_start > body.size or follows_blank == is_after_blank(body, line_start)
    invariant every position: Size {
      found.has(position) == (position < line_start and starts_paragraph(body, position))
    }

    invariant every start in found { start < line_start }
    invariant every i in 1..found.size { found[i - 1] < found[i] }

    line_end = characters.run_end(body, line_start, it => it != '\n')
    is_blank = characters.run_end(body, line_start, is_spacing) == line_end
    if follows_blank and not is_blank { found.push(line_start) }
    (line_start, follows_blank) = (line_end + 1, is_blank)
  }

  found
}

fn is_spacing(char: Char) -> Bool { char != '\n' and character_kinds.is_unseen(char) }

// Where the public copy's paragraphs start in a document's full text. As in that copy, the title
// runs to the first line break that's shown.
pub fn starts_in_document(text: Str, hidden: [Span]) -> List<Size> {
  // A hidden line break starts none, and so the numbers don't tell of it.
  claim every start in result {
    every stretch in hidden { not (stretch.start < start <= stretch.end) }
  }

  shown = blacked_out(text, hidden)
  body_start = (shown.find('\n') else return []) + 1
  starts(shown[body_start..]).map(start => body_start + start)
}

// Each hidden byte gives way to a letter, so the rest of the text stays where it is.
fn blacked_out(text: Str, hidden: [Span]) -> Text {
  claim result.size == text.size
  claim every at in 0..text.size {
    result[at] == if is_hidden(at, hidden) { 'x' } else { text[at] }
  }

  var shown = ""
  for stretch in hidden {
    shown.add(text[shown.size..stretch.start])
    shown.add("x".repeat(stretch.end - stretch.start))
  }

  shown + text[shown.size..]
}

// ## What the claims mean

// Whether a line that isn't blank starts here, and is the first or comes after a blank one.
spec fn starts_paragraph(body: Str, position: Int) -> Bool {
  starts_line(body, position)
    and (any seen in position..body.size {
      is_seen(body, seen) and (every at in position..seen { body.bytes.get(at) != '\n' })
    })
    and is_after_blank(body, position)
}

spec fn is_after_blank(body: Str, position: Int) -> Bool {
  position == 0
    or (any above in 0..position {
      starts_line(body, above) and (every at in above..position { not is_seen(body, at) })
    })
}

spec fn starts_line(body: Str, position: Int) -> Bool {
  position == 0 or body.bytes.get(position - 1) == '\n'
}

spec fn is_seen(body: Str, position: Int) -> Bool {
  characters.is_at(body, position, char => not character_kinds.is_unseen(char))
}

spec fn is_hidden(position: Int, hidden: [Span]) -> Bool {
  any stretch in hidden { stretch.start <= position < stretch.end }
}
