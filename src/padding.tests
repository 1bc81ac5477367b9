import ../share/span { Span }
import ./case_file { CaseFile, cover_id }
import ./document { Document }
import ./redaction { Mark }
import ./testing/samples { file_with, mark, written }
import ./testing/typing { chars_with }

type Padding = List<Space> where it.size <= 5

table Space | text: Str {
  plain     | " "
  tab       | "\t"
  no_break  | "\u{a0}"
  wide      | "\u{3000}"
}

// A withheld name, with some padding on each side, and then any text at all.
data Cell { widths: (Padding, Padding), other_widths: (Padding, Padding), after: Text }

fn padded_copy(
  first: Str,
  cells: [Cell],
  widths: fn(Cell) -> (Padding, Padding),
) -> List<List<VisibleText>> {
  var text = Text(first), marks = List<Mark>()
  for cell in cells {
    (left, right) = widths(cell)
    text.add(" {left.map(it => it.text).join("")}")
    marks.push(Mark { span: Span { start: text.size, end: text.size + 2 }, reason: :personal })
    text.add("Jo{right.map(it => it.text).join("")}\t{cell.after}")
  }

  CaseFile { documents: [Document { id: cover_id, text, marks }] }.public_copy()
}

test "a public copy is the same however wide the padding beside what's withheld" (
  first: Text,
  cells: List<Cell>,
) {
  expect padded_copy(first, cells, it => it.widths)
    == padded_copy(first, cells, it => it.other_widths)
}

// The public copy of a document in which "Jo" is marked.
fn copy_without_jo(body: Str) -> Text {
  var file = file_with([body])
  mark(edit file, 2, "Jo")
  written(file.public_copy()[1]).trim_prefix("Memo\n\n")
}

test "any kind of space is cut to one plain one, or to none beside any kind of line break" {
  for space in chars_with("Zs") + ['\t'] {
    pad = "{space}{space}"
    expect copy_without_jo("a{pad}b{pad}Jo{pad}c{pad}") == "a{pad}b [personal] c{pad}"
    expect copy_without_jo("{pad}Jo{pad}") == "[personal]"
    for end in ["\n", "\r\n", "\r", "\u{b}", "\u{c}", "\u{85}", "\u{2028}", "\u{2029}"] {
      expect copy_without_jo("a{pad}{end}{pad}Jo{pad}{end}{pad}b")
        == "a{pad}{end}[personal]{end}{pad}b"
    }
  }
}

test "an invisible character stays, and doesn't shield the padding behind it" {
  expect copy_without_jo("a   \u{202a}Jo\u{202c}   b") == "a \u{202a}[personal]\u{202c} b"
  expect copy_without_jo("❤\u{fe0f}  Jo  \u{200b}  \n") == "❤\u{fe0f} [personal]\u{200b}\n"
  expect copy_without_jo("(Jo\u{200e})") == "([personal]\u{200e})"
}
