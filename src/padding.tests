import ../share/span { Span }
import ./case_file { CaseFile }
import ./document { Document }
import ./redaction { Mark }
import ./testing/samples { marked, written }
import ./testing/typing { chars_with }

fn public_copy(typed: Document) -> List<VisibleText> {
  CaseFile { documents: [typed] }.public_copy()[0]
}

type Padding = List<Space> where it.size <= 5

table Space | text: Str {
  plain     | " "
  tab       | "\t"
  no_break  | "\u{a0}"
  wide      | "\u{3000}"
}

// A withheld name, with some padding on each side, and then any text at all.
data Cell { widths: (Padding, Padding), other_widths: (Padding, Padding), after: Text }

fn padded_copy(
  first: Str,
  cells: [Cell],
  widths: fn(Cell) -> (Padding, Padding),
) -> List<VisibleText> {
  var text = Text(first), marks = List<Mark>()
  for cell in cells {
    (left, right) = widths(cell)
    text.add(" {left.map(it => it.text).join("")}")
    marks.push(Mark { span: Span { start: text.size, end: text.size + 2 }, reason: :personal })
    text.add("Jo{right.map(it => it.text).join("")}\t{cell.after}")
  }

  public_copy(Document { id: 2, text, marks })
}

test "a public copy is the same however wide the padding beside what's withheld" (
  first: Text,
  cells: List<Cell>,
) {
  expect padded_copy(first, cells, it => it.widths)
    == padded_copy(first, cells, it => it.other_widths)
}

test "any kind of space is cut to one plain one, or to none beside any kind of line break" {
  for space in chars_with("Zs") + ['\t'] {
    pad = "{space}{space}"
    expect written(public_copy(marked("a{pad}b{pad}Jo{pad}c{pad}", "Jo")))
      == "a{pad}b [personal] c{pad}"
    expect written(public_copy(marked("{pad}Jo{pad}", "Jo"))) == "[personal]"
    for end in ["\n", "\r\n", "\r", "\u{b}", "\u{c}", "\u{85}", "\u{2028}", "\u{2029}"] {
      expect written(public_copy(marked("a{pad}{end}{pad}Jo{pad}{end}{pad}b", "Jo")))
        == "a{pad}{end}[personal]{end}{pad}b"
    }
  }
}

test "an invisible character stays, and doesn't shield the padding behind it" {
  expect written(public_copy(marked("a   \u{202a}Jo\u{202c}   b", "Jo")))
    == "a \u{202a}[personal]\u{202c} b"
  expect written(public_copy(marked("❤\u{fe0f}  Jo  \u{200b}  \n", "Jo")))
    == "❤\u{fe0f} [personal]\u{200b}\n"
  expect written(public_copy(marked("(Jo\u{200e})", "Jo"))) == "([personal]\u{200e})"
}
