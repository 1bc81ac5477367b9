fn paragraph(number: Int?, pieces: [Piece]) -> Paragraph { Paragraph { number, pieces } }

const box = Piece.withheld([:personal])

test "a paragraph has its indent and the blank lines after it" {
  expect numbered([:text("\n \n  One\n\n\nTwo\n")]) == [
    paragraph(none, [:text("\n \n")]),
    paragraph(1, [:text("  One\n\n\n")]),
    paragraph(2, [:text("Two\n")]),
  ]
  expect numbered([]).is_empty()
}

test "a placeholder can be a paragraph, and its line isn't blank" {
  expect numbered([box, :text("\n\nOne\n"), box, :text("\nStill\n\n"), box]) == [
    paragraph(1, [box, :text("\n\n")]),
    paragraph(2, [:text("One\n"), box, :text("\nStill\n\n")]),
    paragraph(3, [box]),
  ]
}

test "a hit that crosses a blank line is highlighted in both paragraphs" {
  expect numbered([:text("The "), :hit("north\n\ngate"), :text(".")])
    == [paragraph(1, [:text("The "), :hit("north\n\n")]), paragraph(2, [:hit("gate"), :text(".")])]
}
