pub fn footnote(number: Int, take lines: List<Text>) -> Note {
  Note { number, text: Frozen.of(lines.join("\n")), lines: Frozen.of(lines) }
}

test "a block has its headings, its row, its subtotals and then a gap" {
  total = TotalLine { text: "Total", totals: [7.50, 0] }
  block =
    Block(Parts { headings: ["Peru"], text: "Pumps", amounts: [2.50, none], subtotals: [total] })
  row = RowLine { text: "Pumps", marks: [], amounts: [2.50, none] }
  expect block.lines == [:heading("Peru"), :row(row), :subtotal(total), :gap]
  expect block.amounts == [2.50, none]
}

test "only the rest of the last footnote may be left for a later page" {
  first = footnote(4, ["a", "b"])
  second = footnote(5, ["c", "d", "e"])
  block = Block(Parts { text: "Pumps", notes: [first, second] })
  expect block.lines == [:row(RowLine { text: "Pumps", marks: [4, 5], amounts: [] })]
  var tail = Tail {}
  start = start_notes(block.notes, edit tail)
  expect start.map(line => (line.number, line.is_first, line.text))
    == [(4, true, "a"), (4, false, "b"), (5, true, "c")]
  expect tail == Tail { number: 5, lines: Deque.of(["d", "e"]) }
}
