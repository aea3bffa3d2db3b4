import ./block { Parts, footnote }

fn line(notes: [Note]) -> Block {
  Block(Parts { repeated: Frozen.of(["Peru (continued)"]), text: "Pumps", notes })
}

test "a block's height is known before it's placed" {
  fill = Fill.of(0, [line([footnote(1, ["a", "b", "c"])])])
  expect (fill.body, fill.notes, fill.may_run_on) == (2, 1, 2)
  expect fill.least_height() == 4 and fill.height() == 6
}

test "only the first block's headings are repeated" {
  expect Fill.of(0, List.filled(4, line([]))).height() == 5
}

test "a page's last footnote is the last to start, and not the last to be mentioned" {
  (first, last) = (footnote(1, ["a"]), footnote(2, ["b", "c"]))
  fill = Fill.of(0, [line([first, last]), line([first])])
  expect fill.last_note_is_in(line([last])) and not fill.last_note_is_in(line([first]))
}
