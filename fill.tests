import ./block { Parts, footnote }

fn line(notes: [Note]) -> Block {
  Block(Parts { repeated: Frozen.of(["Peru (continued)"]), text: "Pumps", notes })
}

test "a block's height is known before it's placed" {
  fill = Fill.of(0, [line([footnote(1, ["a", "b", "c"])])])
  expect (fill.body, fill.notes, fill.may_run_on) == (2, 1, 2)
  expect fill.least_height() == 4 and fill.height() == 6
}

test "only the first block's headings are repeated" {
  expect Fill.of(0, List.filled(4, line([]))).height() == 5
}

test "a footnote may run on only while the last block has its mark" {
  (first, last) = (footnote(1, ["a"]), footnote(2, ["b", "c"]))
  var fill = Fill.of(0, [line([first, last])])
  expect fill.ends_at_last_mark
  fill.add(line([first]))
  expect not fill.ends_at_last_mark
  fill.add(line([last]))
  expect fill.ends_at_last_mark
}
