import ./block { Parts, footnote }

fn lines(count: Int, seam: Seam) -> List<Block> {
  List.filled(count, Block(Parts { seam, text: "Pumps" }))
}

fn line_with_note(note_height: Int) -> List<Block> {
  [Block(Parts { text: "Pumps", notes: [footnote(1, List.filled(note_height, "a"))] })]
}

fn on_page_of_20(blocks: [Block]) -> Int { choose_break(0, blocks, 20) }

test "a page is filled if one break is as good as another" {
  expect on_page_of_20(lines(21, :rows)) == 20
  expect on_page_of_20(lines(21, :inside_row)) == 20
}

test "blocks that all fit stay together" {
  expect on_page_of_20(lines(19, :rows) + lines(1, :outer_groups)) == 20
}

test "a page gives up a little to end with a group" {
  expect on_page_of_20(lines(18, :rows) + lines(1, :outer_groups) + lines(9, :rows)) == 18
  expect on_page_of_20(lines(17, :rows) + lines(1, :outer_groups) + lines(9, :rows)) == 20
  expect on_page_of_20(lines(19, :rows) + lines(1, :inner_groups) + lines(9, :rows)) == 19
  expect on_page_of_20(lines(18, :rows) + lines(1, :inner_groups) + lines(9, :rows)) == 20
}

test "a group's last row takes another with it" {
  expect on_page_of_20(lines(20, :rows) + lines(1, :lone_row)) == 19
}

test "a row is split only if keeping it whole would leave a large hole" {
  expect on_page_of_20(lines(13, :rows) + lines(9, :inside_row)) == 12
  expect on_page_of_20(lines(12, :rows) + lines(9, :inside_row)) == 20
}

test "a footnote is split only if keeping it whole would leave a large hole" {
  expect on_page_of_20(lines(12, :rows) + line_with_note(9)) == 12
  expect on_page_of_20(lines(11, :rows) + line_with_note(9)) == 12
}

test "a footnote that's shared takes its room once" {
  expect on_page_of_20(List.filled(21, line_with_note(4)[0])) == 15
}

test "a footnote runs on from the latest line that has its mark and leaves room for its start" {
  expect on_page_of_20(List.filled(21, line_with_note(30)[0])) == 18
  expect on_page_of_20(line_with_note(30) + lines(3, :rows) + line_with_note(30) + lines(20, :rows))
    == 5
}

test "a shared footnote doesn't run on from a line whose later footnote needs it to be whole" {
  both = Block(Parts { text: "Pumps", notes: line_with_note(30)[0].notes + [footnote(2, ["b"])] })
  expect on_page_of_20(line_with_note(30) + line_with_note(30) + [both] + line_with_note(30)) == 2
}

test "a shared footnote that just fits under one row is kept whole, since that's cheaper" {
  expect on_page_of_20(List.filled(21, line_with_note(18)[0])) == 1
}

test "a page that has the end of a footnote takes no blocks, if that's cheaper" {
  long_row = lines(1, :rows) + lines(29, :inside_row)
  expect choose_break(11, long_row, 20) == 0
  expect choose_break(10, long_row, 20) == 9
}

test "an empty page takes blocks, even if ending above them would be cheaper" {
  expect choose_break(0, lines(1, :outer_groups) + lines(9, :inside_row), 3) == 3
}

test "a page that's full of an earlier footnote takes no blocks" {
  expect choose_break(19, lines(1, :rows), 20) == 0
}
