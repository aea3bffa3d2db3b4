import ./block { footnote }
import ./layout { plain_layout }

// Unless a test says otherwise, a row has one amount, of 1.00.
pub fn row(
  groups: [[u8]],
  description: [u8],
  amounts: [Money?] = [1],
  footnotes: [[u8]] = [],
) -> Row {
  Row { groups, description, amounts, footnotes }
}

// Returns each line's text and marks, where a description may be 22 wide.
fn marked(
  description: Str,
  footnotes: [[u8]],
  spare_lines: Int = 50,
  above: [Note] = [],
) -> List<Text> {
  given = row([], description, [1], footnotes)
  wrapped = wrap_row(given, Format(plain_layout(50, 60, [])), above, 7, spare_lines)
  wrapped.lines.map(line => "{line.text}{line.notes.map(note => note.number)}")
}

test "marks go after the description's last line, and are numbered on from earlier rows" {
  expect marked("Pumps\nValves", ["a", "b"]) == ["Pumps[]", "  Valves[8, 9]"]
  expect marked("", ["a"]) == ["[8]"]
}

test "a blank footnote gets no mark" { expect marked("Pumps", ["", "a", " \n"]) == ["Pumps[8]"] }

test "marks that don't fit beside the description go on a line of their own" {
  expect marked("Pumps and turbines", ["a", "b"]) == ["Pumps and turbines[8]", "[9]"]
  expect marked("Pumps and generators", ["a", "b"]) == ["Pumps and generators[]", "[8, 9]"]
}

test "a mark gets its own line if its footnote couldn't start on the same page as the one before" {
  expect marked("Pumps", ["a\nb", "c"], 2) == ["Pumps[8, 9]"]
  expect marked("Pumps", ["a\nb", "c"], 1) == ["Pumps[8]", "[9]"]
  expect marked("Pumps", ["a\n".repeat(10), "c"]) == ["Pumps[8, 9]"]
  expect marked("Pumps", ["a\n".repeat(11), "c"]) == ["Pumps[8]", "[9]"]
}

test "shared marks are placed on lines like any others" {
  above = [footnote(3, ["a", "b"]), footnote(7, ["c"])]
  expect marked("Pumps", ["d", "c", "a\nb"], 3, above) == ["Pumps[3, 7, 8]"]
  expect marked("Pumps", ["d", "c", "a\nb"], 1, above) == ["Pumps[3]", "[7, 8]"]
  expect marked("Pumps and turbines", ["d", "c"], 3, above) == ["Pumps and turbines[7]", "[8]"]
}

test "a footnote that isn't UTF-8 is refused" {
  bad: List<u8> = [0xe9]
  expect marked("Pumps", [bad]) fails BadRow.not_utf8
}
