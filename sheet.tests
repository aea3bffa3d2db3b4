import ./amounts { totalled }
import ./block { Note, Parts, footnote }

fn line(amount: Money, take note_lines: List<Text> = []) -> Block {
  notes: List<Note> = if note_lines.is_empty() { [] } else { [footnote(1, note_lines)] }

  Block(Parts {
    repeated: Frozen.of(["Peru (continued)"]),
    text: "Pumps",
    amounts: [amount],
    notes,
  })
}

test "the headings are repeated above the first block alone" {
  var sheet = Sheet(10, [totalled(26)], [100]), tail = Tail {}
  sheet.place(line(2.50), edit tail)
  sheet.place(line(-0.01), edit tail)
  expect sheet.body is [:heading("Peru (continued)"), :row(_), :row(_)]
  expect sheet.brought_forward == [100] and sheet.carried_forward == [102.49]
}

test "a footnote fills the page, and the rest goes on the next" {
  var first = Sheet(5, [totalled(26)], [0]), tail = Tail {}
  first.place(line(1, ["a", "b", "c"]), edit tail)
  first.continue_note(edit tail)
  expect first.notes.map(line => line.text) == ["a", "b"]
  expect first.blank_lines() == 0

  var second = Sheet(5, [totalled(26)], [1])
  second.continue_note(edit tail)
  expect second.notes == [NoteLine { number: 1, is_first: false, text: "c" }]
  expect tail.lines.is_empty()
}
