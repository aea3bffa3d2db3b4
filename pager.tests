import ./amounts { totalled }
import ./block { Note, Parts, footnote }

// Rows share a footnote if they give the same height for it.
fn row(note_height: Int = 0) -> Block {
  lines = List.filled_by(note_height, at => "line {at}")
  notes: List<Note> = if note_height == 0 { [] } else { [footnote(note_height, lines)] }
  Block(Parts { text: "Pumps", amounts: [1], notes })
}

fn deal(room: Size, blocks: [Block]) -> List<Draft> {
  proved require all_fit_alone(blocks, room) and never_overflows(0, blocks, 0, totalled(26))

  Pager(room, [totalled(26)]).finish(blocks)
}

// How many lines each page has in its body, and in its footnotes.
fn shapes(drafts: [Draft]) -> List<(Int, Int)> {
  drafts.map(draft => (Int(draft.sheet.body.size), Int(draft.sheet.notes.size)))
}

test "pages are numbered, and each brings forward what the last one carried" {
  drafts = deal(3, List.filled(7, row()))
  expect drafts.map(draft => draft.number) == [1, 2, 3]
  expect drafts.map(draft => draft.sheet.brought_forward) == [[0], [3], [6]]
  expect drafts.map(draft => draft.sheet.carried_forward) == [[3], [6], [7]]
  expect drafts.map(draft => draft.stage) == [:before_total, :before_total, :with_total]
}

test "rows that just fill the last page don't start another" {
  expect shapes(deal(3, List.filled(6, row()))) == [(3, 0), (3, 0)]
}

test "a report with no rows has one page" {
  expect deal(3, []).map(draft => draft.stage) == [:with_total]
}

test "a page comes out as soon as it has overflowed" {
  var pager = Pager(3, [totalled(26)])
  for _ in 0..4 { expect pager.add([row()]).is_empty() }
  expect pager.add([row()]).size == 1
}

test "a page whose footnote runs on comes out as soon as no more rows could share it" {
  var pager = Pager(5, [totalled(26)])
  for _ in 0..4 { expect pager.add([row(6)]).is_empty() }
  expect shapes(pager.add([row(6)])) == [(3, 1), (0, 4)]
}

test "a row waits for the next page if its footnote can't start on this one" {
  expect shapes(deal(4, [row(), row(), row(1)])) == [(2, 0), (1, 1)]
}

test "a long footnote ends before the next one starts" {
  expect shapes(deal(4, [row(6), row(1)])) == [(1, 2), (0, 3), (1, 2)]
}

test "a footnote that's shared starts once on each page that mentions it" {
  expect shapes(deal(6, List.filled(7, row(2)))) == [(3, 2), (3, 2), (1, 2)]
}

test "a footnote may run on after the report's total" {
  drafts = deal(4, [row(6)])
  expect shapes(drafts) == [(1, 2), (0, 3), (0, 1)]
  expect drafts.map(draft => draft.stage) == [:with_total, :after_total, :after_total]
}
