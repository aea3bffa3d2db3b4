import ./amounts { totalled }
import ./block { Note, Parts, footnote }

// The block for a row of one line. Rows share a footnote if they give the same height for it.
fn line(note_height: Int = 0) -> Block {
  lines = List.filled_by(note_height, at => "line {at}")
  notes: List<Note> = if note_height == 0 { [] } else { [footnote(note_height, lines)] }
  Block(Parts { text: "Pumps", amounts: [1], notes })
}

fn drafts_of(room: Size, blocks: [Block]) -> List<Draft> {
  proved require all_fit_alone(blocks, room) and never_overflows(0, blocks, 0, totalled(26))

  Pager(room, [totalled(26)]).finish(blocks)
}

// How many lines each page has in its body, and in its footnotes.
fn shapes(drafts: [Draft]) -> List<(Int, Int)> {
  drafts.map(draft => (Int(draft.sheet.body.size), Int(draft.sheet.notes.size)))
}

test "pages are numbered, and each brings forward what the last one carried" {
  drafts = drafts_of(3, List.filled(7, line()))
  expect drafts.map(draft => draft.number) == [1, 2, 3]
  expect drafts.map(draft => draft.sheet.brought_forward) == [[0], [3], [6]]
  expect drafts.map(draft => draft.sheet.carried_forward) == [[3], [6], [7]]
  expect drafts.map(draft => draft.stage) == [:before_total, :before_total, :with_total]
}

test "rows that just fill the last page don't start another" {
  expect shapes(drafts_of(3, List.filled(6, line()))) == [(3, 0), (3, 0)]
}

test "a report with no rows has one page" {
  expect drafts_of(3, []).map(draft => draft.stage) == [:with_total]
}

test "a page comes out as soon as it has overflowed" {
  var pager = Pager(3, [totalled(26)])
  for _ in 0..4 { expect pager.add([line()]).is_empty() }
  expect pager.add([line()]).size == 1
}

test "a page whose footnote runs on comes out as soon as no more rows could share it" {
  var pager = Pager(5, [totalled(26)])
  for _ in 0..4 { expect pager.add([line(6)]).is_empty() }
  expect shapes(pager.add([line(6)])) == [(3, 1), (0, 4)]
}

test "a row waits for the next page if its footnote can't start on this one" {
  expect shapes(drafts_of(4, [line(), line(), line(1)])) == [(2, 0), (1, 1)]
}

test "a long footnote ends before the next one starts" {
  expect shapes(drafts_of(4, [line(6), line(1)])) == [(1, 2), (0, 3), (1, 2)]
}

test "a footnote that's shared starts once on each page that mentions it" {
  expect shapes(drafts_of(6, List.filled(7, line(2)))) == [(3, 2), (3, 2), (1, 2)]
}

test "a footnote may run on after the report's total" {
  drafts = drafts_of(4, [line(6)])
  expect shapes(drafts) == [(1, 2), (0, 3), (0, 1)]
  expect drafts.map(draft => draft.stage) == [:with_total, :after_total, :after_total]
}
