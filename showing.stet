// What it means for a page's text to show its sheet. Only claims use this. It reads the lines that
// the caller gets, and shares no code with page.stet or grid.stet, which write them.

import ./amounts { Money, amounts_fit, total_at, totals_fit }
import ./block { Block, Line, NoteLine }
import ./grid { Grid }
import ./layout { Format }
import ./measure { all_fit, fits, width_of }
import ./pager { Draft }
import ./row { note_text_fits }
import ./sheet { Sheet }

pub spec fn lines_of(text: Str) -> [[u8]] { text.bytes.parts('\n') }

// From the top, a page has its header, what's brought forward, its body and what's carried forward.
// Its footnotes are at the foot, under a rule, and all else is blank.
pub spec fn shows(lines: [[u8]], draft: Draft, format: Format) -> Bool {
  body = draft.sheet.body
  notes = draft.sheet.notes
  top = 1 + format.header.size
  bottom = top + 1 + body.size
  foot = format.height - notes.size
  rule = foot - min(notes.size, 1)

  // The last line feed has nothing after it.
  lines.size == format.height + 1
    and lines[format.height] == ""
    and bottom < rule
    and spans(lines[0], format.title, "Page " + signed_decimal(draft.number))
    and (every at, text in format.header { lines[1 + at] == text.bytes })
    and shows_brought(lines[top], draft, format.grid)
    and (every at, line in body { shows_line(lines[top + 1 + at], line, format.grid) })
    and shows_carried(lines[bottom], draft, format.grid)
    and (every at in bottom + 1..rule { lines[at] == "" })
    and (notes.size == 0 or shows_rule(lines[rule], notes[0]))
    and (every at, note in notes { shows_note(lines[foot + at], note) })
}

pub spec fn shows_brought(text: [u8], draft: Draft, grid: Grid) -> Bool {
  if draft.number == 1 or draft.stage is :after_total { return text == "" }
  shows_total(text, "Brought forward", draft.sheet.brought_forward, grid)
}

pub spec fn shows_carried(text: [u8], draft: Draft, grid: Grid) -> Bool {
  match draft.stage {
    :before_total => shows_total(text, "Carried forward", draft.sheet.carried_forward, grid)
    :with_total => shows_total(text, "Report total", draft.sheet.carried_forward, grid)
    :after_total => text == ""
  }
}

pub spec fn shows_line(text: [u8], line: Line, grid: Grid) -> Bool {
  match line {
    :heading(heading) => text == heading.bytes
    :row(row) => {
      left = row.text.bytes + written_marks(row.marks)
      text == lined_up(left, written_amounts(row.amounts), grid, ' ')
    }
    :subtotal(total) => shows_total(text, total.text, total.totals, grid)
    :gap => text == ""
  }
}

pub spec fn shows_rule(text: [u8], first: NoteLine) -> Bool {
  if first.is_first { return text == "--------" }
  text == "-------- " + written_mark(first.number) + " continued"
}

pub spec fn shows_note(text: [u8], line: NoteLine) -> Bool {
  mark = written_mark(line.number)
  text == (if line.is_first { mark } else { repeated_byte(' ', mark.size) }) + " " + line.text.bytes
}

// `text` is `left`, at least two spaces, and `right`.
pub spec fn spans(text: [u8], left: [u8], right: [u8]) -> Bool {
  spaces = text.size - left.size - right.size
  spaces >= 2 and text == left + repeated_byte(' ', spaces) + right
}

pub spec fn shows_total(text: [u8], label: [u8], totals: [Money], grid: Grid) -> Bool {
  text == lined_up(label, written_totals(totals, grid), grid, '.')
}

pub spec fn written_amounts(amounts: [Money?]) -> [[u8]] {
  amounts.map(entry => if entry is some(amount) { written(amount.units) } else { "-" })
}

// A column that isn't totalled has nothing.
pub spec fn written_totals(totals: [Money], grid: Grid) -> [[u8]] {
  range_list(0, totals.size).map(index => {
    is_totalled = grid.columns.get(index) is some(column) and column.is_totalled
    if is_totalled { written(total_at(totals, index)) } else { "" }
  })
}

// `left`, and then each cell that isn't empty, as far along as makes it end at its column's right
// edge. `leader` leads to the first of them, with a space at each end.
pub spec fn lined_up(left: [u8], cells: [[u8]], grid: Grid, leader: u8) -> [u8] {
  cell = cells.last() else return left
  before = lined_up(left, cells[..cells.size - 1], grid, leader)
  if cell.size == 0 { return before }
  gap = right_edge(grid, cells.size - 1) - width_of(before) - width_of(cell)
  filler = if before.size == left.size { leader } else { ' ' }
  before + " " + repeated_byte(filler, gap - 2) + " " + cell
}

// The last column ends at the paper's right edge, and each has two spaces before it.
pub spec fn right_edge(grid: Grid, at: Int) -> Int {
  later = grid.columns[min(max(at + 1, 0), grid.columns.size)..]
  grid.width - later.sum(column => 2 + column.width)
}

// An amount, as in -1,234.50.
pub spec fn written(cents: Int) -> [u8] {
  size = max(cents, -cents)
  digits = decimal_with_commas(size / 100) + "." + zero_padded(size % 100, 2)
  if cents < 0 { "-" + digits } else { digits }
}

pub spec fn written_mark(number: Int) -> [u8] { "[" + signed_decimal(number) + "]" }

pub spec fn written_marks(numbers: [Int]) -> [u8] {
  numbers.flat_map(number => " " + written_mark(number))
}

// The line will fit the paper once it's written, and each figure will fit its column.
pub spec fn line_fits(line: Line, grid: Grid) -> Bool {
  match line {
    :heading(text) => fits(text, grid.width)
    :row(row) => {
      fits(row.text.bytes + written_marks(row.marks), grid.text_width)
        and (row.amounts.size == 0 or amounts_fit(row.amounts, grid.columns))
    }
    :subtotal(total) => {
      fits(total.text, grid.text_width)
        and (total.totals.size == 0 or totals_fit(total.totals, grid.columns))
    }
    :gap => true
  }
}

pub spec fn note_fits(line: NoteLine, width: Int) -> Bool {
  fits(line.text, width - written_mark(line.number).size - 1)
}

pub spec fn sheet_fits(sheet: Sheet, grid: Grid) -> Bool {
  (every line in sheet.body { line_fits(line, grid) })
    and (every line in sheet.notes { note_fits(line, grid.width) })
}

pub spec fn block_fits(block: Block, grid: Grid) -> Bool {
  opaque

  all_fit(block.repeated, grid.width)
    and (every line in block.lines { line_fits(line, grid) })
    and (every note in block.notes { note_text_fits(note, grid.width) })
}
