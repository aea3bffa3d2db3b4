// A row as the caller gives it, and as lines that fit the page.

import ./block { Money }
import ./layout { Format }

// Text is UTF-8. The library copies what it keeps, so the caller may reuse its buffers.
pub data Row {
  // A name for each of the layout's levels, outermost first. A group lasts for as long as the rows
  // have the same bytes for its name, and for the names of the groups around it.
  groups: [[u8]],
  description: [u8],
  amount: Money,
}

pub type BadRow =
  // The row doesn't have one name for each level.
  | wrong_group_count
  | not_utf8
  // The headings and subtotals of the row's groups would leave no room for it on a page.
  | names_too_long
  // A subtotal or the report's total wouldn't fit in 64 bits.
  | total_too_large

pub fn decode(bytes: [u8]) -> Str fails BadRow { bytes.utf8() else fail :not_utf8 }

pub data WrappedRow { lines: List<Text>, amount: Money } where lines.size >= 1

pub fn wrap_row(row: Row, format: Format) -> WrappedRow fails BadRow {
  claim if succeeds { result.amount == row.amount }

  var lines = format.description(decode(row.description))
  if lines.is_empty() { lines.push(format.row_indent()) }
  WrappedRow { lines, amount: row.amount }
}
