// Decides whether a row is accepted, and changes nothing. The code comes first, and then the rules
// that it's proved to follow, which do their own counting.

part proofs/refusals

import ./amounts { Column, Money, amount_at, amounts_fit, overflows, totals_fit }
import ./block { Note, pinned_lines }
import ./contents { are_labeled, same_names }
import ./groups { Group, Groups, are_new_groups, new_groups }
import ./layout { Format, Labels, room_needed }
import ./row { BadRow, Row, WrappedRow, all_printable, all_utf8, notes_in, wrap_row }

// It keeps the first `kept` groups of the row before, and begins `opened`.
pub data AcceptedRow { wrapped: WrappedRow, kept: Size, opened: List<Group> }

// The row before is in `groups` and has the footnotes `above`. The report has come to `totals`, and
// has had `earlier_notes`. If a row has several faults, the order here decides which is given.
pub fn accept(
  row: Row,
  format: Format,
  groups: Groups,
  totals: [Money],
  above: [Note],
  earlier_notes: Int,
) -> AcceptedRow fails BadRow {
  proved require are_labeled(groups.open, format) and totals_fit(totals, format.grid.columns)
  proved require every group in groups.open { totals_fit(group.totals, format.grid.columns) }
  proved require earlier_notes >= 0 and all_printable(above, format.grid)
  claim if fails BadRow(fault) { has_fault(row, fault, format, groups.open, totals) }
  claim if succeeds {
    every fault: BadRow { not has_fault(row, fault, format, groups.open, totals) }
  }

  claim if succeeds {
    row.groups.size == format.levels.size
      and same_names(groups.open, row.groups, result.kept)
      and not same_names(groups.open, row.groups, result.kept + 1)
      and are_new_groups(result.opened, row.groups, result.kept, format)
  }

  claim if succeeds {
    result.wrapped.amounts == row.amounts
      and result.wrapped.is_all_of(row, format, above, earlier_notes)
  }

  // What's accepted fits the paper's height, its width and its columns.
  claim if succeeds {
    fits_page(result.wrapped, groups.open[..result.kept] + result.opened, format.room)
  }

  claim if succeeds {
    all_printable(notes_in(result.wrapped.lines), format.grid)
      and every line in result.wrapped.lines { line.fits(format.grid) }
  }

  claim if succeeds {
    amounts_fit(row.amounts, format.grid.columns) and every index in 0..format.grid.columns.size {
      not would_overflow(row, index, format.grid.columns, groups.open, totals)
    }
  }

  if row.groups.size != format.levels.size { fail :wrong_group_count }
  kept = groups.kept_by(row.groups)
  opened = new_groups(row.groups, kept, format)
  label_lines = groups.open[..kept].sum(group => group.labels.height())
    + opened.sum(group => group.labels.height())
  prove label_lines == lines_for_groups(groups.open[..kept] + opened)
  proof labels_are_of_names(groups.open[..kept] + opened, row.groups, format)
  spare_lines = format.room - room_needed(label_lines)
  if spare_lines < 0 { fail :names_too_long }

  wrapped = wrap_row(row, format, above, earlier_notes, spare_lines)
  check_amounts(row.amounts, format.grid.columns)
  check_totals(row, format.grid.columns, groups.open, kept, totals)
  AcceptedRow { wrapped, kept, opened }
}

fn check_amounts(amounts: [Money?], columns: [Column]) fails BadRow {
  claim succeeds == amounts_fit(amounts, columns)
  claim if fails BadRow(fault) {
    if amounts.size == columns.size {
      fault is :amount_too_wide(index) and is_first_too_wide(amounts, columns, index)
    } else {
      fault is :wrong_amount_count
    }
  }

  if amounts.size != columns.size { fail :wrong_amount_count }
  for index, column in columns {
    if amounts[index] is some(amount) and not column.has_room_for(amount) {
      fail :amount_too_wide(index)
    }
  }
}

// A group that the row begins needs no check, since its totals will be the row's own amounts.
fn check_totals(row: Row, columns: [Column], groups: [Group], kept: Size, totals: [Money])
    fails BadRow {
  proved require totals_fit(totals, columns) and row.amounts.size == columns.size
  proved require every group in groups { totals_fit(group.totals, columns) }
  proved require same_names(groups, row.groups, kept)
    and not same_names(groups, row.groups, kept + 1)
  claim if succeeds {
    every index in 0..columns.size { not would_overflow(row, index, columns, groups, totals) }
  }

  claim if fails BadRow(fault) {
    fault is :total_too_large(index)
      and would_overflow(row, index, columns, groups, totals)
      and every left in 0..index { not would_overflow(row, left, columns, groups, totals) }
  }

  for index, column in columns {
    if not column.is_totalled { continue }
    amount = row.amounts[index] else continue
    has_room = column.has_room_for_sum(totals[index], amount)
      and groups[..kept].all(group => column.has_room_for_sum(group.totals[index], amount))
    if not has_room { fail :total_too_large(index) }
  }
}

// Whether `fault` is true of `row`, after a row that's in `groups` and took the report to `totals`.
pub spec fn has_fault(
  row: Row,
  fault: BadRow,
  format: Format,
  groups: [Group],
  totals: [Money],
) -> Bool {
  columns = format.grid.columns
  match fault {
    :wrong_group_count => row.groups.size != format.levels.size
    :not_utf8 => not (all_utf8(row.groups) and is_utf8(row.description) and all_utf8(row.footnotes))
    :names_too_long => {
      labels =
        range_list(0, row.groups.size).sum(depth => lines_for_name(format, row.groups, depth))
      least_page(labels) > format.room
    }
    :wrong_amount_count => row.amounts.size != columns.size
    :amount_too_wide(index) => is_first_too_wide(row.amounts, columns, index)
    :total_too_large(index) => {
      amounts_fit(row.amounts, columns)
        and would_overflow(row, index, columns, groups, totals)
        and every left in 0..index { not would_overflow(row, left, columns, groups, totals) }
    }
  }
}

spec fn is_first_too_wide(amounts: [Money?], columns: [Column], index: Int) -> Bool {
  0 <= index < columns.size
    and not columns[index].holds(amount_at(amounts, index))
    and every left in 0..index { columns[left].holds(amount_at(amounts, left)) }
}

// In this column, the row would overflow the report's total, or that of a group that goes on.
pub spec fn would_overflow(
  row: Row,
  index: Int,
  columns: [Column],
  groups: [Group],
  totals: [Money],
) -> Bool {
  overflows(totals, row.amounts, columns, index)
    or any depth in 0..min(groups.size, row.groups.size) {
      same_names(groups, row.groups, depth + 1)
        and overflows(groups[depth].totals, row.amounts, columns, index)
    }
}

// Each line of the row fits on one page, along with the footnotes that it pins.
pub spec fn fits_page(row: WrappedRow, groups: [Group], room: Int) -> Bool {
  every line in row.lines {
    least_page(lines_for_groups(groups)) + pinned_lines(line.notes) <= room
  }
}

// The room for one line of a row that has a footnote, where its groups' labels take `label_lines`.
spec fn least_page(label_lines: Int) -> Int {
  (row_line, footnote_rule, footnote_line) = (1, 1, 1)
  gap_after_subtotals = min(label_lines, 1)
  label_lines + row_line + gap_after_subtotals + footnote_rule + footnote_line
}

// The most lines that one group's labels take on a page: one of its headings, and its subtotal.
spec fn lines_for_labels(labels: Labels) -> Int {
  max(labels.heading.size, labels.continued.size) + labels.subtotal.size
}

// The same, for all of these groups.
pub spec fn lines_for_groups(groups: [Group]) -> Int {
  groups.sum(group => lines_for_labels(group.labels))
}

// The same, for the group that a row's name at `depth` would be in, even if the row is refused.
spec fn lines_for_name(format: Format, names: [[u8]], depth: Int) -> Int {
  if 0 <= depth < min(names.size, format.levels.size)
      and names[depth].utf8() is some(name)
      and format.labels(depth, name) returns _ {
    lines_for_labels(format.labels(depth, name))
  } else {
    0
  }
}
