// The lemmas behind `every_figure_is_in_its_column`.

part of proved

proof fn line_has_figure(text: [u8], line: Line, grid: Grid, index: Int) {
  require shows_line(text, line, grid), line_fits(line, grid), 0 <= index < grid.columns.size
  claim has_figure_of(text, line, grid, index)

  if line is :row(row) and row.amounts.size > 0 {
    cells = written_amounts(row.amounts)
    prove every cell in cells { width_of(cell) == cell.size } by { ascii_is_its_size(cell) }
    cell_is_at_its_edge(row.text.bytes + written_marks(row.marks), cells, grid, ' ', index)
  }

  if line is :subtotal(subtotal) and subtotal.totals.size > 0 {
    total_is_at_its_edge(subtotal.text, subtotal.totals, grid, index)
  }
}

proof fn label_leaves_room(label: [u8], totals: [Money], grid: Grid, index: Int) {
  require is_ascii(label), label.size <= grid.text_width
  require totals_fit(totals, grid.columns), 0 <= index < grid.columns.size
  claim has_total(lined_up(label, written_totals(totals, grid), grid, '.'), totals, grid, index)

  ascii_is_its_size(label)
  total_is_at_its_edge(label, totals, grid, index)
}

proof fn total_is_at_its_edge(label: [u8], totals: [Money], grid: Grid, index: Int) {
  require width_of(label) <= grid.text_width
  require totals_fit(totals, grid.columns), 0 <= index < grid.columns.size

  spec cells = written_totals(totals, grid)
  claim has_total(lined_up(label, cells, grid, '.'), totals, grid, index)

  prove every cell in cells { width_of(cell) == cell.size }
  if grid.columns[index].is_totalled { cell_is_at_its_edge(label, cells, grid, '.', index) }
}

proof fn cell_is_at_its_edge(left: [u8], cells: [[u8]], grid: Grid, leader: Ascii, index: Int) {
  require width_of(left) <= grid.text_width, grid.holds(cells)
  require 0 <= index < cells.size, cells[index].size > 0
  decreases cells.size

  spec text = lined_up(left, cells, grid, leader)
  claim ends_at(text, cells[index], right_edge(grid, index))

  earlier = cells[..cells.size - 1]
  if index == earlier.size {
    ends_at_last_cell(left, cells, grid, leader)
    prove text[..text.size] == text and is_word_before(text, cells[index], text.size)
  } else {
    cell_is_at_its_edge(left, earlier, grid, leader, index)
  }
}

proof fn ends_at_last_cell(left: [u8], cells: [[u8]], grid: Grid, leader: Ascii) {
  require width_of(left) <= grid.text_width, grid.holds(cells)
  decreases cells.size

  spec width = width_of(lined_up(left, cells, grid, leader))
  spec edge = right_edge(grid, cells.size - 1)
  claim width <= edge
  claim if cells.last() is some(cell) and cell.size > 0 { width == edge }

  if cells.last() is some(cell) {
    before = lined_up(left, cells[..cells.size - 1], grid, leader)
    ends_at_last_cell(left, cells[..cells.size - 1], grid, leader)
    filler = if before.size == left.size { leader } else { ' ' }
    between = repeated_byte(filler, edge - width_of(before) - width_of(cell) - 2)
    ascii_is_its_size(between)
    adds_up(before, between + " " + cell)
  }
}
