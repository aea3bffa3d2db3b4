// Divides the paper into columns, and words the lines that don't come from a row.

import ./amounts { Column, ColumnWidth }
import ./grid { Grid, margin }
import ./measure { adds_up, all_fit, ascii_is_its_size, fits, indent_adds_up, measure, width_of }
import ./pager
import ./showing { spans, written_mark }
import ./wrap { wrap }

pub data AmountColumn {
  title: [u8],
  // From 4 to 26. An amount's sign and commas count, so -1,234.50 needs 9.
  width: Int,
  // Whether subtotals, and the totals of the pages and the report, have a figure here.
  is_totalled: Bool,
}

// Text is UTF-8. It's passed as bytes so that bad text is refused, and doesn't stop the process.
pub data Layout {
  // Printed at the top of each page, beside its number.
  title: [u8],
  // The paper's size. No line is wider than `width`, and every page has exactly `height` lines.
  width: u16,
  height: u16,
  // What rows are grouped by, outermost first, such as Country, Sector and Buyer. It may be empty.
  levels: [[u8]],
  description_title: [u8],
  // From left to right. At least one has to be totalled.
  columns: [AmountColumn],
}

// `too_narrow` holds the least width that would do, and `too_short` the least height at this width.
// `bad_columns` means that a column's width is out of range, or that no column is totalled.
pub type BadLayout = not_utf8 | too_narrow(Int) | too_short(Int) | bad_columns

// Each of these has room for any 64-bit number, so that no report outgrows its paper.
const page_number_margin = 28
const mark_width = " [9223372036854775807]".size

const narrowest_paper = 50
const indent_step = 2

// One line for what's brought forward, and one for what's carried forward.
const carry_lines = 2

// A layout that has been checked.
pub type Format {
  pub readonly grid: Grid,
  pub readonly height: u16,
  pub readonly levels: List<Text>,
  // The title's first line, which the page's number goes beside, and the header's other lines.
  pub readonly title: Text,
  pub readonly header: List<Text>,
  // The lines that are left for the body and the footnotes.
  pub readonly room: Size,
}
  where grid.width >= narrowest_paper,
    grid.text_width >= least_text_width(levels.size),
    room >= pager.least_room
  claim @height == 1 + @header.size + carry_lines + @room
  claim fits(@title, @grid.width - page_number_margin) and all_fit(@header, @grid.width)

fn least_text_width(depth: Size) -> Int { depth * indent_step + mark_width }

pub fn Format.new(layout: Layout) -> Format fails BadLayout {
  claim if succeeds {
    result.height == layout.height and result.grid.width == layout.width
  }

  claim if succeeds { are_as_given(result.grid.columns, layout.columns) }

  width = layout.width
  columns = checked_columns(layout.columns)
  least_width = max(least_text_width(layout.levels.size) + margin(columns), narrowest_paper)
  if width < least_width { fail :too_narrow(least_width) }
  grid = Grid(width, columns)
  levels = layout.levels.map(level => decode(level))
  titles = layout.columns.map(column => decode(column.title))

  var header = wrap(decode(layout.title), width - page_number_margin)
  title = if header.is_empty() { "" } else { header.remove(0) }
  header.append(column_titles(decode(layout.description_title), titles, grid))
  proof ascii_is_its_size("-".repeat(width))
  header.push("-".repeat(width))

  frame = 1 + header.size + carry_lines
  var label_lines = 0
  for depth, level in levels { label_lines += labels(level, "", depth, grid).height() }
  least_height = frame + room_needed(label_lines)
  if layout.height < least_height { fail :too_short(least_height) }
  Format { grid, height: layout.height, levels, title, header, room: layout.height - frame }
}

pub spec fn are_as_given(checked: [Column], given: [AmountColumn]) -> Bool {
  checked.size == given.size and every index, column in checked {
    column.width == given[index].width and column.is_totalled == given[index].is_totalled
  }
}

fn checked_columns(given: [AmountColumn]) -> List<Column> fails BadLayout {
  if not given.any(column => column.is_totalled) { fail :bad_columns }
  given.map(column => {
    width = ColumnWidth.of(column.width) else fail BadLayout.bad_columns
    Column { width, is_totalled: column.is_totalled }
  })
}

fn decode(bytes: [u8]) -> Text fails BadLayout { bytes.utf8() else fail :not_utf8 }

fn column_titles(description: Str, titles: [Text], grid: Grid) -> List<Text> {
  require grid.text_width >= least_text_width(0), titles.size == grid.columns.size
  claim all_fit(result, grid.width)

  proof ascii_is_its_size("")
  left = wrap(description, grid.text_width)
  right = List.filled_by(titles.size, at => wrap(titles[at], grid.columns[at].width))
  var height = left.size
  for lines in right { height = max(height, lines.size) }
  List.filled_by(height, at => {
    grid.line(left.get(at) else "", right.map(lines => lines.get(at) else ""))
  })
}

// A page's first line has the title at its left end, and the page's number at its right.
pub fn Format.title_line(self, page_number: Int) -> Text {
  claim fits(result, @grid.width)
  claim spans(result, @title, "Page " + signed_decimal(page_number))

  label = "Page {page_number}"
  spaces = @grid.width - measure(@title) - label.size
  proof ascii_is_its_size(label)
  proof indent_adds_up(spaces - 1, label)
  proof adds_up(@title, repeated_byte(' ', spaces - 1) + label.bytes)
  "{@title}{" ".repeat(spaces)}{label}"
}

// The lines that name a group: where it begins, at the top of a later page, and where it ends.
pub data Labels { heading: List<Text>, continued: List<Text>, subtotal: List<Text> }

pub spec fn Labels.fit(self, grid: Grid) -> Bool {
  all_fit(@heading, grid.width)
    and all_fit(@continued, grid.width)
    and all_fit(@subtotal, grid.text_width)
}

pub fn Format.labels(self, depth: Size, name: Str) -> Labels {
  require depth < @levels.size
  claim result.fit(@grid)

  labels(@levels[depth], name, depth, @grid)
}

fn labels(level: Str, name: Str, depth: Size, grid: Grid) -> Labels {
  require grid.text_width >= least_text_width(depth)

  Labels {
    heading: indented("{level}: {name}", depth, grid.width),
    continued: indented("{level}: {name} (continued)", depth, grid.width),
    subtotal: indented("{level} total: {name}", depth, grid.text_width),
  }
}

// The most lines that a group's labels take on one page.
pub fn Labels.height(self) -> Int { max(@heading.size, @continued.size) + @subtotal.size }

// The room that a line of a row may need, if its groups' labels take `label_lines`. That includes
// the gap after their subtotals, and the start of a footnote.
pub fn room_needed(label_lines: Int) -> Int {
  label_lines + (if label_lines == 0 { 0 } else { 1 }) + pager.least_room
}

pub fn Format.row_indent(self) -> Text {
  claim result.bytes == repeated_byte(' ', result.size)
  claim fits(result, @grid.text_width - mark_width)

  proof ascii_is_its_size(repeated_byte(' ', @levels.size * indent_step))
  " ".repeat(@levels.size * indent_step)
}

// The lines after the first are indented further, so that a reader can see where each row begins.
pub fn Format.description(self, text: Str) -> List<Text> {
  claim all_fit(result, @grid.text_width)

  var lines = indented(text, @levels.size, @grid.text_width - indent_step)
  for at in 1..lines.size {
    invariant all_fit(lines, @grid.text_width)
    invariant every later in at..lines.size { fits(lines[later], @grid.text_width - indent_step) }

    proof indent_adds_up(indent_step, lines[at])
    lines[at].insert(0, " ".repeat(indent_step))
  }

  lines
}

pub fn mark(number: Int) -> Text {
  claim result.bytes == written_mark(number) and result.size <= mark_width
  claim number < 0 or result.size < mark_width
  claim fits(result, result.size) and width_of(result) == result.size

  proof ascii_is_its_size(written_mark(number))
  "[{number}]"
}

// Wraps a footnote so that it can hang to the right of its mark.
pub fn Format.footnote(self, number: Int, text: Str) -> List<Text> {
  claim all_fit(result, @grid.width - written_mark(number).size - 1)

  wrap(text, @grid.width - mark(number).size - 1)
}

fn indented(text: Str, depth: Size, width: Int) -> List<Text> {
  require width >= depth * indent_step + 2
  claim all_fit(result, width)

  indent = " ".repeat(depth * indent_step)
  lines = wrap(text, width - depth * indent_step)
  prove every line in lines { fits(indent.bytes + line.bytes, width) } by {
    indent_adds_up(indent.size, line)
  }

  lines.map(line => "{indent}{line}")
}
