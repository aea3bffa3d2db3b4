// Divides the paper into columns, and words the lines that don't come from a row.

import ./columns {
  adds_up, all_fit, ascii_is_its_size, columns, fits, indent_adds_up, is_ascii, measure,
}
import ./pager
import ./showing { spans, written_mark }
import ./wrap { wrap }

// Text is UTF-8. It's passed as bytes so that bad text is refused, and doesn't stop the process.
pub data Layout {
  // Printed at the top of each page, beside its number.
  title: [u8],
  // The paper's columns and lines. Every page has exactly `height` lines.
  width: u16,
  height: u16,
  // What rows are grouped by, outermost first, such as Country, Sector and Buyer. It may be empty.
  levels: [[u8]],
  description_title: [u8],
  amount_title: [u8],
}

// `too_narrow` holds the least width that would do, and `too_short` the least height at this width.
pub type BadLayout = not_utf8 | too_narrow(Int) | too_short(Int)

// Each of these has room for any 64-bit number, so that no report outgrows its columns.
const amount_width = "-92,233,720,368,547,758.08".size
const mark_width = " [9223372036854775807]".size

const gutter = 2
const indent_step = 2

// The columns that a line with an amount leaves for it.
pub const amounts_margin = gutter + amount_width

// One line for what's brought forward, and one for what's carried forward.
const carry_lines = 2

// A layout that has been checked.
pub type Format {
  pub readonly width: u16,
  pub readonly height: u16,
  pub readonly levels: List<Text>,
  // The title's first line, which the page's number goes beside, and the header's other lines.
  pub readonly title: Text,
  pub readonly header: List<Text>,
  // The lines that are left for the body and the footnotes.
  pub readonly room: Size,
} where width >= least_width(levels.size), room >= pager.least_room
  claim @height == 1 + @header.size + carry_lines + @room
  claim fits(@title, @width - amounts_margin) and all_fit(@header, @width)

fn least_width(depth: Size) -> Int { depth * indent_step + mark_width + gutter + amount_width }

pub fn Format.new(layout: Layout) -> Format fails BadLayout {
  claim if succeeds {
    result.height == layout.height and result.width == layout.width
  }

  width = layout.width
  if width < least_width(layout.levels.size) { fail :too_narrow(least_width(layout.levels.size)) }
  levels = layout.levels.map(level => decode(level))

  var header = wrap(decode(layout.title), text_width(width))
  title = if header.is_empty() { "" } else { header.remove(0) }
  header.append(column_titles(decode(layout.description_title), decode(layout.amount_title), width))
  proof ascii_is_its_size("-".repeat(width))
  header.push("-".repeat(width))

  frame = 1 + header.size + carry_lines
  var label_lines = 0
  for depth, level in levels { label_lines += labels(level, "", depth, width).height() }
  least_height = frame + room_needed(label_lines)
  if layout.height < least_height { fail :too_short(least_height) }
  Format { width, height: layout.height, levels, title, header, room: layout.height - frame }
}

fn decode(bytes: [u8]) -> Text fails BadLayout { bytes.utf8() else fail :not_utf8 }

// The columns to the left of the amounts.
fn text_width(width: u16) -> Int { Int(width) - amounts_margin }

fn column_titles(description: Str, amount: Str, width: u16) -> List<Text> {
  require width >= least_width(0)
  claim all_fit(result, width)

  proof ascii_is_its_size("")
  left = wrap(description, text_width(width))
  right = wrap(amount, amount_width)
  List.filled_by(
    max(left.size, right.size),
    at => spread(left.get(at) else "", right.get(at) else "", width),
  )
}

spec fn fit_side_by_side(left: Str, right: Str, width: Int) -> Bool {
  fits(right, width) and fits(left, width - gutter - columns(right))
}

// Puts `left` and `right` at the two ends of a line.
pub fn spread(left: Str, right: Str, width: u16) -> Text {
  proved require fit_side_by_side(left, right, width)
  claim fits(result, width)
  claim right.size == 0 or spans(result, left, right)

  if right.is_empty() { return left }
  spec spaces = width - columns(left) - columns(right)
  proof indent_adds_up(spaces - 1, right)
  proof adds_up(left, repeated_byte(' ', spaces - 1) + right.bytes)
  "{left}{" ".repeat(space_between(left, right, width))}{right}"
}

// The same, with dots between them, which tell a total from a row.
pub fn spread_with_dots(left: Str, right: Str, width: u16) -> Text {
  proved require fit_side_by_side(left, right, width)
  claim fits(result, width)
  spec dots = result.size - left.size - right.size - 2
  claim result.bytes == left.bytes + " " + repeated_byte('.', dots) + " " + right.bytes

  spec leader = repeated_byte('.', width - columns(left) - columns(right) - 2)
  proof ascii_is_its_size(leader)
  proof adds_up(leader, right)
  proof adds_up(left, leader + " " + right.bytes)
  "{left} {".".repeat(space_between(left, right, width) - 2)} {right}"
}

fn space_between(left: Str, right: Str, width: u16) -> Int {
  width - measure(left) - measure(right)
}

// The lines that name a group: where it begins, at the top of a later page, and where it ends.
pub data Labels { heading: List<Text>, continued: List<Text>, subtotal: List<Text> }

pub spec fn Labels.fit(self, width: Int) -> Bool {
  all_fit(@heading, width)
    and all_fit(@continued, width)
    and all_fit(@subtotal, width - amounts_margin)
}

pub fn Format.labels(self, depth: Size, name: Str) -> Labels {
  require depth < @levels.size
  claim result.fit(@width)

  labels(@levels[depth], name, depth, @width)
}

fn labels(level: Str, name: Str, depth: Size, width: u16) -> Labels {
  require width >= least_width(depth)

  Labels {
    heading: indented("{level}: {name}", depth, width),
    continued: indented("{level}: {name} (continued)", depth, width),
    subtotal: indented("{level} total: {name}", depth, text_width(width)),
  }
}

// The most lines that a group's labels take on one page.
pub fn Labels.height(self) -> Int { max(@heading.size, @continued.size) + @subtotal.size }

// The room that a line of a row may need, if its groups' labels take `label_lines`. That includes
// the gap after their subtotals, and the start of a footnote.
pub fn room_needed(label_lines: Int) -> Int {
  label_lines + (if label_lines == 0 { 0 } else { 1 }) + pager.least_room
}

pub fn Format.row_indent(self) -> Text {
  claim result.bytes == repeated_byte(' ', result.size)
  claim fits(result, @width - amounts_margin - mark_width)

  proof ascii_is_its_size(repeated_byte(' ', @levels.size * indent_step))
  " ".repeat(@levels.size * indent_step)
}

// The lines after the first are indented further, so that a reader can see where each row begins.
pub fn Format.description(self, text: Str) -> List<Text> {
  claim all_fit(result, @width - amounts_margin)

  var lines = indented(text, @levels.size, text_width(@width) - indent_step)
  for at in 1..lines.size {
    invariant all_fit(lines, @width - amounts_margin)
    invariant every later in at..lines.size {
      fits(lines[later], @width - amounts_margin - indent_step)
    }

    proof indent_adds_up(indent_step, lines[at])
    lines[at].insert(0, " ".repeat(indent_step))
  }

  lines
}

pub fn Format.text_width(self) -> Int { text_width(@width) }

pub fn mark(number: Int) -> Text {
  claim result.bytes == written_mark(number) and result.size <= mark_width
  claim number < 0 or result.size < mark_width
  claim fits(result, result.size) and columns(result) == result.size

  proof ascii_is_its_size(written_mark(number))
  "[{number}]"
}

// Wraps a footnote so that it can hang to the right of its mark.
pub fn Format.footnote(self, number: Int, text: Str) -> List<Text> {
  claim all_fit(result, @width - written_mark(number).size - 1)

  wrap(text, @width - mark(number).size - 1)
}

fn indented(text: Str, depth: Size, width: Int) -> List<Text> {
  require width >= depth * indent_step + 2
  claim all_fit(result, width)

  indent = " ".repeat(depth * indent_step)
  lines = wrap(text, width - depth * indent_step)
  prove every line in lines { fits(indent.bytes + line.bytes, width) } by {
    indent_adds_up(indent.size, line)
  }

  lines.map(line => "{indent}{line}")
}
