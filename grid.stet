// Lines up titles and figures in the columns of amounts.

import ./amounts { Column }
import ./measure { adds_up, ascii_is_its_size, fits, measure, width_of }
import ./showing { lined_up, right_edge }

const gutter = 2

// How a line is divided: text on the left, and then each column with a gutter before it.
pub type Grid {
  pub readonly width: u16,
  pub readonly text_width: Size,
  pub readonly columns: List<Column>,
}
  claim @text_width + @columns.sum(column => 2 + column.width) == @width

// How much of a line these take.
pub fn margin(columns: [Column]) -> Int { columns.sum(column => gutter + column.width) }

pub fn Grid.new(width: u16, take columns: List<Column>) -> Grid {
  require margin(columns) <= width

  Grid { width, text_width: width - margin(columns), columns }
}

// There's a column for each cell, and it's wide enough.
pub spec fn Grid.holds(self, cells: [[u8]]) -> Bool {
  cells.size <= @columns.size and every at, cell in cells { fits(cell, @columns[at].width) }
}

// Returns `left`, and then each cell at the right edge of its column. The line ends at the last
// cell that isn't empty, and `leader` fills the space before the first.
pub fn Grid.line(self, take left: Text, cells: [Text], leader: Ascii = ' ') -> Text {
  spec given = cells.map(cell => cell.bytes)
  proved require fits(left, @text_width) and @holds(given) and leader != '\n'
  claim result.bytes == lined_up(old left, given, self, leader) and fits(result, @width)

  var end = measure(left), edge = Int(@text_width), filler = leader
  for at, cell in cells {
    // The line so far is what it would be if these were all of the cells.
    invariant left.bytes == lined_up(old left, given[..at], self, leader)
    invariant edge == right_edge(self, at - 1) and end == width_of(left) and fits(left, edge)
    invariant filler == if left.size == old left.size { leader } else { ' ' }

    edge += gutter + @columns[at].width
    if cell.is_empty() { continue }
    add_cell(edit left, filler, edge - end - measure(cell), cell)
    (end, filler) = (edge, ' ')
  }

  left
}

// The filler stops one space short of each end of the gap.
fn add_cell(edit line: Text, filler: Ascii, gap: Int, cell: Str) {
  proved require gap >= 2
  spec leader = repeated_byte(filler, gap - 2)
  claim line.bytes == old line.bytes + " " + leader + " " + cell.bytes
  claim width_of(line) == width_of(old line) + gap + width_of(cell)

  proof ascii_is_its_size(leader)
  proof adds_up(leader, cell)
  proof adds_up(line, leader + " " + cell.bytes)
  line.reserve(gap + cell.size)
  line.push(' ')
  for done in 0..gap - 2 {
    invariant line.bytes == old line.bytes + " " + repeated_byte(filler, done)

    line.push(filler)
  }

  line.push(' ')
  line.add(cell)
}
