// A block is one line of a row, with everything that has to be on the same page as that line: the
// headings above it, the subtotals below it, and the start of each footnote that it mentions. Pages
// break only between blocks, so no choice of break can strand any of those.

import ./amounts { Money, amount_at }

// A line of a page's body. Its text is already wrapped and indented. If a row or a subtotal takes
// several lines, the last has its figures, one for each column, and the others have an empty list.
pub type Line = heading(Text) | row(RowLine) | subtotal(TotalLine) | gap

// `marks` has the numbers of the footnotes that the line mentions.
pub data RowLine { text: Text, marks: List<Int>, amounts: List<Money?> }
pub data TotalLine { text: Text, totals: List<Money> }

// Each row that shares a footnote holds it, since any of them may be the first on a page. Its text,
// as it was given, and the lines that it's wrapped to are frozen so that there's still one copy.
pub data Note { number: Int, text: Frozen<Text>, lines: Frozen<List<Text>> } where lines.size >= 1
pub data NoteLine { number: Int, is_first: Bool, text: Text }

// What's left of a footnote that has started.
pub data Tail { number: Int = 0, lines: Deque<Text> = Deque() }

// A footnote in full, as the lines that are printed for it.
pub spec fn Note.in_full(self) -> [NoteLine] {
  [NoteLine { number: @number, is_first: true, text: @lines[0] }]
    + later_lines(@number, @lines[1..])
}

pub spec fn Tail.rest(self) -> [NoteLine] {
  opaque

  claim result.size == @lines.size

  later_lines(@number, @lines.items())
}

spec fn later_lines(number: Int, lines: [Text]) -> [NoteLine] {
  lines.map(text => NoteLine { number, is_first: false, text })
}

pub spec fn in_full(notes: [Note]) -> [NoteLine] { notes.flat_map(note => note.in_full()) }

pub spec fn numbers_of(notes: [Note]) -> [Int] { notes.map(note => note.number) }

pub fn Tail.next_line(edit self) -> NoteLine? {
  claim (result is none) == (old @lines.size == 0)
  claim if result is some(line) { not line.is_first and @lines.size == old @lines.size - 1 }
  claim if result is some(line) { (old self).rest() == [line] + @rest() }
  claim if result is none { @lines.size == 0 }

  NoteLine { number: @number, is_first: false, text: try @lines.pop_front() }
}

// Every heading leads down to a row, and every subtotal leads up to one.
pub spec fn strands_nothing(lines: [Line]) -> Bool {
  (every at in 0..lines.size {
    if lines[at] is :heading(_) {
      at + 1 < lines.size and lines[at + 1] is :heading(_) | :row(_)
    }
  })
    and (every at in 0..lines.size {
      if lines[at] is :subtotal(_) { at > 0 and lines[at - 1] is :row(_) | :subtotal(_) }
    })
}

pub spec fn marks_on(line: Line) -> [Int] {
  if line is :row(row) { row.marks } else { [] }
}

pub spec fn mentioned(lines: [Line]) -> [Int] { lines.flat_map(marks_on) }

pub spec fn started(notes: [NoteLine]) -> [Int] {
  notes.filter(line => line.is_first).map(line => line.number)
}

pub spec fn cents_on(line: Line, index: Int) -> Int {
  if line is :row(row) { amount_at(row.amounts, index) } else { 0 }
}

// The total of the rows in one column, without their subtotals.
pub spec fn cents_in(lines: [Line], index: Int) -> Int { lines.sum(line => cents_on(line, index)) }

// Of the footnotes that one line mentions, all but the last have to be whole on its page.
pub spec fn pinned_lines(notes: [Note]) -> Int {
  notes[..max(notes.size - 1, 0)].sum(note => note.lines.size)
}

// Those, and the first line of the last one.
pub spec fn starting_lines(notes: [Note]) -> Int { pinned_lines(notes) + min(notes.size, 1) }

// What a page break just above a block would come between. `lone_row` is between two rows of a
// group, where one of them is its first or its last.
pub type Seam = outer_groups | inner_groups | rows | lone_row | inside_row

pub type Block {
  pub readonly seam: Seam,
  // The headings of the groups that began earlier, which are printed if this block begins a page.
  pub readonly repeated: Frozen<List<Text>>,
  pub readonly lines: List<Line>,
  pub readonly amounts: List<Money?>,
  // The footnotes that it mentions, whether or not its page has them already.
  pub readonly notes: List<Note>,
}
  claim @lines.size >= 1 and @lines[0] is :heading(_) | :row(_)
  claim strands_nothing(@lines)
  claim mentioned(@lines) == numbers_of(@notes)
  claim every index: Int { amount_at(@amounts, index) == cents_in(@lines, index) }

pub spec fn notes_of(blocks: [Block]) -> [Note] { blocks.flat_map(block => block.notes) }

// What a block is made from.
pub data Parts {
  seam: Seam = :rows,
  repeated: Frozen<List<Text>> = Frozen.of([]),
  headings: List<Text> = [],
  text: Text,
  notes: List<Note> = [],
  amounts: List<Money?> = [],
  subtotals: List<TotalLine> = [],
}

// A blank line follows the subtotals, if there are any.
pub spec fn lines_around(headings: [Text], row: RowLine, subtotals: [TotalLine]) -> [Line] {
  above = headings.map(heading => Line.heading(heading)) + [Line.row(row)]
  if subtotals.size == 0 { return above }
  above + subtotals.map(subtotal => Line.subtotal(subtotal)) + [Line.gap]
}

pub fn Block.new(take parts: Parts) -> Block {
  claim result.amounts == parts.amounts and result.repeated == parts.repeated
  claim result.lines.size
    == parts.headings.size + 1 + parts.subtotals.size + min(parts.subtotals.size, 1)
  spec marks = (old parts).notes.map(note => note.number)
  spec row = RowLine { text: (old parts).text, marks, amounts: (old parts).amounts }
  claim result.lines == lines_around(parts.headings, row, parts.subtotals)
  claim result.notes == parts.notes

  Parts { seam, repeated, headings, text, notes, amounts, subtotals } = take parts
  var lines = List<Line>()
  for heading in take headings { lines.push(:heading(heading)) }
  lines.push(:row(RowLine { text, marks: notes.map(note => note.number), amounts }))
  if not subtotals.is_empty() {
    for subtotal in take subtotals { lines.push(:subtotal(subtotal)) }
    lines.push(:gap)
  }

  Block { seam, repeated, lines, amounts, notes }
}

// Starts each footnote, after the rest of the one before it. `tail` has the rest of the last one
// to have started, which may go on a later page.
pub fn start_notes(notes: [Note], edit tail: Tail) -> List<NoteLine> {
  claim started(result) == numbers_of(notes)
  claim result + tail.rest() == (old tail).rest() + in_full(notes)
  claim result.size == if notes.size == 0 { 0 } else { old tail.lines.size + starting_lines(notes) }
  claim result.size + tail.lines.size == old tail.lines.size + notes.sum(note => note.lines.size)

  var lines = List<NoteLine>()
  for at, note in notes {
    invariant lines.size + tail.lines.size
      == old tail.lines.size + notes[..at].sum(each => each.lines.size)
    invariant lines.size
      == if at == 0 { 0 } else { old tail.lines.size + starting_lines(notes[..at]) }
    invariant lines + tail.rest() == (old tail).rest() + in_full(notes[..at])

    while tail.next_line() is some(line) {
      invariant lines + tail.rest() == (old tail).rest() + in_full(notes[..at])

      lines.push(line)
    }

    lines.push(NoteLine { number: note.number, is_first: true, text: note.lines[0] })
    tail = Tail { number: note.number, lines: Deque.of(note.lines[1..]) }
  }

  lines
}
