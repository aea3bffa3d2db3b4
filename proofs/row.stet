// The lemmas behind row.stet.

part of row

proof fn marks_add_up(text: [u8], notes: [Note]) {
  decreases notes.size

  spec marks = written_marks(notes.map(note => note.number))
  claim columns(text + marks)
    == columns(text) + notes.sum(note => 1 + written_mark(note.number).size)
  claim not marks.has('\n')

  if notes.last() is some(last) {
    before = notes[..notes.size - 1]
    marks_add_up(text, before)
    ascii_is_its_size(written_mark(last.number))
    adds_up(text + written_marks(before.map(note => note.number)), written_mark(last.number))
  }
}

spec fn has_columns_for(line: MarkedLine, number: Int, grid: Grid) -> Bool {
  marks = line.notes.sum(note => 1 + written_mark(note.number).size) + 1 + written_mark(number).size
  columns(line.text) + marks <= grid.text_width
}

proof fn mark_fits(line: MarkedLine, note: Note, grid: Grid) {
  require line.fits(grid),
    note_text_fits(note, grid.width),
    has_columns_for(line, note.number, grid)
  claim fits(
    line.text.bytes + written_marks((line.notes + [note]).map(each => each.number)),
    grid.text_width,
  )

  marks_add_up(line.text, line.notes + [note])
}
