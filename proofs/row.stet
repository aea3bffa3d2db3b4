// The lemmas behind row.stet.

part of row

proof fn marks_add_up(text: [u8], notes: [Note]) {
  decreases notes.size

  spec marks = written_marks(notes.map(note => note.number))
  claim width_of(text + marks)
    == width_of(text) + notes.sum(note => 1 + written_mark(note.number).size)
  claim not marks.has('\n')

  if notes.last() is some(last) {
    before = notes[..notes.size - 1]
    marks_add_up(text, before)
    ascii_is_its_size(written_mark(last.number))
    adds_up(text + written_marks(before.map(note => note.number)), written_mark(last.number))
  }
}

spec fn has_width_for(line: MarkedLine, number: Int, grid: Grid) -> Bool {
  marks = line.notes.sum(note => 1 + written_mark(note.number).size) + 1 + written_mark(number).size
  width_of(line.text) + marks <= grid.text_width
}

proof fn mark_fits(line: MarkedLine, note: Note, grid: Grid) {
  require line.fits(grid), note_text_fits(note, grid.width), has_width_for(line, note.number, grid)
  claim fits(
    line.text.bytes + written_marks((line.notes + [note]).map(each => each.number)),
    grid.text_width,
  )

  marks_add_up(line.text, line.notes + [note])
}

proof fn new_marks_rise(footnotes: [[u8]], format: Format, above: [Note], earlier_notes: Int) {
  decreases footnotes.size
  claim every at, note in numbered(footnotes, format, above, earlier_notes) {
    note.number == earlier_notes + at + 1 and is_wrapped(note, format)
  }

  if footnotes.size > 0 {
    new_marks_rise(footnotes[..footnotes.size - 1], format, above, earlier_notes)
  }
}

pub proof fn marks_rise(footnotes: [[u8]], format: Format, above: [Note], earlier_notes: Int) {
  require are_rising(above), every note in above { note.number <= earlier_notes }

  spec notes = notes_for(footnotes, format, above, earlier_notes)
  spec highest = earlier_notes + notes.count(note => note.number > earlier_notes)
  claim are_rising(notes)
  claim every note in notes {
    above.has(note) or (earlier_notes < note.number <= highest and is_wrapped(note, format))
  }

  new_marks_rise(footnotes, format, above, earlier_notes)
  added = numbered(footnotes, format, above, earlier_notes)
  prove added.count(note => note.number > earlier_notes) == added.size
}

pub proof fn texts_are_as_given(
  footnotes: [[u8]],
  format: Format,
  above: [Note],
  earlier_notes: Int,
) {
  require 0 <= earlier_notes <= Int.max_value() - footnotes.size
  decreases footnotes.size

  spec added = numbered(footnotes, format, above, earlier_notes)
  claim added.size <= footnotes.size
  claim every note in added { footnotes.has(note.text.bytes) }
  claim every text in footnotes {
    if is_visible(text, format) { has_text(above, text) or has_text(added, text) }
  }

  if footnotes.size > 0 {
    texts_are_as_given(footnotes[..footnotes.size - 1], format, above, earlier_notes)
  }
}
