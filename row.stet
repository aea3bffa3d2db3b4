// A row as the caller gives it, and as lines that fit the page.

part proofs/row

import ./amounts { Money }
import ./block { Note, pinned_lines }
import ./grid { Grid }
import ./layout { Format, mark }
import ./measure { adds_up, all_fit, ascii_is_its_size, fits, measure, width_of }
import ./showing { written_mark, written_marks }

// Text is UTF-8. The library copies what it keeps, so the caller may reuse its buffers.
pub data Row {
  // A name for each of the layout's levels, outermost first. A group lasts for as long as the rows
  // have the same bytes for its name, and for the names of the groups around it.
  groups: [[u8]],
  description: [u8],
  // An entry for each of the layout's columns, from left to right: an amount, or none.
  amounts: [Money?],
  // The library numbers these, and puts their marks after the description. A blank one is left out.
  // One with the same bytes as another of this row's, or as one of the row before's, shares its
  // mark.
  footnotes: [[u8]] = [],
}

pub type BadRow =
  // The row doesn't have one name for each level.
  | wrong_group_count
  | not_utf8
  // The headings and subtotals of the row's groups would leave no room for it on a page.
  | names_too_long
  // The amounts fit, but a subtotal or the report's total would be wider than its column, or
  // wouldn't fit in 64 bits. This holds the leftmost such column, where the first is 0.
  | total_too_large(Int)
  // The row doesn't have one entry for each column.
  | wrong_amount_count
  // An amount is wider than its column. This holds the leftmost such column, where the first is 0.
  | amount_too_wide(Int)

pub fn decode(bytes: [u8]) -> Str fails BadRow { bytes.utf8() else fail :not_utf8 }

pub spec fn all_utf8(texts: [[u8]]) -> Bool {
  every text in texts { is_utf8(text) }
}

// A line of a description, and the footnotes whose marks go after it.
pub data MarkedLine { text: Text, notes: List<Note> = [] }

pub data WrappedRow { lines: List<MarkedLine>, amounts: List<Money?> } where lines.size >= 1

pub fn WrappedRow.notes(self) -> List<Note> {
  claim result == notes_in(@lines)

  @lines.flat_map(line => line.notes)
}

// How many of its footnotes it doesn't share, if the report had `earlier_notes` before it.
pub fn WrappedRow.new_note_count(self, earlier_notes: Int) -> Int {
  claim result == notes_in(@lines).count(note => note.number > earlier_notes)

  @lines.sum(line => line.notes.count(note => note.number > earlier_notes))
}

pub spec fn notes_in(lines: [MarkedLine]) -> [Note] { lines.flat_map(line => line.notes) }

// It has the row's amounts, each line of its description, and each of its footnotes: those that it
// shares with the row `above`, and then the new ones in order. Any lines after the description are
// only there for their marks, or for the amounts if it has no other.
pub spec fn WrappedRow.is_all_of(
  self,
  row: Row,
  format: Format,
  above: [Note],
  earlier_notes: Int,
) -> Bool {
  opaque

  text = row.description.utf8() else return false
  @amounts == row.amounts
    and format.description(text) returns _
    and @lines.size >= format.description(text).size
    and (every at, line in @lines {
      if format.description(text).get(at) is some(given) {
        line.text == given
      } else {
        is_spaces(line.text) and (line.notes.size > 0 or @lines.size == 1)
      }
    })
    and notes_in(@lines) == notes_for(row.footnotes, format, above, earlier_notes)
}

spec fn is_spaces(text: Str) -> Bool {
  every byte in text.bytes { byte == ' ' }
}

pub spec fn notes_for(
  footnotes: [[u8]],
  format: Format,
  above: [Note],
  earlier_notes: Int,
) -> [Note] {
  shared = above.filter(note => footnotes.has(note.text.bytes))
  shared + numbered(footnotes, format, above, earlier_notes)
}

pub spec fn has_text(notes: [Note], text: [u8]) -> Bool {
  any note in notes { note.text.bytes == text }
}

// The footnotes that aren't blank, shared or repeated, wrapped, and numbered on from
// `earlier_notes`.
spec fn numbered(footnotes: [[u8]], format: Format, above: [Note], earlier_notes: Int) -> [Note] {
  last = footnotes.last() else return []
  given_before = footnotes[..footnotes.size - 1]
  before = numbered(given_before, format, above, earlier_notes)
  number = earlier_notes + before.size + 1
  if not has_text(above, last)
      and not given_before.has(last)
      and Int.min_value() <= number <= Int.max_value()
      and last.utf8() is some(text)
      and format.footnote(number, text) returns _
      and format.footnote(number, text).size > 0 {
    before
      + [Note { number, text: Frozen.of(text), lines: Frozen.of(format.footnote(number, text)) }]
  } else {
    before
  }
}

pub spec fn are_rising(notes: [Note]) -> Bool {
  every later, note in notes {
    every at in 0..later { notes[at].number < note.number }
  }
}

// Its lines are those of its own text.
pub spec fn is_wrapped(note: Note, format: Format) -> Bool {
  format.footnote(note.number, note.text) returns _
    and note.lines.value == format.footnote(note.number, note.text)
}

// A footnote that isn't blank has a line, whatever its number is.
pub spec fn is_visible(bytes: [u8], format: Format) -> Bool {
  text = bytes.utf8() else return false
  every number in 1..=Int.max_value() {
    format.footnote(number, text) returns _ and format.footnote(number, text).size > 0
  }
}

// The text and its marks stay clear of the amounts, and each footnote fits beside its mark.
pub spec fn MarkedLine.fits(self, grid: Grid) -> Bool {
  fits(@text.bytes + written_marks(@notes.map(note => note.number)), grid.text_width)
    and every note in @notes { note_text_fits(note, grid.width) }
}

pub spec fn note_text_fits(note: Note, width: Int) -> Bool {
  all_fit(note.lines, width - written_mark(note.number).size - 1)
}

pub spec fn all_printable(notes: [Note], grid: Grid) -> Bool {
  every note in notes { note.number > 0 and note_text_fits(note, grid.width) }
}

// When a line has several marks, all of its footnotes but the last have to be whole on its page. So
// that this can't leave a large hole in the page before, they may only take this many lines.
const max_pinned_lines = 10

// The row before has the footnotes `above`, and the report has had `earlier_notes`. A page has
// `spare_lines` more than a line of this row needs with one footnote.
pub fn wrap_row(
  row: Row,
  format: Format,
  above: [Note],
  earlier_notes: Int,
  spare_lines: Int,
) -> WrappedRow fails BadRow {
  proved require spare_lines >= 0 and earlier_notes >= 0
  proved require all_printable(above, format.grid)
  claim if succeeds {
    every line in result.lines { line.fits(format.grid) }
  }

  claim if is_utf8(row.description) and all_utf8(row.footnotes) {
    succeeds
  } else {
    fails :not_utf8
  }

  claim if succeeds {
    result.amounts == row.amounts and result.is_all_of(row, format, above, earlier_notes)
  }

  claim if succeeds { all_printable(notes_in(result.lines), format.grid) }
  claim if succeeds {
    every line in result.lines { pinned_lines(line.notes) <= spare_lines }
  }

  description = format.description(decode(row.description))
  var lines = description.map(text => MarkedLine { text })
  var last = lines.pop() else MarkedLine { text: format.row_indent() }
  spec described = lines + [last]
  notes = wrap_notes(row.footnotes, format, above, earlier_notes)
  for done, note in notes {
    invariant notes_in(lines) + last.notes == notes[..done]
    invariant lines.size + 1 >= described.size
    invariant every at, line in lines + [last] {
      if at < described.size { line.text == described[at].text } else { is_spaces(line.text) }
    }

    invariant if done == 0 { lines + [last] == described } else { last.notes.size > 0 }
    invariant every at in description.size..lines.size { lines[at].notes.size > 0 }
    invariant every line in lines { pinned_lines(line.notes) <= spare_lines }
    invariant pinned_lines(last.notes) <= spare_lines
    invariant last.fits(format.grid) and every line in lines { line.fits(format.grid) }

    if not has_room_for_mark(last, note.number, format, spare_lines) {
      lines.push(replace(edit last, MarkedLine { text: format.row_indent() }))
    }

    prove has_width_for(last, note.number, format.grid)
    proof mark_fits(last, note, format.grid)
    last.notes.push(note)
  }

  lines.push(last)
  WrappedRow { lines, amounts: row.amounts }
}

// The shared footnotes come first, in the order that the row above has them, so the numbers rise.
fn wrap_notes(footnotes: [[u8]], format: Format, above: [Note], earlier_notes: Int) -> List<Note>
    fails BadRow {
  proved require earlier_notes >= 0 and all_printable(above, format.grid)
  claim if all_utf8(footnotes) { succeeds } else { fails :not_utf8 }
  claim if succeeds { result == notes_for(footnotes, format, above, earlier_notes) }
  claim if succeeds { all_printable(result, format.grid) }

  var unmarked = Set.of(footnotes)
  var notes = above.filter(note => unmarked.has(note.text.bytes))
  proof filter_same(
    above,
    note => unmarked.has(note.text.bytes),
    note => footnotes.has(note.text.bytes),
  )
  spec shared = notes
  for at, note in above {
    invariant every text: [u8] {
      unmarked.has(text) == (footnotes.has(text) and not has_text(above[..at], text))
    }

    unmarked.swap_remove(note.text.bytes)
  }

  var number = earlier_notes
  for at, bytes in footnotes {
    invariant every text: [u8] {
      unmarked.has(text)
        == (footnotes.has(text) and not has_text(above, text) and not footnotes[..at].has(text))
    }

    invariant notes == shared + numbered(footnotes[..at], format, above, earlier_notes)
    invariant number == earlier_notes + notes.size - shared.size and notes.size >= shared.size
    invariant all_utf8(footnotes[..at]) and all_printable(notes, format.grid)

    if not unmarked.swap_remove(bytes) { continue }
    text = decode(bytes)
    lines = format.footnote(number + 1, text)
    if lines.is_empty() { continue }
    number += 1
    notes.push(Note { number, text: Frozen.of(text), lines: Frozen.of(lines) })
  }

  notes
}

fn has_room_for_mark(line: MarkedLine, number: Int, format: Format, spare_lines: Int) -> Bool {
  claim if result { has_width_for(line, number, format.grid) }
  claim if result { line.notes.sum(note => note.lines.size) <= spare_lines }
  claim if line.notes.size == 0 and spare_lines >= 0 {
    result == has_width_for(line, number, format.grid)
  }

  marks = line.notes.sum(note => 1 + mark(note.number).size) + 1 + mark(number).size
  would_pin = line.notes.sum(note => note.lines.size)
  measure(line.text) + marks <= format.grid.text_width
    and would_pin <= min(spare_lines, max_pinned_lines)
}
