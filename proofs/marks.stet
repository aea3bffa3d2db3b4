// Follows each footnote's number from the row that took it to the feet of the pages.

import ../block { Block, Note, notes_of, numbers_of }
import ../contents { Entry, adds_row, all_notes, are_numbered, last_notes, note_count }
import ../layout { Format }
import ../mentions { first_mentions, foot_of, without_repeats }
import ../row { Row, is_wrapped, marks_rise }

pub proof fn next_row_is_numbered(before: [Entry], row: Row, format: Format, after: [Entry]) {
  require are_numbered(before, format), adds_row(before, row, format, after)
  claim are_numbered(after, format)

  prove after[..after.size - 1] == before

  marks_rise(row.footnotes, format, last_notes(before), note_count(before))
}

pub spec fn one_note_per_number(notes: [Note]) -> Bool {
  every one in notes {
    every other in notes { one.number != other.number or one == other }
  }
}

pub proof fn numbers_are_unique(entries: [Entry], format: Format) {
  require are_numbered(entries, format)
  decreases entries.size
  claim one_note_per_number(all_notes(entries))
  claim every note in all_notes(entries) {
    note.number <= note_count(entries) and is_wrapped(note, format)
  }

  if entries.size > 0 {
    before = entries[..entries.size - 1]
    numbers_are_unique(before, format)
    prove all_notes(entries) == all_notes(before) + last_notes(entries)
  }
}

proof fn every_number_is_kept(earlier: [Note], notes: [Note]) {
  decreases notes.size
  claim every note in notes {
    numbers_of(earlier).has(note.number)
      or numbers_of(first_mentions(earlier, notes)).has(note.number)
  }

  if notes.size > 0 { every_number_is_kept(earlier, notes[..notes.size - 1]) }
}

pub proof fn foot_has_every_number(blocks: [Block]) {
  decreases blocks.size
  claim every note in notes_of(blocks) { numbers_of(foot_of(blocks)).has(note.number) }

  if blocks.last() is some(last) {
    above = blocks[..blocks.size - 1]
    foot_has_every_number(above)
    every_number_is_kept(notes_of(above), last.notes)
  }
}

pub proof fn each_is_there_once(numbers: [Int], number: Int) {
  decreases numbers.size
  claim without_repeats(numbers).count(each => each == number)
    == if numbers.has(number) { 1 } else { 0 }

  if numbers.size > 0 { each_is_there_once(numbers[..numbers.size - 1], number) }
}
