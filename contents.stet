// What a report has to say, given the rows that were accepted: every line in order,
// before it's broken into pages. Only claims use this.

import ./amounts { Column, Money, amount_at, total_at }
import ./block { Block, Note, RowLine, TotalLine, lines_around }
import ./groups { Group }
import ./layout { Format }
import ./pager {
  Draft, blocks_on, carries_from_zero, come_to_total, notes_due, notes_on, total_is_under_a_row,
}
import ./row { Row, WrappedRow, are_rising, is_wrapped, notes_in }

// An accepted row and its groups, whose totals include it. It's in the first `kept` of them with
// the row before, and begins the others.
pub spec data Entry { row: WrappedRow, groups: List<Group>, kept: Int }

// The first `count` groups have these names.
pub spec fn same_names(groups: [Group], names: [[u8]], count: Int) -> Bool {
  count <= min(groups.size, names.size)
    and every depth in 0..count { groups[depth].name.bytes == names[depth] }
}

pub spec fn names_of(groups: [Group]) -> [[u8]] { groups.map(group => group.name.bytes) }

pub spec fn are_labeled(groups: [Group], format: Format) -> Bool {
  every depth, group in groups { is_labeled(group, depth, format) }
}

pub spec fn is_labeled(group: Group, depth: Int, format: Format) -> Bool {
  0 <= depth < format.levels.size
    and format.labels(depth, group.name) returns _
    and format.labels(depth, group.name) == group.labels
}

// After a row that's in the groups `before`, those whose names are the same go on and add to their
// totals, and the others start from nothing.
pub spec fn Entry.follows(self, before: [Group], format: Format) -> Bool {
  @groups.size == format.levels.size
    and are_labeled(@groups, format)
    and 0 <= @kept
    and same_names(before, names_of(@groups), @kept)
    and not same_names(before, names_of(@groups), @kept + 1)
    and every depth, group in @groups {
      every index, column in format.grid.columns {
        earlier = if depth < @kept { total_at(before[depth].totals, index) } else { 0 }
        not column.is_totalled
          or total_at(group.totals, index) == earlier + amount_at(@row.amounts, index)
      }
    }
}

pub spec fn are_grouped(entries: [Entry], format: Format) -> Bool {
  every at, entry in entries {
    entry.follows(if at == 0 { [] } else { entries[at - 1].groups }, format)
  }
}

// `after` is `before` with one more entry, which is for `row`.
pub spec fn adds_row(before: [Entry], row: Row, format: Format, after: [Entry]) -> Bool {
  last = after.last() else return false
  after == before + [last]
    and names_of(last.groups) == row.groups
    and last.row.is_all_of(row, format, last_notes(before), note_count(before))
}

// The footnotes that the next row may share.
pub spec fn last_notes(entries: [Entry]) -> [Note] {
  if entries.last() is some(last) { notes_in(last.row.lines) } else { [] }
}

// How many numbers the rows have taken.
pub spec fn note_count(entries: [Entry]) -> Int {
  claim result >= 0

  if entries.size == 0 { return 0 }
  earlier = note_count(entries[..entries.size - 1])
  earlier + last_notes(entries).count(note => note.number > earlier)
}

pub spec fn all_notes(entries: [Entry]) -> [Note] {
  entries.flat_map(entry => notes_in(entry.row.lines))
}

// Each row's marks rise. Each is for a footnote of the row before, or else has a new number.
pub spec fn are_numbered(entries: [Entry], format: Format) -> Bool {
  opaque

  if entries.size == 0 { return true }
  before = entries[..entries.size - 1]
  are_numbered(before, format)
    and are_rising(last_notes(entries))
    and every note in last_notes(entries) {
      is_wrapped(note, format)
        and note.number <= note_count(entries)
        and (last_notes(before).has(note) or note.number > note_count(before))
    }
}

// Line `at` of a row, in its place among the groups. The first `begun` of them began above it, and
// the first `going_on` go on below it.
pub spec data Place { row: WrappedRow, at: Int, groups: List<Group>, begun: Int, going_on: Int }

// Only a row's first line can begin a group, and only its last can end one.
pub spec fn Entry.place(self, at: Int, going_on: Int) -> Place {
  Place {
    row: @row,
    at,
    groups: @groups,
    begun: if at == 0 { @kept } else { @groups.size },
    going_on: if at == @row.lines.size - 1 { going_on } else { @groups.size },
  }
}

pub spec fn Entry.places(self, going_on: Int) -> [Place] {
  claim result.size == @row.lines.size
  claim every at, place in result { place == @place(at, going_on) }

  List.filled_by(@row.lines.size, at => @place(at, going_on))
}

// Every line of every row, where `going_on` groups go on after the last.
pub spec fn places_of(entries: [Entry], going_on: Int) -> [Place] {
  last = entries.last() else return []
  places_of(entries[..entries.size - 1], last.kept) + last.places(going_on)
}

// These are all of the pages of a report of these rows. They have each line of each row once and
// in order, and each line of each page's footnotes, and they carry the totals from 0 to those of
// all the rows.
pub spec fn is_report(drafts: [Draft], entries: [Entry], format: Format) -> Bool {
  last = drafts.last() else return false
  are_grouped(entries, format)
    and are_numbered(entries, format)
    and are_blocks_for(blocks_on(drafts), places_of(entries, 0))
    and notes_on(drafts) == notes_due(drafts)
    and come_to_total(0, drafts)
    and (entries.size == 0 or total_is_under_a_row(drafts))
    and carries_from_zero(drafts, last.sheet.carried_forward)
    and are_totals_of(last.sheet.carried_forward, entries, format.grid.columns)
}

// Each totalled column has the sum of these rows in that column alone.
pub spec fn are_totals_of(totals: [Money], entries: [Entry], columns: [Column]) -> Bool {
  every index, column in columns {
    if column.is_totalled { total_at(totals, index) == cents_of_rows(entries, index) }
  }
}

pub spec fn cents_of_rows(entries: [Entry], index: Int) -> Int {
  entries.sum(entry => amount_at(entry.row.amounts, index))
}

pub spec fn are_blocks_for(blocks: [Block], places: [Place]) -> Bool {
  blocks.size == places.size and every at, block in blocks { is_block_for(block, places[at]) }
}

// The block has the headings of the groups that begin there, the line itself, the subtotals of the
// groups that end there, and its footnotes. On a new page, it repeats the other groups' headings.
pub spec fn is_block_for(block: Block, place: Place) -> Bool {
  opaque

  Place { row, at, groups, begun, going_on } = place
  line = row.lines.get(at) else return false
  if not (0 <= begun <= groups.size and 0 <= going_on <= groups.size) { return false }
  bare = RowLine { text: line.text, marks: line.notes.map(note => note.number), amounts: [] }
  middle = if at == row.lines.size - 1 { RowLine { ..bare, amounts: row.amounts } } else { bare }
  block.repeated.value == groups[..begun].flat_map(group => group.labels.continued)
    and block.lines
      == lines_around(headings_of(groups[begun..]), middle, subtotals_of(groups[going_on..]))
    and block.notes == line.notes
}

pub spec fn headings_of(groups: [Group]) -> [Text] {
  groups.flat_map(group => group.labels.heading)
}

// The innermost group ends first.
pub spec fn subtotals_of(groups: [Group]) -> [TotalLine] {
  outer = groups.first() else return []
  subtotals_of(groups[1..]) + subtotal_of(outer)
}

// A group's total is on the last line of its label.
pub spec fn subtotal_of(group: Group) -> [TotalLine] {
  label = group.labels.subtotal
  List.filled_by(label.size, at => {
    TotalLine { text: label[at], totals: if at == label.size - 1 { group.totals } else { [] } }
  })
}
