// The rules in NOTES.md, as an analyst would check them. `Report.finish` claims `is_report` of any
// report, which follows the way that it's built. These show that it rules out what would do harm.

part proofs/figures, proofs/report

import ./amounts { Money, total_at, totals_fit }
import ./block { Block, Line, Note, in_full, mentioned, notes_of, started }
import ./contents {
  Entry, Place, adds_row, all_notes, are_blocks_for, are_grouped, are_totals_of, is_block_for,
  is_report, last_notes, note_count, places_of,
}
import ./grid { Grid }
import ./groups { Group }
import ./layout { Format }
import ./measure { adds_up, ascii_is_its_size, is_ascii, width_of }
import ./mentions { foot_of }
import ./page { Page, is_page_of }
import ./pager { Draft, blocks_on, notes_on }
import ./row { Row, has_text, is_visible, is_wrapped, notes_in, texts_are_as_given }
import ./showing {
  line_fits, lined_up, lines_of, right_edge, shows, shows_line, shows_total, written,
  written_amounts, written_marks, written_totals,
}
import ./proofs/marks { each_is_there_once, foot_has_every_number, numbers_are_unique }

// If one page's text carries totals forward, there's a next page, and its text brings the same
// totals forward.
pub proof fn what_is_carried_is_brought(
  drafts: [Draft],
  entries: [Entry],
  format: Format,
  texts: [[[u8]]],
  page: Int,
) {
  require is_report(drafts, entries, format), texts.size == drafts.size
  require every at, text in texts { shows(text, drafts[at], format) }
  require 0 <= page < drafts.size, drafts[page].stage is :before_total

  spec sheet = drafts[page].sheet
  spec top = 1 + format.header.size
  claim page + 1 < texts.size
    and shows_total(
      texts[page][top + 1 + sheet.body.size],
      "Carried forward",
      sheet.carried_forward,
      format.grid,
    )
    and shows_total(texts[page + 1][top], "Brought forward", sheet.carried_forward, format.grid)
}

// In each totalled column, a subtotal is the total of its group's rows. The group is the rows from
// `first` to `last`, which have the same names as far as `depth`, where the row before them
// doesn't.
pub proof fn a_subtotal_adds_up(
  entries: [Entry],
  format: Format,
  depth: Int,
  first: Int,
  last: Int,
) {
  require are_grouped(entries, format)
  require 0 <= depth < format.levels.size, 0 <= first <= last < entries.size
  require every at in first..=last { are_in_one_group(entries[at], entries[first], depth) }
  require first == 0 or not are_in_one_group(entries[first - 1], entries[first], depth)
  decreases last
  claim are_totals_of(
    entries[last].groups[depth].totals,
    entries[first..last + 1],
    format.grid.columns,
  )

  keeps_its_groups(entries, format, last, depth)
  if last > first { a_subtotal_adds_up(entries, format, depth, first, last - 1) }
}

spec fn are_in_one_group(a: Entry, b: Entry, depth: Int) -> Bool {
  depth < min(a.groups.size, b.groups.size)
    and every outer in 0..depth + 1 { a.groups[outer].name == b.groups[outer].name }
}

// Someone who reads any page from its top finds each line of a row under the headings of that row's
// own groups. `is_block_for` puts only those groups' subtotals below it, so each is on a page with
// a row of its group.
pub proof fn a_row_is_under_its_own_headings(
  drafts: [Draft],
  entries: [Entry],
  format: Format,
  page: Int,
  at: Int,
) {
  require is_report(drafts, entries, format)
  require 0 <= page < drafts.size, 0 <= at < drafts[page].sheet.blocks.size

  spec places = places_of(entries, 0)
  spec top = blocks_on(drafts[..page]).size
  claim top + at < places.size
    and is_block_for(drafts[page].sheet.blocks[at], places[top + at])
    and headings_read(places[top..top + at + 1]) == names(places[top + at].groups)

  page_is_a_slice(drafts, page)
  places_are_joined_up(entries, format, 0)
  reads_own_names(places[top..top + at + 1])
}

// The names of the groups that a reader takes the last of these lines to be in: those of the
// repeated headings and of the headings since, without those whose subtotals have gone by.
spec fn headings_read(page: [Place]) -> [Text] {
  last = page.last() else return []
  above = page[..page.size - 1]
  begun = min(max(last.begun, 0), last.groups.size)
  before = above.last() else return names(last.groups[..begun]) + names(last.groups[begun..])
  still_open = min(max(before.going_on, 0), headings_read(above).size)
  headings_read(above)[..still_open] + names(last.groups[begun..])
}

spec fn names(groups: [Group]) -> [Text] { groups.map(group => group.name) }

// The pages mention each row's footnotes in order. Their feet, one after another, have them in
// full, except for those that the same page has mentioned before.
pub proof fn every_footnote_is_printed(drafts: [Draft], entries: [Entry], format: Format) {
  require is_report(drafts, entries, format)
  claim notes_of(blocks_on(drafts)) == all_notes(entries)
  claim notes_on(drafts) == drafts.flat_map(draft => in_full(foot_of(draft.sheet.blocks)))

  blocks_have_notes(blocks_on(drafts), places_of(entries, 0))
  places_have_notes(entries, 0)
}

// However rows share footnotes, one starts exactly once on a page that has its mark, and on no
// other.
pub proof fn a_footnote_starts_where_it_is_mentioned(draft: Draft, number: Int) {
  spec starts = started(draft.sheet.notes).count(each => each == number)
  claim starts == if mentioned(draft.sheet.body).has(number) { 1 } else { 0 }

  each_is_there_once(mentioned(draft.sheet.body), number)
}

// A row that's accepted has a footnote for each text that it gave and that isn't blank, and no
// other.
pub proof fn a_row_has_the_texts_that_it_gave(
  before: [Entry],
  row: Row,
  format: Format,
  after: [Entry],
) {
  require adds_row(before, row, format, after)
  require note_count(before) + row.footnotes.size <= Int.max_value()
  claim every note in last_notes(after) { row.footnotes.has(note.text.bytes) }
  claim every text in row.footnotes {
    if is_visible(text, format) { has_text(last_notes(after), text) }
  }

  texts_are_as_given(row.footnotes, format, last_notes(before), note_count(before))
}

// A footnote that a page mentions is at that page's foot, with the lines of its own text. Nowhere
// in the report does its number stand for another.
pub proof fn a_mark_leads_to_its_own_text(
  drafts: [Draft],
  entries: [Entry],
  format: Format,
  page: Int,
  note: Note,
) {
  require is_report(drafts, entries, format)
  require 0 <= page < drafts.size, notes_of(drafts[page].sheet.blocks).has(note)
  claim foot_of(drafts[page].sheet.blocks).has(note) and is_wrapped(note, format)
  claim every other in all_notes(entries) { other.number != note.number or other == note }

  every_footnote_is_printed(drafts, entries, format)
  numbers_are_unique(entries, format)
  page_is_a_slice(drafts, page)
  prove every other in notes_of(drafts[page].sheet.blocks) { all_notes(entries).has(other) }
  foot_has_every_number(drafts[page].sheet.blocks)
}

// On any page that's returned, each line with figures has this column's whole, at its right edge.
pub proof fn every_figure_is_in_its_column(page: Page, draft: Draft, format: Format, index: Int) {
  require is_page_of(page, draft, format), 0 <= index < format.grid.columns.size

  spec lines = lines_of(page.text)
  spec top = 1 + format.header.size
  spec bottom = top + 1 + draft.sheet.body.size
  claim every at, line in draft.sheet.body {
    has_figure_of(lines[top + 1 + at], line, format.grid, index)
  } by {
    line_has_figure(lines[top + 1 + at], line, format.grid, index)
  }

  claim if draft.number != 1 and draft.stage is not :after_total {
    has_total(lines[top], page.brought_forward, format.grid, index)
  }

  claim if draft.stage is not :after_total {
    has_total(lines[bottom], page.carried_forward, format.grid, index)
  }

  label_leaves_room("Brought forward", page.brought_forward, format.grid, index)
  label_leaves_room("Carried forward", page.carried_forward, format.grid, index)
  label_leaves_room("Report total", page.carried_forward, format.grid, index)
}

// Only the last line of a row or a subtotal has figures.
spec fn has_figure_of(text: [u8], line: Line, grid: Grid, index: Int) -> Bool {
  match line {
    :row(row) => {
      entry = row.amounts.get(index) else return row.amounts.size == 0
      ends_at(
        text,
        if entry is some(amount) { written(amount.units) } else { "-" },
        right_edge(grid, index),
      )
    }
    :subtotal(subtotal) =>
      subtotal.totals.size == 0 or has_total(text, subtotal.totals, grid, index)
    :heading(_) | :gap => true
  }
}

spec fn has_total(text: [u8], totals: [Money], grid: Grid, index: Int) -> Bool {
  found = grid.columns.get(index) else return false
  not found.is_totalled or ends_at(text, written(total_at(totals, index)), right_edge(grid, index))
}

// `word` is a whole word of the line, and ends `edge` from the left of the paper.
spec fn ends_at(text: [u8], word: [u8], edge: Int) -> Bool {
  any end in 0..text.size + 1 {
    width_of(text[..end]) == edge and is_word_before(text, word, end)
  }
}

spec fn is_word_before(text: [u8], word: [u8], end: Int) -> Bool {
  word.size < end <= text.size
    and text[end - word.size - 1..end] == " " + word
    and (end == text.size or text[end] == ' ')
}
