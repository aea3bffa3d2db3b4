// Follows the width of each line from a row's text, through its block, to its page.

import ../amounts { amounts_fit, totals_fit }
import ../block { Block, Note, in_full, notes_of }
import ../contents { Place, headings_of, is_block_for, subtotals_of }
import ../grid { Grid }
import ../groups { Group }
import ../measure { all_fit }
import ../mentions { foot_of }
import ../pager { Draft, blocks_on, notes_due, notes_on }
import ../row { note_text_fits }
import ../sheet { body_of }
import ../showing { block_fits, line_fits, note_fits, sheet_fits }

pub proof fn block_is_narrow_enough(block: Block, place: Place, grid: Grid) {
  require is_block_for(block, place), 0 <= place.at < place.row.lines.size
  require place.row.lines[place.at].fits(grid), amounts_fit(place.row.amounts, grid.columns)
  require every group in place.groups {
    group.labels.fit(grid) and totals_fit(group.totals, grid.columns)
  }

  claim block_fits(block, grid)

  headings_fit(place.groups[..place.begun], grid)
  headings_fit(place.groups[place.begun..], grid)
  subtotals_fit(place.groups[place.going_on..], grid)
}

pub proof fn sheets_are_narrow_enough(drafts: [Draft], blocks: [Block], grid: Grid) {
  require every block in blocks { block_fits(block, grid) }
  require blocks_on(drafts).size <= blocks.size
  require identical(blocks_on(drafts), blocks[..blocks_on(drafts).size])
  require notes_on(drafts).is_prefix_of(notes_due(drafts))
  claim every draft in drafts { sheet_fits(draft.sheet, grid) }

  feet_fit(drafts, grid)
  each_sheet_fits(drafts, grid)
}

proof fn headings_fit(groups: [Group], grid: Grid) {
  require every group in groups { group.labels.fit(grid) }
  decreases groups.size
  claim all_fit(headings_of(groups), grid.width)
  claim all_fit(groups.flat_map(group => group.labels.continued), grid.width)

  if groups.size > 0 { headings_fit(groups[..groups.size - 1], grid) }
}

proof fn subtotals_fit(groups: [Group], grid: Grid) {
  require every group in groups {
    group.labels.fit(grid) and totals_fit(group.totals, grid.columns)
  }

  decreases groups.size
  claim every line in subtotals_of(groups) { line_fits(:subtotal(line), grid) }

  if groups.size > 0 { subtotals_fit(groups[1..], grid) }
}

proof fn footnotes_fit(notes: [Note], width: Int) {
  require every note in notes { note_text_fits(note, width) }
  decreases notes.size
  claim every line in in_full(notes) { note_fits(line, width) }

  if notes.size > 0 { footnotes_fit(notes[..notes.size - 1], width) }
}

proof fn lines_fit(blocks: [Block], grid: Grid) {
  require every block in blocks { block_fits(block, grid) }
  decreases blocks.size
  claim every line in body_of(blocks) { line_fits(line, grid) }
  claim every note in notes_of(blocks) { note_text_fits(note, grid.width) }

  if blocks.size > 0 { lines_fit(blocks[..blocks.size - 1], grid) }
}

proof fn feet_fit(drafts: [Draft], grid: Grid) {
  require every block in blocks_on(drafts) { block_fits(block, grid) }
  decreases drafts.size
  claim every line in notes_due(drafts) { note_fits(line, grid.width) }

  if drafts.last() is some(last) {
    feet_fit(drafts[..drafts.size - 1], grid)
    lines_fit(last.sheet.blocks, grid)
    footnotes_fit(foot_of(last.sheet.blocks), grid.width)
  }
}

proof fn each_sheet_fits(drafts: [Draft], grid: Grid) {
  require every block in blocks_on(drafts) { block_fits(block, grid) }
  require every line in notes_on(drafts) { note_fits(line, grid.width) }
  decreases drafts.size
  claim every draft in drafts { sheet_fits(draft.sheet, grid) }

  if drafts.last() is some(last) {
    before = drafts[..drafts.size - 1]
    each_sheet_fits(before, grid)
    lines_fit(last.sheet.blocks, grid)
  }
}
