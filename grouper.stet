// Takes rows one at a time, and turns those that it accepts into blocks.

part proofs/grouper

import ./amounts {
  Money, add_amounts, adds_amounts, amount_at, amounts_fit, total_at, totals_fit, zeros,
}
import ./block { Block }
import ./breaks { can_start }
import ./contents {
  Entry, Place, adds_row, are_blocks_for, are_grouped, are_labeled, are_totals_of, is_block_for,
  last_notes, note_count, places_of, subtotals_of,
}
import ./groups { Group, Groups }
import ./held { HeldRow }
import ./layout { Format }
import ./mentions { first_mentions_pin_less }
import ./pager { all_fit_alone, cents_of, never_overflows }
import ./refusals { AcceptedRow, accept, fits_page, has_fault, lines_for_groups }
import ./row { BadRow, Row, all_printable }
import ./showing { block_fits }
import ./proofs/widths { block_is_narrow_enough }

pub type Grouper {
  pub readonly format: ProofOnly<Format>,
  // The held row's groups.
  groups: Groups = Groups(),
  held: HeldRow? = none,
  // The totals of the rows so far, including the held one.
  pub readonly totals: List<Money>,
  note_count: Int = 0,
  // The rows that have been accepted, and the blocks that have been returned for them.
  pub readonly entries: ProofOnly<List<Entry>> = proof_only([]),
  pub readonly blocks: ProofOnly<List<Block>> = proof_only([]),
}
  // The held row is the last entry, and `blocks` has every line of the others.
  claim are_grouped(@entries, @format)
  claim match @entries.last() {
    none => @held is none and @blocks.size == 0
    some(last) => {
      @held is some(held)
        and last == held.entry(@groups.open)
        and are_blocks_for(@blocks, places_of(@entries[..@entries.size - 1], last.kept))
    }
  }
  claim are_totals_of(@totals, @entries, @format.grid.columns)
  claim every index, column in @format.grid.columns {
    if column.is_totalled and @held is some(held) {
      column.holds(total_at(@totals, index) - amount_at(held.row.amounts, index))
    }
  }
  claim @note_count == note_count(@entries)
  claim all_printable(last_notes(@entries), @format.grid)
  claim are_labeled(@groups.open, @format)
  claim @groups.open.size == if @held is none { 0 } else { @format.levels.size }
  // What has been accepted fits the paper's height, and its width.
  claim if @held is some(held) {
    held.kept <= @groups.open.size and fits_page(held.row, @groups.open, @format.room)
  }
  claim every group in @groups.open { group.labels.fit(@format.grid) }
  claim if @held is some(held) {
    every line in held.row.lines { line.fits(@format.grid) }
  }
  claim totals_fit(@totals, @format.grid.columns)
  claim every group in @groups.open { totals_fit(group.totals, @format.grid.columns) }
  claim if @held is some(held) { amounts_fit(held.row.amounts, @format.grid.columns) }
  claim every block in @blocks { block_fits(block, @format.grid) }

pub fn Grouper.new(format: Format) -> Grouper {
  Grouper { format: proof_only(format), totals: zeros(format.grid.columns) }
}

pub spec fn Grouper.held_cents(self, index: Int) -> Int {
  if @held is some(held) { amount_at(held.row.amounts, index) } else { 0 }
}

// The blocks have the held row's amounts, and the totals fit their columns after each of them.
pub spec fn Grouper.hands_on(self, blocks: [Block]) -> Bool {
  every index, column in @format.grid.columns {
    cents_of(blocks, index) == @held_cents(index)
      and never_overflows(total_at(@totals, index) - @held_cents(index), blocks, index, column)
  }
}

// Whether `fault` is true of `row`, as the next row of the report.
pub spec fn Grouper.has_fault(self, row: Row, fault: BadRow) -> Bool {
  has_fault(row, fault, @format, @groups.open, @totals)
}

// Holds `row`, and returns the blocks of the row before it.
pub fn Grouper.push(edit self, row: Row, format: Format) -> List<Block> fails BadRow {
  proved require identical(format, @format)
  claim identical(@format, old @format)
  claim if succeeds { all_fit_alone(result, format.room) }
  claim if fails BadRow(fault) { (old self).has_fault(row, fault) }
  claim if succeeds {
    every fault: BadRow { not (old self).has_fault(row, fault) }
  }

  claim if fails { identical(self, old self) }
  claim if succeeds {
    adds_amounts(old @totals, row.amounts, format.grid.columns, @totals)
  }

  claim if succeeds {
    every index: Int { @held_cents(index) == amount_at(row.amounts, index) }
  }

  claim if succeeds { (old self).hands_on(result) }
  claim if succeeds { adds_row(old @entries, row, format, @entries) }
  claim if succeeds { identical(@blocks, old @blocks + result) }

  above = @held?.row.notes() else []
  accepted = accept(row, format, @groups, @totals, above, @note_count)
  AcceptedRow { wrapped, kept, opened } = take accepted

  // Nothing has changed so far, and nothing from here on can refuse the row.
  blocks = @held_blocks(kept)
  @groups.move_on(kept, opened)
  @groups.add(row.amounts, format.grid.columns)
  add_amounts(edit @totals, row.amounts, format.grid.columns)
  @note_count += wrapped.new_note_count(@note_count)
  is_second_in_group = kept == @groups.open.size and @held is some(before) and before.kept < kept
  spec entry = Entry { row: wrapped, groups: @groups.open, kept }
  prove entry.follows(old @groups.open, format)
  prove are_blocks_for(@blocks + blocks, places_of(@entries, kept))
  @entries = proof_only(@entries + [entry])
  @blocks = proof_only(@blocks + blocks)
  @held = HeldRow { row: wrapped, kept, is_second_in_group }
  blocks
}

// Ends every group, and returns the blocks of the last row.
pub fn Grouper.finish(take self) -> List<Block> {
  claim (old self).hands_on(result)
  claim all_fit_alone(result, old @format.room)
  claim are_blocks_for(old @blocks + result, places_of(old @entries, 0))
  claim old @entries.size == 0 or result.size > 0
  claim every block in old @blocks + result { block_fits(block, old @format.grid) }

  @held_blocks(0)
}

// Returns the blocks of the held row, after which only the first `going_on` groups go on.
fn Grouper.held_blocks(self, going_on: Size) -> List<Block> {
  require going_on <= @groups.open.size
  claim @hands_on(result)
  claim all_fit_alone(result, @format.room)
  claim every block in result { block_fits(block, @format.grid) }
  claim are_blocks_for(
    result,
    if @entries.last() is some(last) { last.places(going_on) } else { [] },
  )

  held = @held else return []
  blocks = held.blocks(@groups, going_on)
  spec places = held.entry(@groups.open).places(going_on)
  prove every at, block in blocks {
    can_start(0, [], block, @format.room) and block_fits(block, @format.grid)
  } by {
    block_is_short_enough(block, places[at], @format.room)
    block_is_narrow_enough(block, places[at], @format.grid)
  }

  blocks
}
