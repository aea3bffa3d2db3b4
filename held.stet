// Builds the blocks of a row, once it's known which of its groups end with it.

import ./amounts { amount_at }
import ./block { Block, Parts, Seam, TotalLine }
import ./contents { Entry, are_blocks_for, is_block_for, subtotal_of, subtotals_of }
import ./groups { Group, Groups, continued_headings }
import ./pager { cents_of }
import ./row { WrappedRow }

// A row waits for the next one, which shows whether subtotals go below it. It keeps the first
// `kept` groups of the row before, and begins its others.
pub data HeldRow { row: WrappedRow, kept: Size, is_second_in_group: Bool }

pub spec fn HeldRow.entry(self, groups: [Group]) -> Entry {
  Entry { row: @row, groups, kept: @kept }
}

// Returns a block for each line. The row is in `groups`, and only the first `going_on` of them go
// on after it.
pub fn HeldRow.blocks(self, groups: Groups, going_on: Size) -> List<Block> {
  proved require @kept <= groups.open.size and going_on <= groups.open.size
  spec entry = @entry(groups.open)
  claim are_blocks_for(result, entry.places(going_on))

  // Only the last block has the row's amounts.
  claim every index: Int {
    every count in 0..result.size + 1 {
      cents_of(result[..count], index)
        == if count == @row.lines.size { amount_at(@row.amounts, index) } else { 0 }
    }
  }

  var blocks = List<Block>()
  for at, line in @row.lines {
    invariant are_blocks_for(blocks, entry.places(going_on)[..at])
    invariant every index: Int {
      every count in 0..blocks.size + 1 {
        cents_of(blocks[..count], index)
          == if count == @row.lines.size { amount_at(@row.amounts, index) } else { 0 }
      }
    }

    seam: Seam = if at == 0 { @seam_above(groups.open.size, going_on) } else { :inside_row }
    var parts = Parts { seam, repeated: groups.repeated, text: line.text, notes: line.notes }
    if at == 0 and @kept < groups.open.size {
      parts.repeated = continued_headings(groups.open[..@kept])
      parts.headings = groups.open[@kept..].flat_map(group => group.labels.heading)
    }

    if at == @row.lines.size - 1 {
      parts.amounts = @row.amounts
      parts.subtotals = subtotals(groups.open[going_on..])
    }

    block = Block(parts)
    prove is_block_for(block, entry.place(at, going_on))
    blocks.push(block)
  }

  blocks
}

fn HeldRow.seam_above(self, depth: Size, going_on: Size) -> Seam {
  if @kept < depth {
    return if @kept == 0 { :outer_groups } else { :inner_groups }
  }

  if @is_second_in_group or going_on < depth { :lone_row } else { :rows }
}

fn subtotals(ended: [Group]) -> List<TotalLine> {
  claim result == subtotals_of(ended)

  var lines = List<TotalLine>()
  for group in reverse ended {
    spec inner = lines
    for at, text in group.labels.subtotal {
      invariant lines == inner + subtotal_of(group)[..at]

      is_last = at == group.labels.subtotal.size - 1
      lines.push(TotalLine { text, totals: if is_last { group.totals } else { [] } })
    }
  }

  lines
}
