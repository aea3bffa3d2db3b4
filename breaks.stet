// Chooses where a page ends.

part proofs/breaks

import ./block { Block, Seam, numbers_of }
import ./fill { Fill, height_after, height_to_start, more_notes_pin_more }
import ./mentions { foot_of, notes_added }

// A break costs the lines that it leaves blank, and these many more for what it separates. So a
// page gives up a line or two to end with a group, and more to keep a row or a footnote whole.
table seam_cost(seam: Seam) -> Int {
  :outer_groups => 0
  :inner_groups => 1
  :rows         => 3
  :lone_row     => 6
  :inside_row   => split_cost
}

const split_cost = 12

// Returns how many of `blocks` go on a page that has `left_over` lines of an earlier footnote.
// That's all of them if they fit, and otherwise the cheapest break, or the latest of the cheapest.
pub fn choose_break(left_over: Size, blocks: [Block], room: Size) -> Size {
  claim result <= blocks.size
  claim every at in 0..result { can_start(left_over, blocks[..at], blocks[at], room) }
  claim if blocks.size > 0 and can_start(left_over, [], blocks[0], room) {
    is_not_empty(left_over, result)
  }

  claim is_best_break(left_over, blocks, room, result)

  var fill = Fill(left_over), best = 0, best_cost = price(fill, blocks, 0, room)
  for at, block in blocks {
    invariant fill.left_over == left_over and identical(fill.blocks, blocks[..at])
    invariant every earlier in 0..at {
      can_start(left_over, blocks[..earlier], blocks[earlier], room)
    }

    invariant best <= at and (at == 0 or best_cost is not none)
    invariant match best_cost {
      none => best == 0
      some(cost) => can_end(left_over, blocks, room, best)
        and cost == cost_of_break(left_over, blocks, room, best)
    }

    invariant every other in 0..at + 1 {
      if can_end(left_over, blocks, room, other) {
        best_cost is not none and is_as_good(left_over, blocks, room, best, other)
      }
    }

    fill.add(block)
    if fill.least_height() > room {
      proof no_later_end(left_over, blocks, room, at)
      break
    }

    cost = price(fill, blocks, at + 1, room) else continue
    if cost <= (best_cost else cost) { (best, best_cost) = (at + 1, cost) }
  }

  best
}

// Returns what it costs to end a page that has the first `count` blocks, or none if it can't end
// there.
fn price(fill: Fill, blocks: [Block], count: Size, room: Size) -> Int? {
  proved require count <= blocks.size and identical(fill.blocks, blocks[..count])
  claim (result is not none) == can_end(fill.left_over, blocks, room, count)
  claim if result is some(cost) { cost == cost_of_break(fill.left_over, blocks, room, count) }

  // A page that has the end of a footnote may end above its first block, but an empty one may not.
  if fill.height() == 0 { return none }
  if fill.height() > room {
    // The page's last footnote would run on, which it may only do from a line that has its mark.
    can_run_on = fill.least_height() <= room and fill.last_note_is_in(blocks[count - 1])
    return if can_run_on { split_cost } else { none }
  }

  // If all of the blocks fit, there's no break to pay for.
  next = blocks.get(count) else return 0
  room - fill.height() + seam_cost(next.seam)
}

// After `placed`, there's still room for `next`, if the page's last footnote runs on.
pub spec fn can_start(left_over: Int, placed: [Block], next: Block, room: Int) -> Bool {
  height_to_start(left_over, placed, next) <= room
}

// A page takes all of the blocks if they fit. Otherwise it can end after `count` of them, or takes
// none, and no other place where it can end is better.
pub spec fn is_best_break(left_over: Int, blocks: [Block], room: Int, count: Int) -> Bool {
  opaque

  if height_after(left_over, blocks) <= room { return count == blocks.size }
  if not (0 <= count <= blocks.size) { return false }
  (count == 0 or can_end(left_over, blocks, room, count)) and every other in 0..blocks.size + 1 {
    if can_end(left_over, blocks, room, other) { is_as_good(left_over, blocks, room, count, other) }
  }
}

// A page can end wherever it has room for all that can't run on, as long as it isn't empty.
spec fn can_end(left_over: Int, blocks: [Block], room: Int, count: Int) -> Bool {
  require 0 <= count <= blocks.size

  placed = blocks[..count]
  is_not_empty(left_over, count)
    and height_after(left_over, placed) - lines_that_may_run_on(placed) <= room
}

// A page's last footnote may run on after its first line, if the page's last block has its mark.
spec fn lines_that_may_run_on(placed: [Block]) -> Int {
  note = foot_of(placed).last() else return 0
  block = placed.last() else return 0
  if numbers_of(block.notes).has(note.number) { note.lines.size - 1 } else { 0 }
}

spec fn is_not_empty(left_over: Int, count: Int) -> Bool { left_over + count > 0 }

// Of two breaks that cost the same, the later is better.
spec fn is_as_good(left_over: Int, blocks: [Block], room: Int, count: Int, other: Int) -> Bool {
  if not (0 <= count <= blocks.size and 0 <= other <= blocks.size) { return false }
  saving =
    cost_of_break(left_over, blocks, room, other) - cost_of_break(left_over, blocks, room, count)
  is_not_empty(left_over, count) and (saving > 0 or (saving == 0 and count >= other))
}

// These are the costs in NOTES.md, written out again so that a slip in `seam_cost` would show.
spec fn cost_of_break(left_over: Int, blocks: [Block], room: Int, count: Int) -> Int {
  require 0 <= count <= blocks.size

  blank_lines = room - height_after(left_over, blocks[..count])
  if blank_lines < 0 { return 12 }
  next = blocks.get(count) else return 0
  blank_lines + match next.seam {
    :outer_groups => 0
    :inner_groups => 1
    :rows => 3
    :lone_row => 6
    :inside_row => 12
  }
}
