// Chooses where a page ends.

import ./block { Block, Seam }
import ./sheet { Fill }

// A break costs the lines that it leaves blank, and these many more for what it separates. So a
// page gives up a line or two to end with a group, and more to keep a row or a footnote whole.
table seam_cost(seam: Seam) -> Int {
  :outer_groups => 0
  :inner_groups => 1
  :rows         => 3
  :lone_row     => 6
  :inside_row   => split_cost
}

const split_cost = 12

// Returns how many of `blocks` go on a page that has `start` on it already. That's all of them if
// they fit, and otherwise the cheapest break, or the latest of the cheapest.
pub fn choose_break(start: Fill, blocks: [Block], room: Size) -> Size {
  claim result <= blocks.size
  claim every at in 0..result { can_start(start, blocks[..at], blocks[at], room) }
  claim if blocks.size > 0 and can_start(start, [], blocks[0], room) { result > 0 }

  var fill = start, best = 0, best_cost = 0
  for at, block in blocks {
    invariant fill.body == body_after(start, blocks[..at])
    invariant fill.notes == notes_after(start, blocks[..at])
    invariant every earlier in 0..at { can_start(start, blocks[..earlier], blocks[earlier], room) }

    if fill.with_start_of(block).height() > room { break }
    fill = fill.with_all_of(block)
    blank_lines = room - fill.height()
    cost = if blank_lines < 0 {
      split_cost  // The block's last footnote would run on to the next page.
    } else {
      next = blocks.get(at + 1) else return blocks.size
      blank_lines + seam_cost(next.seam)
    }

    if best == 0 or cost <= best_cost { (best, best_cost) = (at + 1, cost) }
  }

  best
}

// The lines that a page's body has once `placed` are on it.
pub spec fn body_after(start: Fill, placed: [Block]) -> Int {
  above = if start.body == 0 and placed.size > 0 { placed[0].repeated.size } else { start.body }
  above + placed.sum(block => block.lines.size)
}

// The lines that its footnotes would then take, if none of them were cut.
pub spec fn notes_after(start: Fill, placed: [Block]) -> Int {
  start.notes + placed.sum(block => block.notes.size + block.tail.lines.size)
}

// After `placed`, there's still room for the part of `next` that has to be on one page.
pub spec fn can_start(start: Fill, placed: [Block], next: Block, room: Int) -> Bool {
  above = body_after(start, placed)
  body = (if above == 0 { next.repeated.size } else { above }) + next.lines.size
  notes = notes_after(start, placed) + next.notes.size
  body + (if notes == 0 { 0 } else { notes + 1 }) <= room
}
