// Chooses where a page ends.

import ./block { Block }
import ./sheet { Fill }

// Returns how many of `blocks` go on a page that has `start` on it already.
pub fn choose_break(start: Fill, blocks: [Block], room: Size) -> Size {
  claim result <= blocks.size
  claim every at in 0..result { can_start(start, blocks[..at], blocks[at], room) }
  claim if blocks.size > 0 and can_start(start, [], blocks[0], room) { result > 0 }

  var fill = start
  for at, block in blocks {
    invariant fill.body == body_after(start, blocks[..at])
    invariant fill.notes == notes_after(start, blocks[..at])

    if fill.with_start_of(block).height() > room { return at }
    fill = fill.with_all_of(block)
  }

  blocks.size
}

// The lines that a page's body has once `placed` are on it.
pub spec fn body_after(start: Fill, placed: [Block]) -> Int {
  above = if start.body == 0 and placed.size > 0 { placed[0].repeated.size } else { start.body }
  above + placed.sum(block => block.lines.size)
}

// The lines that its footnotes would then take, if none of them were cut.
pub spec fn notes_after(start: Fill, placed: [Block]) -> Int {
  start.notes + placed.sum(block => block.notes.size + block.tail.lines.size)
}

// After `placed`, there's still room for the part of `next` that has to be on one page.
pub spec fn can_start(start: Fill, placed: [Block], next: Block, room: Int) -> Bool {
  above = body_after(start, placed)
  body = (if above == 0 { next.repeated.size } else { above }) + next.lines.size
  notes = notes_after(start, placed) + next.notes.size
  body + (if notes == 0 { 0 } else { notes + 1 }) <= room
}
