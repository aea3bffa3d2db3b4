// The lemmas behind breaks.stet.

part of breaks

// Footnotes that are added pin all of those before them.
pub proof fn more_notes_pin_more(foot: [Note], added: [Note]) {
  claim starting_lines(foot + added) >= starting_lines(foot)
  claim if added.last() is some(last) {
    starting_lines(foot + added)
      == foot.sum(note => note.lines.size)
        + added.sum(note => note.lines.size)
        - (last.lines.size - 1)
  } else {
    starting_lines(foot + added) == starting_lines(foot)
  }
}

// Once a block can't start on a page, no later one can.
proof fn stays_too_full(start: Fill, blocks: [Block], room: Int, at: Int, later: Int) {
  require 0 <= at <= later < blocks.size, not can_start(start, blocks[..at], blocks[at], room)
  decreases later
  claim not can_start(start, blocks[..later], blocks[later], room)

  if later > at {
    stays_too_full(start, blocks, room, at, later - 1)
    foot_grows(blocks, later - 1)
    more_notes_pin_more(foot_of(blocks[..later]), notes_added(blocks[..later], blocks[later]))
  }
}

// Nor do all of the blocks fit.
proof fn all_are_too_tall(start: Fill, blocks: [Block], room: Int, at: Int) {
  require 0 <= at < blocks.size, not can_start(start, blocks[..at], blocks[at], room)
  claim height_after(start, blocks) > room

  stays_too_full(start, blocks, room, at, blocks.size - 1)
}
