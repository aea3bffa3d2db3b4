// The lemmas behind breaks.stet.

part of breaks

// Once a block can't start on a page, no later one can.
proof fn stays_too_full(left_over: Int, blocks: [Block], room: Int, at: Int, later: Int) {
  require 0 <= at <= later < blocks.size, not can_start(left_over, blocks[..at], blocks[at], room)
  decreases later
  claim not can_start(left_over, blocks[..later], blocks[later], room)

  if later > at {
    stays_too_full(left_over, blocks, room, at, later - 1)
    more_notes_pin_more(foot_of(blocks[..later]), notes_added(blocks[..later], blocks[later]))
  }
}

// A page can't end below a block that can't start on it.
proof fn cannot_end_below(left_over: Int, blocks: [Block], room: Int, at: Int) {
  require left_over >= 0, 0 <= at < blocks.size
  require not can_start(left_over, blocks[..at], blocks[at], room)
  claim not can_end(left_over, blocks, room, at + 1)
  claim height_after(left_over, blocks[..at + 1]) > room
}

// Nor can it end below any later one, or take all of the blocks.
proof fn no_later_end(left_over: Int, blocks: [Block], room: Int, at: Int) {
  require left_over >= 0, 0 <= at < blocks.size
  require not can_start(left_over, blocks[..at], blocks[at], room)
  claim every count in at + 1..blocks.size + 1 { not can_end(left_over, blocks, room, count) } by {
    stays_too_full(left_over, blocks, room, at, count - 1)
    cannot_end_below(left_over, blocks, room, count - 1)
  }

  claim height_after(left_over, blocks) > room

  stays_too_full(left_over, blocks, room, at, blocks.size - 1)
}
