// The lemmas behind breaks.stet.

part of breaks

// Once a block can't start on a page, no later one can.
proof fn stays_too_full(start: Fill, blocks: [Block], room: Int, at: Int, later: Int) {
  require 0 <= at <= later < blocks.size, not can_start(start, blocks[..at], blocks[at], room)
  decreases later
  claim not can_start(start, blocks[..later], blocks[later], room)

  if later > at { stays_too_full(start, blocks, room, at, later - 1) }
}
