// Chooses where a page ends.

part proofs/breaks

import ./block { Block, Note, Seam, notes_of, numbers_of, starting_lines }
import ./mentions { Mentions, foot_grows, foot_of, notes_added }
import ./sheet { Fill }

// A break costs the lines that it leaves blank, and these many more for what it separates. So a
// page gives up a line or two to end with a group, and more to keep a row or a footnote whole.
table seam_cost(seam: Seam) -> Int {
  :outer_groups => 0
  :inner_groups => 1
  :rows         => 3
  :lone_row     => 6
  :inside_row   => split_cost
}

const split_cost = 12

// Returns how many of `blocks` go on a page that has `start` on it already. That's all of them if
// they fit, and otherwise the cheapest break, or the latest of the cheapest.
pub fn choose_break(start: Fill, blocks: [Block], room: Size) -> Size {
  proved require start.may_run_on == 0
  claim result <= blocks.size
  claim every at in 0..result { can_start(start, blocks[..at], blocks[at], room) }
  claim if blocks.size > 0 and can_start(start, [], blocks[0], room) { is_not_empty(start, result) }

  claim is_best_break(start, blocks, room, result)

  // A page that has the end of a footnote may end above its first block, but an empty one may not.
  first = blocks.first() else return 0
  is_empty = start.height() == 0
  var fill = start, best = 0, best_cost = room - start.height() + seam_cost(first.seam)
  var mentions = Mentions(), last_note: Int? = none
  for at, block in blocks {
    invariant mentions.notes == notes_of(blocks[..at])
    invariant fill.body == body_after(start, blocks[..at])
    invariant fill.notes + fill.may_run_on == notes_after(start, blocks[..at])
    invariant fill.notes == start.notes + starting_lines(foot_of(blocks[..at]))
    invariant last_note == foot_of(blocks[..at]).last()?.number
    invariant every earlier in 0..at { can_start(start, blocks[..earlier], blocks[earlier], room) }
    invariant best <= at and (at == 0 or is_not_empty(start, best))
    invariant best == 0 or can_end(start, blocks, room, best)
    invariant if at > 0 { at < blocks.size or height_after(start, blocks) > room }
    invariant if start.height() <= room { best_cost == cost_of_break(start, blocks, room, best) }
    invariant every other in 0..at + 1 {
      if can_end(start, blocks, room, other) { is_as_good(start, blocks, room, best, other) }
    }

    proof foot_grows(blocks, at)
    added = mentions.add(block.notes)
    proof more_notes_pin_more(foot_of(blocks[..at]), added)
    fill = fill.with_block(block, added)
    prove (fill.least_height() <= room) == can_start(start, blocks[..at], block, room)
    if added.last() is some(note) { last_note = note.number }
    if fill.least_height() > room {
      prove every other in at + 1..blocks.size + 1 {
        not can_start(start, blocks[..other - 1], blocks[other - 1], room)
      } by {
        stays_too_full(start, blocks, room, at, other - 1)
      }

      proof all_are_too_tall(start, blocks, room, at)
      break
    }

    prove fill.notes + fill.may_run_on == notes_after(start, blocks[..at + 1])
    prove fill.height() == height_after(start, blocks[..at + 1])
    prove if at + 1 == blocks.size { fill.height() == height_after(start, blocks) }
    blank_lines = room - fill.height()
    cost = if blank_lines < 0 {
      // The page's last footnote would run on, which it may only do from a line that has its mark.
      if not block.notes.any(note => note.number == last_note) { continue }
      split_cost
    } else {
      next = blocks.get(at + 1) else return blocks.size
      blank_lines + seam_cost(next.seam)
    }

    if (is_empty and at == 0) or cost <= best_cost { (best, best_cost) = (at + 1, cost) }
  }

  best
}

// The lines that a page's body has once `placed` are on it.
pub spec fn body_after(start: Fill, placed: [Block]) -> Int {
  above = if start.body == 0 and placed.size > 0 { placed[0].repeated.size } else { start.body }
  above + placed.sum(block => block.lines.size)
}

// The lines that its footnotes would then take, if none of them were cut.
pub spec fn notes_after(start: Fill, placed: [Block]) -> Int {
  start.notes + foot_of(placed).sum(note => note.lines.size)
}

// After `placed`, there's still room for `next`, if the page's last footnote runs on.
pub spec fn can_start(start: Fill, placed: [Block], next: Block, room: Int) -> Bool {
  above = body_after(start, placed)
  body = (if above == 0 { next.repeated.size } else { above }) + next.lines.size
  notes = start.notes + starting_lines(foot_of(placed) + notes_added(placed, next))
  body + (if notes == 0 { 0 } else { notes + 1 }) <= room
}

pub spec fn height_after(start: Fill, placed: [Block]) -> Int {
  notes = notes_after(start, placed)
  body_after(start, placed) + (if notes == 0 { 0 } else { notes + 1 })
}

// A page takes all of the blocks if they fit. Otherwise it can end after `count` of them, or takes
// none, and no other place where it can end is better.
pub spec fn is_best_break(start: Fill, blocks: [Block], room: Int, count: Int) -> Bool {
  opaque

  if height_after(start, blocks) <= room { return count == blocks.size }
  if not (0 <= count <= blocks.size) { return false }
  (count == 0 or can_end(start, blocks, room, count)) and every other in 0..blocks.size + 1 {
    if can_end(start, blocks, room, other) { is_as_good(start, blocks, room, count, other) }
  }
}

// A page can end wherever it has room for all that can't run on, as long as it isn't empty.
spec fn can_end(start: Fill, blocks: [Block], room: Int, count: Int) -> Bool {
  require 0 <= count <= blocks.size

  placed = blocks[..count]
  is_not_empty(start, count) and height_after(start, placed) - lines_that_may_run_on(placed) <= room
}

// A page's last footnote may run on after its first line, if the page's last block has its mark.
spec fn lines_that_may_run_on(placed: [Block]) -> Int {
  note = foot_of(placed).last() else return 0
  block = placed.last() else return 0
  if numbers_of(block.notes).has(note.number) { note.lines.size - 1 } else { 0 }
}

spec fn is_not_empty(start: Fill, count: Int) -> Bool { start.body + start.notes + count > 0 }

// Of two breaks that cost the same, the later is better.
spec fn is_as_good(start: Fill, blocks: [Block], room: Int, count: Int, other: Int) -> Bool {
  if not (0 <= count <= blocks.size and 0 <= other <= blocks.size) { return false }
  saving = cost_of_break(start, blocks, room, other) - cost_of_break(start, blocks, room, count)
  is_not_empty(start, count) and (saving > 0 or (saving == 0 and count >= other))
}

// These are the costs in NOTES.md, written out again so that a slip in `seam_cost` would show.
spec fn cost_of_break(start: Fill, blocks: [Block], room: Int, count: Int) -> Int {
  require 0 <= count <= blocks.size

  blank_lines = room - height_after(start, blocks[..count])
  if blank_lines < 0 { return 12 }
  next = blocks.get(count) else return 0
  blank_lines + match next.seam {
    :outer_groups => 0
    :inner_groups => 1
    :rows => 3
    :lone_row => 6
    :inside_row => 12
  }
}
