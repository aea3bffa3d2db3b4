// What's on one page, before it's turned into text. The rules for a page are claims on this type,
// so they hold however the breaks are chosen.

import ./amounts { Money, is_money }
import ./block { Block, Line, NoteLine, Tail, cents_in, mentioned, started, strands_nothing }

// How many lines a page's body and footnotes take.
pub data Fill { body: Size = 0, notes: Size = 0 }

// There's a rule above the footnotes, if there are any.
pub fn Fill.height(self) -> Int {
  @body + if @notes == 0 { 0 } else { @notes + 1 }
}

// Adds the part of `block` that can't be left for a later page.
pub fn Fill.with_start_of(self, block: Block) -> Fill {
  above = if @body == 0 { block.repeated.size } else { @body }
  Fill { body: above + block.lines.size, notes: @notes + block.notes.size }
}

pub fn Fill.with_all_of(self, block: Block) -> Fill {
  start = @with_start_of(block)
  Fill { ..start, notes: start.notes + block.tail.lines.size }
}

pub type Sheet {
  // The lines that the body and the footnotes share.
  pub readonly room: Size,
  pub readonly brought_forward: Money,
  pub readonly carried_forward: Money,
  pub readonly body: List<Line> = [],
  pub readonly notes: List<NoteLine> = [],
  pub readonly blocks: ProofOnly<List<Block>> = proof_only([]),
}
  claim @body == body_of(@blocks)
  claim @body.size + (if @notes.size == 0 { 0 } else { @notes.size + 1 }) <= @room
  claim @carried_forward.units == @brought_forward.units + cents_in(@body)
  claim strands_nothing(@body)
  claim mentioned(@body) == started(@notes)

// A page repeats the headings that its first block is under, and then has each block's lines.
pub spec fn body_of(blocks: [Block]) -> [Line] {
  opaque

  first = blocks.first() else return []
  first.repeated.map(heading => Line.heading(heading)) + blocks.flat_map(block => block.lines)
}

pub fn Sheet.new(room: Size, brought_forward: Money) -> Sheet {
  Sheet { room, brought_forward, carried_forward: brought_forward }
}

pub fn Sheet.fill(self) -> Fill { Fill { body: @body.size, notes: @notes.size } }

// Moves as much of `tail` to the foot of the page as there's room for.
pub fn Sheet.continue_note(edit self, edit tail: Tail) {
  claim @body == old @body and identical(@blocks, old @blocks) and @room == old @room
  claim @notes + tail.rest() == old @notes + (old tail).rest()
  claim @brought_forward == old @brought_forward and @carried_forward == old @carried_forward
  claim @notes.size + tail.lines.size == old @notes.size + old tail.lines.size
  claim @notes.size >= old @notes.size
  claim tail.lines.size == 0 or @body.size + @notes.size + 1 >= @room

  while @body.size + @notes.size + 1 < @room { @notes.push(tail.next_line() else break) }
}

// Puts a block on the page, and returns the part of its last footnote that didn't fit.
pub fn Sheet.place(edit self, take block: Block) -> Tail {
  proved require @fill().with_start_of(block).height() <= @room
  proved require is_money(@carried_forward.units + block.amount.units)
  claim @room == old @room and @brought_forward == old @brought_forward
  claim @carried_forward == old @carried_forward + block.amount
  claim @body.size
    == (if old @body.size == 0 { block.repeated.size } else { old @body.size }) + block.lines.size
  claim @notes.size + result.lines.size
    == old @notes.size + block.notes.size + block.tail.lines.size
  claim result.lines.size == 0 or @body.size + @notes.size + 1 >= @room
  claim identical(@blocks, old @blocks + [block])
  claim @notes + result.rest() == old @notes + block.notes + block.tail.rest()

  if @body.is_empty() { @body = block.repeated.map(heading => Line.heading(heading)) }
  @body.extend(block.lines)
  @notes.extend(block.notes)
  @carried_forward += block.amount
  @blocks = proof_only(@blocks + [block])

  var tail = copy block.tail
  @continue_note(edit tail)
  tail
}
