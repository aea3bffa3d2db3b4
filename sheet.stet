// What's on one page, before it's turned into text. The rules for a page are claims on this type,
// so they hold however the breaks are chosen.

import ./amounts { Column, Money, add_amounts, adds_amounts, overflows, total_at, totals_fit }
import ./block {
  Block, Line, NoteLine, Tail, cents_in, in_full, mentioned, notes_of, numbers_of, start_notes,
  started, starting_lines, strands_nothing,
}
import ./mentions { Mentions, adds_first_marks, notes_added, without_repeats }

pub type Sheet {
  // The lines that the body and the footnotes share.
  pub readonly room: Size,
  pub readonly columns: List<Column>,
  pub readonly brought_forward: List<Money>,
  pub readonly carried_forward: List<Money>,
  pub readonly body: List<Line> = [],
  pub readonly notes: List<NoteLine> = [],
  mentions: Mentions = Mentions(),
  pub readonly blocks: ProofOnly<List<Block>> = proof_only([]),
}
  claim @body == body_of(@blocks)
  claim @body.size + (if @notes.size == 0 { 0 } else { @notes.size + 1 }) <= @room
  claim totals_fit(@brought_forward, @columns) and totals_fit(@carried_forward, @columns)
  claim every index, column in @columns {
    if column.is_totalled {
      total_at(@carried_forward, index)
        == total_at(@brought_forward, index) + cents_in(@body, index)
    }
  }
  claim strands_nothing(@body)
  claim @mentions.notes == notes_of(@blocks) and mentioned(@body) == numbers_of(@mentions.notes)
  claim started(@notes) == without_repeats(mentioned(@body))

// A page repeats the headings that its first block is under, and then has each block's lines.
pub spec fn body_of(blocks: [Block]) -> [Line] {
  opaque

  first = blocks.first() else return []
  first.repeated.map(heading => Line.heading(heading)) + blocks.flat_map(block => block.lines)
}

pub fn Sheet.new(room: Size, columns: [Column], brought_forward: [Money]) -> Sheet {
  proved require totals_fit(brought_forward, columns)

  Sheet { room, columns, brought_forward, carried_forward: brought_forward }
}

// The room that's left. There's a rule above the footnotes, if there are any.
pub fn Sheet.blank_lines(self) -> Int {
  @room - @body.size - if @notes.is_empty() { 0 } else { @notes.size + 1 }
}

// Moves as much of `tail` to the foot of the page as there's room for.
pub fn Sheet.continue_note(edit self, edit tail: Tail) {
  claim @body == old @body
    and identical(@blocks, old @blocks)
    and @room == old @room
    and @columns == old @columns
  claim @notes + tail.rest() == old @notes + (old tail).rest()
  claim @brought_forward == old @brought_forward and @carried_forward == old @carried_forward
  claim @notes.size + tail.lines.size == old @notes.size + old tail.lines.size
  claim @notes.size >= old @notes.size
  claim tail.lines.size == 0 or @body.size + @notes.size + 1 >= @room

  while @body.size + @notes.size + 1 < @room { @notes.push(tail.next_line() else break) }
}

// If the block adds a footnote, the one that `tail` is the rest of has to be whole.
pub spec fn Sheet.has_room_for(self, block: Block, tail: Tail) -> Bool {
  above = if @body.size == 0 { block.repeated.size } else { @body.size }
  added = notes_added(@blocks, block)
  notes = @notes.size + if added.size == 0 { 0 } else { tail.lines.size + starting_lines(added) }
  above + block.lines.size + notes + min(notes, 1) <= @room
}

// Puts a block on the page. The page's last footnote is only started, and `tail` keeps the rest of
// it, since later blocks may take its room.
pub fn Sheet.place(edit self, take block: Block, edit tail: Tail) {
  proved require @has_room_for(block, tail)
  proved require every index in 0..@columns.size {
    not overflows(@carried_forward, block.amounts, @columns, index)
  }

  claim @room == old @room and @columns == old @columns and @brought_forward == old @brought_forward
  claim adds_amounts(old @carried_forward, block.amounts, @columns, @carried_forward)
  claim @body.size
    == (if old @body.size == 0 { block.repeated.size } else { old @body.size }) + block.lines.size
  spec added = notes_added(old @blocks, old block)
  claim @notes.size + tail.lines.size
    == old @notes.size + old tail.lines.size + added.sum(note => note.lines.size)
  claim tail.lines.size
    == if added.last() is some(last) { last.lines.size - 1 } else { old tail.lines.size }
  claim identical(@blocks, old @blocks + [block])
  claim @notes + tail.rest() == old @notes + (old tail).rest() + in_full(added)

  proof adds_first_marks(@mentions.notes, block.notes)
  if @body.is_empty() { @body = block.repeated.map(heading => Line.heading(heading)) }
  @body.extend(block.lines)
  @notes.append(start_notes(@mentions.add(block.notes), edit tail))
  prove mentioned(@body) == mentioned(old @body) + numbers_of(block.notes)
  prove started(@notes) == started(old @notes) + numbers_of(added)
  add_amounts(edit @carried_forward, block.amounts, @columns)
  @blocks = proof_only(@blocks + [block])
}
