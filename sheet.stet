// What's on one page, before it's turned into text. The rules for a page are claims on this type,
// so they hold however the breaks are chosen.

import ./amounts { Column, Money, add_amounts, adds_amounts, overflows, total_at, totals_fit }
import ./block {
  Block, Line, Note, NoteLine, Tail, cents_in, in_full, mentioned, notes_of, numbers_of,
  split_at_last_start, started, starting_lines, strands_nothing,
}
import ./mentions { Mentions, adds_first_marks, notes_added, without_repeats }

// How many lines a page's body and footnotes take.
pub data Fill { body: Size = 0, notes: Size = 0 }

// There's a rule above the footnotes, if there are any.
pub fn Fill.height(self) -> Int {
  @body + if @notes == 0 { 0 } else { @notes + 1 }
}

// Adds `block`, and the footnotes that it's the first on the page to mention.
pub fn Fill.with_all_of(self, block: Block, added: [Note]) -> Fill {
  above = if @body == 0 { block.repeated.size } else { @body }
  Fill { body: above + block.lines.size, notes: @notes + added.sum(note => note.lines.size) }
}

// The same, without the part that can be left for a later page.
pub fn Fill.with_start_of(self, block: Block, added: [Note]) -> Fill {
  all = @with_all_of(block, added)
  last = added.last() else return all
  Fill { ..all, notes: all.notes - (last.lines.size - 1) }
}

pub type Sheet {
  // The lines that the body and the footnotes share.
  pub readonly room: Size,
  pub readonly columns: List<Column>,
  pub readonly brought_forward: List<Money>,
  pub readonly carried_forward: List<Money>,
  pub readonly body: List<Line> = [],
  pub readonly notes: List<NoteLine> = [],
  mentions: Mentions = Mentions(),
  pub readonly blocks: ProofOnly<List<Block>> = proof_only([]),
}
  claim @body == body_of(@blocks)
  claim @body.size + (if @notes.size == 0 { 0 } else { @notes.size + 1 }) <= @room
  claim totals_fit(@brought_forward, @columns) and totals_fit(@carried_forward, @columns)
  claim every index, column in @columns {
    if column.is_totalled {
      total_at(@carried_forward, index)
        == total_at(@brought_forward, index) + cents_in(@body, index)
    }
  }
  claim strands_nothing(@body)
  claim @mentions.notes == notes_of(@blocks) and mentioned(@body) == numbers_of(@mentions.notes)
  claim started(@notes) == without_repeats(mentioned(@body))

// A page repeats the headings that its first block is under, and then has each block's lines.
pub spec fn body_of(blocks: [Block]) -> [Line] {
  opaque

  first = blocks.first() else return []
  first.repeated.map(heading => Line.heading(heading)) + blocks.flat_map(block => block.lines)
}

pub fn Sheet.new(room: Size, columns: [Column], brought_forward: [Money]) -> Sheet {
  proved require totals_fit(brought_forward, columns)

  Sheet { room, columns, brought_forward, carried_forward: brought_forward }
}

pub fn Sheet.fill(self) -> Fill { Fill { body: @body.size, notes: @notes.size } }

// Moves as much of `tail` to the foot of the page as there's room for.
pub fn Sheet.continue_note(edit self, edit tail: Tail) {
  claim @body == old @body
    and identical(@blocks, old @blocks)
    and @room == old @room
    and @columns == old @columns
  claim @notes + tail.rest() == old @notes + (old tail).rest()
  claim @brought_forward == old @brought_forward and @carried_forward == old @carried_forward
  claim @notes.size + tail.lines.size == old @notes.size + old tail.lines.size
  claim @notes.size >= old @notes.size
  claim tail.lines.size == 0 or @body.size + @notes.size + 1 >= @room

  while @body.size + @notes.size + 1 < @room { @notes.push(tail.next_line() else break) }
}

pub spec fn Sheet.has_room_for(self, block: Block) -> Bool {
  above = if @body.size == 0 { block.repeated.size } else { @body.size }
  notes = @notes.size + starting_lines(notes_added(@blocks, block))
  above + block.lines.size + notes + min(notes, 1) <= @room
}

// Puts a block on the page, and returns the part of its last footnote that didn't fit.
pub fn Sheet.place(edit self, take block: Block) -> Tail {
  proved require @has_room_for(block)
  proved require every index in 0..@columns.size {
    not overflows(@carried_forward, block.amounts, @columns, index)
  }

  claim @room == old @room and @columns == old @columns and @brought_forward == old @brought_forward
  claim adds_amounts(old @carried_forward, block.amounts, @columns, @carried_forward)
  claim @body.size
    == (if old @body.size == 0 { block.repeated.size } else { old @body.size }) + block.lines.size
  spec added = notes_added(old @blocks, old block)
  claim @notes.size + result.lines.size == old @notes.size + added.sum(note => note.lines.size)
  claim result.lines.size == 0 or @body.size + @notes.size + 1 >= @room
  claim identical(@blocks, old @blocks + [block])
  claim @notes + result.rest() == old @notes + in_full(added)

  proof adds_first_marks(@mentions.notes, block.notes)
  if @body.is_empty() { @body = block.repeated.map(heading => Line.heading(heading)) }
  @body.extend(block.lines)
  var (start, tail) = split_at_last_start(@mentions.add(block.notes))
  @notes.append(start)
  prove mentioned(@body) == mentioned(old @body) + numbers_of(block.notes)
  prove started(@notes) == started(old @notes) + numbers_of(added)
  add_amounts(edit @carried_forward, block.amounts, @columns)
  @blocks = proof_only(@blocks + [block])

  @continue_note(edit tail)
  tail
}
