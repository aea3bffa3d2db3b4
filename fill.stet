// Counts how full a page would be, without putting anything on it.

part proofs/fill

import ./block { Block, Note, notes_of, numbers_of, starting_lines }
import ./mentions { Mentions, foot_grows, foot_of, notes_added }

// The lines of a page that has `left_over` lines of an earlier page's footnote, and then `blocks`.
pub type Fill {
  pub readonly left_over: ProofOnly<Size>,
  pub readonly blocks: ProofOnly<List<Block>> = proof_only([]),
  pub readonly body: Size = 0,
  // Of the last footnote to start on the page, only the first line is counted in `notes`, and the
  // rest in `may_run_on`.
  notes: Size,
  may_run_on: Size = 0,
  mentions: Mentions = Mentions(),
  last_note: Int? = none,
}
  claim @body == body_after(@blocks) and @body >= @blocks.size
  claim @notes == @left_over + starting_lines(foot_of(@blocks))
  claim @notes + @may_run_on == notes_after(@left_over, @blocks)
  claim @mentions.notes == notes_of(@blocks)
  claim @last_note == foot_of(@blocks).last()?.number

pub fn Fill.new(left_over: Size) -> Fill {
  Fill { left_over: proof_only(left_over), notes: left_over }
}

pub fn Fill.of(left_over: Size, blocks: [Block]) -> Fill {
  claim result.left_over == left_over and identical(result.blocks, blocks)

  var fill = Fill(left_over)
  for block in blocks { fill.add(block) }
  fill
}

// The height if the last footnote runs on. There's a rule above the footnotes, if there are any.
pub fn Fill.least_height(self) -> Int {
  @body + if @notes == 0 { 0 } else { @notes + 1 }
}

// The height if every footnote is whole.
pub fn Fill.height(self) -> Int {
  claim result == height_after(@left_over, @blocks)

  @least_height() + @may_run_on
}

// Whether `block` has the mark of the page's last footnote.
pub fn Fill.last_note_is_in(self, block: Block) -> Bool {
  claim result
    == (foot_of(@blocks).last() is some(last) and numbers_of(block.notes).has(last.number))

  block.notes.any(note => note.number == @last_note)
}

// Adds `block`, and the footnotes that it's the first on the page to mention.
pub fn Fill.add(edit self, block: Block) {
  claim @left_over == old @left_over and identical(@blocks, old @blocks + [block])
  claim @least_height() == height_to_start(@left_over, old @blocks, block)

  added = @mentions.add(block.notes)
  proof more_notes_pin_more(foot_of(@blocks), added)
  if @body == 0 { @body = block.repeated.size }
  @body += block.lines.size
  if added.last() is some(last) {
    all_notes = @notes + @may_run_on + added.sum(note => note.lines.size)
    @may_run_on = last.lines.size - 1
    @notes = all_notes - @may_run_on
    @last_note = last.number
  }

  @blocks = proof_only(@blocks + [block])
  proof foot_grows(@blocks, @blocks.size - 1)
}

// The lines that a page's body has once `placed` are on it.
pub spec fn body_after(placed: [Block]) -> Int {
  above = if placed.size > 0 { placed[0].repeated.size } else { 0 }
  above + placed.sum(block => block.lines.size)
}

// The lines that its footnotes would then take, if none of them were cut.
pub spec fn notes_after(left_over: Int, placed: [Block]) -> Int {
  left_over + foot_of(placed).sum(note => note.lines.size)
}

pub spec fn height_after(left_over: Int, placed: [Block]) -> Int {
  notes = notes_after(left_over, placed)
  body_after(placed) + (if notes == 0 { 0 } else { notes + 1 })
}

// The page's height with `next` after `placed`, if its last footnote runs on.
pub spec fn height_to_start(left_over: Int, placed: [Block], next: Block) -> Int {
  above = body_after(placed)
  body = (if above == 0 { next.repeated.size } else { above }) + next.lines.size
  notes = left_over + starting_lines(foot_of(placed) + notes_added(placed, next))
  body + (if notes == 0 { 0 } else { notes + 1 })
}
