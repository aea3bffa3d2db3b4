// Holds blocks until no more could go on a page, and then deals them onto sheets.

part proofs/pager

import ./amounts { Column, Money, amount_at, are_zero, overflows, total_at, totals_fit, zeros }
import ./block { Block, NoteLine, Tail, in_full, starting_lines }
import ./breaks { can_start, choose_break, is_best_break }
import ./fill { Fill, body_after, more_notes_pin_more }
import ./mentions { foot_of, notes_added }
import ./sheet { Sheet }

// The page with the last row has the report's total, and carries nothing forward. Any pages after
// that one have just the end of a footnote.
pub type Stage = before_total | with_total | after_total

pub data Draft { number: Int, stage: Stage, sheet: Sheet }

// A row's line, the rule above the footnotes, and a footnote's line.
pub const least_room = 3

pub type Pager {
  pub readonly room: Size,
  pub readonly columns: List<Column>,
  page_count: Int = 0,
  // What the last page carried forward.
  pub readonly carried: List<Money>,
  // The end of a footnote that started on an earlier page.
  tail: Tail = Tail {},
  blocks: List<Block> = [],
  // How full a page would be with `tail` and `blocks`.
  fill: Fill = Fill(0),
} where room >= least_room
  claim all_fit_alone(@blocks, @room) and totals_fit(@carried, @columns)
  claim every index, column in @columns {
    never_overflows(total_at(@carried, index), @blocks, index, column)
  }
  // However long the report, no more than a page of blocks is held, and the one that overflows it.
  claim @blocks.size <= @room + 1
  claim @fill.left_over == @tail.lines.size and identical(@fill.blocks, @blocks)

// A block that no page had room for would hold up the report forever.
pub spec fn all_fit_alone(blocks: [Block], room: Int) -> Bool {
  every block in blocks { can_start(0, [], block, room) }
}

// The total of the blocks, in the column at `index`.
pub spec fn cents_of(blocks: [Block], index: Int) -> Int {
  blocks.sum(block => amount_at(block.amounts, index))
}

// Wherever a page ends among the blocks, what it carries forward in this column fits there.
pub spec fn never_overflows(cents: Int, blocks: [Block], index: Int, column: Column) -> Bool {
  not column.is_totalled
    or every count in 0..blocks.size + 1 { column.holds(cents + cents_of(blocks[..count], index)) }
}

// A column's total of all that has been added, whether it's on a page yet or not.
pub spec fn Pager.cents(self, index: Int) -> Int {
  total_at(@carried, index) + cents_of(@blocks, index)
}

pub spec fn Pager.can_add(self, blocks: [Block]) -> Bool {
  all_fit_alone(blocks, @room)
    and every index, column in @columns { never_overflows(@cents(index), blocks, index, column) }
}

// In each totalled column, it has what `earlier` had, and the amounts of `blocks`.
pub spec fn Pager.has_gained(self, earlier: Pager, blocks: [Block]) -> Bool {
  every index, column in earlier.columns {
    if column.is_totalled {
      @cents(index) == earlier.cents(index) + cents_of(blocks, index)
    }
  }
}

// The pages take the totals from `first` to `last`, and each brings forward what the one before
// carried.
pub spec fn carries(first: [Money], drafts: [Draft], last: [Money]) -> Bool {
  if drafts.size == 0 { return first == last }
  drafts[0].sheet.brought_forward == first
    and drafts[drafts.size - 1].sheet.carried_forward == last
    and every at in 1..drafts.size {
      drafts[at].sheet.brought_forward == drafts[at - 1].sheet.carried_forward
    }
}

pub spec fn carries_from_zero(drafts: [Draft], last: [Money]) -> Bool {
  first = if drafts.size == 0 { last } else { drafts[0].sheet.brought_forward[..] }
  are_zero(first) and carries(first, drafts, last)
}

// The pages are numbered on from `earlier`, and each carries its total forward to another.
pub spec fn go_on(earlier: Int, drafts: [Draft]) -> Bool {
  every at, draft in drafts {
    draft.number == earlier + at + 1 and draft.stage is :before_total
  }
}

// The same, until exactly one page has the report's total. No page after that has a row.
pub spec fn come_to_total(earlier: Int, drafts: [Draft]) -> Bool {
  drafts.size > 0
    and drafts[drafts.size - 1].stage is not :before_total
    and are_staged(earlier, drafts)
}

spec fn are_staged(earlier: Int, drafts: [Draft]) -> Bool {
  every at, draft in drafts {
    is_after_total = at > 0 and drafts[at - 1].stage is not :before_total
    draft.number == earlier + at + 1
      and (draft.stage is :after_total) == is_after_total
      and (not is_after_total or draft.sheet.blocks.size == 0)
  }
}

// The report's total isn't left on a page without a row.
pub spec fn total_is_under_a_row(drafts: [Draft]) -> Bool {
  every draft in drafts {
    draft.stage is not :with_total or draft.sheet.blocks.size > 0
  }
}

pub spec fn blocks_on(drafts: [Draft]) -> [Block] { drafts.flat_map(draft => draft.sheet.blocks) }
pub spec fn notes_on(drafts: [Draft]) -> [NoteLine] { drafts.flat_map(draft => draft.sheet.notes) }

// Each page's footnotes in full, wherever their ends are.
pub spec fn notes_due(drafts: [Draft]) -> [NoteLine] {
  drafts.flat_map(draft => in_full(foot_of(draft.sheet.blocks)))
}

// The lines of a footnote that has started, and that aren't on a page yet.
pub spec fn Pager.waiting_notes(self) -> [NoteLine] { @tail.rest() }

// The pager has been given `added`, and has returned `drafts`. Each block and each line of a
// footnote is on one of those, or is still waiting.
pub spec fn Pager.has_dealt(self, added: [Block], drafts: [Draft]) -> Bool {
  identical(blocks_on(drafts) + @blocks, added)
    and notes_on(drafts) + @waiting_notes() == notes_due(drafts)
    and go_on(0, drafts)
    and @page_count == drafts.size
    and carries_from_zero(drafts, @carried)
}

pub fn Pager.new(room: Size, columns: [Column]) -> Pager {
  require room >= least_room

  Pager { room, columns, carried: zeros(columns) }
}

// Returns the pages that are now finished. The newest block is never on one, so a page knows
// whether any row comes after it.
pub fn Pager.add(edit self, take blocks: List<Block>) -> List<Draft> {
  proved require @can_add(blocks)
  claim carries(old @carried, result, @carried)
  claim @has_gained(old self, old blocks)
  claim @room == old @room and every draft in result { draft.sheet.room == @room }
  claim @columns == old @columns and every draft in result { draft.sheet.columns == @columns }
  claim go_on(old @page_count, result) and @page_count == old @page_count + result.size
  claim old blocks.size == 0 or @blocks.size > 0

  // No block or line of a footnote is lost, repeated or moved.
  claim identical(blocks_on(result) + @blocks, old @blocks + old blocks)
  claim notes_on(result) + @waiting_notes() == (old self).waiting_notes() + notes_due(result)

  var drafts = List<Draft>()
  for at, block in take blocks {
    invariant at == 0 or @blocks.size > 0
    invariant carries(old @carried, drafts, @carried)
    invariant @has_gained(old self, (old blocks)[..at])
    invariant identical(blocks_on(drafts) + @blocks, old @blocks + (old blocks)[..at])
    invariant notes_on(drafts) + @waiting_notes() == (old self).waiting_notes() + notes_due(drafts)
    invariant go_on(old @page_count, drafts) and @page_count == old @page_count + drafts.size

    // A footnote that runs on doesn't settle the page, since a later block may share it.
    while @fill.least_height() > @room {
      decreases (@blocks.size, @tail.lines.size)
      invariant @has_gained(old self, (old blocks)[..at])
      invariant identical(blocks_on(drafts) + @blocks, old @blocks + (old blocks)[..at])
      invariant notes_on(drafts) + @waiting_notes()
        == (old self).waiting_notes() + notes_due(drafts)
      invariant go_on(old @page_count, drafts) and @page_count == old @page_count + drafts.size

      sheet = @next_sheet()
      drafts.push(Draft { number: @page_count, stage: :before_total, sheet })
    }

    prove every index, column in @columns {
      never_overflows(total_at(@carried, index), @blocks + [block], index, column)
    } by {
      prove not column.is_totalled
        or column.holds((old self).cents(index) + cents_of((old blocks)[..at + 1], index))
      one_more_never_overflows(total_at(@carried, index), @blocks, block, index, column)
    }

    @fill.add(block)
    @blocks.push(block)
  }

  drafts
}

// Adds the last blocks, and returns the rest of the pages. A report with no rows has one page.
pub fn Pager.finish(take self, take blocks: List<Block>) -> List<Draft> {
  proved require @can_add(blocks)
  claim result.size >= 1 and every draft in result { draft.sheet.room == old @room }
  claim every draft in result { draft.sheet.columns == old @columns }
  spec totals = result[result.size - 1].sheet.carried_forward
  claim carries(old @carried, result, totals)
  claim every index, column in old @columns {
    if column.is_totalled {
      total_at(totals, index) == (old self).cents(index) + cents_of(old blocks, index)
    }
  }

  claim come_to_total(old @page_count, result)
  claim old blocks.size == 0 or total_is_under_a_row(result)
  claim identical(blocks_on(result), old @blocks + old blocks)
  claim notes_on(result) == (old self).waiting_notes() + notes_due(result)

  var drafts = @add(blocks), has_printed_total = false
  while not has_printed_total or not @tail.lines.is_empty() {
    decreases (@blocks.size, @tail.lines.size, if has_printed_total { 0 } else { 1 })
    invariant carries(old @carried, drafts, @carried)
    invariant identical(blocks_on(drafts) + @blocks, old @blocks + old blocks)
    invariant notes_on(drafts) + @waiting_notes() == (old self).waiting_notes() + notes_due(drafts)
    invariant has_printed_total == (drafts.last() is some(last) and last.stage is not :before_total)
    invariant not has_printed_total or @blocks.size == 0
    invariant old blocks.size == 0
      or (total_is_under_a_row(drafts) and (has_printed_total or @blocks.size > 0))

    sheet = @next_sheet()
    stage: Stage = if has_printed_total {
      :after_total
    } else if @blocks.is_empty() {
      :with_total
    } else {
      :before_total
    }

    drafts.push(Draft { number: @page_count, stage, sheet })
    has_printed_total = @blocks.is_empty()
  }

  drafts
}

// Makes the next page from what's held, and keeps what doesn't go on it.
fn Pager.next_sheet(edit self) -> Sheet {
  claim result.brought_forward == old @carried and result.carried_forward == @carried
  claim result.room == @room and @room == old @room and @page_count == old @page_count + 1
  claim result.columns == @columns and @columns == old @columns
  claim @has_gained(old self, [])
  claim identical(result.blocks + @blocks, old @blocks)
  claim result.notes + @waiting_notes()
    == (old self).waiting_notes() + in_full(foot_of(result.blocks))
  spec left_over = min(old @tail.lines.size, old @room - 1)
  claim is_best_break(left_over, old @blocks, @room, result.blocks.size)

  // A footnote only runs on from a page that's full.
  claim @tail.lines.size == 0 or result.body.size + result.notes.size + 1 >= @room

  // Each page takes a block or a line of a footnote, unless there's none to take.
  claim @blocks.size <= old @blocks.size
  claim if @blocks.size == old @blocks.size {
    @tail.lines.size < old @tail.lines.size or (@blocks.size == 0 and @tail.lines.size == 0)
  }

  // The end of an earlier footnote is placed first, so that footnotes stay in order and can't pile
  // up. If some of it is still left, it has filled the page, which then takes no blocks.
  var sheet = Sheet(@room, @columns, @carried)
  sheet.continue_note(edit @tail)
  prove sheet.notes.size == left_over
  count = choose_break(sheet.notes.size, @blocks, @room)
  for at in 0..count {
    invariant every index, column in @columns {
      if column.is_totalled {
        total_at(sheet.carried_forward, index)
          == total_at(@carried, index) + cents_of(@blocks[..at], index)
      }
    }

    invariant sheet.body.size == body_after(@blocks[..at])
    invariant sheet.notes.size == left_over + starting_lines(foot_of(@blocks[..at]))
    invariant sheet.notes.size + @tail.lines.size
      == old @tail.lines.size + foot_of(@blocks[..at]).sum(note => note.lines.size)
    invariant identical(sheet.blocks, @blocks[..at])
    invariant sheet.notes + @tail.rest() == (old @tail).rest() + in_full(foot_of(@blocks[..at]))

    prove can_start(left_over, @blocks[..at], @blocks[at], @room)
    prove left_over == old @tail.lines.size
    proof more_notes_pin_more(foot_of(@blocks[..at]), notes_added(@blocks[..at], @blocks[at]))
    prove every index, column in @columns {
      not overflows(sheet.carried_forward, @blocks[at].amounts, @columns, index)
    } by {
      prove not column.is_totalled
        or column.holds(total_at(@carried, index) + cents_of(@blocks[..at + 1], index))
    }

    sheet.place(@blocks[at], edit @tail)
  }

  // The page's own last footnote has only been started. It gets the room that the blocks have left.
  sheet.continue_note(edit @tail)
  prove every index, column in @columns {
    never_overflows(total_at(sheet.carried_forward, index), @blocks[count..], index, column)
  } by {
    rest_never_overflows(total_at(@carried, index), @blocks, count, index, column)
  }

  @blocks.remove_range(0, count)
  @page_count += 1
  @carried = sheet.carried_forward
  @fill = Fill.of(@tail.lines.size, @blocks)
  sheet
}
