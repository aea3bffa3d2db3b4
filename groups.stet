// Finds where groups begin and end, keeps their totals, and turns each row into blocks.

part proofs/groups

import ./amounts { Money, is_money }
import ./block { Block, Parts, Seam, TotalLine, pinned_lines }
import ./layout { Format, Labels, room_needed }
import ./listing {
  Entry, adds_row, are_grouped, are_labeled, cents_of_rows, column, fill, fills, is_labeled,
  note_count, same_names, subtotal_of, subtotals_of,
}
import ./pager { all_fit_alone, cents_of, never_overflows, one_more_never_overflows }
import ./row { BadRow, Row, WrappedRow, all_utf8, decode, wrap_row }
import ./showing { block_fits }
import ./proofs/widths { block_is_narrow_enough }

pub data Group { name: Text, labels: Labels, total: Money = 0 }

// A row waits for the next one, which shows whether subtotals go below it. It's in the first
// `shared` of its groups with the row before, and begins the others.
type HeldRow { row: WrappedRow, shared: Size, is_second_in_group: Bool }

pub type Grouper {
  pub readonly format: ProofOnly<Format>,
  // The held row's groups, outermost first.
  groups: List<Group> = [],
  // Their headings for the top of a page, which all of their rows share.
  repeated: Frozen<List<Text>> = Frozen.of([]),
  held: HeldRow? = none,
  // The total of the rows so far, including the held one.
  pub readonly total: Money = 0,
  note_count: Int = 0,
  // The rows that have been accepted, and the blocks that have been returned for them.
  pub readonly entries: ProofOnly<List<Entry>> = proof_only([]),
  pub readonly blocks: ProofOnly<List<Block>> = proof_only([]),
}
  // The held row is the last entry, and `blocks` has every line of the others.
  claim are_grouped(@entries, @format)
  claim match @entries.last() {
    none => @held is none and @blocks.size == 0
    some(last) => {
      @held is some(held)
        and last == Entry { row: held.row, groups: @groups, shared: held.shared }
        and fill(@blocks, column(@entries[..@entries.size - 1], last.shared))
    }
  }
  claim @total.units == cents_of_rows(@entries)
  claim if @held is some(held) { is_money(@total.units - held.row.amount.units) }
  claim @note_count == note_count(@entries)
  claim are_labeled(@groups, @format)
  claim @groups.size == if @held is none { 0 } else { @format.levels.size }
  claim @repeated.value == @groups.flat_map(group => group.labels.continued)
  // What has been accepted fits the paper's height, and its width.
  claim if @held is some(held) {
    held.shared <= @groups.size and fits_page(held.row, @groups, @format.room)
  }
  claim every group in @groups { group.labels.fit(@format.grid) }
  claim if @held is some(held) {
    every line in held.row.lines { line.fits(@format.grid) }
  }
  claim every block in @blocks { block_fits(block, @format.grid) }

pub fn Grouper.new(format: Format) -> Grouper { Grouper { format: proof_only(format) } }

pub spec fn Grouper.held_cents(self) -> Int {
  if @held is some(held) { held.row.amount.units } else { 0 }
}

// Each line of the row fits on one page with all of its groups' labels and the gap after them, a
// rule, the footnotes that it pins, and the first line of its last one.
spec fn fits_page(row: WrappedRow, groups: [Group], room: Int) -> Bool {
  labels = label_lines(groups)
  every line in row.lines {
    labels + min(labels, 1) + 3 + pinned_lines(line.notes) <= room
  }
}

spec fn label_lines(groups: [Group]) -> Int {
  groups.sum(group => {
    max(group.labels.heading.size, group.labels.continued.size) + group.labels.subtotal.size
  })
}

// Whether `fault` is true of `row`, as the next row of the report.
pub spec fn Grouper.has_fault(self, row: Row, fault: BadRow) -> Bool {
  match fault {
    :wrong_group_count => row.groups.size != @format.levels.size
    :not_utf8 => not (all_utf8(row.groups) and is_utf8(row.description) and all_utf8(row.footnotes))
    :names_too_long => {
      labels = range_list(0, row.groups.size).sum(depth => name_lines(@format, row.groups, depth))
      labels + min(labels, 1) + 3 > @format.room
    }
    :total_too_large => {
      overflows(@total, row.amount) or any depth in 0..min(@groups.size, row.groups.size) {
        same_names(@groups, row.groups, depth + 1) and overflows(@groups[depth].total, row.amount)
      }
    }
  }
}

spec fn name_lines(format: Format, names: [[u8]], depth: Int) -> Int {
  if 0 <= depth < min(names.size, format.levels.size)
      and names[depth].utf8() is some(name)
      and format.labels(depth, name) returns _ {
    labels = format.labels(depth, name)
    max(labels.heading.size, labels.continued.size) + labels.subtotal.size
  } else {
    0
  }
}

spec fn overflows(total: Money, amount: Money) -> Bool { not is_money(total.units + amount.units) }

// Holds `row`, and returns the blocks of the row before it.
pub fn Grouper.push(edit self, row: Row, format: Format) -> List<Block> fails BadRow {
  proved require identical(format, @format)
  claim identical(@format, old @format)
  claim if succeeds { all_fit_alone(result, format.room) }
  claim if fails BadRow(fault) { (old self).has_fault(row, fault) }
  claim if succeeds {
    every fault: BadRow { not (old self).has_fault(row, fault) }
  }

  claim if fails { identical(self, old self) }
  claim if succeeds {
    @total == old @total + row.amount and @held_cents() == row.amount.units
  }

  claim if succeeds { cents_of(result) == (old self).held_cents() }
  claim if succeeds { never_overflows(old @total.units - cents_of(result), result) }
  claim if succeeds { adds_row(old @entries, row, format, @entries) }
  claim if succeeds { identical(@blocks, old @blocks + result) }

  if row.groups.size != format.levels.size { fail :wrong_group_count }
  shared = shared_depth(@groups, row.groups)
  opened = open_groups(row.groups, shared, format)
  label_count = @groups[..shared].sum(label_height) + opened.sum(label_height)
  prove label_count == label_lines(@groups[..shared] + opened)
  proof labels_are_of_names(@groups[..shared] + opened, row.groups, format)
  spare_lines = format.room - room_needed(label_count)
  if spare_lines < 0 { fail :names_too_long }

  wrapped = wrap_row(row, format, @note_count, spare_lines)
  total = @total.checked_add(row.amount) else fail :total_too_large
  if @groups[..shared].any(group => group.total.checked_add(row.amount) is none) {
    fail :total_too_large
  }

  blocks = @held_blocks(shared)
  if not opened.is_empty() {
    @groups.truncate(shared)
    @groups.append(opened)
    @repeated = continued_headings(@groups)
  }

  for edit group in @groups { group.total += row.amount }
  @total = total
  @note_count += wrapped.note_count()
  is_second_in_group = shared == @groups.size and @held is some(before) and before.shared < shared
  spec entry = Entry { row: wrapped, groups: @groups, shared }
  prove entry.follows(old @groups, format)
  prove fill(@blocks + blocks, column(@entries, shared))
  @entries = proof_only(@entries + [entry])
  @blocks = proof_only(@blocks + blocks)
  @held = HeldRow { row: wrapped, shared, is_second_in_group }
  blocks
}

// Ends every group, and returns the blocks of the last row.
pub fn Grouper.finish(take self) -> List<Block> {
  claim cents_of(result) == (old self).held_cents()
  claim never_overflows(old @total.units - cents_of(result), result)
  claim all_fit_alone(result, old @format.room)
  claim fill(old @blocks + result, column(old @entries, 0))
  claim old @entries.size == 0 or result.size > 0
  claim every block in old @blocks + result { block_fits(block, old @format.grid) }

  @held_blocks(0)
}

// Returns how many of `groups` go on in a row that has these names.
fn shared_depth(groups: [Group], names: [[u8]]) -> Size {
  claim same_names(groups, names, result) and not same_names(groups, names, result + 1)

  var depth = 0
  while depth < groups.size and depth < names.size and groups[depth].name.bytes == names[depth] {
    depth += 1
  }

  depth
}

fn open_groups(names: [[u8]], shared: Size, format: Format) -> List<Group> fails BadRow {
  require names.size == format.levels.size
  proved require shared <= names.size
  claim if all_utf8(names[shared..]) { succeeds } else { fails :not_utf8 }
  claim if succeeds {
    result.size == names.size - shared and every at, group in result {
      group.name.bytes == names[shared + at]
        and group.total == 0
        and is_labeled(group, shared + at, format)
        and group.labels.fit(format.grid)
    }
  }

  var opened = List<Group>()
  for depth in shared..names.size {
    name = decode(names[depth])
    opened.push(Group { name, labels: format.labels(depth, name) })
  }

  opened
}

fn label_height(group: Group) -> Int { group.labels.height() }

fn continued_headings(groups: [Group]) -> Frozen<List<Text>> {
  Frozen.of(groups.flat_map(group => group.labels.continued))
}

// Returns a block for each line of the held row, after which only the first `going_on` groups go
// on.
fn Grouper.held_blocks(self, going_on: Size) -> List<Block> {
  require going_on <= @groups.size
  claim cents_of(result) == @held_cents()
  claim never_overflows(@total.units - @held_cents(), result)
  claim all_fit_alone(result, @format.room)
  claim every block in result { block_fits(block, @format.grid) }
  claim fill(result, if @entries.last() is some(last) { last.places(going_on) } else { [] })

  held = @held else return []
  spec entry = @entries[@entries.size - 1]
  var blocks = List<Block>()
  for at, line in held.row.lines {
    invariant cents_of(blocks) == if at == held.row.lines.size { @held_cents() } else { 0 }
    invariant never_overflows(@total.units - @held_cents(), blocks)
    invariant all_fit_alone(blocks, @format.room)
    invariant every block in blocks { block_fits(block, @format.grid) }
    invariant fill(blocks, entry.places(going_on)[..at])

    seam: Seam = if at == 0 { held.seam_above(@groups.size, going_on) } else { :inside_row }
    var parts = Parts { seam, repeated: @repeated, text: line.text, notes: line.notes }
    if at == 0 and held.shared < @groups.size {
      parts.repeated = continued_headings(@groups[..held.shared])
      parts.headings = @groups[held.shared..].flat_map(group => group.labels.heading)
    }

    if at == held.row.lines.size - 1 {
      parts.amount = held.row.amount
      parts.subtotals = subtotals(@groups[going_on..])
    }

    proof labels_fit(@groups, if at == 0 { held.shared } else { @groups.size }, going_on)
    prove parts.repeated.size + parts.headings.size + parts.subtotals.size <= label_lines(@groups)
    block = Block(parts)
    prove fills(block, entry.place(at, going_on))
    proof block_is_narrow_enough(block, entry.place(at, going_on), @format.grid)
    proof one_more_never_overflows(@total.units - @held_cents(), blocks, block)
    blocks.push(block)
  }

  blocks
}

fn HeldRow.seam_above(self, depth: Size, going_on: Size) -> Seam {
  if @shared < depth {
    return if @shared == 0 { :outer_groups } else { :inner_groups }
  }

  if @is_second_in_group or going_on < depth { :lone_row } else { :rows }
}

fn subtotals(ended: [Group]) -> List<TotalLine> {
  claim result == subtotals_of(ended)
  claim result.size == ended.sum(group => group.labels.subtotal.size)

  var lines = List<TotalLine>()
  for group in reverse ended {
    spec inner = lines
    for at, text in group.labels.subtotal {
      invariant lines == inner + subtotal_of(group)[..at]

      is_last = at == group.labels.subtotal.size - 1
      lines.push(TotalLine { text, amount: if is_last { group.total } else { none } })
    }
  }

  lines
}
