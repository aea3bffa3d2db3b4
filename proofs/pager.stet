// The lemmas behind pager.stet.

part of pager

proof fn rest_never_overflows(cents: Int, blocks: [Block], done: Int, index: Int, column: Column) {
  require never_overflows(cents, blocks, index, column), 0 <= done <= blocks.size
  claim never_overflows(cents + cents_of(blocks[..done], index), blocks[done..], index, column)
}

proof fn one_more_never_overflows(
  cents: Int,
  blocks: [Block],
  next: Block,
  index: Int,
  column: Column,
) {
  require never_overflows(cents, blocks, index, column)
  require not column.is_totalled
    or column.holds(cents + cents_of(blocks, index) + amount_at(next.amounts, index))
  claim never_overflows(cents, blocks + [next], index, column)
}
