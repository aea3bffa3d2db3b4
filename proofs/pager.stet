// The lemmas behind pager.stet.

part of pager

proof fn rest_never_overflows(cents: Int, blocks: [Block], done: Int) {
  require never_overflows(cents, blocks), 0 <= done <= blocks.size
  claim never_overflows(cents + cents_of(blocks[..done]), blocks[done..])
}

pub proof fn one_more_never_overflows(cents: Int, blocks: [Block], next: Block) {
  require never_overflows(cents, blocks), is_money(cents + cents_of(blocks) + next.amount.units)
  claim never_overflows(cents, blocks + [next])
}
