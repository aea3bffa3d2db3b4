// The lemmas behind grouper.stet.

part of grouper

// Wherever groups begin and end, a line has no more labels than `lines_for_groups` allows for.
proof fn labels_fit(groups: [Group], begun: Int, going_on: Int) {
  require 0 <= begun <= groups.size, 0 <= going_on <= groups.size
  claim groups[..begun].flat_map(group => group.labels.continued).size
      + groups[begun..].flat_map(group => group.labels.heading).size
      + groups[going_on..].sum(group => group.labels.subtotal.size)
    <= lines_for_groups(groups)
}

proof fn block_is_short_enough(block: Block, place: Place, room: Int) {
  require is_block_for(block, place), fits_page(place.row, place.groups, room)
  claim can_start(0, [], block, room)

  labels_fit(place.groups, place.begun, place.going_on)
  subtotals_are_as_tall_as_labels(place.groups[place.going_on..])
  first_mentions_pin_less([], block.notes)
}

proof fn subtotals_are_as_tall_as_labels(groups: [Group]) {
  decreases groups.size
  claim subtotals_of(groups).size == groups.sum(group => group.labels.subtotal.size)

  if groups.size > 0 { subtotals_are_as_tall_as_labels(groups[1..]) }
}
