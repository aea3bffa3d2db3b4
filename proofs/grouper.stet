// The lemmas behind grouper.stet.

part of grouper

// Wherever groups begin and end, a line has no more labels than `lines_for_groups` allows for.
proof fn labels_fit(groups: [Group], begun: Int, going_on: Int) {
  require 0 <= begun <= groups.size, 0 <= going_on <= groups.size
  claim groups[..begun].flat_map(group => group.labels.continued).size
      + groups[begun..].flat_map(group => group.labels.heading).size
      + groups[going_on..].sum(group => group.labels.subtotal.size)
    <= lines_for_groups(groups)
}
