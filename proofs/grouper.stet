// The lemmas behind grouper.stet.

part of grouper

// Wherever groups begin and end, a line has no more labels than `label_lines` allows for.
proof fn labels_fit(groups: [Group], begun: Int, going_on: Int) {
  require 0 <= begun <= groups.size, 0 <= going_on <= groups.size
  claim groups[..begun].flat_map(group => group.labels.continued).size
      + groups[begun..].flat_map(group => group.labels.heading).size
      + groups[going_on..].sum(group => group.labels.subtotal.size)
    <= label_lines(groups)
}

proof fn labels_are_of_names(groups: [Group], names: [[u8]], format: Format) {
  require same_names(groups, names, groups.size)
  require are_labeled(groups, format)
  decreases groups.size
  claim label_lines(groups)
    == range_list(0, groups.size).sum(depth => name_lines(format, names, depth))

  if groups.size > 0 {
    labels_are_of_names(groups[..groups.size - 1], names, format)
  }
}
