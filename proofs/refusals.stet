// The lemmas behind refusals.stet.

part of refusals

proof fn labels_are_of_names(groups: [Group], names: [[u8]], format: Format) {
  require same_names(groups, names, groups.size)
  require are_labeled(groups, format)
  decreases groups.size
  claim lines_for_groups(groups)
    == range_list(0, groups.size).sum(depth => lines_for_name(format, names, depth))

  if groups.size > 0 {
    labels_are_of_names(groups[..groups.size - 1], names, format)
  }
}
