// Finds where groups begin and end, and keeps their totals.

import ./amounts {
  Column, Money, add_amounts, adds_amounts, are_zero, overflows, totals_fit, zeros,
}
import ./contents { is_labeled, same_names }
import ./layout { Format, Labels }
import ./row { BadRow, all_utf8, decode }

pub data Group { name: Text, labels: Labels, totals: List<Money> }

// The groups that the latest row is in. The next row keeps the first few, and begins new ones in
// place of the rest.
pub type Groups {
  // Outermost first.
  pub readonly open: List<Group> = [],
  // Their headings for the top of a page, which are frozen so that their rows have one copy.
  pub readonly repeated: Frozen<List<Text>> = Frozen.of([]),
}
  claim @repeated.value == @open.flat_map(group => group.labels.continued)

pub fn Groups.new() -> Groups { Groups {} }

// Returns how many of the groups go on in a row that has these names.
pub fn Groups.kept_by(self, names: [[u8]]) -> Size {
  claim same_names(@open, names, result) and not same_names(@open, names, result + 1)

  var depth = 0
  while depth < @open.size and depth < names.size and @open[depth].name.bytes == names[depth] {
    depth += 1
  }

  depth
}

// Returns the groups that a row with these names begins, after those that it keeps.
pub fn new_groups(names: [[u8]], kept: Size, format: Format) -> List<Group> fails BadRow {
  require names.size == format.levels.size
  proved require kept <= names.size
  claim if all_utf8(names[kept..]) { succeeds } else { fails :not_utf8 }
  claim if succeeds { are_new_groups(result, names, kept, format) }

  var opened = List<Group>()
  for depth in kept..names.size {
    name = decode(names[depth])
    opened.push(Group {
      name,
      labels: format.labels(depth, name),
      totals: zeros(format.grid.columns),
    })
  }

  opened
}

pub spec fn are_new_groups(opened: [Group], names: [[u8]], kept: Size, format: Format) -> Bool {
  opened.size == names.size - kept and every at, group in opened {
    group.name.bytes == names[kept + at]
      and are_zero(group.totals)
      and totals_fit(group.totals, format.grid.columns)
      and is_labeled(group, kept + at, format)
      and group.labels.fit(format.grid)
  }
}

// Ends all but the first `kept` groups, and begins `opened` in their place.
pub fn Groups.move_on(edit self, kept: Size, take opened: List<Group>) {
  proved require kept <= @open.size and (opened.size > 0 or kept == @open.size)
  claim @open == (old @open)[..kept] + old opened

  if opened.is_empty() { return }
  @open.truncate(kept)
  @open.append(opened)
  @repeated = continued_headings(@open)
}

// Adds a row's amounts to the totals of each group.
pub fn Groups.add(edit self, amounts: [Money?], columns: [Column]) {
  proved require every group in @open {
    totals_fit(group.totals, columns)
      and every index in 0..columns.size { not overflows(group.totals, amounts, columns, index) }
  }

  claim @open.size == old @open.size
  claim every depth, group in @open {
    before = (old @open)[depth]
    group.name == before.name
      and group.labels == before.labels
      and totals_fit(group.totals, columns)
      and adds_amounts(before.totals, amounts, columns, group.totals)
  }

  for edit group in @open { add_amounts(edit group.totals, amounts, columns) }
}

pub fn continued_headings(groups: [Group]) -> Frozen<List<Text>> {
  Frozen.of(groups.flat_map(group => group.labels.continued))
}
