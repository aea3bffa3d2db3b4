// The lemmas behind proved.stet.

part of proved

proof fn keeps_its_groups(entries: [Entry], format: Format, at: Int, depth: Int) {
  require are_grouped(entries, format), 0 <= at < entries.size, 0 <= depth < format.levels.size
  claim (depth < entries[at].kept)
    == (at > 0 and are_in_one_group(entries[at - 1], entries[at], depth))
}

proof fn page_is_a_slice(drafts: [Draft], page: Int) {
  require 0 <= page < drafts.size
  claim identical(
    blocks_on(drafts),
    blocks_on(drafts[..page]) + drafts[page].sheet.blocks + blocks_on(drafts[page + 1..]),
  )
}

// The groups that go on below each line are those that have begun above the next.
spec fn is_joined_up(places: [Place]) -> Bool {
  (every place in places { 0 <= place.begun <= place.groups.size })
    and every at in 1..places.size { leads_to(places[at - 1], places[at]) }
}

spec fn leads_to(above: Place, below: Place) -> Bool {
  above.going_on == below.begun
    and below.begun <= min(above.groups.size, below.groups.size)
    and every depth in 0..below.begun { above.groups[depth].name == below.groups[depth].name }
}

proof fn places_are_joined_up(entries: [Entry], format: Format, going_on: Int) {
  require are_grouped(entries, format)
  decreases entries.size

  spec places = places_of(entries, going_on)
  claim is_joined_up(places)
  claim if entries.last() is some(entry) {
    places.last() is some(last) and last.groups == entry.groups and last.going_on == going_on
  }

  if entries.last() is some(entry) {
    places_are_joined_up(entries[..entries.size - 1], format, entry.kept)
  }
}

proof fn reads_own_names(page: [Place]) {
  require page.size > 0, is_joined_up(page)
  decreases page.size
  claim headings_read(page) == names(page[page.size - 1].groups)

  if page.size > 1 { reads_own_names(page[..page.size - 1]) }
}

spec fn notes_at(place: Place) -> [Note] {
  if place.row.lines.get(place.at) is some(line) { line.notes } else { [] }
}

proof fn blocks_have_notes(blocks: [Block], places: [Place]) {
  require are_blocks_for(blocks, places)
  decreases blocks.size
  claim notes_of(blocks) == places.flat_map(notes_at)

  if blocks.size > 0 {
    blocks_have_notes(blocks[..blocks.size - 1], places[..places.size - 1])
  }
}

proof fn places_have_notes(entries: [Entry], going_on: Int) {
  decreases entries.size
  claim places_of(entries, going_on).flat_map(notes_at)
    == entries.flat_map(entry => notes_in(entry.row.lines))

  if entries.last() is some(entry) {
    places_have_notes(entries[..entries.size - 1], entry.kept)
    flat_map_same(entry.places(going_on), notes_at, entry.row.lines, line => line.notes)
  }
}
