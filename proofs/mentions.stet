// The lemmas behind mentions.stet.

part of mentions

pub proof fn adds_first_marks(earlier: [Note], notes: [Note]) {
  decreases notes.size
  claim without_repeats(numbers_of(earlier) + numbers_of(notes))
    == without_repeats(numbers_of(earlier)) + numbers_of(first_mentions(earlier, notes))

  if notes.last() is some(last) {
    before = notes[..notes.size - 1]
    adds_first_marks(earlier, before)
    prove numbers_of(earlier) + numbers_of(notes) == numbers_of(earlier + before) + [last.number]
  }
}

// A line needs no more room on a page that has some of its footnotes.
pub proof fn first_mentions_pin_less(earlier: [Note], notes: [Note]) {
  decreases notes.size

  spec firsts = first_mentions(earlier, notes)
  claim firsts.sum(note => note.lines.size) <= notes.sum(note => note.lines.size)
  claim pinned_lines(firsts) <= pinned_lines(notes)

  if notes.size > 0 { first_mentions_pin_less(earlier, notes[..notes.size - 1]) }
}

pub proof fn foot_grows(blocks: [Block], at: Int) {
  require 0 <= at < blocks.size
  claim foot_of(blocks[..at + 1]) == foot_of(blocks[..at]) + notes_added(blocks[..at], blocks[at])
  claim notes_of(blocks[..at + 1]) == notes_of(blocks[..at]) + blocks[at].notes
}
