// Which footnotes a page prints. Rows may share one, and it starts once on each page that mentions
// it, so what a block adds to the foot depends on the blocks above it.

part proofs/mentions

import ./block { Block, Note, notes_of, numbers_of, pinned_lines }

// The footnotes that one page has mentioned so far.
pub type Mentions {
  numbers: Set<Int> = Set(),
  pub readonly notes: ProofOnly<List<Note>> = proof_only([]),
}
  claim every number: Int { @numbers.has(number) == numbers_of(@notes).has(number) }

pub fn Mentions.new() -> Mentions { Mentions {} }

// Returns those of `notes` that the page hadn't mentioned.
pub fn Mentions.add(edit self, notes: [Note]) -> List<Note> {
  claim @notes == old @notes + notes
  claim result == first_mentions(old @notes, notes)

  var firsts = List<Note>()
  for at, note in notes {
    invariant @notes == old @notes + notes[..at]
    invariant firsts == first_mentions(old @notes, notes[..at])
    invariant every number: Int { @numbers.has(number) == numbers_of(@notes).has(number) }

    if @numbers.add(note.number) { firsts.push(note) }
    @notes = proof_only(@notes + [note])
  }

  firsts
}

pub spec fn first_mentions(earlier: [Note], notes: [Note]) -> [Note] {
  claim every note in result { notes.has(note) }

  last = notes.last() else return []
  before = notes[..notes.size - 1]
  firsts = first_mentions(earlier, before)
  if numbers_of(earlier + before).has(last.number) { firsts } else { firsts + [last] }
}

// The footnotes that `next` adds to a page that has `placed`.
pub spec fn notes_added(placed: [Block], next: Block) -> [Note] {
  first_mentions(notes_of(placed), next.notes)
}

// The footnotes that start on a page that has these blocks.
pub spec fn foot_of(blocks: [Block]) -> [Note] {
  claim every note in result { notes_of(blocks).has(note) }

  last = blocks.last() else return []
  above = blocks[..blocks.size - 1]
  foot_of(above) + notes_added(above, last)
}

pub spec fn without_repeats(numbers: [Int]) -> [Int] {
  last = numbers.last() else return []
  before = numbers[..numbers.size - 1]
  if before.has(last) { without_repeats(before) } else { without_repeats(before) + [last] }
}
