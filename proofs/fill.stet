// The lemmas behind fill.stet.

part of fill

// Footnotes that are added pin all of those before them.
pub proof fn more_notes_pin_more(foot: [Note], added: [Note]) {
  claim starting_lines(foot + added) >= starting_lines(foot)
  claim if added.last() is some(last) {
    starting_lines(foot + added)
      == foot.sum(note => note.lines.size)
        + added.sum(note => note.lines.size)
        - (last.lines.size - 1)
  } else {
    starting_lines(foot + added) == starting_lines(foot)
  }
}
