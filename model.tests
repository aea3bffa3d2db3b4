// Compares random reports with a slow paginator that's written from the rules in NOTES.md and
// README.md. It has the whole report in hand and prices every break, so it says exactly where each
// page ends, and exactly which rows are refused. It only counts lines, since reading.tests checks
// what they say.

import random
import unicode
import ./deals {
  Deal, Depth, Extra, Mark, amount_fault, layout_for, level_names, marks_of, next_deal, push,
  some_columns, taken_by,
}
import ./layout { Layout, summed }
import ./page { Page }
import ./paginator { Report }
import ./row { BadRow }

// `room` is the lines that a page has for its body and footnotes, and `left` is the width to the
// left of the amounts.
data Paper { width: Int, room: Int, left: Int }

// Returns the width of each line. No word of a random report is too long for one.
fn widths(text: Str, width: Int) -> List<Int> {
  var found = List<Int>()
  for word in text.words() {
    size = unicode.display_width(word)
    if found.last() is some(last) and last + 1 + size <= width {
      found[found.size - 1] = last + 1 + size
    } else {
      found.push(size)
    }
  }

  found
}

// Each of these counts the lines that name a deal's groups, at some of the depths.
fn Paper.headings(self, deal: Deal, from: Int, to: Int, suffix: Str = "") -> Int {
  var lines = 0
  for depth in from..to {
    lines += widths("{level_names[depth]}: {deal.groups[depth]} {suffix}", @width - 2 * depth).size
  }

  lines
}

fn Paper.subtotals(self, deal: Deal, from: Int) -> Int {
  var lines = 0
  for depth in from..deal.groups.size {
    lines += widths("{level_names[depth]} total: {deal.groups[depth]}", @left - 2 * depth).size
  }

  if lines == 0 { 0 } else { lines + 1 }  // A blank line follows them.
}

// What's left of a page that has the deal's headings, one line of it, its subtotals, and the rule
// and first line of a footnote.
fn Paper.spare(self, deal: Deal) -> Int {
  @room - @headings(deal, 0, deal.groups.size, "(continued)") - 1 - @subtotals(deal, 0) - 2
}

data Footnote { number: Int, height: Int }

fn height_of(notes: [Footnote]) -> Int { notes.sum(note => note.height) }

// Returns, for each of a deal's lines, the footnotes that it mentions.
fn Paper.notes_by_line(self, deal: Deal, marks: [Mark]) -> List<List<Footnote>> {
  indent = 2 * deal.groups.size
  description = widths(deal.description, @left - indent - 2)
  var lines = List.filled(max(description.size, 1), List<Footnote>())
  var used = indent + (description.last() else 0) + (if description.size > 1 { 2 } else { 0 })
  for given in marks {
    mark = " [{given.number}]".size
    if used + mark > @left or height_of(lines[lines.size - 1]) > min(10, @spare(deal)) {
      lines.push([])
      used = indent
    }

    used += mark
    lines[lines.size - 1].push(Footnote {
      number: given.number,
      height: widths(given.footnote, @width - mark).size,
    })
  }

  lines
}

// How many groups the deal at `at` is in with the one before. That's none at the report's ends.
fn kept_groups(deals: [Deal], at: Int) -> Int {
  if at <= 0 or at >= deals.size { return 0 }
  var depth = deals[at].groups.size
  while deals[at - 1].groups[..depth] != deals[at].groups[..depth] { depth -= 1 }
  depth
}

fn cost_of_break_above(deals: [Deal], at: Int) -> Int {
  depth = deals[at].groups.size
  if kept_groups(deals, at) < depth {
    return if kept_groups(deals, at) == 0 { 0 } else { 1 }
  }

  if kept_groups(deals, at - 1) < depth or kept_groups(deals, at + 1) < depth { 6 } else { 3 }
}

// A line of a deal. `height` includes its headings and subtotals.
data Piece { repeated: Int, height: Int, notes: List<Footnote>, cost_above: Int }

fn Paper.pieces(self, deals: [Deal]) -> List<Piece> {
  marks = marks_of(deals)
  var pieces = List<Piece>()
  for at, deal in deals {
    depth = deal.groups.size
    lines = @notes_by_line(deal, marks[at])
    for line, notes in lines {
      begun = if line == 0 { kept_groups(deals, at) } else { depth }
      going_on = if line == lines.size - 1 { kept_groups(deals, at + 1) } else { depth }
      pieces.push(Piece {
        repeated: @headings(deal, 0, begun, "(continued)"),
        height: @headings(deal, begun, depth) + 1 + @subtotals(deal, going_on),
        notes,
        cost_above: if line == 0 { cost_of_break_above(deals, at) } else { 12 },
      })
    }
  }

  pieces
}

data Shape { body: Int, notes: Int }

fn Shape.height(self) -> Int { @body + @notes + min(@notes, 1) }

// A page has each footnote that it mentions, once.
fn foot(pieces: [Piece]) -> List<Footnote> {
  var notes = List<Footnote>()
  for note in pieces.flat_map(piece => piece.notes) { notes.push_unique(note) }
  notes
}

// The lines that `pieces` take after the end of an earlier footnote, if nothing is cut.
fn whole(left_over: Int, pieces: [Piece]) -> Shape {
  Shape {
    body: (pieces.first()?.repeated else 0) + pieces.sum(piece => piece.height),
    notes: left_over + height_of(foot(pieces)),
  }
}

// Returns how many of `pieces` go on the next page.
fn Paper.best_break(self, left_over: Int, pieces: [Piece]) -> Int {
  if whole(left_over, pieces).height() <= @room { return pieces.size }
  var priced = List<(Int, Int)>()
  for count in 0..=min(pieces.size, @room) {
    shape = whole(left_over, pieces[..count])
    if shape.height() == 0 { continue }  // No page is empty.
    var may_run_on = 0
    if foot(pieces[..count]).last() is some(last) and pieces[count - 1].notes.has(last) {
      may_run_on = last.height - 1
    }

    if shape.height() <= @room {
      priced.push((@room - shape.height() + pieces[count].cost_above, count))
    } else if shape.height() - may_run_on <= @room {
      priced.push((12, count))
    }
  }

  (priced.min_by(((cost, count)) => (cost, -count)) else (0, 0)).1
}

fn Paper.shapes(self, deals: [Deal]) -> List<Shape> {
  var pieces = @pieces(deals), left_over = 0, shapes = List<Shape>()
  while shapes.is_empty() or not pieces.is_empty() or left_over > 0 {
    count = @best_break(left_over, pieces)
    shape = whole(left_over, pieces[..count])
    left_over = max(shape.height() - @room, 0)
    shapes.push(Shape { ..shape, notes: shape.notes - left_over })
    pieces.remove_range(0, count)
  }

  shapes
}

fn shape_of(page: Page) -> Shape {
  lines = page.text.lines()[4..]
  total = lines.find_where(line => line.starts_with("Carried") or line.starts_with("Report"))
  rule = lines.find_where(line => line.starts_with("--------"))
  Shape { body: total else 0, notes: lines.size - 1 - (rule else (lines.size - 1)) }
}

// A report and its model, with the deals that it has accepted and the pages that it has returned.
type Trial { model: Paper, report: Report, deals: List<Deal> = [], pages: List<Page> = [] }

fn Trial.new(layout: Layout) -> Trial {
  left = layout.width - taken_by(layout.columns)
  model = Paper { width: layout.width, room: layout.height - 5, left }
  Trial { model, report: Report(layout) }
}

fn Trial.expect_accepted(edit self, deal: Deal) {
  @pages.append(push(edit @report, deal))
  @deals.push(deal)
}

fn Trial.expect_same_breaks(take self) {
  Trial { model, report, deals, pages } = take self
  expect (pages + report.finish()).map(shape_of) == model.shapes(deals)
}

test "each page ends at its cheapest break, and only a row that can't fit is refused" (
  seed: Int,
  depth: Depth,
  wider: Extra,
  taller: Extra,
) {
  var rng = random.new(seed)
  columns = some_columns(edit rng)
  var trial = Trial(layout_for(depth, columns, wider, taller))
  for _ in 0..rng.below(80) {
    deal = next_deal(edit rng, trial.deals, depth, columns)
    if trial.model.spare(deal) < 0 {
      expect push(edit trial.report, deal) fails :names_too_long
    } else if amount_fault(trial.deals, deal, columns) is some(fault) {
      expect push(edit trial.report, deal) fails BadRow(reason) and reason == fault
    } else {
      trial.expect_accepted(deal)
    }
  }

  trial.expect_same_breaks()
}

// Few of the reports above have a run of short rows under a footnote of about a page.
test "each page of rows that share long footnotes ends at its cheapest break" (
  seed: Int,
  depth: Depth,
  taller: Extra,
) {
  var rng = random.new(seed)
  var trial = Trial(layout_for(depth, [summed("EUR", 26)], 0, taller))
  var deal = Deal { groups: List.filled(depth, "A"), description: "", cents: [1], footnotes: [] }
  for at in 0..rng.below(60) {
    for edit name in deal.groups {
      if rng.below(12) == 0 { name = "{rng.below(10)}" }
    }

    deal.description = "Pumps ".repeat(1 + rng.below(6))
    deal.footnotes.retain(_ => rng.below(10) > 0)
    if rng.below(if deal.footnotes.is_empty() { 2 } else { 10 }) == 0 {
      deal.footnotes.push("{at} {"guaranteed ".repeat(rng.below(6 * trial.model.room))}")
    }

    trial.expect_accepted(deal)
  }

  trial.expect_same_breaks()
}
