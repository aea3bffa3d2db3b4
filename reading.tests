// Reads random reports as an analyst would, from their text alone. The model is the report's words
// in one endless column, which each page has to take up where the last one left off.

import random
import unicode
import ./amounts { Money }
import ./layout { BadLayout, Layout, plain_layout }
import ./page { Page }
import ./paginator { Report }
import ./row { BadRow, Row }

pub const level_names: List<Text> = ["Country", "Sector", "Buyer"]

pub data Deal { groups: List<Text>, description: Text, cents: Int, footnotes: List<Text> }

type Role = heading | description | mark | amount(Int) | subtotal

// `above` has the headings that a page has to repeat if it begins with this word.
data Word { text: Text, role: Role, above: Text }

fn written(cents: Int) -> Text {
  "{if cents < 0 { "-" } else { "" }}{(cents.abs() / 100).with_commas()}.{(cents.abs() % 100).zero_pad(2)}"
}

fn continued(groups: [Text]) -> Text {
  List.filled_by(groups.size, at => "{level_names[at]}: {groups[at]} (continued)").join(" ")
}

fn add_words(edit words: List<Word>, text: Str, role: Role, above: Str) {
  for word in text.words() { words.push(Word { text: word, role, above }) }
}

// Returns the words of the report's body, and those of its footnotes.
fn model(deals: [Deal]) -> (List<Word>, List<Text>) {
  var body = List<Word>(), notes = List<Text>(), number = 0
  for at, deal in deals {
    for depth, name in deal.groups {
      if at > 0 and deals[at - 1].groups[..depth + 1] == deal.groups[..depth + 1] { continue }
      add_words(
        edit body,
        "{level_names[depth]}: {name}",
        :heading,
        continued(deal.groups[..depth]),
      )
    }

    above = continued(deal.groups)
    add_words(edit body, deal.description, :description, above)
    for footnote in deal.footnotes {
      number += 1
      add_words(edit body, "[{number}]", :mark, above)
      notes.append(words_of(["[{number}] {footnote}"]))
    }

    add_words(edit body, written(deal.cents), :amount(deal.cents), above)
    for depth, name in reverse deal.groups {
      path = deal.groups[..depth + 1]
      if deals.get(at + 1) is some(next) and next.groups[..depth + 1] == path { continue }
      first = (deals[..at].find_last_where(other => other.groups[..depth + 1] != path) else -1) + 1
      cents = deals[first..at + 1].sum(member => member.cents)
      add_words(edit body, "{level_names[depth]} total: {name} {written(cents)}", :subtotal, above)
    }
  }

  (body, notes)
}

// Leaves out the dots that lead to a total.
fn words_of(lines: [Str]) -> List<Text> {
  var words = List<Text>()
  for line in lines {
    for word in line.words() {
      if not word.starts_with(".") { words.push(word) }
    }
  }

  words
}

// No other word of a random report has a decimal point.
fn ends_with_amount(line: Str) -> Bool { line.get(line.size - 3) == '.' }

// What hasn't been read yet, and the total of what has.
type Reader { body: List<Word>, notes: List<Text>, cents: Int = 0, has_seen_total: Bool = false }

fn Reader.read_page(edit self, page: Page, layout: Layout) {
  lines = page.text.lines()
  expect lines.size == layout.height
  expect lines.all(line => unicode.display_width(line) <= layout.width)
  expect lines.filter(ends_with_amount).all(line => unicode.display_width(line) == layout.width)
  expect words_of(lines[..2]) == words_of(["Exposure Page {page.number} Deal EUR"])

  expect page.brought_forward == [Money.units(@cents)]
  brought = if page.number == 1 or @has_seen_total {
    ""
  } else {
    "Brought forward {written(@cents)}"
  }

  expect words_of(lines[3..4]) == words_of([brought])

  rule =
    lines.find_where(line => line == "--------" or line.starts_with("-------- ")) else lines.size
  marks = @read_body(words_of(lines[4..rule]))
  expect page.carried_forward == [Money.units(@cents)]

  notes = words_of(lines[min(rule + 1, lines.size)..])
  expect notes == @notes.first_items(notes.size)
  @notes.remove_range(0, notes.size)

  // Just the footnotes that the page mentions start on it, each with some of its text.
  expect notes.filter(word => word.starts_with("[")) == marks
  expect not (notes.last() else "").starts_with("[")
  if notes.first() is some(first) {
    expect lines[rule].ends_with("continued") == not first.starts_with("[")
  }
}

// Returns the marks that are in the body.
fn Reader.read_body(edit self, words: [Text]) -> List<Text> {
  if @has_seen_total {
    expect words.is_empty()
    return []
  }

  var rest = words[..words.size - 3], here = List<Word>()
  if not rest.is_empty() {
    above = words_of([@body[0].above])
    expect rest.first_items(above.size) == above
    rest = rest[above.size..]
    here = copy @body.first_items(rest.size)
    expect rest == here.map(word => word.text)
    expect here[0].role is not :subtotal and here[here.size - 1].role is not :heading
  }

  @body.remove_range(0, here.size)
  for word in here {
    if word.role is :amount(cents) { @cents += cents }
  }

  @has_seen_total = @body.is_empty()
  label = if @has_seen_total { "Report total" } else { "Carried forward" }
  expect words.last_items(3) == words_of(["{label} {written(@cents)}"])
  here.filter(word => word.role is :mark).map(word => word.text)
}

// Usually a few words, and sometimes up to `most`.
fn some_words(edit rng: random.Rng, most: Int) -> Text {
  count = 1 + rng.below(if rng.below(6) == 0 { most } else { 4 })
  List
    .filled_by(count, _ => "{if rng.below(9) == 0 { "中é" } else { "w" }}{rng.below(1000)}")
    .join(" ")
}

pub fn next_deal(edit rng: random.Rng, take groups: List<Text>) -> Deal {
  for edit name in groups {
    if rng.below(6) == 0 { name = some_words(edit rng, 14) }
  }

  footnote_count = if rng.below(4) == 0 { 1 + rng.below(4) } else { 0 }
  Deal {
    groups,
    description: if rng.below(12) == 0 { "" } else { some_words(edit rng, 120) },
    cents: (rng.below(2000) - 500) * 10.pow(rng.below(14)) + rng.below(100),
    footnotes: List.filled_by(footnote_count, _ => some_words(edit rng, 300)),
  }
}

pub fn push(edit report: Report, deal: Deal) -> List<Page> {
  groups = deal.groups.map(name => name.bytes)
  footnotes = deal.footnotes.map(footnote => footnote.bytes)
  report.push(Row {
    groups,
    description: deal.description,
    amounts: [Money.units(deal.cents)],
    footnotes,
  })
}

pub type Depth = Int where 0 <= it <= 3
pub type Extra = Int where 0 <= it <= 40

// Paper that's so much larger than the smallest for this many levels.
pub fn paper(depth: Depth, wider: Extra, taller: Extra) -> (u16, u16) {
  (u16(50 + 2 * depth + wider), u16(8 + 2 * depth + min(depth, 1) + taller))
}

test "any report reads as one column, and keeps every rule" (
  seed: Int,
  depth: Depth,
  wider: Extra,
  taller: Extra,
) {
  levels = level_names[..depth].map(name => name.bytes)
  (width, height) = paper(depth, wider, taller)
  layout = plain_layout(width, height, levels)
  var rng = random.new(seed), report = Report(layout), deals = List<Deal>(), pages = List<Page>()
  for _ in 0..rng.below(60) {
    deal = next_deal(edit rng, deals.last()?.groups else List.filled(depth, "A"))
    finished = push(edit report, deal) catch e {
      // No name takes more than 8 lines for its heading and 8 for its subtotal.
      expect e is :names_too_long and deal.groups.any(name => name.size > 7) and taller < 14 * depth
      continue
    }

    deals.push(deal)
    pages.append(finished)
  }

  pages.append(report.finish())
  (body, notes) = model(deals)
  var reader = Reader { body, notes }
  for at, page in pages {
    expect page.number == at + 1
    unread = reader.body.size + reader.notes.size
    reader.read_page(page, layout)
    expect deals.is_empty() or reader.body.size + reader.notes.size < unread
  }

  expect reader.has_seen_total and reader.notes.is_empty()
}
