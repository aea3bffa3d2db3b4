// Reads random reports as an analyst would, from their text alone. The model is the report's words
// in one endless column, which each page has to take up where the last one left off.

import random
import unicode
import ./amounts { Money }
import ./layout { AmountColumn, BadLayout, Layout, plain_layout, summed }
import ./page { Page }
import ./paginator { Report }
import ./row { BadRow, Row }

pub const level_names: List<Text> = ["Country", "Sector", "Buyer"]

pub data Deal { groups: List<Text>, description: Text, cents: List<Int?>, footnotes: List<Text> }

type Role = heading | description | mark(Mark) | amount(Entry) | subtotal

pub data Mark { number: Int, footnote: Text }

data Entry { index: Int, cents: Int }

// `above` has the headings that a page has to repeat if it begins with this word.
data Word { text: Text, role: Role, above: Text }

fn written(cents: Int) -> Text {
  "{if cents < 0 { "-" } else { "" }}{(cents.abs() / 100).with_commas()}.{(cents.abs() % 100).zero_pad(2)}"
}

// The width that these columns take, with two spaces before each.
pub fn taken_by(columns: [AmountColumn]) -> Int { columns.sum(column => 2 + column.width) }

// A figure is read with the place where it ends, as in 1,250.50@49.
fn in_column(figure: Str, layout: Layout, index: Int) -> Text {
  "{figure}@{layout.width - taken_by(layout.columns[index + 1..])}"
}

fn total_words(label: Str, cents: [Int], layout: Layout) -> List<Text> {
  var words = words_of([label])
  for index, column in layout.columns {
    if column.is_totalled { words.push(in_column(written(cents[index]), layout, index)) }
  }

  words
}

fn column_total(deals: [Deal], index: Int) -> Int { deals.sum(deal => deal.cents[index] else 0) }

// The deals that are in the last one's first `count` groups with it.
fn last_group(deals: [Deal], count: Int) -> [Deal] {
  path = deals[deals.size - 1].groups[..count]
  deals[(deals.find_last_where(other => other.groups[..count] != path) else -1) + 1..]
}

// What's wrong with the amounts of `deal`, after `earlier`. This adds up every total again.
pub fn amount_fault(earlier: [Deal], deal: Deal, columns: [AmountColumn]) -> BadRow? {
  for index, column in columns {
    if deal.cents[index] is some(cents) and written(cents).size > column.width {
      return :amount_too_wide(index)
    }
  }

  deals = earlier + [deal]
  for index, column in columns {
    for count in 0..=deal.groups.size {
      total = column_total(last_group(deals, count), index)
      if column.is_totalled and written(total).size > column.width {
        return :total_too_large(index)
      }
    }
  }

  none
}

fn continued(groups: [Text]) -> Text {
  List.filled_by(groups.size, at => "{level_names[at]}: {groups[at]} (continued)").join(" ")
}

fn add_words(edit words: List<Word>, text: Str, role: Role, above: Str) {
  for word in text.words() { words.push(Word { text: word, role, above }) }
}

// Returns each deal's marks. A footnote has the mark that its text had on the deal before, or else
// the next number.
pub fn marks_of(deals: [Deal]) -> List<List<Mark>> {
  var all = List<List<Mark>>(), count = 0
  for deal in deals {
    var marks = List<Mark>()
    for footnote in deal.footnotes {
      if footnote.is_blank() or marks.any(mark => mark.footnote == footnote) { continue }
      if all.last()?.first_where(mark => mark.footnote == footnote) is some(shared) {
        marks.push(shared)
      } else {
        count += 1
        marks.push(Mark { number: count, footnote })
      }
    }

    all.push(marks.sorted_by(mark => mark.number))
  }

  all
}

// Returns the words of the report's body.
fn model(deals: [Deal], layout: Layout) -> List<Word> {
  marks = marks_of(deals)
  var body = List<Word>()
  for at, deal in deals {
    for depth, name in deal.groups {
      if at > 0 and deals[at - 1].groups[..depth + 1] == deal.groups[..depth + 1] { continue }
      add_words(
        edit body,
        "{level_names[depth]}: {name}",
        :heading,
        continued(deal.groups[..depth]),
      )
    }

    above = continued(deal.groups)
    add_words(edit body, deal.description, :description, above)
    for mark in marks[at] { add_words(edit body, "[{mark.number}]", :mark(mark), above) }

    for index, entry in deal.cents {
      figure = in_column(entry.map(cents => written(cents)) else "-", layout, index)
      add_words(edit body, figure, :amount(Entry { index, cents: entry else 0 }), above)
    }

    for depth, name in reverse deal.groups {
      path = deal.groups[..depth + 1]
      if deals.get(at + 1) is some(next) and next.groups[..depth + 1] == path { continue }
      members = last_group(deals[..at + 1], depth + 1)
      cents = List.filled_by(deal.cents.size, index => column_total(members, index))
      subtotal = total_words("{level_names[depth]} total: {name}", cents, layout)
      add_words(edit body, subtotal.join(" "), :subtotal, above)
    }
  }

  body
}

// Leaves out the dots that lead to a total.
fn words_of(lines: [Str]) -> List<Text> {
  var words = List<Text>()
  for line in lines {
    var end = -1
    for word in line.split(' ') {
      end += 1 + unicode.display_width(word)
      if word.is_empty() or word.starts_with(".") { continue }
      words.push(if is_figure(word) { "{word}@{end}" } else { word })
    }
  }

  words
}

// No other word of a random report has a decimal point.
fn is_figure(word: Str) -> Bool { word == "-" or word.get(word.size - 3) == '.' }

// What hasn't been read yet, of the body and of the footnotes that it has mentioned, and the totals
// of what has.
type Reader {
  body: List<Word>,
  notes: List<Text> = [],
  cents: List<Int>,
  has_seen_total: Bool = false,
}

fn Reader.read_page(edit self, page: Page, layout: Layout) {
  lines = page.text.lines()
  expect lines.size == layout.height
  expect lines.all(line => unicode.display_width(line) <= layout.width)
  expect not lines.any(line => line.ends_with(" "))
  expect words_of(lines[..2])
    == words_of(["Exposure Page {page.number} Deal{" EUR".repeat(layout.columns.size)}"])

  expect page.brought_forward.map(total => total.units) == @cents
  brought: List<Text> = if page.number == 1 or @has_seen_total {
    []
  } else {
    total_words("Brought forward", @cents, layout)
  }

  expect words_of(lines[3..4]) == brought

  rule =
    lines.find_where(line => line == "--------" or line.starts_with("-------- ")) else lines.size
  marks = @read_body(words_of(lines[4..rule]), layout)
  expect page.carried_forward.map(total => total.units) == @cents

  for mark in marks { @notes.append(words_of(["[{mark.number}] {mark.footnote}"])) }
  notes = words_of(lines[min(rule + 1, lines.size)..])
  expect notes == @notes.first_items(notes.size)
  @notes.remove_range(0, notes.size)

  // Just the footnotes that the page mentions start on it, each with some of its text.
  expect notes.filter(word => word.starts_with("[")) == marks.map(mark => "[{mark.number}]")
  expect not (notes.last() else "").starts_with("[")
  if notes.first() is some(first) {
    expect lines[rule].ends_with("continued") == not first.starts_with("[")
  }
}

// Returns the marks that are in the body, once each.
fn Reader.read_body(edit self, words: [Text], layout: Layout) -> List<Mark> {
  if @has_seen_total {
    expect words.is_empty()
    return []
  }

  total_size = 2 + layout.columns.count(column => column.is_totalled)
  var rest = words[..words.size - total_size], here = List<Word>()
  if not rest.is_empty() {
    above = words_of([@body[0].above])
    expect rest.first_items(above.size) == above
    rest = rest[above.size..]
    here = copy @body.first_items(rest.size)
    expect rest == here.map(word => word.text)
    expect here[0].role is not :subtotal and here[here.size - 1].role is not :heading
  }

  @body.remove_range(0, here.size)
  for word in here {
    if word.role is :amount(entry) and layout.columns[entry.index].is_totalled {
      @cents[entry.index] += entry.cents
    }
  }

  @has_seen_total = @body.is_empty()
  label = if @has_seen_total { "Report total" } else { "Carried forward" }
  expect words.last_items(total_size) == total_words(label, @cents, layout)
  var marks = List<Mark>()
  for word in here {
    if word.role is :mark(mark) { marks.push_unique(mark) }
  }

  marks
}

// Usually a few words, and sometimes up to `most`.
fn some_words(edit rng: random.Rng, most: Int) -> Text {
  count = 1 + rng.below(if rng.below(6) == 0 { most } else { 4 })
  List
    .filled_by(count, _ => "{if rng.below(9) == 0 { "中é" } else { "w" }}{rng.below(1000)}")
    .join(" ")
}

// Often the one column that holds any amount, and otherwise up to five of any kind.
pub fn some_columns(edit rng: random.Rng) -> List<AmountColumn> {
  if rng.below(3) == 0 { return [summed("EUR", 26)] }
  count = 1 + rng.below(5)
  totalled = rng.below(count)
  List.filled_by(count, index => {
    AmountColumn {
      title: "EUR",
      width: 4 + rng.below(23),
      is_totalled: index == totalled or rng.below(2) == 0,
    }
  })
}

// Most of these fit a column of this width, and a few don't.
fn some_cents(edit rng: random.Rng, width: Int) -> Int? {
  if rng.below(8) == 0 { return none }
  var cents = (rng.below(2000) - 500) * 10.pow(rng.below(14)) + rng.below(100)
  while written(cents).size > width and rng.below(200) > 0 { cents /= 10 }
  cents
}

// Some new ones, most of the last deal's, and now and then an older one, a blank one or one twice.
fn some_footnotes(edit rng: random.Rng, earlier: [Deal]) -> List<Text> {
  count = if rng.below(4) == 0 { 1 + rng.below(4) } else { 0 }
  var footnotes = List.filled_by(count, _ => some_words(edit rng, 300))
  for back, deal in earlier.last_items(2).reversed() {
    for footnote in deal.footnotes {
      if rng.below(8) < (if back == 0 { 5 } else { 1 }) {
        footnotes.push(if rng.below(12) == 0 { "{footnote} " } else { footnote })
      }
    }
  }

  if rng.below(20) == 0 { footnotes.push(" ") }
  rng.shuffle(edit footnotes)
  footnotes
}

pub fn next_deal(
  edit rng: random.Rng,
  earlier: [Deal],
  depth: Depth,
  columns: [AmountColumn],
) -> Deal {
  var groups: List<Text> = earlier.last()?.groups else List.filled(depth, "A")
  for edit name in groups {
    if rng.below(6) == 0 { name = some_words(edit rng, 14) }
  }

  Deal {
    groups,
    description: if rng.below(12) == 0 { "" } else { some_words(edit rng, 120) },
    cents: columns.map(column => some_cents(edit rng, column.width)),
    footnotes: some_footnotes(edit rng, earlier),
  }
}

pub fn push(edit report: Report, deal: Deal) -> List<Page> {
  groups = deal.groups.map(name => name.bytes)
  footnotes = deal.footnotes.map(footnote => footnote.bytes)
  report.push(Row {
    groups,
    description: deal.description,
    amounts: deal.cents.map(entry => entry.map(cents => Money.units(cents))),
    footnotes,
  })
}

pub type Depth = Int where 0 <= it <= 3
pub type Extra = Int where 0 <= it <= 40

// Paper that's so much larger than the smallest for these levels and columns.
pub fn paper(depth: Depth, columns: [AmountColumn], wider: Extra, taller: Extra) -> (u16, u16) {
  (
    u16(max(22 + 2 * depth + taken_by(columns), 50) + wider),
    u16(8 + 2 * depth + min(depth, 1) + taller),
  )
}

test "any report reads as one column, and keeps every rule" (
  seed: Int,
  depth: Depth,
  wider: Extra,
  taller: Extra,
) {
  levels = level_names[..depth].map(name => name.bytes)
  var rng = random.new(seed)
  columns = some_columns(edit rng)
  (width, height) = paper(depth, columns, wider, taller)
  layout = plain_layout(width, height, levels, columns)
  var report = Report(layout), deals = List<Deal>(), pages = List<Page>()
  for _ in 0..rng.below(60) {
    deal = next_deal(edit rng, deals, depth, columns)
    finished = push(edit report, deal) catch e {
      if e == amount_fault(deals, deal, columns) { continue }

      // No name takes more than 8 lines for its heading and 8 for its subtotal.
      expect e is :names_too_long and deal.groups.any(name => name.size > 7) and taller < 14 * depth
      continue
    }

    deals.push(deal)
    pages.append(finished)
  }

  pages.append(report.finish())
  var reader = Reader { body: model(deals, layout), cents: List.filled(columns.size, 0) }
  for at, page in pages {
    expect page.number == at + 1
    unread = (reader.body.size, reader.notes.size)
    reader.read_page(page, layout)
    expect deals.is_empty() or (reader.body.size, reader.notes.size) < unread
  }

  expect reader.has_seen_total and reader.notes.is_empty()
}
