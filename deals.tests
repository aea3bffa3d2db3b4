// Random reports for reading.tests and model.tests: their paper, their rows, and what the rules say
// of those rows before any page is made.

import random
import ./amounts { Money }
import ./layout { AmountColumn, Layout, plain_layout, summed }
import ./page { Page }
import ./paginator { Report }
import ./row { BadRow, Row }

// A row that owns its text.
pub data Deal { groups: List<Text>, description: Text, cents: List<Int?>, footnotes: List<Text> }

pub fn push(edit report: Report, deal: Deal) -> List<Page> {
  groups = deal.groups.map(name => name.bytes)
  footnotes = deal.footnotes.map(footnote => footnote.bytes)
  report.push(Row {
    groups,
    description: deal.description,
    amounts: deal.cents.map(entry => entry.map(cents => Money.units(cents))),
    footnotes,
  })
}

// ---- Layouts ----

pub const level_names: List<Text> = ["Country", "Sector", "Buyer"]
const levels: [[u8]] = level_names.map(name => name.bytes)

pub type Depth = Int where 0 <= it <= 3
pub type Extra = Int where 0 <= it <= 40

// The width that these columns take, with two spaces before each.
pub fn taken_by(columns: [AmountColumn]) -> Int { columns.sum(column => 2 + column.width) }

// Often the one column that holds any amount, and otherwise up to five of any kind.
pub fn some_columns(edit rng: random.Rng) -> List<AmountColumn> {
  if rng.below(3) == 0 { return [summed("EUR", 26)] }
  count = 1 + rng.below(5)
  totalled = rng.below(count)
  List.filled_by(count, index => {
    AmountColumn {
      title: "EUR",
      width: 4 + rng.below(23),
      is_totalled: index == totalled or rng.below(2) == 0,
    }
  })
}

// Its paper is so much larger than the smallest for these levels and columns.
pub fn layout_for(depth: Depth, columns: [AmountColumn], wider: Extra, taller: Extra) -> Layout {
  width = u16(max(22 + 2 * depth + taken_by(columns), 50) + wider)
  height = u16(8 + 2 * depth + min(depth, 1) + taller)
  plain_layout(width, height, levels[..depth], columns)
}

// ---- Rows ----

pub fn next_deal(
  edit rng: random.Rng,
  earlier: [Deal],
  depth: Depth,
  columns: [AmountColumn],
) -> Deal {
  var groups: List<Text> = earlier.last()?.groups else List.filled(depth, "A")
  for edit name in groups {
    if rng.below(6) == 0 { name = some_words(edit rng, 14) }
  }

  Deal {
    groups,
    description: if rng.below(12) == 0 { "" } else { some_words(edit rng, 120) },
    cents: columns.map(column => some_cents(edit rng, column.width)),
    footnotes: some_footnotes(edit rng, earlier),
  }
}

// Usually a few words, and sometimes up to `most`.
fn some_words(edit rng: random.Rng, most: Int) -> Text {
  count = 1 + rng.below(if rng.below(6) == 0 { most } else { 4 })
  List
    .filled_by(count, _ => "{if rng.below(9) == 0 { "中é" } else { "w" }}{rng.below(1000)}")
    .join(" ")
}

// Most of these fit a column of this width, and a few don't.
fn some_cents(edit rng: random.Rng, width: Int) -> Int? {
  if rng.below(8) == 0 { return none }
  var cents = (rng.below(2000) - 500) * 10.pow(rng.below(14)) + rng.below(100)
  while written(cents).size > width and rng.below(200) > 0 { cents /= 10 }
  cents
}

// Some new ones, most of the last deal's, and now and then an older one, a blank one or one twice.
fn some_footnotes(edit rng: random.Rng, earlier: [Deal]) -> List<Text> {
  count = if rng.below(4) == 0 { 1 + rng.below(4) } else { 0 }
  var footnotes = List.filled_by(count, _ => some_words(edit rng, 300))
  for back, deal in earlier.last_items(2).reversed() {
    for footnote in deal.footnotes {
      if rng.below(8) < (if back == 0 { 5 } else { 1 }) {
        footnotes.push(if rng.below(12) == 0 { "{footnote} " } else { footnote })
      }
    }
  }

  if rng.below(20) == 0 { footnotes.push(" ") }
  rng.shuffle(edit footnotes)
  footnotes
}

// ---- What the rules say of them ----

pub fn written(cents: Int) -> Text {
  "{if cents < 0 { "-" } else { "" }}{(cents.abs() / 100).with_commas()}.{(cents.abs() % 100).zero_pad(2)}"
}

pub fn column_total(deals: [Deal], index: Int) -> Int {
  deals.sum(deal => deal.cents[index] else 0)
}

// The deals that are in the last one's first `count` groups with it.
pub fn last_group(deals: [Deal], count: Int) -> [Deal] {
  path = deals[deals.size - 1].groups[..count]
  deals[(deals.find_last_where(other => other.groups[..count] != path) else -1) + 1..]
}

// What's wrong with the amounts of `deal`, after `earlier`. This adds up every total again.
pub fn amount_fault(earlier: [Deal], deal: Deal, columns: [AmountColumn]) -> BadRow? {
  for index, column in columns {
    if deal.cents[index] is some(cents) and written(cents).size > column.width {
      return :amount_too_wide(index)
    }
  }

  deals = earlier + [deal]
  for index, column in columns {
    for count in 0..=deal.groups.size {
      total = column_total(last_group(deals, count), index)
      if column.is_totalled and written(total).size > column.width {
        return :total_too_large(index)
      }
    }
  }

  none
}

pub data Mark { number: Int, footnote: Text }

// Returns each deal's marks. A footnote has the mark that its text had on the deal before, or else
// the next number.
pub fn marks_of(deals: [Deal]) -> List<List<Mark>> {
  var all = List<List<Mark>>(), count = 0
  for deal in deals {
    var marks = List<Mark>()
    for footnote in deal.footnotes {
      if footnote.is_blank() or marks.any(mark => mark.footnote == footnote) { continue }
      if all.last()?.first_where(mark => mark.footnote == footnote) is some(shared) {
        marks.push(shared)
      } else {
        count += 1
        marks.push(Mark { number: count, footnote })
      }
    }

    all.push(marks.sorted_by(mark => mark.number))
  }

  all
}
