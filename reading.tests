// Reads random reports as an analyst would, from their text alone. The model is the report's words
// in one unbroken run, which each page has to take up where the last one left off.

import random
import unicode
import ./deals {
  Deal, Depth, Extra, Mark, amount_fault, column_total, last_group, layout_for, level_names,
  marks_of, next_deal, push, some_columns, taken_by, written,
}
import ./layout { Layout }
import ./page { Page }
import ./paginator { Report }

type Role = heading | description | mark(Mark) | amount(Entry) | subtotal

data Entry { index: Int, cents: Int }

// `above` has the headings that a page has to repeat if it begins with this word.
data Word { text: Text, role: Role, above: Text }

// A figure is read with the place where it ends, as in 1,250.50@49.
fn in_column(figure: Str, layout: Layout, index: Int) -> Text {
  "{figure}@{layout.width - taken_by(layout.columns[index + 1..])}"
}

fn total_words(label: Str, cents: [Int], layout: Layout) -> List<Text> {
  var words = words_of([label])
  for index, column in layout.columns {
    if column.is_totalled { words.push(in_column(written(cents[index]), layout, index)) }
  }

  words
}

fn continued(groups: [Text]) -> Text {
  List.filled_by(groups.size, at => "{level_names[at]}: {groups[at]} (continued)").join(" ")
}

fn add_words(edit words: List<Word>, text: Str, role: Role, above: Str) {
  for word in text.words() { words.push(Word { text: word, role, above }) }
}

// Returns the words of the report's body.
fn model(deals: [Deal], layout: Layout) -> List<Word> {
  marks = marks_of(deals)
  var body = List<Word>()
  for at, deal in deals {
    for depth, name in deal.groups {
      if at > 0 and deals[at - 1].groups[..depth + 1] == deal.groups[..depth + 1] { continue }
      add_words(
        edit body,
        "{level_names[depth]}: {name}",
        :heading,
        continued(deal.groups[..depth]),
      )
    }

    above = continued(deal.groups)
    add_words(edit body, deal.description, :description, above)
    for mark in marks[at] { add_words(edit body, "[{mark.number}]", :mark(mark), above) }

    for index, entry in deal.cents {
      figure = in_column(entry.map(cents => written(cents)) else "-", layout, index)
      add_words(edit body, figure, :amount(Entry { index, cents: entry else 0 }), above)
    }

    for depth, name in reverse deal.groups {
      path = deal.groups[..depth + 1]
      if deals.get(at + 1) is some(next) and next.groups[..depth + 1] == path { continue }
      members = last_group(deals[..at + 1], depth + 1)
      cents = List.filled_by(deal.cents.size, index => column_total(members, index))
      subtotal = total_words("{level_names[depth]} total: {name}", cents, layout)
      add_words(edit body, subtotal.join(" "), :subtotal, above)
    }
  }

  body
}

// Leaves out the dots that lead to a total.
fn words_of(lines: [Str]) -> List<Text> {
  var words = List<Text>()
  for line in lines {
    var end = -1
    for word in line.split(' ') {
      end += 1 + unicode.display_width(word)
      if word.is_empty() or word.starts_with(".") { continue }
      words.push(if is_figure(word) { "{word}@{end}" } else { word })
    }
  }

  words
}

// No other word of a random report has a decimal point.
fn is_figure(word: Str) -> Bool { word == "-" or word.get(word.size - 3) == '.' }

// What hasn't been read yet, of the body and of the footnotes that it has mentioned, and the totals
// of what has.
type Reader {
  body: List<Word>,
  notes: List<Text> = [],
  cents: List<Int>,
  has_seen_total: Bool = false,
}

fn Reader.read_page(edit self, page: Page, layout: Layout) {
  lines = page.text.lines()
  expect lines.size == layout.height
  expect lines.all(line => unicode.display_width(line) <= layout.width)
  expect not lines.any(line => line.ends_with(" "))
  expect words_of(lines[..2])
    == words_of(["Exposure Page {page.number} Deal{" EUR".repeat(layout.columns.size)}"])

  expect page.brought_forward.map(total => total.units) == @cents
  brought: List<Text> = if page.number == 1 or @has_seen_total {
    []
  } else {
    total_words("Brought forward", @cents, layout)
  }

  expect words_of(lines[3..4]) == brought

  rule =
    lines.find_where(line => line == "--------" or line.starts_with("-------- ")) else lines.size
  marks = @read_body(words_of(lines[4..rule]), layout)
  expect page.carried_forward.map(total => total.units) == @cents

  for mark in marks { @notes.append(words_of(["[{mark.number}] {mark.footnote}"])) }
  notes = words_of(lines[min(rule + 1, lines.size)..])
  expect notes == @notes.first_items(notes.size)
  @notes.remove_range(0, notes.size)

  // Just the footnotes that the page mentions start on it, each with some of its text.
  expect notes.filter(word => word.starts_with("[")) == marks.map(mark => "[{mark.number}]")
  expect not (notes.last() else "").starts_with("[")
  if notes.first() is some(first) {
    expect lines[rule].ends_with("continued") == not first.starts_with("[")
  }
}

// Returns the marks that are in the body, once each.
fn Reader.read_body(edit self, words: [Text], layout: Layout) -> List<Mark> {
  if @has_seen_total {
    expect words.is_empty()
    return []
  }

  total_size = 2 + layout.columns.count(column => column.is_totalled)
  var rest = words[..words.size - total_size], here = List<Word>()
  if not rest.is_empty() {
    above = words_of([@body[0].above])
    expect rest.first_items(above.size) == above
    rest = rest[above.size..]
    here = copy @body.first_items(rest.size)
    expect rest == here.map(word => word.text)
    expect here[0].role is not :subtotal and here[here.size - 1].role is not :heading
  }

  @body.remove_range(0, here.size)
  for word in here {
    if word.role is :amount(entry) and layout.columns[entry.index].is_totalled {
      @cents[entry.index] += entry.cents
    }
  }

  @has_seen_total = @body.is_empty()
  label = if @has_seen_total { "Report total" } else { "Carried forward" }
  expect words.last_items(total_size) == total_words(label, @cents, layout)
  var marks = List<Mark>()
  for word in here {
    if word.role is :mark(mark) { marks.push_unique(mark) }
  }

  marks
}

test "any report reads on from page to page, and keeps every rule" (
  seed: Int,
  depth: Depth,
  wider: Extra,
  taller: Extra,
) {
  var rng = random.new(seed)
  columns = some_columns(edit rng)
  layout = layout_for(depth, columns, wider, taller)
  var report = Report(layout), deals = List<Deal>(), pages = List<Page>()
  for _ in 0..rng.below(60) {
    deal = next_deal(edit rng, deals, depth, columns)
    finished = push(edit report, deal) catch e {
      if e == amount_fault(deals, deal, columns) { continue }

      // No name takes more than 8 lines for its heading and 8 for its subtotal.
      expect e is :names_too_long and deal.groups.any(name => name.size > 7) and taller < 14 * depth
      continue
    }

    deals.push(deal)
    pages.append(finished)
  }

  pages.append(report.finish())
  var reader = Reader { body: model(deals, layout), cents: List.filled(columns.size, 0) }
  for at, page in pages {
    expect page.number == at + 1
    unread = (reader.body.size, reader.notes.size)
    reader.read_page(page, layout)
    expect deals.is_empty() or (reader.body.size, reader.notes.size) < unread
  }

  expect reader.has_seen_total and reader.notes.is_empty()
}
