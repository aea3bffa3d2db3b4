// Turns a sheet into a page of text.

import ./block { Line, Money, NoteLine }
import ./layout { Format, mark, spread, spread_with_dots }
import ./pager { Draft }

pub data Page {
  // The first page is 1.
  number: Int,
  // The total of the rows on earlier pages, and that total with the rows on this one.
  brought_forward: Money,
  carried_forward: Money,
  // As many lines as the layout's height, each ending with a line feed. It has no form feed.
  text: Text,
}

pub fn print(draft: Draft, format: Format) -> Page {
  proved require draft.sheet.room == format.room
  claim result.text.bytes.count_of('\n') == format.height
  claim result.number == draft.number
  claim result.brought_forward == draft.sheet.brought_forward
  claim result.carried_forward == draft.sheet.carried_forward

  sheet = draft.sheet
  width = format.width
  var lines: List<Text> = [spread(format.title, "Page {draft.number}", width)]
  lines.extend(format.header)
  lines.push(top_line(draft, width))
  lines.append(sheet.body.map(line => body_line(line, width)))
  lines.push(bottom_line(draft, width))
  lines.grow_by(sheet.room - sheet.fill().height(), "")
  if sheet.notes.first() is some(first) { lines.push(note_rule(first)) }
  lines.append(sheet.notes.map(note_line))

  Page {
    number: draft.number,
    brought_forward: sheet.brought_forward,
    carried_forward: sheet.carried_forward,
    text: joined(lines),
  }
}

fn joined(lines: [Text]) -> Text {
  require lines.all(line => not line.has('\n'))
  claim result.bytes.count_of('\n') == lines.size

  var text = ""
  for line in lines {
    text.add(line)
    text.push('\n')
  }

  text
}

fn top_line(draft: Draft, width: u16) -> Text {
  if draft.number == 1 or draft.stage is :after_total { return "" }
  spread_with_dots("Brought forward", amount_text(draft.sheet.brought_forward), width)
}

fn bottom_line(draft: Draft, width: u16) -> Text {
  label = match draft.stage {
    :before_total => "Carried forward"
    :with_total => "Report total"
    :after_total => return ""
  }

  spread_with_dots(label, amount_text(draft.sheet.carried_forward), width)
}

fn body_line(line: Line, width: u16) -> Text {
  match line {
    :heading(text) => text
    :row(row) => {
      var text = copy row.text
      for number in row.marks { text.add(" {mark(number)}") }
      if row.amount is some(amount) { spread(text, amount_text(amount), width) } else { text }
    }
    :subtotal(total) => {
      amount = total.amount else return total.text
      spread_with_dots(total.text, amount_text(amount), width)
    }
    :gap => ""
  }
}

fn amount_text(amount: Money) -> Text { amount.text().with_commas() }

fn note_rule(first: NoteLine) -> Text {
  if first.is_first { "--------" } else { "-------- {mark(first.number)} continued" }
}

fn note_line(line: NoteLine) -> Text {
  label = mark(line.number)
  "{if line.is_first { label } else { " ".repeat(label.size) }} {line.text}"
}
