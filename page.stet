// Turns a sheet into a page of text.

part proofs/page

import ./amounts { Money, amount_text, totals_fit }
import ./block { Line, NoteLine }
import ./grid { Grid }
import ./layout { Format, mark }
import ./measure { adds_up, all_fit, ascii_is_its_size, fits }
import ./pager { Draft }
import ./showing {
  line_fits, lines_of, note_fits, sheet_fits, shows, shows_brought, shows_carried, shows_line,
  shows_note, shows_rule, shows_total, written_marks,
}

pub data Page {
  // The first page is 1.
  number: Int,
  // For each column, the total of the rows on earlier pages, and that total with the rows on this
  // one. A column that isn't totalled has 0.
  brought_forward: List<Money>,
  carried_forward: List<Money>,
  // As many lines as the layout's height, each ending with a line feed. It has no form feed.
  text: Text,
}

pub spec fn is_page_of(page: Page, draft: Draft, format: Format) -> Bool {
  page.number == draft.number
    and page.brought_forward == draft.sheet.brought_forward
    and page.carried_forward == draft.sheet.carried_forward
    and draft.sheet.columns == format.grid.columns
    and sheet_fits(draft.sheet, format.grid)
    and shows(lines_of(page.text), draft, format)
    and every line in lines_of(page.text) { fits(line, format.grid.width) }
}

pub fn print(draft: Draft, format: Format) -> Page {
  proved require draft.sheet.room == format.room and sheet_fits(draft.sheet, format.grid)
  proved require draft.sheet.columns == format.grid.columns
  claim result.text.bytes.count_of('\n') == format.height
  claim is_page_of(result, draft, format)

  sheet = draft.sheet
  grid = format.grid
  proof ascii_is_its_size("")
  var lines: List<Text> = [format.title_line(draft.number)]
  lines.extend(format.header)
  lines.push(top_line(draft, grid))
  lines.append(sheet.body.map(line => body_line(line, grid)))
  lines.push(bottom_line(draft, grid))
  lines.grow_by(sheet.blank_lines(), "")
  if sheet.notes.first() is some(first) { lines.push(note_rule(first)) }
  lines.append(sheet.notes.map(note_line))

  prove all_fit(lines, grid.width)
  Page {
    number: draft.number,
    brought_forward: sheet.brought_forward,
    carried_forward: sheet.carried_forward,
    text: joined(lines),
  }
}

fn joined(lines: [Text]) -> Text {
  proved require every line in lines { not line.has('\n') }
  claim result.bytes.count_of('\n') == lines.size
  claim lines_of(result).size == lines.size + 1 and lines_of(result)[lines.size] == ""
  claim every at, line in lines { lines_of(result)[at] == line.bytes }

  var text = ""
  for line in lines {
    proof adds_line(text, line)
    text.add(line)
    text.push('\n')
  }

  text
}

fn top_line(draft: Draft, grid: Grid) -> Text {
  proved require grid.text_width >= 22 and draft.sheet.columns == grid.columns
  claim shows_brought(result, draft, grid) and fits(result, grid.width)

  proof ascii_is_its_size("")
  if draft.number == 1 or draft.stage is :after_total { return "" }
  total_line("Brought forward", draft.sheet.brought_forward, grid)
}

fn bottom_line(draft: Draft, grid: Grid) -> Text {
  proved require grid.text_width >= 22 and draft.sheet.columns == grid.columns
  claim shows_carried(result, draft, grid) and fits(result, grid.width)

  proof ascii_is_its_size("")
  label = match draft.stage {
    :before_total => "Carried forward"
    :with_total => "Report total"
    :after_total => return ""
  }

  total_line(label, draft.sheet.carried_forward, grid)
}

fn total_line(label: Str, totals: [Money], grid: Grid) -> Text {
  proved require fits(label, grid.text_width)
    and (totals.size == 0 or totals_fit(totals, grid.columns))
  claim shows_total(result, label, totals, grid) and fits(result, grid.width)

  cells = List.filled_by(totals.size, index => {
    if grid.columns[index].is_totalled { amount_text(totals[index]) } else { "" }
  })

  grid.line(label, cells, '.')
}

fn body_line(line: Line, grid: Grid) -> Text {
  proved require line_fits(line, grid)
  claim shows_line(result, line, grid) and fits(result, grid.width)

  match line {
    :heading(text) => text
    :row(row) => {
      var text = copy row.text
      for at, number in row.marks {
        invariant text.bytes == row.text.bytes + written_marks(row.marks[..at])

        text.add(" {mark(number)}")
      }

      cells =
        row.amounts.map(entry => if entry is some(amount) { amount_text(amount) } else { "-" })
      grid.line(text, cells)
    }
    :subtotal(total) => total_line(total.text, total.totals, grid)
    :gap => ""
  }
}

fn note_rule(first: NoteLine) -> Text {
  claim shows_rule(result, first) and fits(result, 50)

  proof ascii_is_its_size("--------")
  if first.is_first { "--------" } else { "-------- {mark(first.number)} continued" }
}

fn note_line(line: NoteLine) -> Text {
  claim shows_note(result, line)
  claim every width: u16 {
    if note_fits(line, width) { fits(result, width) }
  }

  label = mark(line.number)
  proof ascii_is_its_size(repeated_byte(' ', label.size))
  proof adds_up(repeated_byte(' ', label.size), line.text)
  "{if line.is_first { label } else { " ".repeat(label.size) }} {line.text}"
}
