import unicode
import ./layout { plain_layout }

fn row(groups: [[u8]], description: Str, amounts: [Money?]) -> Row {
  Row { groups, description, amounts }
}

fn pages_of(layout: Layout, rows: [Row]) -> List<Page> {
  var report = Report(layout), pages = List<Page>()
  for each_row in rows { pages.append(report.push(each_row)) }
  pages + report.finish()
}

test "a group that goes on has its heading again, under what's brought forward" {
  rows = List.filled(9, row(["Peru"], "Pumps", [1000.01]))
  pages = pages_of(plain_layout(52, 12, ["Country"]), rows)
  expect pages.size == 2
  expect pages[0].carried_forward == [6000.06] and pages[1].brought_forward == [6000.06]
  expect pages[1].text == """
    Exposure                                      Page 2
    Deal                                             EUR
    ----------------------------------------------------
    Brought forward ........................... 6,000.06
    Country: Peru (continued)
      Pumps                                     1,000.01
      Pumps                                     1,000.01
      Pumps                                     1,000.01
    Country total: Peru ....................... 9,000.09

    Report total .............................. 9,000.09


    """
}

test "a report with no rows is one page with a total of nothing" {
  [page] = pages_of(plain_layout(52, 12, ["Country"]), []) else panic("it has one page")
  expect page.text.lines()[4] == "Report total {".".repeat(34)} 0.00"
}

test "a report goes on as if a refused row had never been pushed" {
  layout = plain_layout(52, 12, ["Country"])
  var report = Report(layout)
  _ = report.push(row(["Peru"], "Pumps", [1]))
  expect report.push(row(["Chile"], "Pumps", [
    Money.units(Int.max_value()),
  ])) fails :total_too_large(0)
  expect report.push(row(["Chile ".repeat(50)], "Pumps", [1])) fails :names_too_long
  _ = report.push(row(["Peru"], "Valves", [2]))
  expect report.finish()
    == pages_of(layout, [row(["Peru"], "Pumps", [1]), row(["Peru"], "Valves", [2])])
}

test "a footnote starts under its row, and runs on to the next page" {
  noted = Row { ..row([], "Pumps", [1]), footnotes: ["One.", "Two,\nthree,\nfour."] }
  pages = pages_of(plain_layout(50, 10, []), [noted, Row { ..noted, footnotes: ["Five."] }])
  expect pages.map(page => page.text.lines()[4..].join("\n")) == [
    """
      Pumps [1] [2]                                 1.00
      Carried forward ............................. 1.00
      --------
      [1] One.
      [2] Two,
          three,
      """,
    """
      Pumps [3]                                     1.00
      Report total ................................ 2.00

      -------- [2] continued
          four.
      [3] Five.
      """,
  ]
}

data AnyRow { country: Text, buyer: Text, description: Text, amount: Money, footnotes: List<Text> }
type Width = u16 where 54 <= it <= 70
type Height = u16 where 13 <= it <= 30

test "no text or amount makes a page outgrow the paper" (
  rows: List<AnyRow>,
  width: Width,
  height: Height,
) {
  var report = Report(plain_layout(width, height, ["Country", "Buyer"])), pages = List<Page>()
  for given in rows {
    footnotes = given.footnotes.map(footnote => footnote.bytes)
    finished = report.push(Row {
      groups: [given.country, given.buyer],
      description: given.description,
      amounts: [given.amount],
      footnotes,
    }) catch e {
      expect e is :names_too_long | :total_too_large(_)
      continue
    }

    pages.append(finished)
  }

  for page in pages + report.finish() {
    expect page.text.lines().size == height
    expect page.text.lines().all(line => unicode.display_width(line) <= width)
    expect not page.text.chars.any(c => c.is_unsafe_to_print() and c != '\n')
  }
}

test "the widest amount fits beside the widest description" {
  widest = row([], "x".repeat(20), [Money.units(Int.min_value())])
  lines = pages_of(plain_layout(50, 8, []), [widest])[0].text.lines()
  expect lines[4] == "{"x".repeat(20)}    -92,233,720,368,547,758.08"
  expect lines[5] == "Report total .......... -92,233,720,368,547,758.08"
}

test "a character that's wider than the paper doesn't make a line too wide" {
  wide = "1\u{fe0f}{"\u{903}".repeat(99)}"
  noted = Row { ..row([wide], wide, [1]), footnotes: [wide] }
  for page in pages_of(plain_layout(52, 40, ["Country"]), [noted]) {
    expect page.text.lines().all(line => unicode.display_width(line) <= 52)
  }
}

test "a total that swings between its limits is carried over every break" {
  most = Money.units(Int.max_value())
  swing: List<Money> = [most, -most, -most, -0.01, 0.01, most]
  entries = (swing + swing).map(amount => some(amount))
  rows = List.filled_by(entries.size, at => row([], "Pumps\nValves\nPipes", entries[at..at + 1]))
  pages = pages_of(plain_layout(50, 8, []), rows)
  carried: List<Money> = [most, 0, -most, -most - 0.01, -most, 0]
  expect pages.flat_map(page => page.carried_forward) == carried + carried
}

// Under the footnote's end there's room for three lines, which is a cheaper hole than a split row.
test "a page ends with just the end of a footnote, if that keeps the next row whole" {
  noted = Row { ..row(["Chile"], "Pumps", [1]), footnotes: ["Late.\n".repeat(11)] }
  tall = row(["Peru"], "Pumps\nValves\nPipes\nSpares", [2])
  pages = pages_of(plain_layout(52, 15, ["Country"]), [noted, tall])
  expect pages.map(page => page.text.count("Late.")) == [5, 6, 0]
  expect not pages[1].text.contains("Peru")
  expect pages[2].text.lines()[4..8] == ["Country: Peru", "  Pumps", "    Valves", "    Pipes"]
}

// Neither U+2800, the braille blank, nor U+FFF9, which starts an annotation, puts ink on paper.
test "a line with nothing to see can't leave a heading at the end of a page" {
  blanks = "{each("\u{2800}", "\u{fff9}")}\n".repeat(5)
  padded = Row { ..row(["Peru"], "{blanks}Pumps", [1]), footnotes: [blanks] }
  layout = plain_layout(52, 11, ["Country"])
  expect pages_of(layout, [padded]) == pages_of(layout, [row(["Peru"], "Pumps", [1])])
}
