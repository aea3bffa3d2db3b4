import ./layout { plain_layout }

fn row(groups: [[u8]], description: Str, amount: Money) -> Row {
  Row { groups, description, amount }
}

fn pages_of(layout: Layout, rows: [Row]) -> List<Page> {
  var report = Report(layout), pages = List<Page>()
  for each_row in rows { pages.append(report.push(each_row)) }
  pages + report.finish()
}

test "a group that goes on has its heading again, under what's brought forward" {
  rows = List.filled(9, row(["Peru"], "Pumps", 1000.01))
  pages = pages_of(plain_layout(52, 12, ["Country"]), rows)
  expect pages.size == 2
  expect pages[0].carried_forward == 6000.06 and pages[1].brought_forward == 6000.06
  expect pages[1].text == """
    Exposure                                      Page 2
    Deal                                             EUR
    ----------------------------------------------------
    Brought forward ........................... 6,000.06
    Country: Peru (continued)
      Pumps                                     1,000.01
      Pumps                                     1,000.01
      Pumps                                     1,000.01
    Country total: Peru ....................... 9,000.09

    Report total .............................. 9,000.09


    """
}

test "a report with no rows is one page with a total of nothing" {
  [page] = pages_of(plain_layout(52, 12, ["Country"]), []) else panic("it has one page")
  expect page.text.lines()[4] == "Report total {".".repeat(34)} 0.00"
}

test "a report goes on as if a refused row had never been pushed" {
  layout = plain_layout(52, 12, ["Country"])
  var report = Report(layout)
  _ = report.push(row(["Peru"], "Pumps", 1))
  expect report.push(row(["Chile"], "Pumps", Money.units(Int.max_value()))) fails :total_too_large
  expect report.push(row(["Chile ".repeat(50)], "Pumps", 1)) fails :names_too_long
  _ = report.push(row(["Peru"], "Valves", 2))
  expect report.finish()
    == pages_of(layout, [row(["Peru"], "Pumps", 1), row(["Peru"], "Valves", 2)])
}

test "a footnote starts under its row, and runs on to the next page" {
  noted = Row { ..row([], "Pumps", 1), footnotes: ["One.", "Two,\nthree,\nfour."] }
  pages = pages_of(plain_layout(50, 10, []), [noted, Row { ..noted, footnotes: ["Five."] }])
  expect pages.map(page => page.text.lines()[4..].join("\n")) == [
    """
      Pumps [1] [2]                                 1.00
      Carried forward ............................. 1.00
      --------
      [1] One.
      [2] Two,
          three,
      """,
    """
      Pumps [3]                                     1.00
      Report total ................................ 2.00

      -------- [2] continued
          four.
      [3] Five.
      """,
  ]
}
