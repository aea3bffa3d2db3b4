import unicode
import ./layout { AmountColumn, plain_layout, summed, three_columns, unsummed }
import ./row { row }

fn pages_of(layout: Layout, rows: [Row]) -> List<Page> {
  var report = Report(layout), pages = List<Page>()
  for each_row in rows { pages.append(report.push(each_row)) }
  pages + report.finish()
}

const euros: [AmountColumn] = [summed("EUR", 6)]

fn in_euros(height: u16 = 30) -> Layout { plain_layout(50, height, ["Country"], euros) }

// The small caller's plain layout, at 72 by 24.
fn listing_layout() -> Layout { plain_layout(72, 24, ["Country", "Sector", "Buyer"]) }

const acme: [[u8]] = ["Chile", "Power", "Acme"]

// ---- Headings and totals ----

test "a group that goes on has its heading again, under what's brought forward" {
  rows = List.filled(9, row(["Peru"], "Pumps", [1000.01]))
  pages = pages_of(plain_layout(52, 12, ["Country"]), rows)
  expect pages.size == 2
  expect pages[0].carried_forward == [6000.06] and pages[1].brought_forward == [6000.06]
  expect pages[1].text == """
    Exposure                                      Page 2
    Deal                                             EUR
    ----------------------------------------------------
    Brought forward ........................... 6,000.06
    Country: Peru (continued)
      Pumps                                     1,000.01
      Pumps                                     1,000.01
      Pumps                                     1,000.01
    Country total: Peru ....................... 9,000.09

    Report total .............................. 9,000.09


    """
}

test "a report with no rows is one page with a total of nothing" {
  [page] = pages_of(plain_layout(52, 12, ["Country"]), []) else panic("it has one page")
  expect page.text.lines()[4] == "Report total {".".repeat(34)} 0.00"
}

test "a total that swings between its limits is carried over every break" {
  most = Money.units(Int.max_value())
  swing: List<Money> = [most, -most, -most, -0.01, 0.01, most]
  entries = (swing + swing).map(amount => some(amount))
  rows = List.filled_by(entries.size, at => row([], "Pumps\nValves\nPipes", entries[at..at + 1]))
  pages = pages_of(plain_layout(50, 8, []), rows)
  carried: List<Money> = [most, 0, -most, -most - 0.01, -most, 0]
  expect pages.flat_map(page => page.carried_forward) == carried + carried
}

// Neither U+2800, the braille blank, nor U+FFF9, which starts an annotation, puts ink on paper.
test "a line with nothing to see can't leave a heading at the end of a page" {
  blanks = "{each("\u{2800}", "\u{fff9}")}\n".repeat(5)
  padded = row(["Peru"], "{blanks}Pumps", footnotes: [blanks])
  layout = plain_layout(52, 11, ["Country"])
  expect pages_of(layout, [padded]) == pages_of(layout, [row(["Peru"], "Pumps", [1])])
}

// ---- Several columns ----

test "several columns are printed side by side, and each totalled one is carried forward" {
  crushers = "Two ore crushers with spare parts"
  pages = pages_of(plain_layout(60, 14, ["Country"], three_columns), [
    row(["Chile"], "Pumps", [95, 1250.50, none]),
    row(["Chile"], crushers, [90, 40_000, 500], footnotes: ["Under review."]),
    row(["Peru"], "Cranes", [100, -250, 0]),
    row(["Peru"], "", [none, none, none]),
  ])

  expect pages.map(page => page.brought_forward) == [[0, 0, 0], [0, 41_250.50, 500]]
  expect pages.map(page => page.carried_forward) == [[0, 41_250.50, 500], [0, 41_000.50, 500]]
  expect pages[0].text == """
    Exposure                                              Page 1
    Deal                          Cover         Drawn    Overdue
                                      %                  90 days
    ------------------------------------------------------------

    Country: Chile
      Pumps                       95.00      1,250.50          -
      Two ore crushers with
        spare parts [1]           90.00     40,000.00     500.00
    Country total: Chile .................. 41,250.50     500.00

    Carried forward ....................... 41,250.50     500.00
    --------
    [1] Under review.

    """
  expect pages[1].text == """
    Exposure                                              Page 2
    Deal                          Cover         Drawn    Overdue
                                      %                  90 days
    ------------------------------------------------------------
    Brought forward ....................... 41,250.50     500.00
    Country: Peru
      Cranes                     100.00       -250.00       0.00
                                      -             -          -
    Country total: Peru ..................... -250.00       0.00

    Report total .......................... 41,000.50     500.00




    """
}

test "a report with no rows has 0.00 in each totalled column" {
  [page] =
    pages_of(plain_layout(60, 14, ["Country"], three_columns), []) else panic("it has one page")
  expect page.text.lines()[5] == "Report total {".".repeat(31)} 0.00       0.00"
}

test "a line of totals ends at its last figure, and a column that isn't totalled can't overflow" {
  rows = [row([], "Pumps", [1, 999.99]), row([], "Pipes", [2, 999.99])]
  pages = pages_of(plain_layout(50, 8, [], [summed("EUR", 6), unsummed("Rate", 6)]), rows)
  expect pages[0].text.lines()[6] == "Report total {".".repeat(24)} 3.00"

  huge = row([], "Pumps", [1, Money.units(Int.max_value())])
  widest = pages_of(plain_layout(60, 8, [], [summed("EUR", 6), unsummed("Rate", 26)]), [huge, huge])
  expect widest[0].carried_forward == [2, 0]
}

// ---- The paper's size ----

data AnyRow { country: Text, buyer: Text, description: Text, amount: Money, footnotes: List<Text> }
type Width = u16 where 54 <= it <= 70
type Height = u16 where 13 <= it <= 30

test "no text or amount makes a page outgrow the paper" (
  rows: List<AnyRow>,
  width: Width,
  height: Height,
) {
  var report = Report(plain_layout(width, height, ["Country", "Buyer"])), pages = List<Page>()
  for given in rows {
    groups: List<[u8]> = [given.country, given.buyer]
    footnotes = given.footnotes.map(footnote => footnote.bytes)
    finished = report.push(row(groups, given.description, [given.amount], footnotes)) catch e {
      expect e is :names_too_long | :total_too_large(_)
      continue
    }

    pages.append(finished)
  }

  for page in pages + report.finish() {
    expect page.text.lines().size == height
    expect page.text.lines().all(line => unicode.display_width(line) <= width)
    expect not page.text.chars.any(c => c.is_unsafe_to_print() and c != '\n')
  }
}

test "the widest amount fits beside the widest description" {
  widest = row([], "x".repeat(20), [Money.units(Int.min_value())])
  lines = pages_of(plain_layout(50, 8, []), [widest])[0].text.lines()
  expect lines[4] == "{"x".repeat(20)}    -92,233,720,368,547,758.08"
  expect lines[5] == "Report total .......... -92,233,720,368,547,758.08"
}

test "a character that's wider than the paper doesn't make a line too wide" {
  wide = "1\u{fe0f}{"\u{903}".repeat(99)}"
  rows = [row([wide], wide, footnotes: [wide])]
  for page in pages_of(plain_layout(52, 40, ["Country"]), rows) {
    expect page.text.lines().all(line => unicode.display_width(line) <= 52)
  }
}

// ---- Refusals ----

const two_narrow: [AmountColumn] = [summed("A", 6), summed("B", 6)]

test "a report goes on as if a refused row had never been pushed" {
  layout = plain_layout(52, 12, ["Country"])
  var report = Report(layout)
  _ = report.push(row(["Peru"], "Pumps", [1]))
  expect report.push(row(["Chile"], "Pumps", [
    Money.units(Int.max_value()),
  ])) fails :total_too_large(0)
  expect report.push(row(["Chile ".repeat(50)], "Pumps", [1])) fails :names_too_long
  _ = report.push(row(["Peru"], "Valves", [2]))
  expect report.finish()
    == pages_of(layout, [row(["Peru"], "Pumps", [1]), row(["Peru"], "Valves", [2])])
}

test "a row that's refused for its amounts changes nothing, in any column" {
  var report = Report(plain_layout(50, 20, ["Country"], two_narrow))
  _ = report.push(row(["Chile"], "x", [1, 999.99]))
  late = row(["Peru"], "x", [1, 0.01], footnotes: ["Late."])
  expect report.push(late) fails :total_too_large(1)
  expect report.push(row(["Peru"], "x", [1, -100])) fails :amount_too_wide(1)
  expect report.push(row(["Chile"], "x", [1])) fails :wrong_amount_count
  expect report.push(row(["Chile"], "x", [1, none, none])) fails :wrong_amount_count
  _ = report.push(row(["Chile"], "x", [1, -99.99], footnotes: ["Paid."]))

  [page] = report.finish() else panic("it has one page")
  expect page.text.lines()[3..].filter(line => not line.is_empty()) == [
    "Country: Chile",
    "  x                                   1.00  999.99",
    "  x [1]                               1.00  -99.99",
    "Country total: Chile ................ 2.00  900.00",
    "Report total ........................ 2.00  900.00",
    "--------",
    "[1] Paid.",
  ]
}

test "a row is refused if only its group's total would be too wide" {
  var report = Report(plain_layout(50, 20, ["Country"], two_narrow))
  _ = report.push(row(["Chile"], "x", [500, 0]))
  _ = report.push(row(["Peru"], "x", [-60, 0]))
  expect report.push(row(["Peru"], "x", [-40, 0])) fails :total_too_large(0)
  expect report.finish().map(page => page.carried_forward) == [[440, 0]]
}

test "a refusal names the leftmost column at fault, whichever total it's in" {
  var report = Report(plain_layout(50, 20, ["Country"], two_narrow))
  _ = report.push(row(["Chile"], "x", [500, 999.99]))
  _ = report.push(row(["Peru"], "x", [-60, none]))
  expect report.push(row(["Peru"], "x", [1000, 1000])) fails :amount_too_wide(0)
  expect report.push(row(["Peru"], "x", [-40, 0.01])) fails :total_too_large(0)

  // A total is only at fault if all of the row's amounts fit.
  expect report.push(row(["Peru"], "x", [-40, 1000])) fails :amount_too_wide(1)
}

// ---- Footnotes that run on ----

test "a footnote starts under its row, and runs on to the next page" {
  pages = pages_of(plain_layout(50, 10, []), [
    row([], "Pumps", footnotes: ["One.", "Two,\nthree,\nfour."]),
    row([], "Pumps", footnotes: ["Five."]),
  ])

  expect pages.map(page => page.text.lines()[4..].join("\n")) == [
    """
      Pumps [1] [2]                                 1.00
      Carried forward ............................. 1.00
      --------
      [1] One.
      [2] Two,
          three,
      """,
    """
      Pumps [3]                                     1.00
      Report total ................................ 2.00

      -------- [2] continued
          four.
      [3] Five.
      """,
  ]
}

// Under the footnote's end there's room for three lines, which is a cheaper hole than a split row.
test "a page ends with just the end of a footnote, if that keeps the next row whole" {
  late = row(["Chile"], "Pumps", footnotes: ["Late.\n".repeat(11)])
  tall = row(["Peru"], "Pumps\nValves\nPipes\nSpares", [2])
  pages = pages_of(plain_layout(52, 15, ["Country"]), [late, tall])
  expect pages.map(page => page.text.count("Late.")) == [5, 6, 0]
  expect not pages[1].text.contains("Peru")
  expect pages[2].text.lines()[4..8] == ["Country: Peru", "  Pumps", "    Valves", "    Pipes"]
}

// ---- Shared footnotes ----

// Each page's rows without their amounts, and then its foot.
fn marks_and_feet(pages: [Page]) -> List<Text> {
  pages.map(page => {
    lines = page.text.lines().filter(line => line.get(0) == ' ' or line.contains("["))
    lines.map(line => line.trim_suffix("1.00").trim()).join("|")
  })
}

test "neighbouring rows share a footnote, which leaves more room for rows" {
  notes: List<[u8]> = ["Under review."]
  rows = ["Pumps", "Pipes", "Cranes"].map(text => row(["Chile"], text, footnotes: notes))
  [page] = pages_of(in_euros(13), rows) else panic("it has one page")
  expect page.text == """
    Exposure                                    Page 1
    Deal                                           EUR
    --------------------------------------------------

    Country: Chile
      Pumps [1]                                   1.00
      Pipes [1]                                   1.00
      Cranes [1]                                  1.00
    Country total: Chile ........................ 3.00

    Report total ................................ 3.00
    --------
    [1] Under review.

    """
}

test "sharing goes on into another group" {
  pages = pages_of(in_euros(), [
    row(["Chile"], "Pumps", footnotes: ["Under review."]),
    row(["Peru"], "Pipes", footnotes: ["Under review."]),
    row(["Peru"], "Cranes", footnotes: ["Paid."]),
  ])

  expect marks_and_feet(pages) == ["Pumps [1]|Pipes [1]|Cranes [2]|[1] Under review.|[2] Paid."]
}

test "after a row without it, the same text gets a new number" {
  rows = [
    row(["Chile"], "Pumps", footnotes: ["Under review."]),
    row(["Chile"], "Pipes"),
    row(["Chile"], "Cranes", footnotes: ["Under review."]),
  ]
  expect marks_and_feet(pages_of(in_euros(), rows))
    == ["Pumps [1]|Pipes|Cranes [2]|[1] Under review.|[2] Under review."]
}

test "shared and new marks are in rising order, and a row has a text once" {
  pages = pages_of(in_euros(), [
    row(["Chile"], "Pumps", footnotes: ["Late.", "Guaranteed."]),
    row(["Chile"], "Pipes", footnotes: ["Paid.", "Guaranteed.", "Paid."]),
    row(["Chile"], "Cranes", footnotes: ["Late.", "Paid.", "Guaranteed."]),
  ])

  marks = "Pumps [1] [2]|Pipes [2] [3]|Cranes [2] [3] [4]"
  expect marks_and_feet(pages) == ["{marks}|[1] Late.|[2] Guaranteed.|[3] Paid.|[4] Late."]
}

test "only the same bytes are shared, and a blank footnote never is" {
  rows = [
    row(["Chile"], "Pumps", footnotes: ["Late.", " "]),
    row(["Chile"], "Pipes", footnotes: ["Late. ", " "]),
    row(["Chile"], "Cranes", footnotes: ["late."]),
  ]
  expect marks_and_feet(pages_of(in_euros(), rows))
    == ["Pumps [1]|Pipes [2]|Cranes [3]|[1] Late.|[2] Late.|[3] late."]
}

test "a refused row doesn't count as the row before" {
  var report = Report(in_euros())
  _ = report.push(row(["Chile"], "Pumps", footnotes: ["Late."]))
  expect report.push(row(["Chile"], "Pipes", [1000], ["Paid."])) fails :amount_too_wide(0)
  _ = report.push(row(["Chile"], "Cranes", footnotes: ["Paid.", "Late."]))
  pages = report.finish()
  expect marks_and_feet(pages) == ["Pumps [1]|Cranes [1] [2]|[1] Late.|[2] Paid."]
  expect pages[0].carried_forward == [2]
}

test "a shared footnote starts on each page that mentions it, and keeps its mark" {
  rows = List.filled(6, row(["Chile"], "Pumps", footnotes: ["Late."]))
    + [row(["Chile"], "Pipes", footnotes: ["Paid.", "Late."])]
  expect marks_and_feet(pages_of(in_euros(14), rows))
    == ["{"Pumps [1]|".repeat(5)}[1] Late.", "Pumps [1]|Pipes [1] [2]|[1] Late.|[2] Paid."]
}

test "a page that has the end of a shared footnote starts it again for its own rows" {
  notes: List<[u8]> = ["a\nb\nc\nd\ne\nf"]
  rows = ["Two\npumps", "Six\nsteel\npipes"].map(text => row(["Chile"], text, footnotes: notes))
  expect marks_and_feet(pages_of(in_euros(14), rows)) == [
    "Two|pumps [1]|[1] a|b|c|d|e",
    "Six|steel|pipes [1]|-------- [1] continued|f|[1] a",
    "-------- [1] continued|b|c|d|e|f",
  ]
}

test "a page that begins among a row's marks has the footnotes in the order that it mentions them" {
  both: List<[u8]> = ["Late.", "Paid."]
  tall = "{"Pumps\n".repeat(19)}{"x".repeat(34)}"
  rows = [row(["Chile"], tall, footnotes: both), row(["Chile"], "Pipes", footnotes: both)]
  expect marks_and_feet(pages_of(in_euros(28), rows))[1..]
    == ["[2]|Pipes [1] [2]|[2] Paid.|[1] Late."]
}

// It wraps to 15 lines.
const long_footnote: Text = "guaranteed ".repeat(90)

// For each page, the total that it gets to, and how many rows, subtotals and lines of the long
// footnote it has.
fn outline(pages: [Page]) -> List<(Money, Int, Int, Int)> {
  pages.map(page => {
    lines = page.text.lines()
    rows = lines.count(line => line.ends_with("  1.00"))
    subtotals = lines.count(line => line.contains(" total: "))
    (page.carried_forward[0], rows, subtotals, lines.count(line => line.contains("guaranteed")))
  })
}

test "rows that share a long footnote fill the page above its first line" {
  pages = pages_of(listing_layout(), List.filled(21, row(acme, "Deal", footnotes: [long_footnote])))
  expect outline(pages) == [(14, 14, 0, 1), (14, 0, 0, 14), (21, 7, 3, 4), (21, 0, 0, 11)]
  expect pages.map(page => page.text.count("[1] guaranteed")) == [1, 0, 1, 0]
  expect pages.map(page => page.text.count("Report total")) == [0, 0, 1, 0]
}

test "wrapped rows that share a long footnote share its page, but a row without it doesn't" {
  wrapped = row(acme, "Two ore crushers with spare parts and training", footnotes: [long_footnote])
  pages = pages_of(listing_layout(), List.filled(3, wrapped) + [row(acme, "Pumps")])
  expect outline(pages) == [(3, 3, 0, 9), (4, 1, 3, 6)]
  expect pages[1].text.contains("Pumps") and pages[1].text.contains("Report total")
}

// ---- Figures in text ----

test "a figure in Chinese text isn't cut in two" {
  pages =
    pages_of(listing_layout(), [row(acme, "风力发电机组及其备件的担保金额为1,250,000.00欧元")])
  expect pages[0].text.lines()[7..9] == [
    "      风力发电机组及其备件的担保金额为",
    "        1,250,000.00欧元                                            1.00",
  ]
}

test "a figure keeps its sign, and one that's too wide for a line is cut like any word" {
  rows = [row(acme, "{"x".repeat(35)}-12.50"), row(acme, "Ref{"1234567890".repeat(4)}")]
  expect pages_of(listing_layout(), rows)[0].text.lines()[7..11] == [
    "      xxxxxxxxxxxxxxxxxxxxxxxxxxxxxxxxxxx",
    "        -12.50                                                      1.00",
    "      Ref123456789012345678901234567890123",
    "        4567890                                                     1.00",
  ]
}

test "a figure stays whole in every kind of text, wherever it is in its word" {
  for before in 0..90 {
    word = "{"x".repeat(before)}-1,234.56{"y".repeat(80)}"
    layout = Layout {
      ..plain_layout(60, 80, [word], [summed(word, 12)]),
      title: word,
      description_title: word,
    }

    [page] = pages_of(layout, [row([word], word, footnotes: [word])]) else panic("it has one page")

    // Three titles, a level and a name in the heading and the subtotal, the row and its footnote.
    expect page.text.count("-1,234.56") == 9
  }
}
