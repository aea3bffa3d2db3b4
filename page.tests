import ./block { Block, Parts, Tail, TotalLine, footnote }
import ./layout { plain_layout }
import ./sheet { Sheet }

test "a page has its header, its totals around its body, and its footnotes at the foot" {
  format = Format(plain_layout(50, 15, []))
  var sheet = Sheet(format.room, format.grid.columns, [1000])
  var tail = Tail { number: 8, lines: Deque.of(["in March."]) }
  sheet.continue_note(edit tail)
  block = Block(Parts {
    headings: ["Country: Peru"],
    text: "  Pumps",
    notes: [footnote(9, ["Under review", "since May."])],
    amounts: [-0.05],
    subtotals: [TotalLine { text: "Country total: Peru", totals: [-0.05] }],
  })

  sheet.place(block, edit tail)
  sheet.continue_note(edit tail)
  expect print(Draft { number: 2, stage: :before_total, sheet }, format).text == """
    Exposure                                    Page 2
    Deal                                           EUR
    --------------------------------------------------
    Brought forward ......................... 1,000.00
    Country: Peru
      Pumps [9]                                  -0.05
    Country total: Peru ........................ -0.05

    Carried forward ........................... 999.95


    -------- [8] continued
        in March.
    [9] Under review
        since May.

    """
}

test "nothing is brought to the first page, or carried on after the report's total" {
  format = Format(plain_layout(50, 8, []))
  sheet = Sheet(format.room, format.grid.columns, [0])
  only = print(Draft { number: 1, stage: :with_total, sheet }, format)
  expect only.text.lines()[3..] == ["", "Report total {".".repeat(32)} 0.00", "", "", ""]
  after = print(Draft { number: 2, stage: :after_total, sheet }, format)
  expect after.text.lines()[3..] == ["", "", "", "", ""]
}
