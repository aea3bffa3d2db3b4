import ./block { Line, RowLine, TotalLine }
import ./layout { plain_layout }
import ./row { row }

fn two_levels() -> Format { Format(plain_layout(60, 14, ["Country", "Buyer"])) }

fn brief(line: Line) -> Text {
  match line {
    :heading(text) => text
    :row(RowLine { text, amounts, .. }) =>
      text + amounts.filter_map(entry => " = {try entry}").join("")
    :subtotal(TotalLine { text, totals }) => text + totals.map(total => " = {total}").join("")
    :gap => ""
  }
}

fn blocks_of(rows: [Row]) -> List<Block> {
  var grouper = Grouper(two_levels()), blocks = List<Block>()
  for each_row in rows { blocks.append(grouper.push(each_row, two_levels())) }
  blocks + grouper.finish()
}

test "a group ends when its name changes, or the name of a group around it" {
  blocks = blocks_of([
    row(["Chile", "Acme"], "Deal", [1]),
    row(["Chile", "Acme"], "Deal", [2]),
    row(["Chile", "Zeta"], "Deal", [4]),
    row(["Peru", "Zeta"], "Deal", [-8]),
  ])

  expect blocks.map(block => block.lines.map(brief).join("|")) == [
    "Country: Chile|  Buyer: Acme|    Deal = 1.00",
    "    Deal = 2.00|  Buyer total: Acme = 3.00|",
    "  Buyer: Zeta|    Deal = 4.00|  Buyer total: Zeta = 4.00|Country total: Chile = 7.00|",
    "Country: Peru|  Buyer: Zeta|    Deal = -8.00|  Buyer total: Zeta = -8.00|Country total: Peru = -8.00|",
  ]

  expect blocks.map(block => block.repeated.join("|")) == [
    "",
    "Country: Chile (continued)|  Buyer: Acme (continued)",
    "Country: Chile (continued)",
    "",
  ]
}

test "a row of several lines has its amount on the last" {
  blocks = blocks_of([row(["Peru", "Zeta"], "Pumps\nValves", [5])])
  expect blocks[0].lines.map(brief) == ["Country: Peru", "  Buyer: Zeta", "    Pumps"]
  expect brief(blocks[1].lines[0]) == "      Valves = 5.00"
  expect blocks[1].repeated.size == 2
}

test "a row with no description still has a line" {
  expect brief(blocks_of([row(["Peru", "Zeta"], " ", [5])])[0].lines[2]) == "     = 5.00"
}

test "a row that can't be printed is refused" {
  var grouper = Grouper(two_levels())
  bad: List<u8> = [0xe9]
  expect grouper.push(row(["Peru"], "Deal"), two_levels()) fails :wrong_group_count
  expect grouper.push(row(["Peru", bad], "Deal"), two_levels()) fails :not_utf8
  expect grouper.push(row(["Peru", "Zeta"], bad), two_levels()) fails :not_utf8
  expect grouper.push(row(["Peru", "a\nb"], "Deal"), two_levels()) fails :names_too_long
  expect grouper.finish().is_empty()
}

test "a row is refused if any of its totals would overflow" {
  most = Money.units(Int.max_value())
  var grouper = Grouper(two_levels())
  _ = grouper.push(row(["Chile", "Acme"], "Deal", [most]), two_levels())
  zeta: List<[u8]> = ["Peru", "Zeta"]
  expect grouper.push(row(zeta, "Deal", [0.01]), two_levels()) fails :total_too_large(0)

  _ = grouper.push(row(zeta, "Deal", [-most]), two_levels())
  expect grouper.push(row(zeta, "Deal", [-0.02]), two_levels()) fails :total_too_large(0)
  expect grouper.push(row(zeta, "Deal", [-0.01]), two_levels()) succeeds
}

test "each block knows what a break above it would separate" {
  acme = List.filled(3, row(["Chile", "Acme"], "Deal")) + [row(["Chile", "Acme"], "Pumps\nValves")]
  blocks = blocks_of(acme + [row(["Chile", "Zeta"], "Deal"), row(["Peru", "Zeta"], "Deal")])
  expect blocks.map(block => block.seam)
    == [:outer_groups, :lone_row, :rows, :lone_row, :inside_row, :inner_groups, :outer_groups]
}
