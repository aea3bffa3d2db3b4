pub fn summed(title: [u8], width: Int) -> AmountColumn {
  AmountColumn { title, width, is_totalled: true }
}

pub fn unsummed(title: [u8], width: Int) -> AmountColumn {
  AmountColumn { title, width, is_totalled: false }
}

const one_column: [AmountColumn] = [summed("EUR", 26)]

pub const three_columns: [AmountColumn] = [
  unsummed("Cover %", 6),
  summed("Drawn", 12),
  summed("Overdue 90 days", 9),
]

pub fn plain_layout(
  width: u16,
  height: u16,
  levels: [[u8]],
  given: [AmountColumn] = one_column,
) -> Layout {
  Layout { title: "Exposure", width, height, levels, description_title: "Deal", columns: given }
}

// ---- The header ----

type Count = Int where 0 <= it <= 60

fn numbered_words(letter: Str, count: Count) -> Text {
  List.filled_by(count, at => "{letter}{at}").join(" ")
}

test "the header has the titles and a rule" {
  format = Format(plain_layout(50, 20, []))
  expect format.title == "Exposure"
  expect format.header == ["Deal{" ".repeat(43)}EUR", "-".repeat(50)]
  expect format.room == 15
}

test "long titles are wrapped, and leave less room" {
  long = "Exposure by country, sector and buyer"
  format = Format(Layout { ..plain_layout(50, 20, []), title: long, columns: [summed(long, 26)] })
  expect format.title == "Exposure by country,"
  expect format.header[..3] == [
    "sector and buyer",
    "Deal                          Exposure by country,",
    "                                  sector and buyer",
  ]
  expect format.room == 13
}

test "the report's title wraps the same whatever the columns, and the description's in what they leave" {
  long = "Exposure by country, sector and buyer"
  format = Format(Layout {
    ..plain_layout(50, 20, [], [summed("Overdue", 4)]),
    title: long,
    description_title: long,
  })

  expect format.title == "Exposure by country,"
  expect format.header[..3] == ["sector and buyer", "{long}         Over", "due".pad_start(50)]
}

test "a title may be empty, and one column's may be taller than the other's" {
  layout = Layout { ..plain_layout(50, 20, []), title: "", description_title: "Deal\nand terms" }
  expect Format(layout).title == "" and Format(layout).header[1] == "and terms"
}

test "the title line is measured by its width, and not in bytes" {
  format = Format(Layout { ..plain_layout(50, 20, []), title: "Côte 中" })
  expect format.title_line(12) == "Côte 中{" ".repeat(36)}Page 12"
}

test "the header has every word of each title, in order" (title: Count, left: Count, right: Count) {
  format = Format(Layout {
    ..plain_layout(50, 99, []),
    title: numbered_words("t", title),
    description_title: numbered_words("l", left),
    columns: [summed(numbered_words("r", right), 26)],
  })

  words = "{format.title} {format.header.join(" ")}".words().map(word => "{word}")
  for (letter, count) in [("t", title), ("l", left), ("r", right)] {
    expect words.filter(word => word.starts_with(letter)).join(" ") == numbered_words(letter, count)
  }
}

test "each column's title is whole in its own column, aligned right and from the top" (
  first: ColumnWidth,
  second: ColumnWidth,
  counts: [Count; 2],
) {
  titles = [numbered_words("a", counts[0]), numbered_words("b", counts[1])]
  format = Format(plain_layout(80, 99, [], [summed(titles[0], first), unsummed(titles[1], second)]))
  for index, (width, edge) in [(Int(first), 78 - second), (Int(second), 80)] {
    wanted = wrap(titles[index], width)
    for at, line in format.header[..format.header.size - 1] {
      expect line.pad_end(80)[edge - width - 2..edge]
        == (wanted.get(at) else "").pad_start(width + 2)
    }

    expect wanted.size < format.header.size
  }
}

// ---- Labels ----

test "a group's labels are indented, and its subtotal's stays clear of the amounts" {
  found = Format(plain_layout(54, 20, ["Country", "Sector"])).labels(1, "Oil and gas services")
  expect found.heading == ["  Sector: Oil and gas services"]
  expect found.continued == ["  Sector: Oil and gas services (continued)"]
  expect found.subtotal == ["  Sector total: Oil and", "  gas services"]
}

// ---- Refusals ----

test "text that isn't UTF-8 is refused" {
  bad: List<u8> = [0xe9]
  expect Format(plain_layout(80, 60, [bad])) fails :not_utf8
  expect Format(Layout { ..plain_layout(80, 60, []), title: bad }) fails :not_utf8
  expect Format(plain_layout(80, 60, [], [summed("A", 6), summed(bad, 6)])) fails :not_utf8
}

test "every column's width has to be in range, and one column has to be totalled" {
  expect Format(plain_layout(80, 66, [], [])) fails :bad_columns
  expect Format(plain_layout(80, 66, [], [unsummed("Rate", 6)])) fails :bad_columns
  width = each(3, 27, Int.min_value(), Int.max_value())
  expect Format(plain_layout(80, 66, [], [summed("EUR", width)])) fails :bad_columns
  expect Format(
    plain_layout(80, 66, [], [summed("EUR", 6), unsummed("Rate", width)])
  ) fails :bad_columns
}

test "paper that's too small is refused, with the size that would do" {
  expect Format(plain_layout(55, 60, ["Country", "Sector", "Buyer"])) fails :too_narrow(56)
  expect Format(plain_layout(56, 14, ["Country", "Sector", "Buyer"])) fails :too_short(15)
  expect Format(plain_layout(56, 15, ["Country", "Sector", "Buyer"])) succeeds
  expect Format(plain_layout(0, 0, [])) fails :too_narrow(50)
  expect Format(plain_layout(50, 0, [])) fails :too_short(8)
}

test "the least paper goes by the columns, and is never under 50 wide" {
  expect Format(plain_layout(56, 14, ["Country"], three_columns)) fails :too_narrow(57)
  expect Format(plain_layout(57, 11, ["Country"], three_columns)) fails :too_short(12)
  expect Format(plain_layout(57, 12, ["Country"], three_columns)) succeeds
  expect Format(plain_layout(49, 14, [], [summed("EUR", 4)])) fails :too_narrow(50)
  expect Format(plain_layout(50, 14, ["Country"], [summed("EUR", 4)])) succeeds
}

test "a level's own name may take several lines of the least height" {
  expect Format(plain_layout(52, 0, ["Country of the guarantor"])) fails :too_short(12)
  expect Format(plain_layout(52, 0, ["Country of origin"])) fails :too_short(11)
}

type Levels = List<Text> where it.size <= 5

test "the size in a refusal is the least that would do, whatever the titles" (
  title: Text,
  column: Text,
  levels: Levels,
) {
  plain = plain_layout(0, 0, [])
  names = levels.map(level => level.bytes)
  layout = Layout { ..plain, title, columns: [summed(column, 26)], levels: names }
  width = u16(50 + 2 * levels.size)
  expect Format(Layout { ..layout, width: width - 1 }) fails :too_narrow(least) and least == width

  _ = Format(Layout { ..layout, width }) catch e {
    :too_short(height) = e else panic("the paper is wide enough")
    expect Format(Layout { ..layout, width, height: u16(height - 1) }) fails :too_short(_)

    // That's just enough for a row whose groups have blank names, with a footnote's rule and line.
    format = Format(Layout { ..layout, width, height: u16(height) })
    blank = List.filled_by(levels.size, depth => format.labels(depth, ""))
    label_lines = blank.sum(found => found.continued.size + found.subtotal.size)
    expect format.room == label_lines + min(levels.size, 1) + 3
    return
  }

  panic("paper with no lines is refused")
}
