pub fn plain_layout(width: u16, height: u16, levels: [[u8]]) -> Layout {
  Layout {
    title: "Exposure",
    width,
    height,
    levels,
    description_title: "Deal",
    amount_title: "EUR",
  }
}

test "the header has the titles and a rule" {
  format = Format(plain_layout(50, 20, []))
  expect format.title == "Exposure"
  expect format.header == ["Deal{" ".repeat(43)}EUR", "-".repeat(50)]
  expect format.room == 15
}

test "long titles are wrapped, and leave less room" {
  long = "Exposure by country, sector and buyer"
  format = Format(Layout { ..plain_layout(50, 20, []), title: long, amount_title: long })
  expect format.title == "Exposure by country,"
  expect format.header[..3] == [
    "sector and buyer",
    "Deal                          Exposure by country,",
    "                                  sector and buyer",
  ]
  expect format.room == 13
}

test "paper that's too small is refused, with the size that would do" {
  expect Format(plain_layout(55, 60, ["Country", "Sector", "Buyer"])) fails :too_narrow(56)
  expect Format(plain_layout(56, 14, ["Country", "Sector", "Buyer"])) fails :too_short(15)
  expect Format(plain_layout(56, 15, ["Country", "Sector", "Buyer"])) succeeds
  expect Format(plain_layout(0, 0, [])) fails :too_narrow(50)
  expect Format(plain_layout(50, 0, [])) fails :too_short(8)
}

test "text that isn't UTF-8 is refused" {
  bad: List<u8> = [0xe9]
  expect Format(plain_layout(80, 60, [bad])) fails :not_utf8
  expect Format(Layout { ..plain_layout(80, 60, []), title: bad }) fails :not_utf8
}

test "a group's labels are indented, and its subtotal's stays clear of the amounts" {
  found = Format(plain_layout(54, 20, ["Country", "Sector"])).labels(1, "Oil and gas services")
  expect found.heading == ["  Sector: Oil and gas services"]
  expect found.continued == ["  Sector: Oil and gas services (continued)"]
  expect found.subtotal == ["  Sector total: Oil and", "  gas services"]
}

test "a line is measured in columns, and not in bytes" {
  expect spread("Côte 中", "1.00", 14) == "Côte 中   1.00"
}

test "a title may be empty, and one column's may be taller than the other's" {
  layout = Layout { ..plain_layout(50, 20, []), title: "", description_title: "Deal\nand terms" }
  expect Format(layout).title == "" and Format(layout).header[1] == "and terms"
}

type Count = Int where 0 <= it <= 60

test "the header has every word of each title, in order" (title: Count, left: Count, right: Count) {
  format = Format(Layout {
    ..plain_layout(50, 99, []),
    title: numbered_words("t", title),
    description_title: numbered_words("l", left),
    amount_title: numbered_words("r", right),
  })

  words = "{format.title} {format.header.join(" ")}".words().map(word => "{word}")
  for (letter, count) in [("t", title), ("l", left), ("r", right)] {
    expect words.filter(word => word.starts_with(letter)).join(" ") == numbered_words(letter, count)
  }
}

fn numbered_words(letter: Str, count: Count) -> Text {
  List.filled_by(count, at => "{letter}{at}").join(" ")
}

test "a level's own name may take several lines of the least height" {
  expect Format(plain_layout(52, 0, ["Country of the guarantor"])) fails :too_short(12)
  expect Format(plain_layout(52, 0, ["Country of origin"])) fails :too_short(11)
}

type Levels = List<Text> where it.size <= 5

test "the size in a refusal is the least that would do, whatever the titles" (
  title: Text,
  column: Text,
  levels: Levels,
) {
  plain = plain_layout(0, 0, [])
  names = levels.map(level => level.bytes)
  layout = Layout { ..plain, title, amount_title: column, levels: names }
  width = u16(50 + 2 * levels.size)
  expect Format(Layout { ..layout, width: width - 1 }) fails :too_narrow(least) and least == width

  _ = Format(Layout { ..layout, width }) catch e {
    :too_short(height) = e else panic("the paper is wide enough")
    expect Format(Layout { ..layout, width, height: u16(height - 1) }) fails :too_short(_)

    // That's just enough for a row whose groups have blank names, with a footnote's rule and line.
    format = Format(Layout { ..layout, width, height: u16(height) })
    blank = List.filled_by(levels.size, depth => format.labels(depth, ""))
    label_lines = blank.sum(found => found.continued.size + found.subtotal.size)
    expect format.room == label_lines + min(levels.size, 1) + 3
    return
  }

  panic("paper with no lines is refused")
}
