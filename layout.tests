pub fn plain_layout(width: u16, height: u16, levels: [[u8]]) -> Layout {
  Layout {
    title: "Exposure",
    width,
    height,
    levels,
    description_title: "Deal",
    amount_title: "EUR",
  }
}

test "the header has the titles and a rule" {
  format = Format(plain_layout(50, 20, []))
  expect format.title == "Exposure"
  expect format.header == ["Deal{" ".repeat(43)}EUR", "-".repeat(50)]
  expect format.room == 15
}

test "long titles are wrapped, and leave less room" {
  long = "Exposure by country, sector and buyer"
  format = Format(Layout { ..plain_layout(50, 20, []), title: long, amount_title: long })
  expect format.title == "Exposure by country,"
  expect format.header[..3] == [
    "sector and buyer",
    "Deal                          Exposure by country,",
    "                                  sector and buyer",
  ]
  expect format.room == 13
}

test "paper that's too small is refused, with the size that would do" {
  expect Format(plain_layout(55, 60, ["Country", "Sector", "Buyer"])) fails :too_narrow(56)
  expect Format(plain_layout(56, 14, ["Country", "Sector", "Buyer"])) fails :too_short(15)
  expect Format(plain_layout(56, 15, ["Country", "Sector", "Buyer"])) succeeds
  expect Format(plain_layout(0, 0, [])) fails :too_narrow(50)
  expect Format(plain_layout(50, 0, [])) fails :too_short(8)
}

test "text that isn't UTF-8 is refused" {
  bad: List<u8> = [0xe9]
  expect Format(plain_layout(80, 60, [bad])) fails :not_utf8
  expect Format(Layout { ..plain_layout(80, 60, []), title: bad }) fails :not_utf8
}

test "a group's labels are indented, and its subtotal's stays clear of the amounts" {
  found = Format(plain_layout(54, 20, ["Country", "Sector"])).labels(1, "Oil and gas services")
  expect found.heading == ["  Sector: Oil and gas services"]
  expect found.continued == ["  Sector: Oil and gas services (continued)"]
  expect found.subtotal == ["  Sector total: Oil and", "  gas services"]
}

test "a line is measured in columns, and not in bytes" {
  expect spread("Côte 中", "1.00", 14) == "Côte 中   1.00"
  expect spread_with_dots("Côte 中", "1.00", 16) == "Côte 中 ... 1.00"
}

test "a title may be empty, and one column's may be taller than the other's" {
  layout = Layout { ..plain_layout(50, 20, []), title: "", description_title: "Deal\nand terms" }
  expect Format(layout).title == "" and Format(layout).header[1] == "and terms"
}

type Levels = List<Text> where it.size <= 5

test "the size in a refusal is the least that would do, whatever the titles" (
  title: Text,
  column: Text,
  levels: Levels,
) {
  plain = plain_layout(0, 0, [])
  names = levels.map(level => level.bytes)
  layout = Layout { ..plain, title, amount_title: column, levels: names }
  width = u16(50 + 2 * levels.size)
  expect Format(Layout { ..layout, width: width - 1 }) fails :too_narrow(least) and least == width

  _ = Format(Layout { ..layout, width }) catch e {
    :too_short(height) = e else panic("the paper is wide enough")
    expect Format(Layout { ..layout, width, height: u16(height - 1) }) fails :too_short(_)
    expect Format(Layout { ..layout, width, height: u16(height) }) succeeds
    return
  }

  panic("paper with no lines is refused")
}
