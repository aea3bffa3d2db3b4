// Amounts of money, how they're written, and the columns that they have to fit.

part proofs/amounts

import ./measure { ascii_is_its_size, fits }
import ./showing { written }

pub type Money = Decimal(2)

pub spec fn is_money(cents: Int) -> Bool { Int.min_value() <= cents <= Int.max_value() }

// Every column has room for zero, and the widest has room for any 64-bit amount.
const narrowest = "0.00".size
const widest = "-92,233,720,368,547,758.08".size

pub type ColumnWidth = Int where narrowest <= it <= widest
pub data Column { width: ColumnWidth, is_totalled: Bool }

pub spec fn Column.holds(self, cents: Int) -> Bool {
  is_money(cents) and written(cents).size <= @width
}

pub fn Column.has_room_for(self, amount: Money) -> Bool {
  claim result == @holds(amount.units)

  written_size(amount) <= @width
}

// Each row has several totals to measure, and writing them all would take too long.
fn written_size(amount: Money) -> Int {
  claim result == written(amount.units).size

  whole = (amount.units / 100).abs()
  var digits = 1, rest = whole
  while rest >= 10 {
    invariant digits - 1 + decimal(rest).size == decimal(whole).size

    (digits, rest) = (digits + 1, rest / 10)
  }

  proof has_a_comma_every_three(whole)
  sign = if amount < 0 { 1 } else { 0 }
  sign + digits + (digits - 1) / 3 + ".00".size
}

// A row has an amount or none for each column, and a report has a total for each. These are the
// cents in the column at `index`.
pub spec fn amount_at(amounts: [Money?], index: Int) -> Int {
  if 0 <= index < amounts.size and amounts[index] is some(amount) { amount.units } else { 0 }
}

pub spec fn total_at(totals: [Money], index: Int) -> Int {
  if 0 <= index < totals.size { totals[index].units } else { 0 }
}

pub spec fn amounts_fit(amounts: [Money?], columns: [Column]) -> Bool {
  amounts.size == columns.size
    and every index, column in columns { column.holds(amount_at(amounts, index)) }
}

// A column that isn't totalled has 0.
pub spec fn totals_fit(totals: [Money], columns: [Column]) -> Bool {
  totals.size == columns.size and every index, column in columns {
    column.holds(total_at(totals, index)) and (column.is_totalled or total_at(totals, index) == 0)
  }
}

pub spec fn are_zero(totals: [Money]) -> Bool {
  every total in totals { total == 0 }
}

pub fn zeros(columns: [Column]) -> List<Money> {
  claim are_zero(result) and totals_fit(result, columns)

  List.filled(columns.size, Money.units(0))
}

// Adding the row would make this column's total too wide for it, or too large for 64 bits.
pub spec fn overflows(totals: [Money], amounts: [Money?], columns: [Column], index: Int) -> Bool {
  0 <= index < columns.size
    and columns[index].is_totalled
    and not columns[index].holds(total_at(totals, index) + amount_at(amounts, index))
}

pub fn Column.has_room_for_sum(self, total: Money, amount: Money) -> Bool {
  claim result == @holds(total.units + amount.units)

  total.checked_add(amount) is some(sum) and @has_room_for(sum)
}

pub spec fn adds_amounts(
  before: [Money],
  amounts: [Money?],
  columns: [Column],
  after: [Money],
) -> Bool {
  every index, column in columns {
    if column.is_totalled {
      total_at(after, index) == total_at(before, index) + amount_at(amounts, index)
    }
  }
}

pub fn add_amounts(edit totals: List<Money>, amounts: [Money?], columns: [Column]) {
  proved require totals_fit(totals, columns)
  proved require every index in 0..columns.size { not overflows(totals, amounts, columns, index) }
  claim totals_fit(totals, columns)
  claim adds_amounts(old totals, amounts, columns, totals)

  for index, entry in amounts {
    if columns[index].is_totalled and entry is some(amount) { totals[index] += amount }
  }
}

pub fn amount_text(amount: Money) -> Text {
  claim result.bytes == written(amount.units) and result.size > 0 and fits(result, 26)

  proof has_few_digits(max(amount.units, -amount.units) / 100, 17)
  proof ascii_is_its_size(written(amount.units))
  sign = if amount < 0 { "-" } else { "" }
  "{sign}{(amount.units / 100).abs().with_commas()}.{(amount.units % 100).abs().zero_pad(2)}"
}
