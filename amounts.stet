// Amounts of money, how they're written, and the columns that they have to fit.

part proofs/amounts

import ./columns { ascii_is_its_size, fits }
import ./showing { written }

pub type Money = Decimal(2)

pub spec fn is_money(cents: Int) -> Bool { Int.min_value() <= cents <= Int.max_value() }

// Every column has room for zero, and the widest has room for any 64-bit amount.
const narrowest = "0.00".size
const widest = "-92,233,720,368,547,758.08".size

pub type ColumnWidth = Int where narrowest <= it <= widest
pub data Column { width: ColumnWidth, is_totalled: Bool }

pub spec fn Column.holds(self, cents: Int) -> Bool {
  is_money(cents) and written(cents).size <= @width
}

pub fn Column.has_room_for(self, amount: Money) -> Bool {
  claim result == @holds(amount.units)

  amount_text(amount).size <= @width
}

pub fn amount_text(amount: Money) -> Text {
  claim result.bytes == written(amount.units) and result.size > 0 and fits(result, 26)

  proof has_few_digits(max(amount.units, -amount.units) / 100, 17)
  proof ascii_is_its_size(written(amount.units))
  sign = if amount < 0 { "-" } else { "" }
  "{sign}{(amount.units / 100).abs().with_commas()}.{(amount.units % 100).abs().zero_pad(2)}"
}
