test amount_text {
  0                            => "0.00"
  -1234.50                     => "-1,234.50"
  Money.units(Int.min_value()) => "-92,233,720,368,547,758.08"
}

test "an amount is written as the standard library writes it" (amount: Money) {
  expect amount_text(amount) == amount.text().with_commas()
}

pub fn totalled(width: ColumnWidth) -> Column { Column { width, is_totalled: true } }

test "an amount's sign and commas take room in its column" {
  expect totalled(6).has_room_for(each(999.99, -99.99, 0))
  expect not totalled(6).has_room_for(-100)
  expect not totalled(7).has_room_for(1000) and totalled(8).has_room_for(1000)
  expect totalled(26).has_room_for(Money.units(Int.min_value()))
  expect not totalled(25).has_room_for(Money.units(Int.min_value()))
}

test "on each side of every power of ten, a column has room for just what's no wider than it" {
  for digits in 0..=18 {
    for cents in [10.pow(digits), 10.pow(digits) - 1, -(10.pow(digits)), 1 - 10.pow(digits)] {
      amount = Money.units(cents)
      for width in 4..=26 {
        expect totalled(width).has_room_for(amount) == (amount.text().with_commas().size <= width)
      }
    }
  }
}
