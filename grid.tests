import ./amounts { totalled }

fn three_columns() -> Grid { Grid(28, [totalled(4), totalled(8), totalled(5)]) }

test "each cell ends at its column's right edge, with at least two spaces before it" {
  expect three_columns().line("Pumps", ["1.00", "1,000.00", "-1.00"])
    == "Pumps  1.00  1,000.00  -1.00"
  expect three_columns().line("", ["-", "-", "-"]) == "          -         -      -"
}

test "a line ends at its last cell, and only the first has dots before it" {
  expect three_columns().line("Sum", ["", "2.00", ""], '.') == "Sum ............ 2.00"
  expect three_columns().line("Sum", ["1.00", "", "3.00"], '.') == "Sum .. 1.00             3.00"
  expect three_columns().line("Sum", ["", "", ""], '.') == "Sum"
}

test "a line is measured by its width, and not in bytes" {
  expect Grid(14, [totalled(4)]).line("Côte 中", ["1.00"]) == "Côte 中   1.00"
  expect Grid(16, [totalled(4)]).line("Côte 中", ["1.00"], '.') == "Côte 中 ... 1.00"
  expect three_columns().line("é", ["中", "€", "x"]) == "é        中         €      x"
}
