expect Price.read("20")?.cents == 2000
expect Price.read("19.9")?.cents == 1990
expect Price.read(" $19.99") == Price { cents: 1999, text: " $19.99" }
expect Price.read("19,05 €")?.cents == 1905

test "what isn't plainly a price is refused" {
  cell =
    each("", "call", "-5", ".5", "5.", "1,299", "1,299.00", "1.2.3", "1e3", "=B2", "20%", "1 2")
  expect Price.read(cell) is none
}

expect Price.read("92233720368547758.08") is none

test "a new amount keeps the cell's style" {
  (cell, expected) = each(("$20.5", "$16.05"), ("20,00 €", "16,05 €"), ("20", "16,05"))
  expect Price.read(cell)?.with_amount(1605, :comma).text == expected
}

test "a price that's written reads back" (cents: Cents, mark: DecimalMark) {
  written = Price { cents: 500, text: each("5", "£5.00", "5,0 €") }.with_amount(cents, mark)
  expect Price.read(written.text) == written
}

test "any cell is read as it's spelled, or refused" (cell: Text) {
  if Price.read(cell) is some(price) { expect price.text == cell }
}

test "rounding goes to the nearest amount with those cents, or the lower of two" {
  (cents, part, nearest) = each(
    (2624, 99, 2599),
    (1688, 99, 1699),
    (1699, 99, 1699),
    (1749, 99, 1699),
    (1750, 99, 1799),
    (1750, 0, 1700),
    (1751, 0, 1800),
    (30, 99, 99),
    (50, 0, 0),
  )
  expect nearest_ending_in(cents, part) == nearest
}
