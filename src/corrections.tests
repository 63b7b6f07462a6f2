import ./helpers { day, entries_of }
import ./movement { Movement }

// Each movement comes with its month of 2026. Returns each correction's line, month and amount.
fn corrections_of(rows: [(Int, Movement)]) -> List<(Int, Int, Money)> {
  dates = rows.map(((month, _)) => day("2026-{month.zero_pad(2)}-15"))
  entries = entries_of(rows.map(((_, moved)) => moved), dates)
  find(entries, valuation.value(entries).steps)
    .map(found => (entries[found.at].line, found.belongs_to % 12 + 1, found.amount))
}

test "a delivery's corrections are added up for each earlier month" {
  expect corrections_of([
    (1, :delivery(1, 2, "")),
    (1, :sale(3)),
    (1, :supplier_return(1, 9, "")),
    (3, :sale(4)),
    (4, :sale(5)),
    (4, :delivery(10, 15, "")),
  ]) == [(7, 1, -1.50), (7, 3, -2)]
}

test "corrections that cancel out aren't listed" {
  expect corrections_of([
    (1, :sale(2)),
    (1, :delivery(1, 4, "")),
    (1, :sale(1)),
    (2, :delivery(2, 4, "")),
  ]).is_empty()
}

test "freight follows its own delivery's units, oldest first" {
  expect corrections_of([
    (1, :sale(1)),
    (2, :delivery(4, 0, "A")),
    (2, :delivery(4, 0, "B")),
    (2, :supplier_return(3, 0, "")),
    (3, :sale(1)),
    (4, :sale(1)),
    (4, :freight(8, "A")),
    (4, :freight(8, "B")),
  ]) == [(8, 1, 2), (8, 2, 6), (9, 3, 2)]
}

test "freight on goods that are all in stock corrects nothing" {
  expect corrections_of([
    (1, :delivery(1, 1, "")),
    (1, :sale(1)),
    (1, :delivery(1, 1, "A")),
    (2, :freight(8, "A")),
  ]).is_empty()
}

test "it's the running total of the goods gone's part that's rounded" {
  sales: List<(Int, Movement)> = [(1, :sale(1)), (2, :sale(1)), (3, :sale(1))]
  expect corrections_of(sales + [(4, :delivery(3, 0, "A")), (4, :freight(0.10, "A"))])
    == [(6, 1, 0.03), (6, 2, 0.04), (6, 3, 0.03)]

  // The shelf takes 0.02 of this bill, so it's 0.01 that's shared, and not half of 0.03.
  expect corrections_of(sales[..2] + [(4, :delivery(4, 0, "A")), (4, :freight(0.03, "A"))])
    == [(5, 1, 0.01)]
}

test "more units can leave than an Int can count" {
  most = Int.max_value()
  expect corrections_of([
    (1, :delivery(most, 0, "A")),
    (1, :sale(most - 1)),
    (2, :sale(most)),
    (3, :freight(Money.units(most), "A")),
  ]) == [(5, 1, Money.units(most - 1)), (5, 2, 0.01)]
}
