fn stocked(quantity: Quantity, cost: Amount) -> Stock {
  var stock = Stock()
  _ = stock.receive(quantity, cost, "A")
  stock
}

test "a sale from stock costs the average" {
  var stock = stocked(10, 20)
  expect stock.receive(10, 40).is_empty()
  expect stock.remove(3, 5) == 15
  expect stock.quantity() == 15 and stock.value() == 45
}

test "a sale beyond the stock is costed at the last average, and corrected by the delivery" {
  var stock = stocked(10, 20)
  expect stock.remove(2, 110) == 220
  expect stock.quantity() == -100 and stock.value() == -200
  expect stock.receive(101, 303)
    == [Settlement { line: 2, quantity: 100, provisional_cost: 200, actual_cost: 300 }]
  expect stock.quantity() == 1 and stock.value() == 3
}

test "a sale before any delivery costs nothing until it's settled" {
  var stock = Stock()
  expect stock.remove(1, 4) == 0
  expect stock.receive(4, 10)
    == [Settlement { line: 1, quantity: 4, provisional_cost: 0, actual_cost: 10 }]
  expect stock.quantity() == 0 and stock.value() == 0
}

test "short deliveries settle the oldest sales first" {
  var stock = stocked(1, 2)
  expect stock.remove(2, 4) == 8
  expect stock.remove(3, 5) == 10
  expect stock.receive(4, 12) == [
    Settlement { line: 2, quantity: 3, provisional_cost: 6, actual_cost: 9 },
    Settlement { line: 3, quantity: 1, provisional_cost: 2, actual_cost: 3 },
  ]

  expect stock.remove(5, 1) == 3  // The latest delivery is now the best guess.
  expect stock.receive(5, 25) == [
    Settlement { line: 3, quantity: 4, provisional_cost: 8, actual_cost: 20 },
    Settlement { line: 5, quantity: 1, provisional_cost: 3, actual_cost: 5 },
  ]
  expect stock.quantity() == 0 and stock.value() == 0
}

test "the odd cents of a delivery are spread over the sales that it settles" {
  var stock = Stock()
  for line in 0..6 { _ = stock.remove(line, 1) }
  costs = stock.receive(7, 0.10).map(settlement => settlement.actual_cost)
  expect costs == [0.01, 0.02, 0.01, 0.02, 0.01, 0.02] and stock.value() == 0.01
}

test "freight is shared between the units that are left and those that have gone" {
  var stock = stocked(10, 20)
  expect stock.add_freight(10, "A") == 0 and stock.value() == 30
  _ = stock.remove(3, 6)
  expect stock.add_freight(5, "A") == 3 and stock.value() == 14
  _ = stock.remove(5, 4 + each(0, 3))
  before = stock.value()
  expect stock.add_freight(5, "A") == 5 and stock.value() == before
}

test "freight isn't loaded onto another delivery's goods" {
  var stock = stocked(10, 20)
  _ = stock.remove(2, 12)
  _ = stock.receive(10, 30, "B")
  expect stock.add_freight(5, "A") == 5 and stock.value() == 24
  expect stock.add_freight(5, "B") == 1 and stock.value() == 28
}

test "a freight bill has to name exactly one delivery" {
  var stock = stocked(10, 20)
  _ = stock.receive(1, 2)
  expect stock.add_freight(5, each("B", "")) fails :unknown_delivery
  _ = stock.receive(1, 2, "A")
  expect stock.add_freight(5, "A") fails :ambiguous_delivery
}

// It has 10 units from A at 1.00 each, and 10 from B at 3.00.
fn two_deliveries() -> Stock {
  var stock = stocked(10, 10)
  _ = stock.receive(10, 30, "B")
  stock
}

test "a return costs what its delivery did, without the freight" {
  var stock = two_deliveries()
  _ = stock.add_freight(5, "B")
  expect stock.send_back(4, 4, "B") == 12 and stock.send_back(5, 4, "A") == 4
  expect stock.quantity() == 12 and stock.value() == 29
}

test "a return that names no delivery costs the average" {
  var stock = two_deliveries()
  _ = stock.receive(20, 40)
  expect stock.send_back(4, 21, each("", "CN12")) == 42
}

test "it's the running total of a delivery's returns that's rounded" {
  var stock = stocked(10, 10)
  _ = stock.receive(3, 10, "B")
  expect stock.send_back(3, 1, "B") == 3.33
  expect stock.send_back(4, 1, "B") == 3.34
  expect stock.send_back(5, 1, "B") == 3.33
}

test "a return of more than the shelf holds costs the average, and its units count" {
  var stock = stocked(3, 10)
  _ = stock.receive(1, 2)
  _ = stock.remove(3, 4)
  expect stock.send_back(4, 1, "A") == 3
  expect stock.receive(10, 50)
    == [Settlement { line: 4, quantity: 1, provisional_cost: 3, actual_cost: 5 }]
  expect stock.send_back(6, 1, "A") == 3.34
  expect stock.send_back(7, 2, "A") fails :too_many_returned
}

test "a return that empties the shelf leaves no value on it, and its average is remembered" {
  var stock = two_deliveries()
  _ = stock.remove(3, 10)
  expect stock.send_back(4, 10, each("A", "B")) == 20 and stock.value() == 0
  expect stock.remove(5, 1) == 2
}

test "a return never takes more than the shelf is worth, and the next doesn't make it up" {
  var stock = stocked(100, 100)
  _ = stock.receive(10, 1000, "B")
  _ = stock.remove(3, 50)
  expect stock.send_back(4, 9, "B") == 600
  expect stock.quantity() == 51 and stock.value() == 0
  _ = stock.receive(1, 500)
  expect stock.send_back(6, 1, "B") == 100
}

test "a return can't name several deliveries, or send back more than its own brought" {
  var stock = two_deliveries()
  _ = stock.send_back(3, 6, "A")
  expect stock.send_back(4, each(5, 15, Int.max_value()), "A") fails :too_many_returned
  expect stock.send_back(4, 4, "A") == 4
  _ = stock.receive(1, 2, "B")
  expect stock.send_back(6, 1, "B") fails :ambiguous_delivery
}

test "figures that don't fit are refused" {
  var stock = stocked(1, 90_000_000_000_000_000)
  expect stock.receive(1, 90_000_000_000_000_000) fails :too_large
  expect stock.receive(Int.max_value(), 0) fails :too_large
  expect stock.add_freight(90_000_000_000_000_000, "A") fails :too_large
  expect stock.remove(2, 2) fails :too_large
  _ = stock.remove(2, 1)
  _ = stock.remove(3, 1)
  expect stock.remove(4, 1) fails :too_large
}
