// These call the real Python, and record what it does, faults and all.

fn final_books(movements: [Movement]) -> Books? { OldRoutine.value(movements).last() }

test "it averages correctly while there is stock" {
  expect OldRoutine.value([:delivery(10, 20, ""), :delivery(10, 40, ""), :sale(5)]) == [
    Books { quantity: 10, stock_value: 20 },
    Books { quantity: 20, stock_value: 60 },
    Books { quantity: 15, stock_value: 45, goods_gone: 15 },
  ]
}

test "a delivery into negative stock gives an absurd unit cost" {
  // Nothing was bought for more than 3.00, or for less than 1.00.
  expect final_books([:delivery(10, 20, ""), :sale(110), :delivery(101, 303, "")])
    == Books { quantity: 1, stock_value: 103, goods_gone: 220 }
  expect final_books([:delivery(10, 20, ""), :sale(110), :delivery(101, 101, "")])
    == Books { quantity: 1, stock_value: -99, goods_gone: 220 }
}

test "returns and freight leave value on an empty shelf" {
  expect final_books([:delivery(10, 20, ""), :supplier_return(10, 18)]) == Books { stock_value: 2 }
  expect final_books([:delivery(10, 20, "A"), :sale(10), :freight(5, "A")])
    == Books { stock_value: 5, goods_gone: 20 }
}

test "the list stops before figures that don't fit" {
  largest = Books { quantity: 1, stock_value: 92_233_720_368_547_758.07 }
  expect OldRoutine.value([:delivery(1, largest.stock_value, "A"), :freight(0.01, "A"), :sale(1)])
    == [largest]
}
