// These call the real Python, and record what it does, faults and all.
import ./helpers { Event, movements_of }
import ./movement { Money }

fn final_books(movements: [Movement]) -> Books? { OldRoutine.value(movements).last() }

test "it averages correctly while there is stock" {
  expect OldRoutine.value([:delivery(10, 20, ""), :delivery(10, 40, ""), :sale(5)]) == [
    Books { quantity: 10, stock_value: 20 },
    Books { quantity: 20, stock_value: 60 },
    Books { quantity: 15, stock_value: 45, goods_gone: 15 },
  ]
}

test "a delivery into negative stock gives an absurd unit cost" {
  // Nothing was bought for more than 3.00, or for less than 1.00.
  expect final_books([:delivery(10, 20, ""), :sale(110), :delivery(101, 303, "")])
    == Books { quantity: 1, stock_value: 103, goods_gone: 220 }
  expect final_books([:delivery(10, 20, ""), :sale(110), :delivery(101, 101, "")])
    == Books { quantity: 1, stock_value: -99, goods_gone: 220 }
}

test "returns and freight leave value on an empty shelf" {
  expect final_books([:delivery(10, 20, ""), :supplier_return(10, 18)]) == Books { stock_value: 2 }
  expect final_books([:delivery(10, 20, "A"), :sale(10), :freight(5, "A")])
    == Books { stock_value: 5, goods_gone: 20 }
}

test "the list stops before figures that don't fit" {
  largest = Books { quantity: 1, stock_value: 92_233_720_368_547_758.07 }
  expect OldRoutine.value([:delivery(1, largest.stock_value, "A"), :freight(0.01, "A"), :sale(1)])
    == [largest]
}

test "it keeps one moving average, whatever the sign of the count" (events: List<Event>) {
  movements = movements_of(events)
  var books = Books {}, average = Books { quantity: 1 }, expected = List<Books>()
  for moved in movements {
    match moved {
      :delivery(quantity, cost, _) => {
        books.quantity += quantity
        books.stock_value += cost
      }
      :sale(quantity) => {
        twice = 2 * i128(average.stock_value.units) * quantity * average.quantity.sign()
        count = i128(average.quantity.abs())
        cost = Money.units(Int((twice + count).floor_div(2 * count)))
        books.quantity -= quantity
        books.stock_value -= cost
        books.goods_gone += cost
      }
      :supplier_return(quantity, credit) => {
        books.quantity -= quantity
        books.stock_value -= credit
      }
      :freight(bill, _) => books.stock_value += bill
    }

    if books.quantity != 0 { average = books }
    expected.push(books)
  }

  expect OldRoutine.value(movements) == expected
}

test "half a cent goes up, even if the average is negative" {
  expect final_books([:delivery(3, 0, ""), :supplier_return(1, 0.03), :sale(1)])
    == Books { quantity: 1, stock_value: -0.02, goods_gone: -0.01 }
}
