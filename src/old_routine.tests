// These call the real Python, and record what it does, faults and all.
import ./helpers { Event, compounding, movements_of }
import ./movement { Money }

fn final_books(movements: [Movement]) -> Books? { OldRoutine.value(movements).last() }

test "it averages correctly while there is stock" {
  expect OldRoutine.value([:delivery(10, 20, ""), :delivery(10, 40, ""), :sale(5)]) == [
    Books { quantity: 10, stock_value: 20 },
    Books { quantity: 20, stock_value: 60 },
    Books { quantity: 15, stock_value: 45, goods_gone: 15 },
  ]
}

test "a delivery into negative stock gives an absurd unit cost" {
  // Nothing was bought for more than 3.00, or for less than 1.00.
  expect final_books([:delivery(10, 20, ""), :sale(110), :delivery(101, 303, "")])
    == Books { quantity: 1, stock_value: 103, goods_gone: 220 }
  expect final_books([:delivery(10, 20, ""), :sale(110), :delivery(101, 101, "")])
    == Books { quantity: 1, stock_value: -99, goods_gone: 220 }
}

test "returns and freight leave value on an empty shelf" {
  expect final_books([:delivery(10, 20, ""), :supplier_return(10, 18, "")])
    == Books { stock_value: 2 }
  expect final_books([:delivery(10, 20, "A"), :sale(10), :freight(5, "A")])
    == Books { stock_value: 5, goods_gone: 20 }
}

test "the list stops before figures that don't fit" {
  largest = Books { quantity: 1, stock_value: 92_233_720_368_547_758.07 }
  expect OldRoutine.value([:delivery(1, largest.stock_value, "A"), :freight(0.01, "A"), :sale(1)])
    == [largest]
}

// The old routine in whole cents. Like the port, it stops before the first figure that doesn't fit.
fn model_books(movements: [Movement]) -> List<Books> {
  var count = 0, value: i128 = 0, gone: i128 = 0, history = List<Books>()
  var average_cents: i128 = 0, average_units: i128 = 1
  for moved in movements {
    match moved {
      :delivery(quantity, cost, _) => {
        count += quantity
        value += cost.units
      }
      :sale(quantity) => {
        cost = (2 * average_cents * quantity + average_units).floor_div(2 * average_units)
        count -= quantity
        value -= cost
        gone += cost
      }
      :supplier_return(quantity, credit, _) => {
        count -= quantity
        value -= credit.units
      }
      :freight(bill, _) => value += bill.units
    }

    if count != 0 {
      average_cents = value * count.sign()
      average_units = count.abs()
    }

    if max(value.abs(), gone.abs()) > Int.max_value() { break }
    history.push(Books {
      quantity: count,
      stock_value: Money.units(Int(value)),
      goods_gone: Money.units(Int(gone)),
    })
  }

  history
}

test "it keeps one moving average, whatever the sign of the count" (events: List<Event>) {
  movements = movements_of(events)
  expect OldRoutine.value(movements) == model_books(movements)
}

test "it stops where the model does when small movements compound" {
  movements = movements_of(compounding(25))
  expect OldRoutine.value(movements) == model_books(movements)
  expect model_books(movements).size < movements.size
}

test "half a cent goes up, even if the average is negative" {
  expect final_books([:delivery(3, 0, ""), :supplier_return(1, 0.03, ""), :sale(1)])
    == Books { quantity: 1, stock_value: -0.02, goods_gone: -0.01 }
}
