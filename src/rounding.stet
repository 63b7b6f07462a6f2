// How far rounding can take a settled sale from its delivery's unit cost. Each sale's share is of
// what the earlier ones left, so their roundings add up.
import ./lot { share }
import ./movement { Money }
import ./stock { Settlement, divides, total_actual, total_quantity }

// Each sale is within a cent of its exact cost, however many came before it.
pub spec fn all_near(settlements: [Settlement], cost: Money, quantity: Int) -> Bool {
  opaque
  every sale in settlements { is_near(sale.actual_cost, sale.quantity, cost, quantity, 2) }
}

pub proof fn shares_are_near(cost: Money, quantity: Int, settled: Int, settlements: [Settlement]) {
  require 0 <= settled <= quantity
  require divides(share(cost, settled, quantity), settled, settlements)

  claim all_near(settlements, cost, quantity)

  prove every at, sale in settlements {
    is_near(sale.actual_cost, sale.quantity, cost, quantity, at + 2)
  } by {
    settlement_is_near(cost, quantity, settled, settlements, at)
  }
}

proof fn settlement_is_near(
  cost: Money,
  quantity: Int,
  settled: Int,
  settlements: [Settlement],
  at: Int,
) {
  require 0 <= at < settlements.size, 0 < settled <= quantity
  require divides(share(cost, settled, quantity), settled, settlements)

  claim is_near(settlements[at].actual_cost, settlements[at].quantity, cost, quantity, at + 2)

  rest_is_near(cost, quantity, settled, settlements, at)
  cost_left = share(cost, settled, quantity) - total_actual(settlements[..at])
  units_left = settled - total_quantity(settlements[..at])
  split_is_near(cost_left, units_left, settlements[at].quantity, cost, quantity, at + 1)
}

// `amount` is within so many half cents of what `units` cost, if `quantity` of them cost `cost`.
// It's exact if each costs a whole number of cents.
pub spec fn is_near(
  amount: Money,
  units: Int,
  cost: Money,
  quantity: Int,
  half_cents: Int,
) -> Bool {
  opaque
  error = amount.units * quantity - cost.units * units
  quantity > 0
    and -half_cents * quantity <= 2 * error <= half_cents * quantity
    and if cost.units % quantity == 0 { error == 0 }
}

proof fn rest_is_near(
  cost: Money,
  quantity: Int,
  settled: Int,
  settlements: [Settlement],
  done: Int,
) {
  require 0 <= done <= settlements.size, 0 < settled <= quantity
  require divides(share(cost, settled, quantity), settled, settlements)

  claim is_near(
    share(cost, settled, quantity) - total_actual(settlements[..done]),
    settled - total_quantity(settlements[..done]),
    cost,
    quantity,
    done + 1,
  )

  if done == 0 {
    split_is_near(cost, quantity, settled, cost, quantity, 0)
  } else {
    rest_is_near(cost, quantity, settled, settlements, done - 1)
    cost_left = share(cost, settled, quantity) - total_actual(settlements[..done - 1])
    units_left = settled - total_quantity(settlements[..done - 1])
    split_is_near(cost_left, units_left, settlements[done - 1].quantity, cost, quantity, done)
  }
}

// Splitting some goods adds at most half a cent to the error of each side.
proof fn split_is_near(
  amount: Money,
  units: Int,
  part: Int,
  cost: Money,
  quantity: Int,
  half_cents: Int,
) {
  require 0 < part <= units, is_near(amount, units, cost, quantity, half_cents)

  spec taken = share(amount, part, units)
  claim is_near(taken, part, cost, quantity, half_cents + 1)
  claim is_near(amount - taken, units - part, cost, quantity, half_cents + 1)

  rounded_by = taken.units * units - amount.units * part
  prove -units <= 2 * rounded_by <= units
  if cost.units % quantity == 0 {
    price = cost.units / quantity
    prove taken.units == price * part
  }
}
