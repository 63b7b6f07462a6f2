// How far rounding can take a settled sale from its delivery's unit cost.
import ./lot { share }
import ./movement { Money }
import ./stock { Settlement, divides, total_quantity }

// Each sale is within a cent of its exact cost, however many came before it.
pub spec fn all_near(settlements: [Settlement], cost: Money, quantity: Int) -> Bool {
  opaque
  every sale in settlements { is_near(sale.actual_cost, sale.quantity, cost, quantity) }
}

// `amount` is less than a cent from what `units` cost, if `quantity` of them cost `cost`. So it's
// exact if that's a whole number of cents.
spec fn is_near(amount: Money, units: Int, cost: Money, quantity: Int) -> Bool {
  opaque
  -quantity < amount.units * quantity - cost.units * units < quantity
}

pub proof fn shares_are_near(cost: Money, quantity: Int, settled: Int, settlements: [Settlement]) {
  require quantity > 0, divides(cost, quantity, settled, settlements)

  claim all_near(settlements, cost, quantity)

  prove every at, sale in settlements {
    is_near(sale.actual_cost, sale.quantity, cost, quantity)
  } by {
    difference_is_near(cost, quantity, total_quantity(settlements[..at]), sale.quantity)
  }
}

// Each of the two shares is within half a cent.
proof fn difference_is_near(cost: Money, quantity: Int, before: Int, units: Int) {
  require quantity > 0

  spec amount = share(cost, before + units, quantity) - share(cost, before, quantity)
  claim is_near(amount, units, cost, quantity)
}
