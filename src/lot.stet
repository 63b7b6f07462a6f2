// Some units of an item, and what they cost together. A unit cost is never stored, since rounding
// it would lose cents.
must only panic explicitly

import ./movement { Amount, Money }

pub type Count = Int where it >= 0

pub data Lot { quantity: Count = 0, cost: Amount = 0 }

// Returns some units' share of the cost, to the nearest cent.
fn Lot.cost_of(self, quantity: Count) -> Amount {
  require quantity <= @quantity

  claim result == share(@cost, quantity, @quantity)

  if quantity == 0 { return 0 }
  @cost.mul_div(quantity, @quantity, :half_up) else never
}

// Returns what some more units cost, after `taken` have gone. It's the running total that's
// rounded, so that one part's rounding can't pile up on the next, and all the parts add up to the
// cost.
pub fn Lot.cost_of_next(self, taken: Count, quantity: Count) -> Amount {
  require quantity <= @quantity - taken

  claim result == share(@cost, taken + quantity, @quantity) - share(@cost, taken, @quantity)

  @cost_of(taken + quantity) - @cost_of(taken)
}

// Removes some units, with their share of the cost to the nearest cent, and returns them.
pub fn Lot.split_off(edit self, quantity: Count) -> Lot {
  require quantity <= @quantity

  claim result.quantity == quantity and @quantity == old @quantity - quantity
  claim result.cost + @cost == old @cost
  claim result.cost == share(old @cost, quantity, old @quantity)
  claim is_share(result, old self)
  claim if quantity > 0 and @quantity == 0 { @cost == 0 }

  cost = @cost_of(quantity)
  @quantity -= quantity
  @cost -= cost
  Lot { quantity, cost }
}

// Returns none if the total doesn't fit.
pub fn Lot.checked_add(self, other: Lot) -> Lot? {
  Lot {
    quantity: try @quantity.checked_add(other.quantity),
    cost: try @cost.checked_add(other.cost),
  }
}

// What `part` units cost if `whole` units cost `cost`, to the nearest cent, with halves going up.
pub spec fn share(cost: Money, part: Int, whole: Int) -> Money {
  opaque
  if whole <= 0 {
    0
  } else {
    Money.units((2 * cost.units * part + whole).floor_div(2 * whole))
  }
}

// The part costs what its units do at the whole's average, to within half a cent.
pub spec fn is_share(part: Lot, whole: Lot) -> Bool {
  error = part.cost.units * whole.quantity - whole.cost.units * part.quantity
  -whole.quantity <= 2 * error <= whole.quantity and if part.quantity == 0 { part.cost == 0 }
}

test "the last units take the cents that are left" {
  var lot = Lot { quantity: 3, cost: 10 }
  expect lot.split_off(0) == Lot {}
  expect lot.split_off(1).cost == 3.33
  expect lot.split_off(1).cost == 3.34
  expect lot.split_off(1).cost == 3.33
  expect lot == Lot {}
}

test "parts that are costed by the running total add up to the cost" {
  lot = Lot { quantity: 7, cost: 0.10 }
  expect [lot.cost_of_next(0, 1), lot.cost_of_next(1, 1), lot.cost_of_next(2, 5)]
    == [0.01, 0.02, 0.07]
}

test "half a cent goes up" {
  var lot = Lot { quantity: 2, cost: 0.05 }
  expect lot.split_off(1).cost == 0.03
}
