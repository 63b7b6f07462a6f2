// One item's stock at average cost. Goods that leave before their delivery is entered are costed
// provisionally, and corrected when it arrives.
must only panic explicitly

import ./lot { Count, Lot }
import ./movement { Amount, Money, Quantity }
import ./rounding

// Goods that left on some line of the list, and are waiting for their delivery.
pub data Provisional { line: Int, goods: Lot }

// A delivery's correction to some or all of a provisional sale.
pub data Settlement { line: Int, quantity: Count, provisional_cost: Amount, actual_cost: Amount }

pub table Refusal    | message: Str {
  too_large          | "the figures are too large to count"
  unknown_delivery   | "no earlier delivery of this item has that reference"
  ambiguous_delivery | "more than one delivery of this item has that reference"
  too_many_returned  | "more units are sent back against that delivery than it brought"
}

pub data Delivery {
  quantity: Quantity,
  cost: Amount,         // This is without freight.
  received: Count,      // This counts the item's units up to the end of this delivery.
  returned: Count = 0,  // This counts the units of the returns that have named it.
}

// What a reference names.
pub type Named = one(Delivery) | several

pub type Stock {
  pub readonly shelf: Lot = Lot {},
  pub readonly unsettled: Deque<Provisional> = Deque(),  // The oldest is first.
  pub readonly shortfall: Lot = Lot {},                  // This is the total of `unsettled`.

  // Its average prices a sale from an empty shelf. It's empty until the first delivery.
  last_known: Lot = Lot {},

  // These let a freight bill find out how much of its delivery is left, and a return what it cost.
  pub readonly received: Count = 0,
  pub readonly deliveries: Map<Text, Named> = Map(),
}
  claim @shortfall.quantity == @unsettled.items().sum(sale => sale.goods.quantity)
  claim @shortfall.cost == @unsettled.items().sum(sale => sale.goods.cost)
  claim every sale in @unsettled.items() { sale.goods.quantity > 0 }
  claim if @shelf.quantity == 0 { @shelf.cost == 0 }
  claim every _, named in @deliveries {
    if named is :one(delivery) {
      delivery.returned <= delivery.quantity <= delivery.received <= @received
    }
  }

  // Nothing is shelved while a sale is waiting.
  claim @shelf.quantity == 0 or @unsettled.is_empty()

pub fn Stock.new() -> Stock { Stock {} }

pub fn Stock.quantity(self) -> Int { @shelf.quantity - @shortfall.quantity }

// While sales are unsettled, this is minus their provisional cost.
pub fn Stock.value(self) -> Money {
  // An item with no stock and no unsettled sales has no value.
  claim if @shelf.quantity == 0 and @unsettled.is_empty() { result == 0 }

  @shelf.cost - @shortfall.cost
}

// The goods whose average prices the next sale.
pub spec fn Stock.average(self) -> Lot {
  if @shelf.quantity > 0 { @shelf } else { @last_known }
}

// Takes goods out at the average cost, and returns what they cost.
pub fn Stock.remove(edit self, line: Int, quantity: Quantity) -> Amount {
  claim if fails { identical(self, old self) }
  claim if succeeds { @value() == old @value() - result }
  claim if succeeds { @quantity() == old @quantity() - quantity }
  claim if succeeds {
    result == lot.share(old @average().cost, quantity, old @average().quantity)
  }

  claim if succeeds and @quantity() <= 0 { @average() == old @average() }

  // The goods that stay are worth what they were, to within half a cent.
  claim if succeeds { lot.is_share(@shelf, old @shelf) }

  // What the shelf can't cover joins the back of the queue.
  claim if succeeds {
    if quantity <= old @shelf.quantity {
      @unsettled.items() == old @unsettled.items()
    } else {
      @unsettled.items().last() is some(newest)
        and newest.line == line
        and @unsettled.items() == old @unsettled.items() + [newest]
    }
  }

  average = if @shelf.quantity > 0 { @shelf } else { @last_known }
  cost = cost_at_average(quantity, average)

  var shelf = @shelf
  in_stock = shelf.split_off(min(quantity, shelf.quantity))
  missing = Lot { quantity: quantity - in_stock.quantity, cost: cost - in_stock.cost }
  @shortfall = @shortfall.checked_add(missing) else fail Refusal.too_large
  if missing.quantity > 0 { @unsettled.push_back(Provisional { line, goods: missing }) }
  @last_known = average
  @shelf = shelf
  cost
}

fn cost_at_average(quantity: Quantity, average: Lot) -> Amount {
  claim if succeeds {
    result == lot.share(average.cost, quantity, average.quantity)
  }

  if average.quantity == 0 { return 0 }
  average.cost.mul_div(quantity, average.quantity, :half_up) else fail Refusal.too_large
}

// Takes goods out at the cost of the delivery that the reference names, or at the average if it
// names none, and returns what they cost.
pub fn Stock.send_back(edit self, line: Int, quantity: Quantity, reference: Str) -> Amount {
  claim if fails { identical(self, old self) }
  claim if succeeds { @value() == old @value() - result }
  claim if succeeds { @quantity() == old @quantity() - quantity }
  claim if succeeds {
    if old @deliveries.get(reference) is some(:one(delivery)) and quantity < old @shelf.quantity {
      result == min(delivery.cost_of_next_return(quantity), old @shelf.cost)
    } else {
      result == lot.share(old @average().cost, quantity, old @average().quantity)
    }
  }

  // A return that the shelf covers never leaves anything waiting, or goods worth less than nothing.
  claim if succeeds and quantity <= old @shelf.quantity { @unsettled.is_empty() and @value() >= 0 }

  delivery = @delivery_named(reference) else return @remove(line, quantity)
  if quantity > delivery.quantity - delivery.returned { fail Refusal.too_many_returned }

  // Sales leave at the average, so the shelf may no longer hold what this delivery cost. It can't
  // give up more than it's worth, or keep any value once it's empty.
  cost = if quantity < @shelf.quantity {
    taken = min(delivery.cost_of_next_return(quantity), @shelf.cost)
    @shelf = Lot { quantity: @shelf.quantity - quantity, cost: @shelf.cost - taken }
    taken
  } else {
    @remove(line, quantity)
  }

  @deliveries[reference] = :one(Delivery { ..delivery, returned: delivery.returned + quantity })
  cost
}

// Returns none if no delivery has the reference, and fails if several do.
fn Stock.delivery_named(self, reference: Str) -> Delivery? {
  named = try @deliveries.get(reference)
  :one(delivery) = named else fail Refusal.ambiguous_delivery
  delivery
}

fn Delivery.cost_of_next_return(self, quantity: Quantity) -> Amount {
  require quantity <= @quantity - @returned

  claim result
    == lot.share(@cost, @returned + quantity, @quantity) - lot.share(@cost, @returned, @quantity)

  Lot { quantity: @quantity, cost: @cost }.cost_of_next(@returned, quantity)
}

// Settles the oldest provisional sales at the delivery's own cost, and shelves what's left of it.
pub fn Stock.receive(
  edit self,
  quantity: Quantity,
  cost: Amount,
  reference: Str = "",
) -> List<Settlement> {
  claim if fails { identical(self, old self) }
  claim if succeeds { @shelf.cost + total_actual(result) == old @shelf.cost + cost }
  claim if succeeds {
    @shortfall.cost + total_provisional(result) == old @shortfall.cost
  }

  claim if succeeds { total_actual(result) <= cost }
  claim if succeeds { @quantity() == old @quantity() + quantity }
  claim if succeeds and @quantity() <= 0 { @average() == Lot { quantity, cost } }
  claim if succeeds {
    takes_from_front(old @unsettled.items(), result, @unsettled.items())
  }

  // It settles as many units as it can, and each sale takes its own share of what they cost.
  spec settled = min(quantity, old @shortfall.quantity)
  claim if succeeds { divides(cost, quantity, settled, result) }
  claim if succeeds { rounding.all_near(result, cost, quantity) }

  // However wrong the provisional costs were, they don't leak into the goods that are shelved.
  claim if succeeds and old @quantity() <= 0 { lot.is_share(@shelf, Lot { quantity, cost }) }

  received = @received.checked_add(quantity) else fail Refusal.too_large
  delivery = Lot { quantity, cost }
  var surplus = copy delivery
  needed = surplus.split_off(min(quantity, @shortfall.quantity))
  shelf = @shelf.checked_add(surplus) else fail Refusal.too_large

  settlements = @settle(delivery, needed.quantity)
  proof rounding.shares_are_near(cost, quantity, needed.quantity, settlements)
  @last_known = delivery
  @shelf = shelf
  @received = received
  if not reference.is_empty() {
    @deliveries[reference] = if @deliveries.has(reference) {
      :several
    } else {
      :one(Delivery { quantity, cost, received })
    }
  }

  settlements
}

// Adds to the stock the share of a freight bill that's for goods still on the shelf, and returns
// the rest.
pub fn Stock.add_freight(edit self, bill: Amount, reference: Str) -> Amount {
  claim if fails { identical(self, old self) }
  claim if succeeds { @value() + result == old @value() + bill }
  claim @quantity() == old @quantity() and @unsettled.items() == old @unsettled.items()
  claim identical(self, Stock { ..old self, shelf: @shelf })
  claim if succeeds {
    @deliveries.get(reference) is some(:one(delivery))
      and bill - result == lot.share(
        bill,
        min(max(@quantity() - (@received - delivery.received), 0), delivery.quantity),
        delivery.quantity,
      )
  }

  delivery = @delivery_named(reference) else fail Refusal.unknown_delivery

  // Goods are taken to leave oldest first, so the shelf holds the later deliveries before this one.
  received_since = @received - delivery.received
  on_shelf = (@shelf.quantity - received_since).clamp(0, delivery.quantity)

  var freight = Lot { quantity: delivery.quantity, cost: bill }
  share = freight.split_off(on_shelf).cost
  @shelf.cost = @shelf.cost.checked_add(share) else fail Refusal.too_large
  freight.cost
}

// Settles `needed` units from the delivery.
fn Stock.settle(edit self, delivery: Lot, needed: Count) -> List<Settlement> {
  require needed <= @shortfall.quantity, needed <= delivery.quantity

  claim identical(self, Stock { ..old self, unsettled: @unsettled, shortfall: @shortfall })
  claim @shortfall.quantity == old @shortfall.quantity - needed
  claim @shortfall.cost + total_provisional(result) == old @shortfall.cost
  claim takes_from_front(old @unsettled.items(), result, @unsettled.items())
  claim divides(delivery.cost, delivery.quantity, needed, result)

  var settled: Count = 0, settlements = List<Settlement>()
  while settled < needed {
    invariant settled <= needed and @shortfall.quantity == old @shortfall.quantity - settled
    invariant divides(delivery.cost, delivery.quantity, settled, settlements)
    invariant takes_from_front(old @unsettled.items(), settlements, @unsettled.items())
    invariant settled == needed or settlements.size + @unsettled.size == old @unsettled.size

    var oldest = @unsettled.pop_front() else panic("the shortfall is made of unsettled sales")
    quantity = min(needed - settled, oldest.goods.quantity)
    provisional_cost = oldest.goods.split_off(quantity).cost
    actual_cost = delivery.cost_of_next(settled, quantity)
    settlements.push(Settlement { line: oldest.line, quantity, provisional_cost, actual_cost })

    settled += quantity
    @shortfall.quantity -= quantity
    @shortfall.cost -= provisional_cost
    if oldest.goods.quantity > 0 { @unsettled.push_front(oldest) }
  }

  settlements
}

pub spec fn total_actual(settlements: [Settlement]) -> Money {
  settlements.sum(settlement => settlement.actual_cost)
}

pub spec fn total_provisional(settlements: [Settlement]) -> Money {
  settlements.sum(settlement => settlement.provisional_cost)
}

pub spec fn total_quantity(settlements: [Settlement]) -> Int {
  settlements.sum(settlement => settlement.quantity)
}

// The settlements use `settled` of a delivery's units. After each one, the units so far have cost
// their share of the delivery.
pub spec fn divides(cost: Money, quantity: Int, settled: Int, settlements: [Settlement]) -> Bool {
  total_quantity(settlements) == settled
    and total_actual(settlements) == lot.share(cost, settled, quantity)
    and every at, settlement in settlements {
      takes_share(cost, quantity, settlements[..at], settlement)
    }
}

spec fn takes_share(cost: Money, quantity: Int, earlier: [Settlement], next: Settlement) -> Bool {
  before = total_quantity(earlier)
  next.quantity > 0
    and next.actual_cost
      == lot.share(cost, before + next.quantity, quantity) - lot.share(cost, before, quantity)
}

// The settlements clear sales from the front of the queue, and then perhaps part of one more. The
// rest wait as they were.
spec fn takes_from_front(
  before: [Provisional],
  settlements: [Settlement],
  after: [Provisional],
) -> Bool {
  cleared = before.size - after.size
  0 <= cleared <= settlements.size <= min(cleared + 1, before.size)
    and every i in 0..cleared { accounts_for(settlements[i], before[i], Lot {}) }
    and every i, sale in after {
      if cleared + i < settlements.size {
        sale.line == before[cleared].line
          and accounts_for(settlements[cleared], before[cleared], sale.goods)
      } else {
        sale == before[cleared + i]
      }
    }
}

spec fn accounts_for(settlement: Settlement, sale: Provisional, still_waiting: Lot) -> Bool {
  settlement.line == sale.line
    and settlement.quantity + still_waiting.quantity == sale.goods.quantity
    and settlement.provisional_cost + still_waiting.cost == sale.goods.cost
    and settlement.provisional_cost
      == lot.share(sale.goods.cost, settlement.quantity, sale.goods.quantity)
}
