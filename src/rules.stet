// How goods are costed, said only in terms of the list and of the steps that are printed. Claims
// use these rules, and the code doesn't, so that one slip can't change both.
//
// Each rule judges one movement and its step. `entries` and `steps` are the ones before it.
import ./lot { Count, Lot, share }
import ./movement { Amount, Books, Entry, Money, Movement }
import ./rounding
import ./stock { Provisional, Refusal, Settlement }
import ./valuation { Step }

pub spec fn follows(entries: [Entry], steps: [Step], moved: Movement, step: Step) -> Bool {
  opaque
  leaves_at_average(entries, steps, moved, step)
    and goes_back_at_own_cost(entries, steps, moved, step)
    and settles_oldest_first(entries, steps, step)
    and corrects_at_own_cost(steps, moved, step)
    and shares_freight(entries, steps, moved, step)
}

pub spec fn latest_books(steps: [Step]) -> Books {
  if steps.last() is some(step) { step.books } else { Books {} }
}

// A sale takes its units out at the average, whether or not they're in stock. So does a return that
// names no earlier delivery, or is for more than the shelf holds. Whatever the supplier doesn't
// credit is a cost of goods gone.
spec fn leaves_at_average(entries: [Entry], steps: [Step], moved: Movement, step: Step) -> Bool {
  before = latest_books(steps)
  (quantity, credit) = match moved {
    :sale(sold) => (sold, Money.units(0))
    :supplier_return(returned, amount, reference)
      if count_deliveries(entries, reference) == 0 or returned > before.quantity =>
        (returned, amount)
    else => return true
  }

  average = latest_average(entries, steps)
  cost = share(average.cost, quantity, average.quantity)
  step.books.stock_value == before.stock_value - cost
    and step.books.goods_gone == before.goods_gone + cost - credit
}

// A return that names an earlier delivery names just one, and stays within its units. If the shelf
// holds them, they cost their part of that delivery's amount, by the running total. But an empty
// shelf has no value, and no shelf has less.
pub spec fn goes_back_at_own_cost(
  entries: [Entry],
  steps: [Step],
  moved: Movement,
  step: Step,
) -> Bool {
  opaque
  :supplier_return(quantity, credit, reference) = moved else return true
  at = find_delivery(entries, reference) else return true
  before = latest_books(steps)

  delivered = units_delivered(entries[at].movement)
  amount = cost_delivered(entries[at].movement)
  earlier = total_returned(entries[at + 1..], reference)
  price = share(amount, earlier + quantity, delivered) - share(amount, earlier, delivered)
  left = if quantity == before.quantity {
    Money.units(0)
  } else {
    max(before.stock_value - price, 0)
  }

  count_deliveries(entries, reference) == 1
    and earlier + quantity <= delivered
    and if quantity <= before.quantity {
      step.books.stock_value == left
        and step.books.goods_gone == before.goods_gone + (before.stock_value - left) - credit
    }
}

// The goods whose average prices the next sale. That's the stock when there last was any, unless a
// delivery has come since and all gone to earlier sales.
pub spec fn latest_average(entries: [Entry], steps: [Step]) -> Lot {
  if entries.is_empty() or steps.is_empty() { return Lot {} }
  books = latest_books(steps)
  if books.quantity > 0 and books.stock_value >= 0 {
    Lot { quantity: books.quantity, cost: books.stock_value }
  } else if entries[entries.size - 1].movement is :delivery(quantity, cost, _) {
    Lot { quantity, cost }
  } else {
    latest_average(entries[..entries.size - 1], steps[..steps.size - 1])
  }
}

// A delivery settles as many units as it can, at its own unit cost. The goods gone change by just
// the corrections that are listed.
spec fn corrects_at_own_cost(steps: [Step], moved: Movement, step: Step) -> Bool {
  :delivery(quantity, cost, _) = moved else return step.settlements.is_empty()
  before = latest_books(steps)
  settled = min(quantity, max(-before.quantity, 0))
  correction = stock.total_actual(step.settlements) - stock.total_provisional(step.settlements)
  stock.divides(cost, quantity, settled, step.settlements)
    and rounding.all_near(step.settlements, cost, quantity)
    and step.books.goods_gone == before.goods_gone + correction
}

// The step settles sales from the front of the queue, and only its last may be settled in part.
// Nothing is shelved while one still waits.
spec fn settles_oldest_first(entries: [Entry], steps: [Step], step: Step) -> Bool {
  queue = waiting(entries, steps)
  step.settlements.size <= queue.size
    and every at, settlement in step.settlements {
      corrects(settlement, queue[at], may_be_part: at == step.settlements.size - 1)
    }
    and if step.books.quantity >= 0 { without_settled(queue, step.settlements).is_empty() }
}

spec fn corrects(settlement: Settlement, sale: Provisional, may_be_part: Bool) -> Bool {
  goods = sale.goods
  settlement.line == sale.line
    and (settlement.quantity == goods.quantity
      or (may_be_part and settlement.quantity < goods.quantity))
    and settlement.provisional_cost == share(goods.cost, settlement.quantity, goods.quantity)
}

// The sales that someone who read these steps would find unsettled, with the oldest first.
pub spec fn waiting(entries: [Entry], steps: [Step]) -> [Provisional] {
  entry = entries.last() else return []
  step = steps.last() else return []
  earlier = steps[..steps.size - 1]
  without_settled(waiting(entries[..entries.size - 1], earlier), step.settlements)
    + oversold(entry.line, latest_books(earlier), step.books)
}

// A movement that takes the count further below zero waits for that many units, and that value.
pub spec fn oversold(line: Int, before: Books, after: Books) -> [Provisional] {
  quantity = min(before.quantity, 0) - after.quantity
  provisional(line, quantity, min(before.stock_value, 0) - after.stock_value)
}

pub spec fn without_settled(queue: [Provisional], settlements: [Settlement]) -> [Provisional] {
  last = settlements.last() else return queue
  sale = queue.get(settlements.size - 1) else return []
  provisional(
    sale.line,
    sale.goods.quantity - last.quantity,
    sale.goods.cost - last.provisional_cost,
  ) + queue[settlements.size..]
}

// A sale of these goods, or nothing if there are none.
spec fn provisional(line: Int, units: Int, value: Money) -> [Provisional] {
  quantity = Count.of(units) else return []
  cost = Amount.of(value) else return []
  if quantity == 0 { [] } else { [Provisional { line, goods: Lot { quantity, cost } }] }
}

// A freight bill names one earlier delivery. The stock bears the share of that delivery's units
// that are left, and the goods gone bear the rest.
spec fn shares_freight(entries: [Entry], steps: [Step], moved: Movement, step: Step) -> Bool {
  :freight(bill, reference) = moved else return true
  at = find_delivery(entries, reference) else return false
  before = latest_books(steps)

  // Goods leave oldest first, so what's in stock is the last that came.
  delivered = units_delivered(entries[at].movement)
  left = min(max(before.quantity - total_delivered(entries[at + 1..]), 0), delivered)
  for_stock = share(bill, left, delivered)
  count_deliveries(entries, reference) == 1
    and step.books.stock_value == before.stock_value + for_stock
    and step.books.goods_gone == before.goods_gone + bill - for_stock
}

pub spec fn find_delivery(entries: [Entry], reference: Str) -> Int? {
  entries.find_where(entry => is_named(entry.movement, reference))
}

pub spec fn count_deliveries(entries: [Entry], reference: Str) -> Int {
  entries.count(entry => is_named(entry.movement, reference))
}

pub spec fn is_named(moved: Movement, reference: Str) -> Bool {
  moved is :delivery(_, _, number) and number == reference and not reference.is_empty()
}

pub spec fn total_delivered(entries: [Entry]) -> Int {
  entries.sum(entry => units_delivered(entry.movement))
}

pub spec fn units_delivered(moved: Movement) -> Int {
  if moved is :delivery(quantity, _, _) { quantity } else { 0 }
}

pub spec fn cost_delivered(moved: Movement) -> Money {
  if moved is :delivery(_, cost, _) { cost } else { 0 }
}

pub spec fn total_returned(entries: [Entry], reference: Str) -> Int {
  entries.sum(entry => units_returned(entry.movement, reference))
}

pub spec fn units_returned(moved: Movement, reference: Str) -> Int {
  if moved is :supplier_return(quantity, _, number) and number == reference { quantity } else { 0 }
}

// The movement has this fault. "Too large" is only ruled out where every figure is sure to fit.
pub spec fn may_refuse(entries: [Entry], moved: Movement, reason: Refusal) -> Bool {
  opaque
  match (reason, moved) {
    (:unknown_delivery, :freight(_, reference)) => count_deliveries(entries, reference) == 0
    (:ambiguous_delivery, :freight(_, reference)) => count_deliveries(entries, reference) > 1
    (:ambiguous_delivery, :supplier_return(_, _, reference)) =>
      count_deliveries(entries, reference) > 1
    (:too_many_returned, :supplier_return(quantity, _, reference)) => {
      at = find_delivery(entries, reference) else return false
      total_returned(entries[at + 1..], reference) + quantity
        > units_delivered(entries[at].movement)
    }
    (:too_large, _) => {
      units = total_units(entries) + units_in(moved)
      cents = total_cents(entries) + cents_in(moved)
      dearest(units, cents) + units + cents > Int.max_value()
    }
    else => false
  }
}

// What these units would cost, in cents, if each of them cost all the money in the list.
pub spec fn dearest(units: Int, cents: Int) -> Int {
  opaque
  units * cents
}

pub spec fn total_units(entries: [Entry]) -> Int { entries.sum(entry => units_in(entry.movement)) }
pub spec fn total_cents(entries: [Entry]) -> Int { entries.sum(entry => cents_in(entry.movement)) }

pub spec fn units_in(moved: Movement) -> Int {
  match moved {
    :delivery(quantity, _, _) | :sale(quantity) | :supplier_return(quantity, _, _) => quantity
    :freight(_, _) => 0
  }
}

pub spec fn cents_in(moved: Movement) -> Int {
  match moved {
    :delivery(_, amount, _) | :supplier_return(_, amount, _) | :freight(amount, _) => amount.units
    :sale(_) => 0
  }
}
