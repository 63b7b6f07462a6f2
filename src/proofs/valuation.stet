// What ties an Account to the list so far, which the proofs carry from one movement to the next.
part of valuation

spec fn Account.shows(self, books: Books) -> Bool {
  books.quantity == @stock.quantity()
    and books.stock_value == @stock.value()
    and books.goods_gone == @goods_gone
}

// The account is as these entries and their steps would leave it.
spec fn Account.reflects(self, entries: [Entry], steps: [Step]) -> Bool {
  opaque
  @shows(rules.latest_books(steps))
    and @stock.average() == rules.latest_average(entries, steps)
    and @stock.unsettled.items() == rules.waiting(entries, steps)
    and @stock.received == rules.total_delivered(entries)
    and every reference: Text { remembers(@stock, entries, reference) }
}

// No figure is larger than these entries could have made it.
spec fn Account.is_bounded_by(self, entries: [Entry]) -> Bool {
  opaque
  units = rules.total_units(entries)
  cents = rules.total_cents(entries)
  @stock.shelf.quantity <= @stock.received <= units
    and @stock.shortfall.quantity <= units
    and @stock.shortfall.cost.units <= rules.dearest(units, cents)
    and @stock.average().cost.units <= cents
    and -cents <= @money_spent.units <= cents
}

// What has been posted so far. Only proofs see it.
spec data Past { entries: List<Entry>, steps: List<Step> }

// What the stock has noted about a reference is what these entries say.
spec fn remembers(held: Stock, entries: [Entry], reference: Str) -> Bool {
  opaque
  count = rules.count_deliveries(entries, reference)
  match held.deliveries.get(reference) {
    none => count == 0
    some(:several) => count > 1
    some(:one(delivery)) => count == 1
      and rules.find_delivery(entries, reference) is some(at)
      and delivery.quantity == rules.units_delivered(entries[at].movement)
      and delivery.cost == rules.cost_delivered(entries[at].movement)
      and delivery.received == rules.total_delivered(entries[..at + 1])
      and delivery.returned == rules.total_returned(entries[at + 1..], reference)
  }
}

// The bound leaves room for another movement, even if all of its units leave at the average.
proof fn bounds_grow(units: Int, cents: Int, more_units: Int, more_cents: Int, average: Lot) {
  require units >= 0, more_units >= 0, more_cents >= 0, average.cost.units <= cents

  spec cost = lot.share(average.cost, more_units, average.quantity).units
  spec bound = rules.dearest(units + more_units, cents + more_cents)
  claim cost >= 0 and rules.dearest(units, cents) + cost <= bound
  claim if units + more_units > 0 { cents + more_cents <= bound }
}

// What's noted about a reference only changes with a delivery or a return that has it.
proof fn still_remembers(before: Stock, after: Stock, entries: [Entry], next: Entry, named: Str) {
  require remembers(before, entries, named)
  require if not rules.is_named(next.movement, named) {
    if before.deliveries.get(named) is some(:one(was)) {
      after.deliveries.get(named) is some(:one(delivery))
        and delivery == stock.Delivery { ..was, returned: delivery.returned }
        and delivery.returned == was.returned + rules.units_returned(next.movement, named)
    } else {
      after.deliveries.get(named) == before.deliveries.get(named)
    }
  } else if before.deliveries.has(named) {
    after.deliveries.get(named) is some(:several)
  } else {
    after.deliveries.get(named) is some(:one(delivery))
      and delivery.quantity == rules.units_delivered(next.movement)
      and delivery.cost == rules.cost_delivered(next.movement)
      and delivery.received == rules.total_delivered(entries) + delivery.quantity
      and delivery.returned == 0
  }

  claim remembers(after, entries + [next], named)
}
