// Finds the earlier months to which an item's deliveries and freight bills add costs.
import ./calendar { Month, month_of }
import ./lot { Count, Lot }
import ./movement { Amount, Entry, Money }
import ./stock { Settlement }
import ./valuation { Step }

// A cost, and the month to which it belongs.
pub data Part { month: Month, amount: Money }

// A part of the cost of the entry at some position, which belongs to a month before its own.
pub data Correction { at: Int, belongs_to: Month, amount: Money }

// Returns one item's corrections, by entry and then by month. None of them is for 0.00.
pub fn find(entries: [Entry], steps: [Step]) -> List<Correction> {
  var flow = Flow {}, found = List<Correction>()
  for at, entry in entries {
    own_month = month_of(entry.day())
    var parts = List<Part>()
    match entry.movement {
      :delivery(quantity, _, reference) => {
        flow.receive(quantity, reference)
        parts = by_month_of_sale(steps[at].settlements, entries)
      }
      :sale(quantity) | :supplier_return(quantity, _, _) => flow.remove(quantity, own_month)
      :freight(_, reference) => {
        for_goods_gone = steps[at].books.goods_gone - steps[at - 1].books.goods_gone
        parts = spread(for_goods_gone, flow.departures_of(reference))
      }
    }

    for part in parts {
      if part.month < own_month and part.amount != 0 {
        found.push(Correction { at, belongs_to: part.month, amount: part.amount })
      }
    }
  }

  found
}

// The oldest sales are settled first, so each month's are together.
fn by_month_of_sale(settlements: [Settlement], entries: [Entry]) -> List<Part> {
  var parts = List<Part>()
  for sale in settlements {
    month = month_of(movement.on_line(entries, sale.line).day())
    if parts.last()?.month != month { parts.push(Part { month, amount: 0 }) }
    parts[parts.size - 1].amount += sale.actual_cost - sale.provisional_cost
  }

  parts
}

// Some of a delivery's units, and the month in which they left.
data Departure { month: Month, quantity: Count }

// Shares a cost in proportion to the units.
fn spread(cost: Amount, departures: [Departure]) -> List<Part> {
  claim result.size == departures.size
  claim every at, part in result {
    part.month == departures[at].month and has_its_share(result[..at + 1], cost, departures)
  }

  // No cent is lost, and no month is credited for a bill.
  claim if units_in(departures) > 0 { result.sum(part => part.amount) == cost }
  claim every part in result { part.amount >= 0 }

  gone = Lot { quantity: departures.sum(departure => departure.quantity), cost }
  var units: Count = 0, parts = List<Part>()
  for done, departure in departures {
    invariant parts.size == done and units == units_in(departures[..done])
    invariant has_its_share(parts, cost, departures)

    amount = gone.cost_of_next(units, departure.quantity)
    parts.push(Part { month: departure.month, amount })
    units += departure.quantity
  }

  parts
}

spec fn units_in(departures: [Departure]) -> Int { departures.sum(departure => departure.quantity) }

// Together, these earliest parts are their units' share of the cost, to the nearest cent.
spec fn has_its_share(parts: [Part], cost: Money, departures: [Departure]) -> Bool {
  parts.size <= departures.size
    and parts.sum(part => part.amount)
      == lot.share(cost, units_in(departures[..parts.size]), units_in(departures))
}

// Goods leave oldest first, so an item's nth unit to leave is its nth to be delivered, even if it's
// sold before that. Units are numbered in an i128, since more can leave than an Int can count.
type Flow {
  received: i128 = 0,
  deliveries: Map<Text, Span> = Map(),  // These are by reference.
  months: List<(Month, Span)> = [],     // The units that left in each, with the earliest first.
}

// The units from `start` up to, but not including, `end`.
data Span { start: i128, end: i128 }

fn Flow.receive(edit self, quantity: Count, reference: Str) {
  @deliveries[reference] = Span { start: @received, end: @received + quantity }
  @received += quantity
}

fn Flow.remove(edit self, quantity: Count, month: Month) {
  left = @months.last()?.1.end else 0
  if @months.last()?.0 != month { @months.push((month, Span { start: left, end: left })) }
  @months[@months.size - 1].1.end += quantity
}

// Returns the months in which a delivery's units have left so far, with the earliest first.
fn Flow.departures_of(self, reference: Str) -> List<Departure> {
  delivery = @deliveries.get(reference) else panic("the valuation found the bill's delivery")
  first = @months.partition_point(((_, left)) => left.end <= delivery.start)
  end = @months.partition_point(((_, left)) => left.start < delivery.end)
  @months[first..end].map(((month, left)) => Departure {
    month,
    quantity: Int(min(left.end, delivery.end) - max(left.start, delivery.start)),
  })
}
