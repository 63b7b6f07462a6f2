// How goods are costed, said only in terms of the list and of the steps that are printed. Claims
// use these rules, and the code doesn't, so that one slip can't change both.
//
// Each rule judges one movement and its step. `entries` and `steps` are the ones before it.
import ./lot { Lot, share }
import ./movement { Books, Entry, Money, Movement }
import ./valuation { Step }

pub spec fn latest_books(steps: [Step]) -> Books {
  if steps.last() is some(step) { step.books } else { Books {} }
}

// A sale or a return takes its units out at the average, whether or not they're in stock. Whatever
// the supplier doesn't credit is a cost of goods gone.
pub spec fn leaves_at_average(
  entries: [Entry],
  steps: [Step],
  moved: Movement,
  step: Step,
) -> Bool {
  (quantity, credit) = match moved {
    :sale(sold) => (sold, Money.units(0))
    :supplier_return(returned, amount) => (returned, amount)
    else => return true
  }

  before = latest_books(steps)
  average = latest_average(entries, steps)
  cost = share(average.cost, quantity, average.quantity)
  step.books.stock_value == before.stock_value - cost
    and step.books.goods_gone == before.goods_gone + cost - credit
}

// The goods whose average prices the next sale. That's the stock when there last was any, unless a
// delivery has come since and all gone to earlier sales.
pub spec fn latest_average(entries: [Entry], steps: [Step]) -> Lot {
  if entries.is_empty() or steps.is_empty() { return Lot {} }
  books = latest_books(steps)
  if books.quantity > 0 and books.stock_value >= 0 {
    Lot { quantity: books.quantity, cost: books.stock_value }
  } else if entries[entries.size - 1].movement is :delivery(quantity, cost, _) {
    Lot { quantity, cost }
  } else {
    latest_average(entries[..entries.size - 1], steps[..steps.size - 1])
  }
}
