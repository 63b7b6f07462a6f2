// The new valuation, which takes an item's movements through a Stock and keeps its books.
must only panic explicitly

part proofs/valuation

import ./lot { Lot }
import ./movement { Books, Entry, Money, Movement }
import ./rules
import ./stock { Provisional, Refusal, Settlement, Stock }

// The books after a movement, and the provisional sales that it corrected.
pub data Step { books: Books, money_spent: Money, settlements: List<Settlement> }

// A step for each entry, and the sales that still wait after the last, with the oldest first.
pub data Valuation { steps: List<Step>, unsettled: List<Provisional> }

pub data Refused { line: Int, reason: Refusal }

// Values one item's entries.
pub fn value(entries: [Entry]) -> Valuation {
  claim never panics
  claim terminates
  claim if succeeds { result.steps.size == entries.size }
  claim if succeeds {
    every at, step in result.steps { is_balanced(step, entries[..at + 1]) }
  }

  // An item with no stock has no value, and goods on the shelf are never worth less than nothing.
  claim if succeeds {
    every step in result.steps { has_sensible_value(step.books) }
  }

  // Every movement is costed as rules.stet says.
  claim if succeeds {
    every at, step in result.steps {
      rules.follows(entries[..at], result.steps[..at], entries[at].movement, step)
    }
  }

  // What's unsettled is what the steps oversold, less what they corrected.
  claim if succeeds { result.unsettled == rules.waiting(entries, result.steps) }

  // A list is only refused for a fault on the line that's named, so a sound one is accepted.
  claim if fails refused {
    any at, entry in entries {
      entry.line == refused.line and rules.may_refuse(entries[..at], entry.movement, refused.reason)
    }
  }

  var account = Account {}, steps = List<Step>()
  for done, entry in entries {
    invariant steps.size == done
    invariant account.is_balanced()                   // No cent is lost between movements.
    invariant account.is_bounded_by(entries[..done])  // This is why a modest list is never refused.

    // The money spent comes from the list alone, and not from the valuation.
    invariant account.money_spent == entries[..done].sum(e => money_paid(e.movement))

    // This is why rules about the steps can be proved of code that only looks at the account.
    invariant account.reflects(entries[..done], steps)

    spec past = Past { entries: entries[..done], steps }
    step = account.post(entry, proof_only(past)) catch reason {
      fail Refused { line: entry.line, reason }
    }

    steps.push(step)
  }

  Valuation { steps, unsettled: account.stock.unsettled.map(sale => sale) }
}

// A delivery that's sent straight back for what it cost shows no profit, and leaves the rest worth
// what it was. That's unless it settled some sales.
pub proof fn sending_straight_back_changes_nothing(entries: [Entry], at: Int) {
  require 0 <= at < entries.size - 1, not (value(entries) fails _)
  require entries[at].movement is :delivery(quantity, cost, reference)
    and entries[at + 1].movement is :supplier_return(returned, credit, named)
    and (returned, credit, named) == (quantity, cost, reference)
    and not reference.is_empty()

  spec steps = value(entries).steps
  spec before = rules.latest_books(steps[..at])
  claim if before.quantity >= 0 { steps[at + 1].books == before }

  :delivery(units, amount, number) = entries[at].movement else return
  if before.quantity < 0 { return }

  // All of the delivery is shelved.
  prove rules.follows(entries[..at], steps[..at], entries[at].movement, steps[at])
  prove lot.share(amount, 0, units) == 0 and lot.share(amount, units, units) == amount
  prove steps[at].settlements.is_empty()
  prove steps[at].books.stock_value == before.stock_value + amount

  // The return wasn't refused, so it's this delivery that it names.
  prove rules.follows(entries[..at + 1], steps[..at + 1], entries[at + 1].movement, steps[at + 1])
  prove rules.count_deliveries(entries[..at], number) == 0
  prove rules.find_delivery(entries[..at + 1], number) == at
}

// Values each item's entries, and returns the refusal that names the earliest line.
pub fn earliest_refusal(items: [List<Entry>]) -> Refused? {
  claim if result is some(earliest) {
    any entries in items { value(entries) fails refused and refused == earliest }
  }

  // No item is refused above the line that's named.
  claim every entries in items {
    if value(entries) fails refused { result is some(earliest) and earliest.line <= refused.line }
  }

  items.filter_map(entries => refusal_of(entries)).min_by(refused => refused.line)
}

fn refusal_of(entries: [Entry]) -> Refused? {
  _ = value(entries) catch refused { return refused }
  none
}

// The three sums of money are kept separately. None is worked out from the other two.
type Account { stock: Stock = Stock(), money_spent: Money = 0, goods_gone: Money = 0 }

spec fn Account.is_balanced(self) -> Bool { @money_spent == @stock.value() + @goods_gone }

// After a failure, the account mustn't be used.
fn Account.post(edit self, entry: Entry, past: ProofOnly<Past>) -> Step {
  proved require @reflects(past.entries, past.steps), @is_bounded_by(past.entries), @is_balanced()

  claim if succeeds { @reflects(past.entries + [entry], past.steps + [result]) }
  claim if succeeds {
    rules.follows(past.entries, past.steps, entry.movement, result)
  }

  claim if succeeds { @is_bounded_by(past.entries + [entry]) }
  claim if fails reason { rules.may_refuse(past.entries, entry.movement, reason) }
  claim if succeeds {
    @stock.quantity() == old @stock.quantity() + units_added(entry.movement)
      and @money_spent == old @money_spent + money_paid(entry.movement)
  }

  claim if succeeds { @is_balanced() }
  claim if succeeds { result.money_spent == @money_spent and @shows(result.books) }
  claim if succeeds { has_sensible_value(result.books) }

  proof bounds_grow(
    rules.total_units(past.entries),
    rules.total_cents(past.entries),
    rules.units_in(entry.movement),
    rules.cents_in(entry.movement),
    @stock.average(),
  )

  var settlements = List<Settlement>()
  match entry.movement {
    :delivery(quantity, cost, reference) => {
      settlements = @stock.receive(quantity, cost, reference)
      actual = settlements.sum(settlement => settlement.actual_cost)
      provisional = settlements.sum(settlement => settlement.provisional_cost)
      @book(spent: cost, gone: actual - provisional)
    }
    :sale(quantity) => {
      cost = @stock.remove(entry.line, quantity)
      @book(spent: 0, gone: cost)
    }
    :supplier_return(quantity, credit, reference) => {
      prove remembers(@stock, past.entries, reference)
      prove @stock.deliveries.has(reference)
        == (rules.count_deliveries(past.entries, reference) > 0)
      cost = @stock.send_back(entry.line, quantity, reference)
      @book(spent: -credit, gone: cost - credit)
    }
    :freight(bill, reference) => {
      for_goods_gone = @stock.add_freight(bill, reference)
      @book(spent: bill, gone: for_goods_gone)
    }
  }

  books = Books {
    quantity: @stock.quantity(),
    stock_value: @stock.value(),
    goods_gone: @goods_gone,
  }

  // The queue changes just as the step says.
  prove @stock.unsettled.items()
    == rules.without_settled(old @stock.unsettled.items(), settlements)
      + rules.oversold(entry.line, rules.latest_books(past.steps), books)

  // Without this step, the search for a proof is long.
  prove every named: Text { remembers(@stock, past.entries + [entry], named) } by {
    still_remembers(old @stock, @stock, past.entries, entry, named)
  }

  step = Step { books, money_spent: @money_spent, settlements }
  prove rules.goes_back_at_own_cost(past.entries, past.steps, entry.movement, step) by {
    cases entry.movement
  }

  prove rules.follows(past.entries, past.steps, entry.movement, step) by { cases entry.movement }
  step
}

fn Account.book(edit self, spent: Money, gone: Money) {
  @money_spent = @money_spent.checked_add(spent) else fail Refusal.too_large
  @goods_gone = @goods_gone.checked_add(gone) else fail Refusal.too_large
}

// The step has the count and the spending that these entries add up to, and accounts for every
// cent.
spec fn is_balanced(step: Step, entries: [Entry]) -> Bool {
  step.books.quantity == entries.sum(entry => units_added(entry.movement))
    and step.money_spent == entries.sum(entry => money_paid(entry.movement))
    and step.money_spent == step.books.stock_value + step.books.goods_gone
}

spec fn has_sensible_value(books: Books) -> Bool {
  if books.quantity == 0 {
    books.stock_value == 0
  } else if books.quantity > 0 {
    books.stock_value >= 0
  } else {
    books.stock_value <= 0
  }
}

spec fn units_added(movement: Movement) -> Int {
  match movement {
    :delivery(quantity, _, _) => quantity
    :sale(quantity) | :supplier_return(quantity, _, _) => -quantity
    :freight(_, _) => 0
  }
}

spec fn money_paid(movement: Movement) -> Money {
  match movement {
    :delivery(_, amount, _) | :freight(amount, _) => amount
    :supplier_return(_, credit, _) => -credit
    :sale(_) => 0
  }
}
