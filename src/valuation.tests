import ./helpers { Event, Few, entries_of, movements_of }
import ./old_routine { OldRoutine }

fn steps_of(movements: [Movement]) -> List<Step> { value(entries_of(movements)).steps }

fn final_books(movements: [Movement]) -> Books? { steps_of(movements).last()?.books }

test "a delivery into negative stock is shelved at its own cost" {
  expect final_books([:delivery(10, 20, ""), :sale(110), :delivery(101, 303, "")])
    == Books { quantity: 1, stock_value: 3, goods_gone: 320 }
}

test "an unnamed return leaves at the average, and the goods gone bear what isn't credited" {
  expect final_books([:delivery(10, 20, ""), :supplier_return(5, 9, "")])
    == Books { quantity: 5, stock_value: 10, goods_gone: 1 }
  expect final_books([:delivery(10, 20, ""), :supplier_return(10, 25, "")])
    == Books { goods_gone: -5 }
}

test "a return entered before its delivery is settled like a sale" {
  expect final_books([:supplier_return(2, 6, ""), :delivery(10, 30, "")])
    == Books { quantity: 8, stock_value: 24 }
}

test "a refusal names its line" {
  huge: Movement = :delivery(1, 90_000_000_000_000_000, "")
  expect steps_of([huge, :sale(1), huge]) fails Refused { line: 4, reason: :too_large }
  expect steps_of([:freight(1, "A"), :delivery(1, 1, "A")]) fails Refused {
    line: 2,
    reason: :unknown_delivery,
  }
}

test "a reference stays ambiguous however often it's used again" {
  repeats = each(2..5)
  deliveries = List.filled(repeats, Movement.delivery(1, 1, "A"))
  expect steps_of(deliveries + [:freight(1, "A")]) fails Refused { reason: :ambiguous_delivery, .. }
}

test "the largest figures are accepted, and one more is refused" {
  most = Money.units(Int.max_value())
  units = Int.max_value()
  expect final_books([:sale(units), :delivery(units, most, "")]) == Books { goods_gone: most }
  expect final_books([:delivery(units, most, ""), :sale(units - 1)])
    == Books { quantity: 1, stock_value: 0.01, goods_gone: most - 0.01 }

  expect steps_of([:sale(units), :sale(1)]) fails Refused { line: 3, reason: :too_large }

  // Only the goods gone pass the limit here.
  expect steps_of([:delivery(units, most, ""), :sale(units), :sale(1)]) fails Refused {
    line: 4,
    reason: :too_large,
  }
}

test "any movements are valued or refused, with no panic" (movements: List<Movement>) {
  _ = steps_of(movements) catch _ { return }
}

// The rules of README.md in whole cents, with a list item for each unit on the shelf.
type Model {
  shelf: List<Int> = [],  // Each unit's delivery, with the oldest first.
  shelf_cents: Int = 0,
  waiting: List<(Int, Int, Int)> = [],  // Each sale's line, units and cents.
  average: (Int, Int) = (0, 1),         // Cents, and the units that they bought.
  deliveries: List<(Int, Int)> = [],    // The cents and units of each.
  sent_back: List<Int> = [],            // The delivery that each returned unit named.
  gone: Int = 0,
}

fn nearest(cents: Int, part: Int, whole: Int) -> Int { (2 * cents * part + whole) / (2 * whole) }

fn Model.take_out(edit self, line: Int, units: Int) {
  if @shelf.size > 0 { @average = (@shelf_cents, @shelf.size) }
  cents = nearest(@average.0, units, @average.1)
  @gone += cents
  if units <= @shelf.size {
    @shelf.remove_range(0, units)
    @shelf_cents -= cents
  } else {
    @waiting.push((line, units - @shelf.size, cents - @shelf_cents))
    @shelf.clear()
    @shelf_cents = 0
  }
}

fn Model.buy(edit self, units: Int, cents: Int) -> List<Settlement> {
  needed = min(units, @waiting.sum(sale => sale.1))
  shelved_cents = cents - nearest(cents, needed, units)
  for _ in needed..units { @shelf.push(@deliveries.size) }
  @shelf_cents += shelved_cents
  @gone += cents - shelved_cents
  @deliveries.push((cents, units))
  @average = (cents, units)

  var settled = List<Settlement>(), units_used = 0, cents_used = 0
  for edit sale in @waiting {
    covered = min(sale.1, needed - units_used)
    if covered == 0 { break }
    guessed = nearest(sale.2, covered, sale.1)
    @gone -= guessed
    units_used += covered
    actual = nearest(cents, units_used, units) - cents_used
    cents_used += actual
    settled.push(Settlement {
      line: sale.0,
      quantity: covered,
      provisional_cost: Money.units(guessed),
      actual_cost: Money.units(actual),
    })

    sale = (sale.0, sale.1 - covered, sale.2 - guessed)
  }

  @waiting.retain(sale => sale.1 > 0)
  settled
}

// Returns false if the delivery didn't bring that many.
fn Model.send_back(edit self, line: Int, delivery: Int, units: Int) -> Bool {
  (paid, brought) = @deliveries[delivery]
  earlier = @sent_back.count(unit => unit == delivery)
  if earlier + units > brought { return false }
  @sent_back.grow_by(units, delivery)
  if units > @shelf.size {
    @take_out(line, units)
    return true
  }

  @average = (@shelf_cents, @shelf.size)
  @shelf.remove_range(0, units)
  cents = nearest(paid, earlier + units, brought) - nearest(paid, earlier, brought)
  @shelf_cents -= cents
  @gone += cents

  // The goods gone bear whatever would break rule 2 or 4 of NOTES.md.
  if @shelf.is_empty() or @shelf_cents < 0 {
    @gone += @shelf_cents
    @shelf_cents = 0
  }

  true
}

fn Model.bill(edit self, delivery: Int, cents: Int) {
  kept = nearest(cents, @shelf.count(unit => unit == delivery), @deliveries[delivery].1)
  @shelf_cents += kept
  @gone += cents - kept
}

fn Model.books(self) -> Books {
  Books {
    quantity: @shelf.size - @waiting.sum(sale => sale.1),
    stock_value: Money.units(@shelf_cents - @waiting.sum(sale => sale.2)),
    goods_gone: Money.units(@gone),
  }
}

test "matches a simple model" (events: List<Event>) {
  var model = Model {}, movements = List<Movement>(), expected = List<(Books, List<Settlement>)>()
  for event in events {
    line = movements.size + 2
    var settled = List<Settlement>()
    match event {
      :buy(units, cents) => {
        movements.push(:delivery(units, Money.units(cents), "D{model.deliveries.size}"))
        settled = model.buy(units, cents)
      }
      :sell(units) => {
        movements.push(:sale(units))
        model.take_out(line, units)
      }
      :send_back(units, cents) => {
        movements.push(:supplier_return(units, Money.units(cents), ""))
        model.take_out(line, units)
        model.gone -= cents
      }
      :send_back_on(which, units, cents) => {
        delivery = Int(which) % (model.deliveries.size + 1)
        moved: Movement = :supplier_return(units, Money.units(cents), "D{delivery}")
        if delivery == model.deliveries.size {
          model.take_out(line, units)  // That delivery is still to come.
        } else if not model.send_back(line, delivery, units) {
          expect steps_of(movements + [moved]) fails refused
            and refused == Refused { line, reason: :too_many_returned }
          continue
        }

        movements.push(moved)
        model.gone -= cents
      }
      :bill(which, cents) => {
        if model.deliveries.is_empty() { continue }
        delivery = Int(which) % model.deliveries.size
        movements.push(:freight(Money.units(cents), "D{delivery}"))
        model.bill(delivery, cents)
      }
    }

    expected.push((model.books(), settled))
  }

  expect expected == steps_of(movements).map(step => (step.books, step.settlements))
  expect model.waiting == value(entries_of(movements)).unsettled
    .map(sale => (sale.line, Int(sale.goods.quantity), sale.goods.cost.units))
}

test "a delivery that's all sent back for what it cost leaves the books as they were" (
  earlier: List<Event>,
  parts: [Few; 3],
  cents: u16,
) {
  var movements = movements_of(earlier)
  oversold = -(final_books(movements)?.quantity else 0)
  if oversold > 0 { movements.push(:delivery(oversold, 1, "")) }
  before = final_books(movements) else Books {}

  movements.append([
    :delivery(parts.sum(), Money.units(cents), "new"),
    :supplier_return(parts[0], 0, "new"),
    :supplier_return(parts[1], Money.units(cents), "new"),
    :supplier_return(parts[2], 0, "new"),
  ])
  expect final_books(movements) == before
}

type Trade = buy(Few, price: u16) | sell(Few)

test "a unit cost is never outside the prices that were paid" (trades: List<Trade>) {
  var movements = List<Movement>(), prices = List<Int>()
  for trade in trades {
    match trade {
      :buy(units, price) => {
        movements.push(:delivery(units, Money.units(units * Int(price)), ""))
        prices.push(price)
      }
      :sell(units) => movements.push(:sale(units))
    }

    books = final_books(movements) else panic("there's a movement")
    if books.quantity <= 0 { continue }
    expect prices.any(price => price * books.quantity <= books.stock_value.units)
    expect prices.any(price => price * books.quantity >= books.stock_value.units)
  }
}

test "the old routine agrees to the cent until something is oversold" (trades: List<Trade>) {
  var movements = List<Movement>(), on_hand = 0
  for trade in trades {
    match trade {
      :buy(units, cents) => {
        movements.push(:delivery(units, Money.units(cents), ""))
        on_hand += units
      }
      :sell(units) => if units <= on_hand {
        movements.push(:sale(units))
        on_hand -= units
      }
    }
  }

  expect steps_of(movements).map(step => step.books) == OldRoutine.value(movements)
}

test "a large sale doesn't bear the rounding of the small ones before it" {
  sales = List.filled(1000, Movement.sale(1)) + [:sale(1000)]
  steps = steps_of(sales + [:delivery(2000, 4.80, "")])
  expect steps.last()?.settlements.last()?.actual_cost == 2.40
}
