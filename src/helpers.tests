// Makes the sound lists of movements that many modules' tests need.
import ./calendar { Date }
import ./movement { Entry, Money, Movement }

pub const header = "item,kind,quantity,amount,reference\n"
pub const dated_header = "date,{header}"

pub fn day(written: Str) -> Date { calendar.read_date(written) else panic("that's a date") }

// Numbers the movements as the rows below a header. Each takes its date, if there are any.
pub fn entries_of(movements: [Movement], dates: [Date] = []) -> List<Entry> {
  List.filled_by(movements.size, at => Entry {
    line: at + 2,
    movement: movements[at],
    date: dates.get(at),
  })
}

// Small numbers make the count cross zero often.
pub type Few = Int where 1 <= it <= 9

// `which` chooses the delivery that's named.
pub type Event =
  | buy(Few, cents: u16)
  | sell(Few)
  | send_back(Few, cents: u16)
  | send_back_on(which: u8, Few, cents: u16)
  | bill(which: u8, cents: u16)

// Leaves out what would be refused: a row that has no delivery to name, and the units of a return
// that can no longer go back against its delivery.
pub fn movements_of(events: [Event]) -> List<Movement> {
  var movements = List<Movement>(), returnable = List<Int>()  // There's a count for each delivery.
  for event in events {
    match event {
      :buy(units, cents) => {
        movements.push(:delivery(units, Money.units(cents), "D{returnable.size}"))
        returnable.push(units)
      }
      :sell(units) => movements.push(:sale(units))
      :send_back(units, cents) => movements.push(:supplier_return(units, Money.units(cents), ""))
      :send_back_on(which, units, cents) => {
        delivery = chosen(which, returnable.size) else continue
        returned = min(units, returnable[delivery])
        if returned == 0 { continue }
        returnable[delivery] -= returned
        movements.push(:supplier_return(returned, Money.units(cents), "D{delivery}"))
      }
      :bill(which, cents) => {
        delivery = chosen(which, returnable.size) else continue
        movements.push(:freight(Money.units(cents), "D{delivery}"))
      }
    }
  }

  movements
}

// Counts back from the latest delivery, so that it's the likeliest.
fn chosen(which: u8, deliveries: Int) -> Int? {
  if deliveries == 0 { none } else { deliveries - 1 - Int(which) % deliveries }
}

// Each round multiplies the old routine's error by eight, so it passes 64 bits in about twenty.
pub fn compounding(rounds: Int) -> List<Event> {
  var events: List<Event> = [:buy(1, 100)]
  for _ in 0..rounds { events.append([:sell(9), :buy(9, 0)]) }
  events
}

pub fn csv_cells(moved: Movement) -> Text {
  match moved {
    :delivery(quantity, cost, reference) => "delivery,{quantity},{cost},{reference}"
    :sale(quantity) => "sale,{quantity},,"
    :supplier_return(quantity, credit, reference) => "return,{quantity},{credit},{reference}"
    :freight(bill, reference) => "freight,,{bill},{reference}"
  }
}

// Writes a list in which the items take turns, and returns it with each item's entries.
pub fn mixed_list(items: [List<Event>]) -> (Text, Map<Text, List<Entry>>) {
  histories = items.map(events => movements_of(events))
  var list = "{header}", line = 1, entries = Map<Text, List<Entry>>()
  for turn in 0..histories.sum(history => history.size) {
    for index, history in histories {
      moved = history.get(turn) else continue
      name = "item{histories.size - index}"  // The names aren't in order.
      line += 1
      list.add("{name},{csv_cells(moved)}\n")
      entries.get_or_insert(name, []).push(Entry { line, movement: moved })
    }
  }

  (list, entries)
}
