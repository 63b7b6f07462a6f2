// Makes the sound lists of movements that many modules' tests need.
import ./calendar { Date }
import ./movement { Entry, Money, Movement }

pub const header = "item,kind,quantity,amount,reference\n"
pub const dated_header = "date,{header}"

pub fn day(written: Str) -> Date { calendar.read_date(written) else panic("that's a date") }

// Numbers the movements as the rows below a header. Each takes its date, if there are any.
pub fn entries_of(movements: [Movement], dates: [Date] = []) -> List<Entry> {
  List.filled_by(movements.size, at => Entry {
    line: at + 2,
    movement: movements[at],
    date: dates.get(at),
  })
}

// Small numbers make the count cross zero often. A freight bill names the latest delivery. So does
// `send_back_on`, for as many units as can still go back against it.
pub type Few = Int where 1 <= it <= 9

pub type Event =
  | buy(Few, cents: u16)
  | sell(Few)
  | send_back(Few, cents: u16)
  | send_back_on(Few, cents: u16)
  | bill(cents: u16)

pub fn movements_of(events: [Event]) -> List<Movement> {
  var movements = List<Movement>(), reference = "", returnable = 0
  for at, event in events {
    match event {
      :buy(units, cents) => {
        reference = "D{at}"
        returnable = units
        movements.push(:delivery(units, Money.units(cents), reference))
      }
      :sell(units) => movements.push(:sale(units))
      :send_back(units, cents) => movements.push(:supplier_return(units, Money.units(cents), ""))
      :send_back_on(units, cents) => if returnable > 0 {
        returned = min(units, returnable)
        returnable -= returned
        movements.push(:supplier_return(returned, Money.units(cents), reference))
      }
      :bill(cents) => if not reference.is_empty() {
        movements.push(:freight(Money.units(cents), reference))
      }
    }
  }

  movements
}

// Each round multiplies the old routine's error by eight, so it passes 64 bits in about twenty.
pub fn compounding(rounds: Int) -> List<Event> {
  var events: List<Event> = [:buy(1, 100)]
  for _ in 0..rounds { events.append([:sell(9), :buy(9, 0)]) }
  events
}
