// The things that can happen to an item's stock.
import ./calendar { Date }

pub type Money = Decimal(2)
pub type Amount = Money where it >= 0, "can't be negative"
pub type Quantity = Int where it >= 1, "must be at least 1"

// Each amount is for the whole movement, and not for one unit. A reference is a delivery's number,
// such as the one on its delivery note, and is empty if it has none. A return is read with an empty
// one unless it names an earlier delivery.
pub type Movement =
  | delivery(quantity: Quantity, cost: Amount, reference: Text)
  | sale(quantity: Quantity)
  | supplier_return(quantity: Quantity, credit: Amount, reference: Text)
  | freight(bill: Amount, reference: Text)

// A movement, and the line of the list that it's on. It has a date if the list's dates were read.
pub data Entry { line: Int, movement: Movement, date: Date? = none }

pub fn Entry.day(self) -> Date {
  @date else panic("dates are read whenever months are asked for")
}

// Finds the entry on a line, among entries that are in the list's order and include it.
pub fn on_line(entries: [Entry], line: Int) -> read Entry {
  entries[entries.partition_point(entry => entry.line < line)]
}

// What a valuation says about an item after some movement.
pub data Books { quantity: Int = 0, stock_value: Money = 0, goods_gone: Money = 0 }
