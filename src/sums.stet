// Adds up money exactly, even past what a Money holds. None stands for a figure that's too large.
import ./movement { Money }

pub type Cents = i128

pub fn to_money(cents: Cents?) -> Money? { Money.units(try Int.of(try cents)) }

// Returns none if any of the amounts is too large, or their total is.
pub fn total(amounts: [Money?]) -> Money? {
  var sum: Cents = 0
  for amount in amounts { sum += (try amount).units }
  to_money(sum)
}

expect total([1.50, -2]) == -0.50
expect total([1, none]) is none
expect total([90_000_000_000_000_000, 90_000_000_000_000_000]) is none
