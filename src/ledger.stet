// Keeps each month's figures, and decides to which month a late cost is posted.
import ./calendar { Date, Month, month_of }
import ./movement { Money }

// A month closes at the end of this day of the next one, or at its own end for 0.
pub type ClosingDay = Int where 0 <= it <= 28, "must be from 0 to 28"

// Many items' figures can add up to more than a Money holds.
pub type Cents = i128

// How much some rows changed each figure.
pub data Change {
  money_spent: Cents = 0,
  stock_value: Cents = 0,
  goods_gone: Cents = 0,
  old_gone: Cents? = 0,  // This is none if the old figures were too large.
}

pub data Figures { change: Change = Change {}, moved: Cents = 0 }

pub type Ledger {
  pub readonly close: ClosingDay?,  // With none, no month closes.
  pub readonly first: Month,
  pub readonly months: List<Figures>,
}

// It only takes dates and costs from the months `first` to `last`.
pub fn Ledger.new(first: Month, last: Month, close: ClosingDay?) -> Ledger {
  require first <= last

  Ledger { close, first, months: List.filled(last - first + 1, Figures {}) }
}

// Adds a row's change to its own month.
pub fn Ledger.enter(edit self, date: Date, change: Change) {
  edit figures = @months[month_of(date) - @first]
  figures.change = figures.change.plus(change)
}

// Moves a part of a row's cost as near as it may go to where it belongs, and returns that month.
pub fn Ledger.post(edit self, date: Date, belongs_to: Month, amount: Money) -> Month {
  posted_to = posting_month(belongs_to, date, @close)
  @months[month_of(date) - @first].moved -= amount.units
  @months[posted_to - @first].moved += amount.units
  posted_to
}

fn posting_month(belongs_to: Month, date: Date, close: ClosingDay?) -> Month {
  closing_day = close else return belongs_to
  earliest_open = if date.day <= closing_day { month_of(date) - 1 } else { month_of(date) }
  max(belongs_to, earliest_open)
}

pub fn Change.plus(self, other: Change) -> Change {
  Change {
    money_spent: @money_spent + other.money_spent,
    stock_value: @stock_value + other.stock_value,
    goods_gone: @goods_gone + other.goods_gone,
    old_gone: if @old_gone is some(a) and other.old_gone is some(b) { a + b } else { none },
  }
}
