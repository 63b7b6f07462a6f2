// Keeps each month's figures, and decides to which month a late cost is posted.
import ./calendar { Date, Month, month_of }
import ./movement { Money }
import ./sums { Cents }

// A month closes at the end of this day of the next one, or at its own end for 0.
pub type ClosingDay = Int where 0 <= it <= 28, "must be from 0 to 28"

// How much some rows changed each figure.
pub data Change {
  money_spent: Cents = 0,
  stock_value: Cents = 0,
  goods_gone: Cents = 0,
  old_gone: Cents? = 0,  // This is none if the old figures were too large.
}

pub data Figures { change: Change = Change {}, moved: Cents = 0 }

pub fn Figures.restated_gone(self) -> Cents { @change.goods_gone + @moved }

// Returns none if the old figures were too large.
pub fn Figures.profit_overstated(self) -> Cents? { @restated_gone() - (try @change.old_gone) }

pub fn Figures.plus(self, other: Figures) -> Figures {
  Figures { change: @change.plus(other.change), moved: @moved + other.moved }
}

pub type Ledger {
  pub readonly close: ClosingDay?,  // With none, no month closes.
  pub readonly first: Month,
  pub readonly months: List<Figures>,
}
  // Whatever is moved out of one month is moved into another.
  claim @months.sum(figures => figures.moved) == 0

pub spec fn Ledger.goods_gone(self) -> Int { @months.sum(figures => figures.change.goods_gone) }

// It only takes dates and costs from the months `first` to `last`.
pub fn Ledger.new(first: Month, last: Month, close: ClosingDay?) -> Ledger {
  require first <= last

  claim result.goods_gone() == 0

  Ledger { close, first, months: List.filled(last - first + 1, Figures {}) }
}

// Adds a row's change to its own month.
pub fn Ledger.enter(edit self, date: Date, change: Change) {
  claim @goods_gone() == old @goods_gone() + change.goods_gone
  claim keeps_closed_months(old self, self, date)

  edit figures = @months[month_of(date) - @first]
  figures.change = figures.change.plus(change)
}

// Moves a part of a row's cost as near as it may go to where it belongs, and returns that month.
pub fn Ledger.post(edit self, date: Date, belongs_to: Month, amount: Money) -> Month {
  claim @goods_gone() == old @goods_gone()
  claim keeps_closed_months(old self, self, date)

  // It's posted to the earliest month that's open, from the one where it belongs.
  claim result >= belongs_to and not had_closed(result, date, @close)
  claim every month in belongs_to..result { had_closed(month, date, @close) }

  claim every at, figures in @months {
    moved_in = if @first + at == result { amount.units } else { 0 }
    moved_out = if @first + at == month_of(date) { amount.units } else { 0 }
    figures.moved == (old @months)[at].moved + moved_in - moved_out
  }

  posted_to = posting_month(belongs_to, date, @close)
  @months[month_of(date) - @first].moved -= amount.units
  @months[posted_to - @first].moved += amount.units
  posted_to
}

fn posting_month(belongs_to: Month, date: Date, close: ClosingDay?) -> Month {
  closing_day = close else return belongs_to
  earliest_open = if date.day <= closing_day { month_of(date) - 1 } else { month_of(date) }
  max(belongs_to, earliest_open)
}

// The date is past the closing day of the month after this one.
spec fn had_closed(month: Int, date: Date, close: ClosingDay?) -> Bool {
  closing_day = close else return false
  months_later = (date.year - 1970) * 12 + date.month - 1 - month
  months_later > 1 or (months_later == 1 and date.day > closing_day)
}

// A row with this date has changed nothing in a month that had closed by then.
spec fn keeps_closed_months(before: Ledger, after: Ledger, date: Date) -> Bool {
  after.first == before.first
    and after.close == before.close
    and after.months.size == before.months.size
    and every at, figures in before.months {
      if had_closed(before.first + at, date, before.close) { after.months[at] == figures }
    }
}

pub fn Change.plus(self, other: Change) -> Change {
  Change {
    money_spent: @money_spent + other.money_spent,
    stock_value: @stock_value + other.stock_value,
    goods_gone: @goods_gone + other.goods_gone,
    old_gone: if @old_gone is some(a) and other.old_gone is some(b) { a + b } else { none },
  }
}

pub fn Change.minus(self, other: Change) -> Change {
  Change {
    money_spent: @money_spent - other.money_spent,
    stock_value: @stock_value - other.stock_value,
    goods_gone: @goods_gone - other.goods_gone,
    old_gone: if @old_gone is some(a) and other.old_gone is some(b) { a - b } else { none },
  }
}
