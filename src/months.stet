// Restates all the items' costs by month.
import ./calendar { Date, Month, month_of }
import ./comparison { Comparison }
import ./corrections
import ./ledger { Change, ClosingDay, Figures, Ledger }
import ./lot { Lot }
import ./movement { Entry, Money }
import ./rules
import ./sums { Cents }

// The stock value is at the month's end.
pub data MonthLine { month: Month, stock_value: Cents, figures: Figures }

// A part of an entry's cost that belongs to an earlier month.
pub data Posting { item: Text, entry: Entry, belongs_to: Month, posted_to: Month, amount: Money }

// The goods of a sale or a return that still wait for their delivery, at their provisional cost.
pub data Unsettled { item: Text, line: Int, date: Date, goods: Lot }

pub data Restatement {
  months: List<MonthLine> = [],
  total: Figures = Figures {},
  journal: List<Posting> = [],      // This is ordered by line, and then by month.
  unsettled: List<Unsettled> = [],  // This is ordered by line.
}

// Every entry has to have a date.
pub fn restate(items: [Comparison], close: ClosingDay?) -> Restatement {
  require items.all(item => item.steps.size == item.entries.size)

  // Restating never makes or loses a cent, however months close.
  claim result.months.sum(line => line.figures.moved) == 0
  claim result.months.sum(line => line.figures.change.goods_gone) == goods_gone(items)

  first = items.map(item => month_of(item.entries[0].day())).min() else return Restatement {}
  last = items.map(item => month_of(item.entries[item.last()].day())).max() else never

  var ledger = Ledger(first, last, close), journal = List<Posting>()
  for done, item in items {
    invariant ledger.goods_gone() == goods_gone(items[..done])

    var before = Change {}
    for at, entry in item.entries {
      invariant before.goods_gone == rules.latest_books(item.steps[..at]).goods_gone.units
      invariant ledger.goods_gone() == goods_gone(items[..done]) + before.goods_gone

      after = change_up_to(item, at)
      ledger.enter(entry.day(), after.minus(before))
      before = after
    }

    for found in corrections.find(item.entries, item.steps) {
      (entry, belongs_to, amount) = (item.entries[found.at], found.belongs_to, found.amount)
      posted_to = ledger.post(entry.day(), belongs_to, amount)
      journal.push(Posting { item: item.name, entry, belongs_to, posted_to, amount })
    }
  }

  journal.sort_by_int(posting => posting.entry.line)
  months = lines_of(ledger)
  Restatement { months, total: total_of(months), journal, unsettled: unsettled_in(items) }
}

spec fn goods_gone(items: [Comparison]) -> Int {
  items.sum(item => rules.latest_books(item.steps).goods_gone.units)
}

// How much an item's rows have changed each figure, up to and including the one at this position.
fn change_up_to(item: Comparison, at: Int) -> Change {
  step = item.steps[at]
  Change {
    money_spent: step.money_spent.units,
    stock_value: step.books.stock_value.units,
    goods_gone: step.books.goods_gone.units,
    old_gone: item.old_books.get(at).map(books => i128(books.goods_gone.units)),
  }
}

fn lines_of(ledger: Ledger) -> List<MonthLine> {
  claim result.sum(line => line.figures.moved) == 0
  claim result.sum(line => line.figures.change.goods_gone) == ledger.goods_gone()

  var so_far = Change {}, lines = List<MonthLine>()
  for at, figures in ledger.months {
    invariant lines.sum(line => line.figures.moved) == ledger.months[..at].sum(done => done.moved)

    so_far = so_far.plus(figures.change)
    var line = MonthLine { month: ledger.first + at, stock_value: so_far.stock_value, figures }

    // Once an item's old figures are too large, they're unknown even in months without its rows.
    if so_far.old_gone is none { line.figures.change.old_gone = none }
    lines.push(line)
  }

  lines
}

fn total_of(lines: [MonthLine]) -> Figures {
  var total = Figures {}
  for line in lines { total = total.plus(line.figures) }
  total
}

fn unsettled_in(items: [Comparison]) -> List<Unsettled> {
  var waiting = List<Unsettled>()
  for item in items {
    for sale in item.unsettled {
      date = movement.on_line(item.entries, sale.line).day()
      waiting.push(Unsettled { item: item.name, line: sale.line, date, goods: sale.goods })
    }
  }

  waiting.sort_by_int(sale => sale.line)
  waiting
}
