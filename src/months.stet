// Restates all the items' costs by month.
import ./calendar { Date, Month, month_of }
import ./comparison { Comparison }
import ./corrections
import ./ledger { Change, ClosingDay, Figures, Ledger }
import ./lot { Lot }
import ./movement { Books, Entry, Money }
import ./rules
import ./sums { Cents }

// The stock value is at the month's end.
pub data MonthLine { month: Month, stock_value: Cents, figures: Figures }

// A part of an entry's cost that belongs to an earlier month.
pub data Posting { item: Text, entry: Entry, belongs_to: Month, posted_to: Month, amount: Money }

// The goods of a sale or a return that still wait for their delivery, at their provisional cost.
pub data Unsettled { item: Text, line: Int, date: Date, goods: Lot }

pub data Restatement {
  months: List<MonthLine> = [],
  total: Figures = Figures {},
  journal: List<Posting> = [],      // This is ordered by line, and then by month.
  unsettled: List<Unsettled> = [],  // This is ordered by line.
}

// Every entry has to have a date.
pub fn restate(items: [Comparison], close: ClosingDay?) -> Restatement {
  require items.all(item => item.steps.size == item.entries.size)

  // Restating never makes or loses a cent, however months close.
  claim result.months.sum(line => line.figures.moved) == 0
  claim result.months.sum(line => line.figures.change.goods_gone) == goods_gone(items)

  first = items.map(item => month_of(item.entries[0].day())).min() else return Restatement {}
  last = items.map(item => month_of(item.entries[item.last()].day())).max() else never

  var books = Ledger(first, last, close), journal = List<Posting>()
  for done, item in items {
    invariant books.goods_gone() == goods_gone(items[..done])

    for at, entry in item.entries {
      invariant books.goods_gone()
        == goods_gone(items[..done]) + rules.latest_books(item.steps[..at]).goods_gone.units

      books.enter(entry.day(), change_at(item, at))
    }

    for found in corrections.find(item.entries, item.steps) {
      (entry, belongs_to, amount) = (item.entries[found.at], found.belongs_to, found.amount)
      posted_to = books.post(entry.day(), belongs_to, amount)
      journal.push(Posting { item: item.name, entry, belongs_to, posted_to, amount })
    }
  }

  journal.sort_by_int(posting => posting.entry.line)
  months = lines_of(books)
  Restatement { months, total: total_of(months), journal, unsettled: unsettled_in(items) }
}

spec fn goods_gone(items: [Comparison]) -> Int {
  items.sum(item => rules.latest_books(item.steps).goods_gone.units)
}

fn change_at(item: Comparison, at: Int) -> Change {
  (books, spent) = (item.steps[at].books, item.steps[at].money_spent)
  (before, spent_before) = if at == 0 {
    (Books {}, Money.units(0))
  } else {
    (item.steps[at - 1].books, item.steps[at - 1].money_spent)
  }

  Change {
    money_spent: rise(spent_before, spent),
    stock_value: rise(before.stock_value, books.stock_value),
    goods_gone: rise(before.goods_gone, books.goods_gone),
    old_gone: item.old_books.get(at).map(old_books => {
      rise(if at == 0 { 0 } else { item.old_books[at - 1].goods_gone }, old_books.goods_gone)
    }),
  }
}

fn rise(before: Money, after: Money) -> Cents { i128(after.units) - before.units }

fn lines_of(books: Ledger) -> List<MonthLine> {
  claim result.sum(line => line.figures.moved) == 0
  claim result.sum(line => line.figures.change.goods_gone) == books.goods_gone()

  var so_far = Change {}, lines = List<MonthLine>()
  for at, figures in books.months {
    invariant lines.sum(line => line.figures.moved) == books.months[..at].sum(done => done.moved)

    so_far = so_far.plus(figures.change)
    var line = MonthLine { month: books.first + at, stock_value: so_far.stock_value, figures }

    // Once an item's old figures are too large, they're unknown even in months without its rows.
    if so_far.old_gone is none { line.figures.change.old_gone = none }
    lines.push(line)
  }

  lines
}

fn total_of(lines: [MonthLine]) -> Figures {
  var total = Figures {}
  for line in lines { total = total.plus(line.figures) }
  total
}

fn unsettled_in(items: [Comparison]) -> List<Unsettled> {
  var waiting = List<Unsettled>()
  for item in items {
    for sale in item.unsettled {
      date = movement.on_line(item.entries, sale.line).day()
      waiting.push(Unsettled { item: item.name, line: sale.line, date, goods: sale.goods })
    }
  }

  waiting.sort_by_int(sale => sale.line)
  waiting
}
