// What `--months` should add, without its layout, worked out from the valuations' books a unit and
// a month at a time. It shares no code with the modules that restate costs.
import time { Date, YearMonth }
import ./comparison { Comparison }
import ./movement { Books, Entry, Money }

// Some cents of the cost of the row on a line.
data Cost { line: Int, own: YearMonth, posted: YearMonth, cents: Int, journal_line: Text }

pub fn lines(items: [Comparison], close: Int?) -> List<Text> {
  costs = items.flat_map(item => late_costs(item, close)).sorted_by(cost => cost.line)
  month_lines(items, costs)
    + titled(
      "Line Date Item Kind Belongs to Posted to Amount",
      costs.map(cost => cost.journal_line),
    )
    + titled("Line Date Item Unsettled Provisional cost", unsettled_lines(items))
}

// Returns true if the month had closed before that day began.
pub fn had_closed(month: YearMonth, day: Date, close: Int?) -> Bool {
  days = close else return false
  time.days_between(month.last_day(), day) > days
}

fn titled(title: Text, rows: [Text]) -> List<Text> {
  if rows.is_empty() { [] } else { [title] + rows }
}

fn date_of(entry: Entry) -> Date { entry.date else panic("it has a date") }

fn months_of(entries: [Entry]) -> List<YearMonth> {
  months = entries.map(entry => date_of(entry).year_month())
  (months.min() else return []).through(months.max() else return [])
}

fn late_costs(item: Comparison, close: Int?) -> List<Cost> {
  var costs = List<Cost>()
  for at, entry in item.entries {
    (date, own) = (date_of(entry), date_of(entry).year_month())
    for month in months_of(item.entries).filter(each_month => each_month < own) {
      (kind, cents) = match entry.movement {
        :delivery(_, _, _) => ("delivery", corrected_in(month, item, at))
        :freight(_, reference) => ("freight", freight_in(month, item, at, reference))
        else => continue
      }

      if cents == 0 { continue }
      posted = month.through(own).first_where(open => not had_closed(open, date, close))
        else panic("a row's own month is open")
      journal_line = "{entry.line} {date} {item.name} {kind} {month} {posted} {shown(cents)}"
      costs.push(Cost { line: entry.line, own, posted, cents, journal_line })
    }
  }

  costs
}

fn corrected_in(month: YearMonth, item: Comparison, at: Int) -> Int {
  item.steps[at].settlements
    .filter(sale => item.entries.any(e => e.line == sale.line and date_of(e).year_month() == month))
    .sum(sale => (sale.actual_cost - sale.provisional_cost).units)
}

fn freight_in(month: YearMonth, item: Comparison, at: Int, reference: Str) -> Int {
  // Each unit is on the shelf with its reference, or waits with its month, until it meets the
  // other.
  var shelf = List<Text>(), waiting = List<YearMonth>(), left = List<YearMonth>()
  for entry in item.entries[..at] {
    match entry.movement {
      :delivery(units, _, number) => shelf.grow_by(units, number)
      :sale(units) | :supplier_return(units, _, _) =>
        waiting.grow_by(units, date_of(entry).year_month())
      :freight(_, _) => {}
    }

    while shelf.size > 0 and waiting.size > 0 {
      sold = waiting.remove(0)
      if shelf.remove(0) == reference { left.push(sold) }
    }
  }

  if left.is_empty() { return 0 }
  cents = (item.steps[at].books.goods_gone - item.steps[at - 1].books.goods_gone).units
  nearest(cents, left.count(sold => sold <= month), left.size)
    - nearest(cents, left.count(sold => sold < month), left.size)
}

fn nearest(cents: Int, part: Int, whole: Int) -> Int { (2 * cents * part + whole) / (2 * whole) }

data Sums { spent: i128 = 0, stock: i128 = 0, gone: i128 = 0, old_gone: i128? = 0 }

// Adds up the items' books as they stood after the rows that are counted.
fn sums(items: [Comparison], is_counted: fn(YearMonth) -> Bool) -> Sums {
  var all = Sums {}
  for item in items {
    at = item.entries.find_last_where(entry => is_counted(date_of(entry).year_month()))
      else continue
    all.spent += item.steps[at].money_spent.units
    all.stock += item.steps[at].books.stock_value.units
    all.gone += item.steps[at].books.goods_gone.units
    all.old_gone = if all.old_gone is some(so_far) and item.old_books.get(at) is some(books) {
      so_far + books.goods_gone.units
    } else {
      none
    }
  }

  all
}

fn month_lines(items: [Comparison], costs: [Cost]) -> List<Text> {
  var rows: List<Text> = [
    "Month Money spent Stock value Goods gone Moved Restated gone Old gone Profit overstated",
  ]

  for month in months_of(items.flat_map(item => item.entries)) {
    (start, end) = (sums(items, m => m < month), sums(items, m => m <= month))
    moved = costs.filter(cost => cost.posted == month).sum(cost => i128(cost.cents))
      - costs.filter(cost => cost.own == month).sum(cost => i128(cost.cents))
    rows.push(
      "{month} {shown(end.spent - start.spent)} {shown(end.stock)} {gone(start, end, moved)}"
    )
  }

  all = sums(items, _ => true)
  rows + ["Total {shown(all.spent)} {gone(Sums {}, all, 0)}"]
}

fn gone(start: Sums, end: Sums, moved: i128) -> Text {
  restated = end.gone - start.gone + moved
  new_cells = "{shown(end.gone - start.gone)} {shown(moved)} {shown(restated)}"
  (some(before), some(after)) =
    (start.old_gone, end.old_gone) else return "{new_cells} too large too large"
  "{new_cells} {shown(after - before)} {shown(restated - (after - before))}"
}

fn unsettled_lines(items: [Comparison]) -> List<Text> {
  var rows = List<(Int, Text)>()
  for item in items {
    for at, entry in item.entries {
      before = if at == 0 { Books {} } else { item.steps[at - 1].books }
      settled =
        item.steps.flat_map(step => step.settlements).filter(sale => sale.line == entry.line)
      units = min(before.quantity, 0) - item.steps[at].books.quantity - settled.sum(s => s.quantity)
      cost = min(before.stock_value, 0)
        - item.steps[at].books.stock_value
        - settled.sum(sale => sale.provisional_cost)
      if units > 0 {
        rows.push((entry.line, "{date_of(entry)} {item.name} {units} {cost}"))
      }
    }
  }

  rows.sorted().map(((line, cells)) => "{line} {cells}")
}

fn shown(cents: i128) -> Text { "{Money.units(Int.of(cents) else return "too large")}" }
