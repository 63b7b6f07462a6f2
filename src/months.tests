import time
import ./helpers { Event, compounding, day, entries_of, movements_of }
import ./movement { Books, Movement }
import ./plain_months
import ./plain_report
import ./report

// The days since an item's last row. Several rows share a month, and some months have none.
table Gap  | days: Int {
  same_day | 0
  next_day | 1
  week     | 7
  weeks    | 19
  months   | 64
}

data History { events: [Event; 12], gaps: [Gap; 12] }

// The items take turns, so their dates are in no order between them.
fn dated_items(histories: [History]) -> List<Comparison> {
  List
    .filled_by(histories.size, index => {
      var date = day("2023-11-30"), entries = List<Entry>()
      for turn, moved in movements_of(histories[index].events) {
        date = date.plus_days(histories[index].gaps[turn].days) else panic("that's in range")
        entries.push(Entry { line: 2 + turn * histories.size + index, movement: moved, date })
      }

      Comparison("item{index}", entries)
    })
    .filter(item => not item.entries.is_empty())
}

fn printed(items: [Comparison], close: ClosingDay?) -> List<Text> {
  plain_report.without_layout(report.by_month(items, close))
}

test "every figure is the plain version's" (histories: [History; 3], close: ClosingDay?) {
  items = dated_items(histories)
  expect printed(items, close) == plain_months.lines(items, close)
}

test "so it is whatever Python answers" (
  histories: [History; 2],
  answers: [List<Books>; 2],
  close: ClosingDay?,
) {
  var items = dated_items(histories)
  for at, edit item in items { item.old_books = answers[at].first_items(item.entries.size) }
  expect printed(items, close) == plain_months.lines(items, close)
}

// Returns the words of the printed lines that are for a month.
fn month_lines(items: [Comparison], close: ClosingDay?) -> List<(time.YearMonth, List<Text>)> {
  printed(items, close).filter_map(line => {
    words: List<Text> = line.words().map(word => "{word}")
    (try time.YearMonth.parse(words[0]), words)
  })
}

test "restating never makes or loses a cent" (histories: [History; 3], close: ClosingDay?) {
  items = dated_items(histories)
  expect month_lines(items, close).sum(((_, words)) => Money.read(words[5]) else panic("it fits"))
    == items.sum(item => item.final_step().books.goods_gone)
}

test "rows dated after a month's closing never change its line" (
  histories: [History; 3],
  close: ClosingDay,
) {
  items = dated_items(histories)
  for (month, words) in month_lines(items, close) {
    by_closing = items.filter_map(item => {
      entries = item.entries.filter(entry => not plain_months.had_closed(month, entry.day(), close))
      if entries.is_empty() { return none }
      Comparison(item.name, entries)
    })

    // A month has no line until there's a row in it or after it.
    for (earlier, then) in month_lines(by_closing, close) {
      if earlier == month { expect then == words }
    }
  }
}

// Each movement is a month after the last, from January 2026.
fn monthly(name: Str, movements: [Movement]) -> Comparison {
  dates =
    List.filled_by(movements.size, at => day("{2026 + at / 12}-{(at % 12 + 1).zero_pad(2)}-15"))
  Comparison(name, entries_of(movements, dates))
}

test "old figures are too large from the month in which any item's become so" {
  rice = monthly("rice", movements_of(compounding(21)))
  items = [rice, monthly("oil", List.filled(50, Movement.sale(1)))]
  expect rice.old_books.size < rice.entries.size
  for (_, words) in month_lines(items, none)[rice.old_books.size..] {
    expect words[6..] == ["too", "large", "too", "large"]
  }

  expect printed(items, none) == plain_months.lines(items, none)
}

test "a figure that doesn't fit is too large, and hides no other" {
  most = Money.units(Int.max_value())
  item = monthly("rice", [:delivery(1, most, ""), :sale(1), :supplier_return(1, most, "")])
  expect printed([item, item], none)[1..5] == [
    "2026-01 too large too large 0.00 0.00 0.00 0.00 0.00",
    "2026-02 0.00 0.00 too large 0.00 too large too large 0.00",
    "2026-03 too large too large 0.00 0.00 0.00 0.00 0.00",
    "Total 0.00 too large 0.00 too large too large 0.00",
  ]
}

test "a total that fits is printed, even if its months don't" {
  most = Money.units(Int.max_value())
  item = monthly("rice", [:delivery(1, most, ""), :supplier_return(1, most, "")])
  expect printed([item, item], none)[1..] == [
    "2026-01 too large too large 0.00 0.00 0.00 0.00 0.00",
    "2026-02 too large 0.00 0.00 0.00 0.00 0.00 0.00",
    "Total 0.00 0.00 0.00 0.00 0.00 0.00",
  ]
}

test "any movements are restated or refused, with no panic" (movements: List<Movement>) {
  if movements.is_empty() { return }  // An item is only listed if it has a row.
  item = monthly("rice", movements) catch _ { return }
  _ = report.by_month([item, item], close: 5)
}
