import ./helpers { day }

// Returns the month to which a cost for the first date's month is posted on the second date.
fn posted(sold: Str, entered: Str, close: ClosingDay?) -> Text {
  calendar.month_text(posting_month(month_of(day(sold)), day(entered), close))
}

test "a month is open until the end of its closing day" {
  expect posted("2025-12-05", "2026-01-10", 10) == "2025-12"
  expect posted("2025-12-05", "2026-01-11", 10) == "2026-01"
  expect posted("2026-01-05", "2026-02-28", 28) == "2026-01"
  expect posted("2026-01-05", "2026-01-31", 0) == "2026-01"
  expect posted("2026-01-31", "2026-02-01", 0) == "2026-02"
  expect posted("1970-01-01", "1970-01-01", 28) == "1970-01"
}

test "a cost for a closed month goes to the earliest that's open" {
  expect posted("2026-01-05", "2026-04-10", 10) == "2026-03"
  expect posted("2026-01-05", "2026-04-11", 10) == "2026-04"
  expect posted("1970-01-01", "2099-12-31", 28) == "2099-12"
}

test "without a closing day, no month closes" {
  expect posted("1970-01-01", "2099-12-31", none) == "1970-01"
}

test "a cost is moved out of its row's month, unless it's posted there" {
  (january, march) = (month_of(day("2026-01-01")), month_of(day("2026-03-01")))
  var ledger = Ledger(january, march, close: 10)
  ledger.enter(day("2026-03-10"), Change { goods_gone: 500, old_gone: 1 })
  expect ledger.post(day("2026-03-10"), january, 2) == january + 1
  ledger.enter(day("2026-03-11"), Change { goods_gone: 100, old_gone: none })
  expect ledger.post(day("2026-03-11"), january, 1) == march
  expect ledger.months == [
    Figures {},
    Figures { moved: 200 },
    Figures { change: Change { goods_gone: 600, old_gone: none }, moved: -200 },
  ]
}
