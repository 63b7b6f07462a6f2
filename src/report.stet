// Lays out the comparisons as tables.
import unicode
import ./calendar { month_text }
import ./comparison { Comparison }
import ./ledger { ClosingDay, Figures }
import ./months { MonthLine, Posting, Unsettled }
import ./movement { Books, Money, Movement }
import ./stock { Settlement }
import ./sums { Cents, total }

type UnitCost = Decimal(4)

// This stands for a figure that doesn't fit in 64 bits.
const too_large = "too large"

pub fn summary(items: [Comparison]) -> Text { "{valuations(items)}\n{divergences(items)}" }

fn valuations(items: [Comparison]) -> Text {
  var rows: List<List<Text>> = [
    ["Item", "Routine", "Quantity", "Unit cost", "Stock value", "Goods gone", "Money spent"],
  ]

  for item in items {
    step = item.final_step()
    rows.push([item.name, "old"] + books_cells(item.final_old_books()))
    rows.push(["", "new"] + books_cells(step.books) + [money(step.money_spent)])
  }

  old_books = items.map(item => item.final_old_books())
  rows.push([
    "Total",
    "old",
    "",
    "",
    money(total(old_books.map(books => books?.stock_value))),
    money(total(old_books.map(books => books?.goods_gone))),
  ])
  rows.push([
    "",
    "new",
    "",
    "",
    money(total(items.map(item => some(item.final_step().books.stock_value)))),
    money(total(items.map(item => some(item.final_step().books.goods_gone)))),
    money(total(items.map(item => some(item.final_step().money_spent)))),
  ])

  unicode.format_table(rows, [:left, :left, :right, :right, :right, :right, :right])
}

fn divergences(items: [Comparison]) -> Text {
  var rows: List<List<Text>> = [
    ["Item", "First divergence", "Profit overstated then", "At the end"],
  ]
  for item in items {
    at = item.first_divergence() else {
      rows.push([item.name, "none"])
      continue
    }

    entry = item.entries[at]
    rows.push([
      item.name,
      "line {entry.line}: {describe(entry.movement)}",
      money(item.profit_overstated(at)),
      money(item.final_profit_overstated()),
    ])
  }

  rows.push(["Total", "", "", money(total(items.map(item => item.final_profit_overstated())))])
  unicode.format_table(rows, [:left, :left, :right, :right])
}

// Returns the months' table, and then the journal and the unsettled sales unless they're empty.
pub fn by_month(items: [Comparison], close: ClosingDay?) -> Text {
  restated = months.restate(items, close)
  var tables = month_table(restated.months, restated.total)
  if not restated.journal.is_empty() { tables += "\n{journal_table(restated.journal)}" }
  if not restated.unsettled.is_empty() { tables += "\n{unsettled_table(restated.unsettled)}" }
  tables
}

fn month_table(lines: [MonthLine], all: Figures) -> Text {
  var rows: List<List<Text>> = [
    [
      "Month",
      "Money spent",
      "Stock value",
      "Goods gone",
      "Moved",
      "Restated gone",
      "Old gone",
      "Profit overstated",
    ],
  ]

  for line in lines {
    rows.push(month_cells(month_text(line.month), cents(line.stock_value), line.figures))
  }

  rows.push(month_cells("Total", "", all))
  unicode.format_table(rows, [:left, :right, :right, :right, :right, :right, :right, :right])
}

fn month_cells(title: Str, stock_value: Str, figures: Figures) -> List<Text> {
  [
    title,
    cents(figures.change.money_spent),
    stock_value,
    cents(figures.change.goods_gone),
    cents(figures.moved),
    cents(figures.restated_gone()),
    cents(figures.change.old_gone),
    cents(figures.profit_overstated()),
  ]
}

fn journal_table(journal: [Posting]) -> Text {
  var rows: List<List<Text>> = [
    ["Line", "Date", "Item", "Kind", "Belongs to", "Posted to", "Amount"],
  ]
  for posting in journal {
    rows.push([
      "{posting.entry.line}",
      "{posting.entry.day()}",
      posting.item,
      if posting.entry.movement is :freight(_, _) { "freight" } else { "delivery" },
      month_text(posting.belongs_to),
      month_text(posting.posted_to),
      money(posting.amount),
    ])
  }

  unicode.format_table(rows, [:right, :left, :left, :left, :left, :left, :right])
}

fn unsettled_table(unsettled: [Unsettled]) -> Text {
  var rows: List<List<Text>> = [["Line", "Date", "Item", "Unsettled", "Provisional cost"]]
  for sale in unsettled {
    rows.push([
      "{sale.line}",
      "{sale.date}",
      sale.item,
      sale.goods.quantity.with_commas(),
      money(sale.goods.cost),
    ])
  }

  unicode.format_table(rows, [:right, :left, :left, :right, :right])
}

// Follows an item through all of its movements. Returns none if its valuations never differ.
pub fn trace_of(item: Comparison) -> Text? {
  first = try item.first_divergence()
  var rows: List<List<Text>> = [
    [
      "Line",
      item.name,
      "Quantity",
      "Old unit cost",
      "New unit cost",
      "Old gone",
      "New gone",
      "Profit overstated",
    ],
  ]

  for at, entry in item.entries {
    old_books = item.old_books.get(at)
    step = item.steps[at]
    rows.push([
      "{if at == first { "* " } else { "" }}{entry.line}",
      describe(entry.movement),
      step.books.quantity.with_commas(),
      if old_books is some(books) { unit_cost(books) } else { too_large },
      unit_cost(step.books),
      money(old_books?.goods_gone),
      money(step.books.goods_gone),
      money(item.profit_overstated(at)),
    ])

    for settlement in step.settlements { rows.push(["", describe_settlement(settlement)]) }
  }

  unicode.format_table(rows, [:right, :left, :right, :right, :right, :right, :right, :right])
}

fn describe_settlement(settlement: Settlement) -> Text {
  costs = "{money(settlement.provisional_cost)} to {money(settlement.actual_cost)}"
  "  corrects {settlement.quantity.with_commas()} of line {settlement.line}: {costs}"
}

fn books_cells(books: Books?) -> List<Text> {
  known = books else return List.filled(4, too_large)
  [
    known.quantity.with_commas(),
    unit_cost(known),
    money(known.stock_value),
    money(known.goods_gone),
  ]
}

fn describe(movement: Movement) -> Text {
  match movement {
    :delivery(quantity, cost, _) => "delivery of {quantity.with_commas()} for {money(cost)}"
    :sale(quantity) => "sale of {quantity.with_commas()}"
    :supplier_return(quantity, credit, reference) => {
      on_delivery = if reference.is_empty() { "" } else { " on {reference}" }
      "return of {quantity.with_commas()} for {money(credit)}{on_delivery}"
    }
    :freight(bill, reference) => "freight of {money(bill)} on {reference}"
  }
}

fn unit_cost(books: Books) -> Text {
  if books.quantity == 0 { return "-" }
  units = books.stock_value.units.mul_div(100, books.quantity, :half_up) else return too_large
  UnitCost.units(units).text().with_commas()
}

fn money(amount: Money?) -> Text { (amount else return too_large).text().with_commas() }

fn cents(amount: Cents?) -> Text { money(sums.to_money(amount)) }

expect unit_cost(Books { quantity: 3, stock_value: 0.20 }) == "0.0667"
expect unit_cost(Books { quantity: -1, stock_value: 1234 }) == "-1,234.0000"
expect unit_cost(Books { quantity: 1, stock_value: 90_000_000_000_000_000 }) == too_large
