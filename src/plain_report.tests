// What `avgcost --trace` should say, without its layout. It shares no code with report.stet, or
// with Comparison's methods.
import ./comparison { Comparison }
import ./movement { Books, Money, Movement }

// Drops the padding, the blank lines and the commas in numbers.
pub fn without_layout(printed: Str) -> List<Text> {
  plain = printed.replace(",", "")
  plain.lines().filter(line => not line.is_blank()).map(line => line.words().list().join(" "))
}

pub fn lines(items: [Comparison]) -> List<Text> {
  valuations(items) + divergences(items) + items.flat_map(item => followed(item))
}

fn valuations(items: [Comparison]) -> List<Text> {
  var rows: List<Text> = ["Item Routine Quantity Unit cost Stock value Goods gone Money spent"]
  var olds = List<Books>(), news = List<Books>()
  for item in items {
    last = item.steps.size - 1
    if item.old_books.get(last) is some(books) {
      rows.push("{item.name} old {figures(books)}")
      olds.push(books)
    } else {
      rows.push("{item.name} old{" too large".repeat(4)}")
    }

    rows.push("new {figures(item.steps[last].books)} {item.steps[last].money_spent}")
    news.push(item.steps[last].books)
  }

  rows.push(
    if olds.size == items.size {
      "Total old {totals(olds)}"
    } else {
      "Total old too large too large"
    }
  )
  rows.push("new {totals(news)} {news.sum(books => books.stock_value + books.goods_gone)}")
  rows
}

fn divergences(items: [Comparison]) -> List<Text> {
  var rows: List<Text> = ["Item First divergence Profit overstated then At the end"]
  for item in items {
    if first_difference(item) is some(at) {
      entry = item.entries[at]
      profits = "{shown(profit(item, at))} {shown(profit(item, item.steps.size - 1))}"
      rows.push("{item.name} line {entry.line}: {described(entry.movement)} {profits}")
    } else {
      rows.push("{item.name} none")
    }
  }

  known = items.filter_map(item => profit(item, item.steps.size - 1))
  rows.push(if known.size == items.size { "Total {total(known)}" } else { "Total too large" })
  rows
}

fn followed(item: Comparison) -> List<Text> {
  first = first_difference(item) else return []
  var rows: List<Text> = [
    "Line {item.name} Quantity Old unit cost New unit cost Old gone New gone Profit overstated",
  ]

  for at, step in item.steps {
    old_books = item.old_books.get(at)
    cells: List<Text> = [
      "{if at == first { "* " } else { "" }}{item.entries[at].line}",
      "{described(item.entries[at].movement)} {step.books.quantity}",
      old_books.map(books => unit_cost(books)) else "too large",
      unit_cost(step.books),
      "{shown(old_books?.goods_gone)} {step.books.goods_gone} {shown(profit(item, at))}",
    ]

    rows.push(cells.join(" "))
    for sale in step.settlements {
      costs = "{sale.provisional_cost} to {sale.actual_cost}"
      rows.push("corrects {sale.quantity} of line {sale.line}: {costs}")
    }
  }

  rows
}

fn first_difference(item: Comparison) -> Int? {
  List.filled_by(item.steps.size, at => item.old_books.get(at) == item.steps[at].books).find(false)
}

fn profit(item: Comparison, at: Int) -> Money? {
  old_books = try item.old_books.get(at)
  from_cents(i128(item.steps[at].books.goods_gone.units) - old_books.goods_gone.units)
}

fn described(moved: Movement) -> Text {
  match moved {
    :delivery(quantity, cost, _) => "delivery of {quantity} for {cost}"
    :sale(quantity) => "sale of {quantity}"
    :supplier_return(quantity, credit, "") => "return of {quantity} for {credit}"
    :supplier_return(quantity, credit, number) => "return of {quantity} for {credit} on {number}"
    :freight(bill, reference) => "freight of {bill} on {reference}"
  }
}

fn figures(books: Books) -> Text {
  "{books.quantity} {unit_cost(books)} {books.stock_value} {books.goods_gone}"
}

fn totals(items: [Books]) -> Text {
  "{total(items.map(books => books.stock_value))} {total(items.map(books => books.goods_gone))}"
}

fn total(amounts: [Money]) -> Text { shown(from_cents(amounts.sum(amount => i128(amount.units)))) }

fn from_cents(cents: i128) -> Money? { Money.units(try Int.of(cents)) }

// It has four places, and a half goes away from zero.
fn unit_cost(books: Books) -> Text {
  if books.quantity == 0 { return "-" }
  count = i128(books.quantity).abs()
  size = (200 * i128(books.stock_value.units).abs() + count) / (2 * count)
  sign = if size > 0 and (books.stock_value < 0) != (books.quantity < 0) { "-" } else { "" }
  if Int.of(if sign == "-" { -size } else { size }) is none { return "too large" }
  "{sign}{size / 10_000}.{Int(size % 10_000).zero_pad(4)}"
}

fn shown(amount: Money?) -> Text { "{amount else return "too large"}" }
