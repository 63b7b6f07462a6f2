// Decides what each row of a list of movements means. csv_rows.stet gets the rows out of the CSV.
import csv
import ./calendar { Date }
import ./csv_rows { BadLine, Layout }
import ./movement { Amount, Entry, Movement, Quantity }
import ./names { Spellings }

// Each is named as it's written in the list.
table Kind | usage: Str {
  delivery | "a delivery needs a quantity and an amount"
  sale     | "a sale needs a quantity, and no amount"
  return   | "a return needs a quantity and an amount"
  freight  | "a freight bill needs an amount and its delivery's reference, and no quantity"
}

type Name = Text where not names.is_blank(it), "can't be blank"

data Row { item: Name, kind: Kind, quantity: Quantity?, amount: Amount?, reference: Text = "" }
Row is csv.Csv

// Adds each item's entries, in the order of the list. It fails at the first row that can't be read,
// and `items` then has just the rows above that.
pub fn read_into(edit items: Map<Text, List<Entry>>, list: [u8], is_dated: Bool = false) {
  options = csv.RecordOptions { allow_missing: ["reference"], trim_cells: true }
  var item_names = Spellings(), references = Map<Text, Spellings>()  // Each item has its own.
  csv_rows.for_each(list, layout(is_dated), cells => {
    if is_blank_row(cells) { return }

    // These are all of a sound row's checks. One with several mistakes is refused for the first.
    refuse_three_places(cells)
    row = cells.decode<Row>(options)
    refuse_return_without_column(row, cells)
    refuse_split_number(row, cells)
    date = if is_dated { some(date_in(cells)) } else { none }
    item = item_names.as_first_written(row.item)
    movement = row.movement(edit references.get_or_insert(item, Spellings()))
      else fail BadLine { line: cells.line, message: row.kind.usage }
    entry = Entry { line: cells.line, movement, date }
    edit entries = items.get_or_insert(item, [])
    refuse_date_going_back(entry, entries)

    entries.push(entry)
  })
}

fn layout(is_dated: Bool) -> Layout {
  var required = csv.column_names<Row>().filter(column => column != "reference")
  if is_dated { required.push("date") }

  var keywords: List<Text> = ["kind"]
  for kind in Kind.all { keywords.push(kind.name) }
  Layout { required, optional: ["reference"], keywords }
}

// A spreadsheet saves a blank row as commas.
fn is_blank_row(cells: csv.Reader) -> Bool {
  for at, cell in cells.row {
    is_name = cells.names[at] is "item" | "reference"
    if not (if is_name { names.is_blank(cell) } else { cell.is_blank() }) { return false }
  }

  true
}

// Some suppliers mark thousands with a point, so their 1.500 is fifteen hundred.
fn refuse_three_places(cells: csv.Reader) {
  if cells.get("amount") is some(amount) and has_three_places(amount) {
    fail csv.RecordError {
      column: "amount",
      line: cells.line,
      message: "three digits after the point are ambiguous, so write 1500 or 1.50",
    }
  }
}

fn has_three_places(amount: Str) -> Bool {
  (signed, some(places)) = amount.trim().cut('.') else return false
  whole = signed.strip_prefix("-") else signed.trim_prefix("+")
  places.size == 3 and is_digits(places) and is_digits(whole)
}

fn is_digits(text: Str) -> Bool { text.bytes.all(byte => byte.is_digit()) }

// Its delivery's number may be under another heading.
fn refuse_return_without_column(row: Row, cells: csv.Reader) {
  if row.kind is :return and cells.get("reference") is none {
    fail BadLine {
      line: cells.line,
      message: "a return needs a reference column, though its cell may be blank",
    }
  }
}

// A comma in the quantity or the amount pushes the amount's cents into the reference.
fn refuse_split_number(row: Row, cells: csv.Reader) {
  if row.kind is :delivery and has_whole_amount(cells) and looks_like_money(row.reference) {
    fail BadLine {
      line: cells.line,
      message: "a number may have a comma in it, since the reference looks like money"
        + " (if the row is right, write its amount with cents)",
    }
  }
}

fn has_whole_amount(cells: csv.Reader) -> Bool {
  cells.get("amount") is some(amount) and not amount.is_blank() and not amount.has('.')
}

fn looks_like_money(reference: Str) -> Bool {
  matched = names.key(reference)
  (whole, some(places)) = matched.cut('.') else return false
  not whole.is_empty() and is_digits(whole) and places.size == 2 and is_digits(places)
}

fn date_in(cells: csv.Reader) -> Date {
  written = cells.get("date") else panic("a dated list's layout requires the column")
  calendar.read_date(written) else fail BadLine {
    line: cells.line,
    message: "date: must be a real day from 1970 to 2099, written like 2026-01-31",
  }
}

// Returns none if the row lacks a number that its kind needs, or has one that would be ignored.
fn Row.movement(self, edit references: Spellings) -> Movement? {
  match (@kind, @quantity, @amount) {
    (:delivery, some(quantity), some(cost)) =>
      :delivery(quantity, cost, references.as_first_written(@reference))
    (:sale, some(quantity), none) => :sale(quantity)
    (:return, some(quantity), some(credit)) =>
      :supplier_return(quantity, credit, references.find(@reference) else "")
    (:freight, none, some(bill)) if not names.is_blank(@reference) =>
      :freight(bill, references.as_first_written(@reference))
    else => none
  }
}

// `earlier` are the entries of the same item.
fn refuse_date_going_back(entry: Entry, earlier: [Entry]) {
  if entry.date is some(day) and earlier.last()?.date is some(previous) and day < previous {
    fail BadLine {
      line: entry.line,
      message: "date: can't be before this item's last, which is {previous}",
    }
  }
}
