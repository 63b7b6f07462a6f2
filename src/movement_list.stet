// Reads a list of movements from CSV.
import csv
import unicode
import ./movement { Amount, Entry, Movement, Quantity }

pub data BadLine { line: Int, message: Text }

type Kind = delivery | sale | supplier_return | freight
Kind is csv.Csv { supplier_return as "return" }

type Name = Text where not unicode.trim(it).is_empty(), "can't be blank"

data Row { item: Name, kind: Kind, quantity: Quantity?, amount: Amount?, reference: Text = "" }
Row is csv.Csv

// Returns each item's entries. Both the items and their entries are in the order of the list.
pub fn read(text: Str) -> Map<Text, List<Entry>> {
  var items = Map<Text, List<Entry>>()
  for_each_row(text, (line, row) => {
    movement = row.movement() else fail BadLine { line, message: usage(row.kind) }
    items.get_or_insert(unicode.trim(row.item), []).push(Entry { line, movement })
  })

  items
}

fn for_each_row<E>(text: Str, handle: fn(Int, Row) fails E) {
  options = csv.RecordOptions { allow_missing: ["reference"], trim_cells: true }
  var reader = csv.named_reader(text, ',')
  reader.rename_columns(name => unicode.trim(name).lower_ascii())
  for column in ["item", "kind", "quantity", "amount"] {
    if not reader.names.has(column) {
      fail BadLine { line: reader.line, message: "the header has no {column} column" }
    }
  }

  while reader.next() {
    // A spreadsheet saves a blank row as commas.
    if reader.row.all(cell => cell.is_blank()) { continue }
    handle(reader.line, reader.decode<Row>(options))
  }
}

// Returns none if the row lacks a number that its kind needs, or has one that would be ignored.
fn Row.movement(self) -> Movement? {
  reference = unicode.trim(@reference)
  match (@kind, @quantity, @amount) {
    (:delivery, some(quantity), some(cost)) => :delivery(quantity, cost, reference)
    (:sale, some(quantity), none) => :sale(quantity)
    (:supplier_return, some(quantity), some(credit)) => :supplier_return(quantity, credit)
    (:freight, none, some(bill)) if not reference.is_empty() => :freight(bill, reference)
    else => none
  }
}

table usage(kind: Kind) -> Str {
  :delivery        => "a delivery needs a quantity and an amount"
  :sale            => "a sale needs a quantity, and no amount"
  :supplier_return => "a return needs a quantity and an amount"
  :freight         => "a freight bill needs an amount and its delivery's reference, and no quantity"
}
