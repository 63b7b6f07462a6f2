// Reads a list of movements from CSV.
import csv
import unicode
import ./calendar { Date }
import ./movement { Amount, Entry, Movement, Quantity }
import ./names { Spellings }

pub data BadLine { line: Int, message: Text }

type Kind = delivery | sale | supplier_return | freight
Kind is csv.Csv { supplier_return as "return" }

type Name = Text where not names.is_blank(it), "can't be blank"

data Row { item: Name, kind: Kind, quantity: Quantity?, amount: Amount?, reference: Text = "" }
Row is csv.Csv

// Adds each item's entries, in the order of the list. It fails at the first row that can't be read,
// and `items` then has just the rows above that.
pub fn read_into(edit items: Map<Text, List<Entry>>, list: [u8], is_dated: Bool = false) {
  var item_names = Spellings(), references = Map<Text, Spellings>()  // Each item has its own.
  for_each_row(list, is_dated, (line, row, date) => {
    item = item_names.as_first_written(row.item)
    movement = row.movement(edit references.get_or_insert(item, Spellings()))
      else fail BadLine { line, message: usage(row.kind) }
    edit entries = items.get_or_insert(item, [])
    if date is some(day) and entries.last()?.date is some(previous) and day < previous {
      fail BadLine { line, message: "date: can't be before this item's last, which is {previous}" }
    }

    entries.push(Entry { line, movement, date })
  })
}

fn for_each_row<E>(list: [u8], is_dated: Bool, handle: fn(Int, Row, Date?) fails E) {
  var used = csv.column_names<Row>()
  if is_dated { used.push("date") }
  options = csv.RecordOptions { allow_missing: ["reference"], trim_cells: true }
  not_utf8_line = list.find_invalid_utf8().map(at => 1 + list[..at].count(byte => byte == '\n'))
  numbered = with_other_columns_numbered(
    with_top_rows_emptied(list.utf8_lossy(), not_utf8_line),
    used,
    not_utf8_line,
  )

  var reader = csv.named_reader(numbered, ',')
  reader.rename_columns(heading => column_name(heading))
  for column in used {
    if column != "reference" and not reader.names.has(column) {
      fail BadLine { line: reader.line, message: "the header has no {column} column" }
    }
  }

  while next_row(edit reader, not_utf8_line) {
    if is_blank_row(reader) { continue }
    refuse_hidden_row(reader, reader.names.size)
    if reader.get("amount") is some(amount) and has_three_places(amount) {
      fail csv.RecordError {
        column: "amount",
        line: reader.line,
        message: "three digits after the point are ambiguous, so write 1500 or 1.50",
      }
    }

    row = reader.decode<Row>(options)
    if possible_misreading(row, reader) is some(message) {
      fail BadLine { line: reader.line, message }
    }

    handle(reader.line, row, date_in(reader))
  }
}

// Says why a row that can be read may not mean what it seems to.
fn possible_misreading(row: Row, reader: csv.Reader) -> Text? {
  match row.kind {
    // Its delivery's number may be under another heading.
    :supplier_return if reader.get("reference") is none =>
      "a return needs a reference column, though its cell may be blank"
    // A comma in the quantity or the amount pushes the amount's cents into the reference.
    :delivery if has_whole_amount(reader) and looks_like_money(row.reference) =>
      "a number may have a comma in it, since the reference looks like money"
        + " (if the row is right, write its amount with cents)"
    else => none
  }
}

// Returns none if dates are ignored, since their column has then been renamed.
fn date_in(reader: csv.Reader) -> Date? {
  written = try reader.get("date")
  date = calendar.read_date(written) else fail BadLine {
    line: reader.line,
    message: "date: must be a real day from 1970 to 2099, written like 2026-01-31",
  }

  date
}

// A mistake is named by its row's first line. The reader only notices a quote that was left open at
// the next quote, which may be far below.
fn next_row(edit reader: csv.Reader, not_utf8_line: Int?) -> Bool {
  has_row = reader.next() catch e {
    if not_utf8_line == reader.line { fail not_utf8(reader.line) }
    if e.kind is :wrong_cell_count { refuse_hidden_row(reader, reader.names.size) }
    fail csv.ParseError { ..e, line: reader.line }
  }

  if not_utf8_line is some(line) and line <= last_line(reader) { fail not_utf8(reader.line) }
  has_row
}

fn not_utf8(line: Int) -> BadLine { BadLine { line, message: "the list isn't UTF-8 text" } }

fn last_line(reader: csv.Reader) -> Int { reader.line + reader.row.sum(cell => cell.count("\n")) }

// CSV takes two stray quotes, such as ditto marks, for the ends of one cell. The rows between them
// would be lost in it.
fn refuse_hidden_row(reader: csv.Reader, columns: Int) {
  if has_hidden_row(reader.row, columns - 1) {
    fail BadLine {
      line: reader.line,
      message: "a quote may have been left open, since the row has a line break and commas for "
        + "another row",
    }
  }
}

fn has_hidden_row(cells: [Text], row_commas: Int) -> Bool {
  if not cells.any(cell => has_line_break(cell)) { return false }
  if cells.any(cell => has_line_break(cell) and cell.count(",") >= row_commas) { return true }

  // More than two stray quotes can share the hidden row's commas between several cells.
  lines = cells.join(",").replace("\r", "\n")
  lines.split('\n').filter(line => line.count(",") >= row_commas and names_a_kind(line)).size > 1
}

// Every movement's line does, and so does the header's.
fn names_a_kind(line: Str) -> Bool {
  line.split(',').any(cell => {
    column_name(cell) is "kind" | "delivery" | "sale" | "return" | "freight"
  })
}

fn has_line_break(cell: Str) -> Bool { cell.has('\n') or cell.has('\r') }

// Some suppliers mark thousands with a point, so their 1.500 is fifteen hundred.
fn has_three_places(amount: Str) -> Bool {
  (signed, some(places)) = amount.trim().cut('.') else return false
  whole = signed.strip_prefix("-") else signed.trim_prefix("+")
  places.size == 3 and is_digits(places) and is_digits(whole)
}

fn has_whole_amount(reader: csv.Reader) -> Bool {
  reader.get("amount") is some(amount) and not amount.is_blank() and not amount.has('.')
}

fn looks_like_money(reference: Str) -> Bool {
  matched = names.key(reference)
  (whole, some(places)) = matched.cut('.') else return false
  not whole.is_empty() and is_digits(whole) and places.size == 2 and is_digits(places)
}

fn is_digits(text: Str) -> Bool { text.bytes.all(byte => byte.is_digit()) }

// A spreadsheet saves a blank row as commas.
fn is_blank_row(reader: csv.Reader) -> Bool {
  for at, cell in reader.row {
    is_name = reader.names[at] is "item" | "reference"
    if not (if is_name { names.is_blank(cell) } else { cell.is_blank() }) { return false }
  }

  true
}

fn column_name(heading: Str) -> Text { unicode.trim(heading).lower_ascii() }

// Turns the blank rows above the header into empty lines, which the reader counts and skips.
fn with_top_rows_emptied(text: Str, not_utf8_line: Int?) -> Text {
  var reader = csv.reader(text, ',')
  while next_row(edit reader, not_utf8_line) {
    if reader.row.all(cell => names.is_blank(cell)) { continue }
    lines_above = reader.line - 1
    return "\n".repeat(lines_above) + after_lines(text, lines_above)
  }

  ""
}

// The reader refuses any repeated heading, so this makes those of the ignored columns distinct.
// They keep their text, since it may have line breaks that the later lines' numbers count.
fn with_other_columns_numbered(text: Str, used: [Text], not_utf8_line: Int?) -> Text {
  var header = csv.reader(text, ','), changes = List<csv.Change>()
  _ = next_row(edit header, not_utf8_line)
  refuse_hidden_row(header, header.row.size)
  for at, heading in header.row {
    if not used.has(column_name(heading)) {
      changes.push(:set(header.row_number, at, "{at} {heading}"))
    }
  }

  // Only the header is parsed here, so that a fault in a row waits for its turn.
  rows = after_lines(text, last_line(header))
  top = text.first_bytes(text.size - rows.size)
  changed = csv.with_changes(top, csv.Writer.for_programs(','), changes) catch _ {
    panic("the header was just read")
  }

  changed + rows
}

fn after_lines(text: Str, count: Int) -> Str {
  var rest = text
  for _ in 0..count { rest = rest.cut('\n').1 else "" }
  rest
}

// Returns none if the row lacks a number that its kind needs, or has one that would be ignored.
fn Row.movement(self, edit references: Spellings) -> Movement? {
  match (@kind, @quantity, @amount) {
    (:delivery, some(quantity), some(cost)) =>
      :delivery(quantity, cost, references.as_first_written(@reference))
    (:sale, some(quantity), none) => :sale(quantity)
    (:supplier_return, some(quantity), some(credit)) =>
      :supplier_return(quantity, credit, references.find(@reference) else "")
    (:freight, none, some(bill)) if not names.is_blank(@reference) =>
      :freight(bill, references.as_first_written(@reference))
    else => none
  }
}

table usage(kind: Kind) -> Str {
  :delivery        => "a delivery needs a quantity and an amount"
  :sale            => "a sale needs a quantity, and no amount"
  :supplier_return => "a return needs a quantity and an amount"
  :freight         => "a freight bill needs an amount and its delivery's reference, and no quantity"
}
