import random
import ./helpers { header }
import ./look_alikes { cell, distinct_names, respelled }
import ./valuation
import ./written_rows { Item, Written, list_of }

fn read(list: Str, is_dated: Bool = false) -> Map<Text, List<Entry>> {
  var items = Map<Text, List<Entry>>()
  read_into(edit items, list, is_dated)
  items
}

// The line on which a list is refused, and why, whichever type the failure has.
data Mistake { line: Int, reason: Text }

// All that's read from a list, up to any mistake.
data Reading { items: List<(Text, List<Entry>)>, mistake: Mistake? }

fn reading_of(list: [u8]) -> Reading {
  var items = Map<Text, List<Entry>>(), mistake: Mistake? = none
  read_into(edit items, list) catch e {
    mistake = match e {
      BadLine(bad) => Mistake { line: bad.line, reason: bad.message }
      csv.RecordError(bad) => Mistake { line: bad.line, reason: "{bad.column}: {bad.message}" }
      csv.ParseError(bad) => Mistake { line: bad.line, reason: "{bad.kind}" }
    }
  }

  Reading { items: items.map((name, entries) => (name, entries)), mistake }
}

test "each item gets its own entries, with their lines" {
  items = read(
    header + """
      rice,delivery,10,20.50,D1
      oil,sale,3,,

      rice,return,2,4,
      ,,,,
      rice,freight,,1.5,D1
      """
  )

  expect items.keys() == ["rice", "oil"]
  expect items.get("oil") == [Entry { line: 3, movement: :sale(3) }]
  expect items.get("rice") == [
    Entry { line: 2, movement: :delivery(10, 20.50, "D1") },
    Entry { line: 5, movement: :supplier_return(2, 4, "") },
    Entry { line: 7, movement: :freight(1.50, "D1") },
  ]
}

test "columns are found by name, and spaces and other columns are ignored" {
  items = read("Date, Amount, Quantity, Kind, Item\r\n2027-01-04, , 3, sale, oil \r\n")
  expect items.get("oil") == [Entry { line: 2, movement: :sale(3) }]
}

test "a header alone has no items, and a missing column is refused" {
  expect read(header).is_empty()
  expect read("") fails BadLine { line: 1, message: "the header has no item column" }
  expect read("item,kind,quantity") fails BadLine { message: "the header has no amount column", .. }
}

test "a row has to have just the numbers that its kind takes" {
  row = each(
    "rice,delivery,1,,",
    "rice,delivery,,1,",
    "rice,sale,1,5,",
    "rice,sale,,,",
    "rice,return,1,,",
    "rice,freight,1,5,D1",
    "rice,freight,,5,",
  )
  expect read(header + row) fails BadLine { line: 2, .. }
}

test "a bad cell is refused, and never rounded" {
  expect read(header + " ,sale,1,,") fails csv.RecordError { line: 2, column: "item", .. }
  expect read(header + "rice,theft,1,,") fails csv.RecordError { column: "kind", .. }
  expect read(
    header + "rice,sale,{each("0", "-1", "1.5", "9223372036854775808")},,"
  ) fails csv.RecordError { column: "quantity", .. }
  expect read(
    header + "rice,delivery,1,{each("-1", "1.005", "$2", "1e30")},"
  ) fails csv.RecordError { column: "amount", .. }
  expect read(header + "rice,delivery,1,1,000.00,D1") fails csv.ParseError { line: 2, .. }
}

test "a no-break space after a name doesn't make another item" {
  items = read(header + "rice,delivery,10,20,\nrice\u{a0},sale,10,,\n")
  expect items.keys() == ["rice"]
}

fn spaces(choices: [u8]) -> Text {
  chars = look_alikes.white_space.char_list()
  choices.map(choice => "{chars[Int(choice) % chars.size]}").join("")
}

fn padded(cell: Str, before: [u8], after: [u8]) -> Text {
  "\"{spaces(before)}{cell}{spaces(after)}\""
}

test "no kind of space around a name, a reference or a heading matters" (
  before: List<u8>,
  after: List<u8>,
) {
  headings = ["item", "kind", "quantity", "amount", "reference"]
  name = padded("brown rice", before, after)
  reference = padded("D 1", before, after)
  items = read(
    headings.map(heading => padded(heading, before, after)).join(",")
      + "\n{name},delivery,10,20,{reference}\nbrown rice,sale,1,,\n{name},freight,,5,{reference}"
  )

  expect items.keys() == ["brown rice"]
  expect items.values()[0].map(entry => entry.movement)
    == [:delivery(10, 20, "D 1"), :sale(1), :freight(5, "D 1")]
}

test "a name or a freight bill's reference that's only spaces is refused" (choices: List<u8>) {
  blank = padded("", choices, [])
  expect read(header + "{blank},sale,1,,") fails csv.RecordError { column: "item", .. }
  expect read(header + "rice,freight,,5,{blank}") fails BadLine { line: 2, .. }
}

test "two other columns may have the same name" {
  items = read("date,item,kind,quantity,amount,date\n4 Jan,oil,sale,3,,6 Jan\n")
  expect items.get("oil") == [Entry { line: 2, movement: :sale(3) }]
}

// With so few headings, they often repeat. A heading may take two lines, as it can in a
// spreadsheet.
table Other | heading: Str | line_breaks: Int {
  note      | "note"       | 0
  loud_note | " NOTE"      | 0
  untitled  | ""           | 0
  numbered  | "1 note"     | 0
  wrapped   | "\"a,\nb\""  | 1
}

test "other columns never matter, whatever their names and places" (others: List<(Other, u8)>) {
  var headings: List<Text> = ["item", "kind", "quantity", "amount", "reference"]
  var cells: List<Text> = ["oil", "delivery", "3", "6", "D1"]
  for (other, place) in others {
    at = Int(place) % (cells.size + 1)
    headings.insert(at, other.heading)
    cells.insert(at, "7")
  }

  line = 2 + others.sum(((other, _)) => other.line_breaks)
  expect read("{headings.join(",")}\n{cells.join(",")}").values()
    == [[Entry { line, movement: :delivery(3, 6, "D1") }]]
}

test "a column that's used can't be repeated" {
  repeated = each("item", "Kind", " quantity", "AMOUNT", "reference")
  expect read("{repeated},{header}") fails csv.ParseError { line: 1, kind: :duplicate_column }
}

test "two names or references are the same just when they're spellings of one" (seed: u64) {
  var rng = random.new(seed)
  for one in distinct_names {
    for other in distinct_names {
      (first, second) = (respelled(one, edit rng), respelled(other, edit rng))
      (first_cell, second_cell) = (cell(first, edit rng), cell(second, edit rng))

      items = read(header + "{first_cell},sale,1,,\n{second_cell},sale,2,,")
      expect items.keys() == if one == other { [first] } else { [first, second] }

      entries = read(header + "x,delivery,1,1,{first_cell}\nx,freight,,1,{second_cell}").values()[0]
      expect (valuation.value(entries).steps.size catch _ { 0 }) == if one == other { 2 } else { 0 }
    }
  }
}

// With so few names, a list has repeats, and freight bills that are sound, unknown and ambiguous.
table Label | text: Str {
  accented  | "Vi\u{1ec7}t caf\u{e9}"
  spaced    | "brown rice"
  blank     | ""
}

table Cells | text: Str {
  delivery  | "delivery,3,10"
  sale      | "sale,2,"
  sent_back | "return,1,2"
  freight   | "freight,,5"
  empty     | ",,"
}

// Returns each item's books, or its refusal. Lines are left out, since a space may be a line break.
fn outcome(list: Str) -> List<Text> {
  reading = reading_of(list)
  if reading.mistake is some(mistake) { return [mistake.reason] }
  reading.items.map(((_, entries)) => {
    "{valuation.value(entries).steps.map(step => step.books)}" catch e { "{e.reason}" }
  })
}

test "no spelling changes a figure, or whether the list is accepted" (
  rows: List<(Label, Cells, Label)>,
  seed: u64,
) {
  var rng = random.new(seed), plain = "{header}", varied = "{header}"
  for (item, cells, reference) in rows {
    (name, number) = (respelled(item.text, edit rng), respelled(reference.text, edit rng))
    plain_row = "{item.text},{cells.text},{reference.text}\n"
    varied_row = "{cell(name, edit rng)},{cells.text},{cell(number, edit rng)}\n"
    expect outcome(varied + varied_row) == outcome(plain + plain_row)

    // A row that can't be read would hide all the later ones.
    _ = read(plain + plain_row) catch _ { continue }
    plain += plain_row
    varied += varied_row
  }
}

test "a bill's reference is spelled as on its own item's delivery" {
  items = read(
    header + "oil,delivery,1,1,D 1\nrice,sale,1,,D\t1\nrice,delivery,1,1,D  1\nrice,freight,,1,D 1"
  )
  expect items.values()[1][2].movement == :freight(1, "D  1")
}

test "a return keeps its reference just if an earlier delivery of its item has it" {
  ignored = each("", "\u{200b}", "CN12", "d 1", "D9", "D  2")
  items = read(
    header + """
      oil,delivery,1,1,D9
      rice,delivery,9,1,D 1
      rice,return,1,1, D\u{a0} 1
      rice,return,1,1,{ignored}
      rice,delivery,1,1,D 2
      """
  )

  expect items.values()[1].map(entry => entry.movement) == [
    :delivery(9, 1, "D 1"),
    :supplier_return(1, 1, "D 1"),
    :supplier_return(1, 1, ""),
    :delivery(1, 1, "D 2"),
  ]
}

type Places = Int where 0 <= it <= 6
type Fraction = Int where 0 <= it <= 99

// Each kind of row that has an amount, up to that cell.
table Priced | cells: Str {
  delivery   | "delivery,1"
  sent_back  | "return,1"
  freight    | "freight,"
}

fn amount_in(row: Priced, written: Str) -> Amount {
  match read(header + "rice,{row.cells},{written},D1").values()[0][0].movement {
    :delivery(_, amount, _) | :supplier_return(_, amount, _) | :freight(amount, _) => amount
    :sale(_) => panic("it isn't a sale")
  }
}

test "whole cents are read as written, with any number of places but three" (
  row: Priced,
  whole: u32,
  fraction: Fraction,
  places: Places,
) {
  digits = "{fraction.zero_pad(2)}0000".first_bytes(places)
  cents = Int(whole) * 100 + fraction - fraction % 10.pow(max(2 - places, 0))
  number = "{whole}.{digits}"
  for written in [number, "+{number}", "00{number}", " {number}\t", "\"{number}\""] {
    if places == 3 {
      expect amount_in(row, written) fails csv.RecordError { line: 2, column: "amount", .. }
    } else {
      expect amount_in(row, written).units == cents
    }
  }
}

test "an amount is never taken for a thousandth of itself" (row: Priced, high: u16, low: u16) {
  written = "{each("{high}", "-{high}", "")}.{Int(low % 1000).zero_pad(3)}"
  _ = amount_in(row, written) catch e {
    expect "{e}".contains("write 1500 or 1.50")
    return
  }

  panic("{written} was accepted")
}

// Reads a sale for each item and date.
fn dates_of(sales: [(Str, Str)]) -> List<Text> {
  rows = sales.map(((item, date)) => "{date},{item},sale,1,,\n").join("")
  entries = read("Date ,{header}{rows}", is_dated: true).values().flat_map(listed => listed)
  entries.map(entry => "{entry.date else panic("dates were asked for")}")
}

type Year = Int where 1968 <= it <= 2101
type Month = Int where 0 <= it <= 13

test "a date is a real day from 1970 to 2099" (drawn: Year, month: Month) {
  for year in [drawn, 1969, 1970, 2000, 2099, 2100] {
    days = [0, 31, if year % 4 == 0 { 29 } else { 28 }, 31, 30, 31, 30, 31, 31, 30, 31, 30, 31, 0]
    for day in [0, 1, 28, 29, 30, 31, 32] {
      written = "{year}-{month.zero_pad(2)}-{day.zero_pad(2)}"
      if 1970 <= year <= 2099 and 1 <= day <= days[month] {
        expect dates_of([("rice", written)]) == [written]
      } else {
        expect dates_of([("rice", written)]) fails BadLine { line: 2, .. }
      }
    }
  }
}

test "a date that's written another way is refused" {
  written = each(
    "",
    "2026-1-31",
    "2026-+1-31",
    "2026-01- 1",
    "26-01-31",
    "20260131",
    "2026/01/31",
    "31-01-2026",
    "2026-01-31T09:00",
    "2026-01-31\u{200b}",
  )
  expect dates_of([("rice", written)]) fails BadLine { line: 2, .. }
}

test "no kind of space around a date matters" (before: List<u8>, after: List<u8>) {
  expect dates_of([("rice", padded("2026-01-31", before, after))]) == ["2026-01-31"]
}

test "one item's dates may repeat but not go backwards, however it's spelled" {
  expect dates_of([("rice", "2026-02-03"), ("oil", "2025-01-10"), ("rice", "2026-02-03")])
    == ["2026-02-03", "2026-02-03", "2025-01-10"]
  expect dates_of([
    ("rice", "2026-02-01"),
    ("rice", "2026-02-03"),
    ("ri\u{ad}ce", each("2026-02-02", "2026-01-31", "2025-12-31")),
  ]) fails BadLine {
    line: 4,
    message: "date: can't be before this item's last, which is 2026-02-03",
  }
}

test "a dated list has one date column, and may have blank rows" {
  expect read(header, is_dated: true) fails BadLine {
    line: 1,
    message: "the header has no date column",
  }

  expect read("date,DATE,{header}", is_dated: true) fails csv.ParseError {
    line: 1,
    kind: :duplicate_column,
  }

  expect read("date,{header},,,,,\n", is_dated: true).is_empty()
}

// Each row has a ditto mark in any of the four columns that take text, or in none.
test "a list with ditto marks is refused, or has all of its movements" (seed: u64, gap: Bool) {
  var rng = random.new(seed)
  var columns: List<Str> = ["item", "reference", "date", "note", "kind", "quantity", "amount"]
  rng.shuffle(edit columns)
  for upper in 0..16 {
    for lower in 0..16 {
      marks: List<Int> = if gap { [upper, 0, lower] } else { [upper, lower] }
      list = "{columns.join(",")}\n" + marks.map(mark => ditto_row(columns, mark)).join("")
      items = read(list) catch _ {
        expect upper + lower > 0
        continue
      }

      expect items.values().sum(entries => entries.size) == marks.size
    }
  }
}

// Writes a sale, with a ditto mark in each column of text whose bit is set.
fn ditto_row(columns: [Str], marks: Int) -> Text {
  cells = columns.map(column => match column {
    "kind" => "sale"
    "quantity" => "1"
    "amount" => ""
    "item" if marks & 1 != 0 => "\""
    "reference" if marks & 2 != 0 => "\""
    "date" if marks & 4 != 0 => "\""
    "note" if marks & 8 != 0 => "\""
    else => "x"
  })

  "{cells.join(",")}\n"
}

type Commas = Int where 0 <= it <= 9

table Break | text: Str {
  unbroken  | " "
  lf        | "\n"
  cr_lf     | "\r\n"
  cr        | "\r"
}

// The cell is tried as the item, the reference, a note and the notes' heading.
test "a cell is refused just if it has a line break and a whole row's commas" (
  commas: (Commas, Commas),
  between: Break,
  more_columns: Commas,
) {
  text = "\"a{",".repeat(commas.0)}{between.text}{",".repeat(commas.1)}b\""
  rest = ",".repeat(more_columns)
  for place in 0..4 {
    cells = List.filled_by(4, at => if at == place { copy text } else { "x" })
    list = "item,kind,quantity,amount,reference,{cells[0]}{rest}\n"
      + "{cells[1]},sale,1,,{cells[2]},{cells[3]}{rest}\n"
    if between is :unbroken or commas.0 + commas.1 < 5 + more_columns {
      expect read(list).values().map(entries => entries[0].movement) == [:sale(1)]
    } else {
      expect outcome(list)[0].starts_with("a quote may have been left open")
      expect read(list) fails BadLine(bad) and bad.line == if place == 0 { 1 } else { 2 }
    }
  }
}

test "ditto marks that share a hidden row's commas between two cells are refused" {
  list = """
    item,kind,quantity,amount,reference,customer,note
    rice,sale,1,,,",urgent
    rice,sale,2,,",","
    """
  expect read(list) fails BadLine(bad) and bad.line == 2 and bad.message.contains("left open")

  in_header = "item,kind,quantity,amount,a,\",c\nrice,sale,2,,\",\",\""
  expect read(in_header) fails BadLine(bad) and bad.line == 1 and bad.message.contains("left open")
}

test "two notes may have a row's commas between them, if they hide no movement" {
  notes = each(`"a,b,|c,d,e","f,g,h"`, `"a,b,c,|delivery","d,e,f"`).replace("|", "\n")
  expect read("item,kind,quantity,amount,note,note\nrice,sale,1,,{notes}").values()
    == [[Entry { line: 2, movement: :sale(1) }]]
}

test "dittos in different columns are reported as an open quote, and not as a short row" {
  expect outcome("{header}rice,sale,\",,\nrice,sale,1,,\"")[0].contains("left open")
}

type Thousands = Int where 0 <= it <= 2_000
type Ones = Int where 1 <= it <= 999

test "a delivery that's written with commas and cents is refused, or read as it was meant" (
  quantity: (Thousands, Ones),
  amount: (Thousands, Ones),
  fraction: Fraction,
) {
  for units in [quantity.1, quantity.0 * 1000 + quantity.1] {
    for whole in [amount.1, amount.0 * 1000 + amount.1] {
      for ending in ["", ",", ",D1"] {
        row = "rice,delivery,{units.with_commas()},{whole.with_commas()}.{fraction.zero_pad(2)}"
        items = read(header + row + ending) catch _ { continue }
        expect items.values()[0][0].movement is :delivery(count, cost, _)
          and count == units
          and cost.units == whole * 100 + fraction
      }
    }
  }
}

table Number   | text: Str  | is_money: Bool {
  money        | "20.00"    | true
  zeros        | "000.00"   | true
  one_digit    | "5.25"     | true
  whole        | "1001"     | false
  one_place    | "2026.1"   | false
  three_places | "2026.001" | false
  no_whole     | ".50"      | false
  signed       | "-1.50"    | false
  lettered     | "D1.50"    | false
  letter_last  | "1.5a"     | false
  two_points   | "1.2.50"   | false
  spaced       | "1 000.00" | false
}

test "only a delivery with no point is refused for a reference that's money, however it's spelled" (
  row: Priced,
  number: Number,
  seed: u64,
) {
  var rng = random.new(seed)
  for amount in ["7", " 007 ", "7.", "7.0", "7.00"] {
    list = header + "rice,{row.cells},{amount},{cell(respelled(number.text, edit rng), edit rng)}"
    if row is :delivery and number.is_money and not amount.has('.') {
      expect read(list) fails BadLine(bad) and bad.line == 2 and bad.message.contains("comma")
    } else {
      expect read(list).size == 1
    }
  }
}

table BlankCell | text: Str {
  empty         | ""
  spaces        | " \t"
  other_spaces  | "\u{a0}\u{3000}"
  invisible     | "\u{200b}\u{ad}"
  quoted        | "\"\""
  two_lines     | "\" \n\""
}

// The header may be sound, or have a mistake of its own.
table Top   | start: Str {
  sound     | "item,"
  two_lines | "\"item\n\","
  misspelt  | "iten,"
  repeated  | "item,item,"
  unclosed  | "\"item,"
  stray     | "it\"em,"
  latin     | "item?,"
}

fn Reading.moved_down(take self, lines: Int) -> Reading {
  for edit item in @items {
    for edit entry in item.1 { entry.line += lines }
  }

  if edit @mistake is some(mistake) { mistake.line += lines }
  self
}

test "blank rows above the header change nothing but line numbers" (
  blanks: List<List<BlankCell>>,
  drawn: Top,
  rows: List<(Item, Written)>,
) {
  for top in [Top.sound, drawn] {
    list = concat([top.start.bytes.replace("?", [0xe9]), list_of(rows)["item,".size..]])
    for (mark, ending) in [("", "\n"), ("\u{feff}", "\r\n")] {
      above = blanks.map(cells => cells.map(cell => cell.text).join(",") + ending).join("")
      expect reading_of(concat([mark, above, list]))
        == reading_of(list).moved_down(above.count("\n"))
    }
  }
}
