const header = "item,kind,quantity,amount,reference\n"

test "each item gets its own entries, with their lines" {
  items = read(
    header + """
      rice,delivery,10,20.50,D1
      oil,sale,3,,

      rice,return,2,4,
      ,,,,
      rice,freight,,1.5,D1
      """
  )

  expect items.keys() == ["rice", "oil"]
  expect items.get("oil") == [Entry { line: 3, movement: :sale(3) }]
  expect items.get("rice") == [
    Entry { line: 2, movement: :delivery(10, 20.50, "D1") },
    Entry { line: 5, movement: :supplier_return(2, 4) },
    Entry { line: 7, movement: :freight(1.50, "D1") },
  ]
}

test "columns are found by name, and spaces and other columns are ignored" {
  items = read("Date, Amount, Quantity, Kind, Item\r\n2027-01-04, , 3, sale, oil \r\n")
  expect items.get("oil") == [Entry { line: 2, movement: :sale(3) }]
}

test "a header alone has no items, and a missing column is refused" {
  expect read(header).is_empty()
  expect read("") fails BadLine { line: 1, message: "the header has no item column" }
  expect read("item,kind,quantity") fails BadLine { message: "the header has no amount column", .. }
}

test "a row has to have just the numbers that its kind takes" {
  row = each(
    "rice,delivery,1,,",
    "rice,delivery,,1,",
    "rice,sale,1,5,",
    "rice,sale,,,",
    "rice,return,1,,",
    "rice,freight,1,5,D1",
    "rice,freight,,5,",
  )
  expect read(header + row) fails BadLine { line: 2, .. }
}

test "a bad cell is refused, and never rounded" {
  expect read(header + " ,sale,1,,") fails csv.RecordError { line: 2, column: "item", .. }
  expect read(header + "rice,theft,1,,") fails csv.RecordError { column: "kind", .. }
  expect read(
    header + "rice,sale,{each("0", "-1", "1.5", "9223372036854775808")},,"
  ) fails csv.RecordError { column: "quantity", .. }
  expect read(
    header + "rice,delivery,1,{each("-1", "1.005", "$2", "1e30")},"
  ) fails csv.RecordError { column: "amount", .. }
  expect read(header + "rice,delivery,1,1,000.00,D1") fails csv.ParseError { line: 2, .. }
}

test "a no-break space after a name doesn't make another item" {
  items = read(header + "rice,delivery,10,20,\nrice\u{a0},sale,10,,\n")
  expect items.keys() == ["rice"]
}

// This draws from all that Unicode calls white space.
fn spaces(choices: [u8]) -> Text {
  kinds = "\t\n\u{b}\u{c}\r \u{85}\u{a0}\u{1680}\u{2000}\u{2001}\u{2002}\u{2003}\u{2004}\u{2005}"
    + "\u{2006}\u{2007}\u{2008}\u{2009}\u{200a}\u{2028}\u{2029}\u{202f}\u{205f}\u{3000}"
  chars = kinds.char_list()
  choices.map(choice => "{chars[Int(choice) % chars.size]}").join("")
}

fn padded(cell: Str, before: [u8], after: [u8]) -> Text {
  "\"{spaces(before)}{cell}{spaces(after)}\""
}

test "no kind of space around a name, a reference or a heading matters" (
  before: List<u8>,
  after: List<u8>,
) {
  headings = ["item", "kind", "quantity", "amount", "reference"]
  name = padded("brown rice", before, after)
  reference = padded("D 1", before, after)
  items = read(
    headings.map(heading => padded(heading, before, after)).join(",")
      + "\n{name},delivery,10,20,{reference}\nbrown rice,sale,1,,\n{name},freight,,5,{reference}"
  )

  expect items.keys() == ["brown rice"]
  expect items.values()[0].map(entry => entry.movement)
    == [:delivery(10, 20, "D 1"), :sale(1), :freight(5, "D 1")]
}

test "a name or a freight bill's reference that's only spaces is refused" (choices: List<u8>) {
  blank = padded("", choices, [])
  expect read(header + "{blank},sale,1,,") fails csv.RecordError { column: "item", .. }
  expect read(header + "rice,freight,,5,{blank}") fails BadLine { line: 2, .. }
}

test "two other columns may have the same name" {
  items = read("date,item,kind,quantity,amount,date\n4 Jan,oil,sale,3,,6 Jan\n")
  expect items.get("oil") == [Entry { line: 2, movement: :sale(3) }]
}

// With so few headings, they often repeat. A heading may take two lines, as it can in a
// spreadsheet.
table Other | heading: Str | line_breaks: Int {
  note      | "note"       | 0
  loud_note | " NOTE"      | 0
  untitled  | ""           | 0
  numbered  | "1 note"     | 0
  wrapped   | "\"a,\nb\""  | 1
}

test "other columns never matter, whatever their names and places" (others: List<(Other, u8)>) {
  var headings: List<Text> = ["item", "kind", "quantity", "amount", "reference"]
  var cells: List<Text> = ["oil", "delivery", "3", "6", "D1"]
  for (other, place) in others {
    at = Int(place) % (cells.size + 1)
    headings.insert(at, other.heading)
    cells.insert(at, "7")
  }

  line = 2 + others.sum(((other, _)) => other.line_breaks)
  expect read("{headings.join(",")}\n{cells.join(",")}").values()
    == [[Entry { line, movement: :delivery(3, 6, "D1") }]]
}

test "a column that's used can't be repeated" {
  repeated = each("item", "Kind", " quantity", "AMOUNT", "reference")
  expect read("{repeated},{header}") fails csv.ParseError { line: 1, kind: :duplicate_column }
}
