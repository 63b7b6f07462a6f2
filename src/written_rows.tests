// Writes lists from generated rows, which may be sound or mistaken.
import ./helpers { header }

// What a row may be, and its message if that's a mistake. Whether a freight bill, a return or a
// huge delivery is one depends on the item's rows above it. These lists have a sound header and no
// dates, so mistakes in those are left to other tests.
pub table Written | cells: Str                        | mistake: Str {
  sale            | "sale,1,,"                        | ""
  two_lines       | "sale,1,,\"a\nb\""                | ""
  after_gap       | "sale,1,,\r\n"                    | ""
  delivery        | "delivery,1,0,D"                  | ""
  freight         | "freight,,0,D"                    | ""
  sent_back       | "return,1,0,D"                    | ""
  huge            | "delivery,5000000000000000000,0," | ""
  bad_kind        | "theft,1,,"                       | "kind: must be"
  bad_quantity    | "sale,x,,"                        | "quantity: must be a whole number"
  three_places    | "return,1,1.500,"                 | "amount: three digits after the point"
  split_number    | "delivery,10,1,000.00"            | "a number may have a comma in it"
  misused         | "sale,1,1,"                       | "a sale needs a quantity, and no amount"
  short           | "sale"                            | "a row has a different number of cells"
  stray_quote     | "sale,1,,a\"b"                    | "an unquoted cell contains a quote"
  after_quote     | "sale,1,,\"a\nb\"c"               | "there's text after a cell's closing"
  hidden_row      | "sale,1,,\"\nrice,sale,2,,\""     | "a quote may have been left open"
  bare_cr         | "sale,1,,a\rb"                    | "a CR isn't followed by an LF"
  latin           | "sale,1,,?"                       | "the list isn't UTF-8 text"
  latin_below     | "sale,1,,\"a\n?\""                | "the list isn't UTF-8 text"
}

pub type Item = rice | oil | salt

// Each ? becomes a byte that isn't UTF-8.
pub fn list_of(rows: [(Item, Written)]) -> List<u8> {
  text = header + rows.map(((item, written)) => "{item.name},{written.cells}\n").join("")
  text.bytes.replace("?", [0xe9])
}
