// Gets sound rows out of CSV, with their cells under the names of their columns. What a row means
// is left to the caller.
import csv
import unicode
import ./names

pub data BadLine { line: Int, message: Text }

// What a list should hold, all in lowercase. Columns that aren't named here are ignored.
pub data Layout {
  required: List<Text>,
  optional: List<Text>,
  keywords: List<Text>,  // The header and every row have a cell that's one of these.
}

// Hands over each row below the header, and fails at the first that isn't sound. So a mistake that
// `handle` finds is never hidden by one further down.
pub fn for_each<E>(list: [u8], layout: Layout, handle: fn(csv.Reader) fails E) {
  checks = Checks {
    layout,
    not_utf8_line: list.find_invalid_utf8().map(at => 1 + list[..at].count(byte => byte == '\n')),
  }

  text = with_plain_header(list.utf8_lossy(), checks)
  var reader = csv.named_reader(text, ',')
  if layout.required.first_where(column => not reader.names.has(column)) is some(missing) {
    fail BadLine { line: reader.line, message: "the header has no {missing} column" }
  }

  while checks.next_row(edit reader) {
    checks.refuse_hidden_row(reader, reader.names.size)
    handle(reader)
  }
}

// Finds the header, below any blank rows, and rewrites it as a named reader needs it. Empty lines,
// which that counts and skips, keep every row on its own line.
fn with_plain_header(text: Str, checks: Checks) -> Text {
  var reader = csv.reader(text, ',')
  while checks.next_row(edit reader) {
    if reader.row.all(cell => names.is_blank(cell)) { continue }
    checks.refuse_hidden_row(reader, reader.row.size)

    header = checks.layout.column_names(reader.row).join(",")
    (above, below) = (reader.line - 1, last_line(reader) - reader.line)
    return "{"\n".repeat(above)}{header}\n{"\n".repeat(below)}{after_lines(text, last_line(reader))}"
  }

  ""
}

// A named reader refuses any repeated name, so each ignored column is named by its position.
fn Layout.column_names(self, headings: [Text]) -> List<Text> {
  List.filled_by(headings.size, at => {
    name = plain_word(headings[at])
    if @required.has(name) or @optional.has(name) { name } else { "{at}" }
  })
}

fn plain_word(cell: Str) -> Text { unicode.trim(cell).lower_ascii() }

fn last_line(reader: csv.Reader) -> Int { reader.line + reader.row.sum(cell => cell.count("\n")) }

fn after_lines(text: Str, count: Int) -> Str {
  var rest = text
  for _ in 0..count { rest = rest.cut('\n').1 else "" }
  rest
}

// What each row is checked against, and the header too. Bytes that aren't UTF-8 are replaced before
// the list is parsed, and refused when their row's turn comes.
type Checks { layout: Layout, not_utf8_line: Int? }

// A mistake is named by its row's first line. The reader only notices a quote that was left open at
// the next quote, which may be far below.
fn Checks.next_row(self, edit reader: csv.Reader) -> Bool {
  has_row = reader.next() catch e {
    if @not_utf8_line == reader.line { fail not_utf8(reader.line) }
    if e.kind is :wrong_cell_count { @refuse_hidden_row(reader, reader.names.size) }
    fail csv.ParseError { ..e, line: reader.line }
  }

  if @not_utf8_line is some(line) and line <= last_line(reader) { fail not_utf8(reader.line) }
  has_row
}

fn not_utf8(line: Int) -> BadLine { BadLine { line, message: "the list isn't UTF-8 text" } }

// CSV takes two stray quotes, such as ditto marks, for the ends of one cell. The rows between them
// would be lost in it.
fn Checks.refuse_hidden_row(self, reader: csv.Reader, columns: Int) {
  if has_hidden_row(reader.row, columns - 1, @layout.keywords) {
    fail BadLine {
      line: reader.line,
      message: "a quote may have been left open, since the row has a line break and commas for "
        + "another row",
    }
  }
}

fn has_hidden_row(cells: [Text], row_commas: Int, keywords: [Text]) -> Bool {
  if not cells.any(cell => has_line_break(cell)) { return false }
  if cells.any(cell => has_line_break(cell) and cell.count(",") >= row_commas) { return true }

  // More than two stray quotes can share the hidden row's commas between several cells.
  lines = cells.join(",").replace("\r", "\n")
  lines.split('\n').filter(line => looks_like_row(line, row_commas, keywords)).size > 1
}

fn looks_like_row(line: Str, row_commas: Int, keywords: [Text]) -> Bool {
  line.count(",") >= row_commas and line.split(',').any(cell => keywords.has(plain_word(cell)))
}

fn has_line_break(cell: Str) -> Bool { cell.has('\n') or cell.has('\r') }
