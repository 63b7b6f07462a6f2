// These tests run the real main, and the real Python, on a simulated machine. Here are the
// command's input and output, and its summary and traces. command/ has a file for each other topic.
import server/scenarios { CommandResult, run_command, start_command }
import ./helpers { Event, compounding, header, mixed_list }
import ./movement { Books, Entry, Money, Movement }
import ./old_routine { OldRoutine }
import ./plain_report

pub const sample: Str = embed "../sample/movements.csv"
const summary: Str = embed "../sample/summary.txt"
const traces: Str = embed "../sample/traces.txt"

// Runs the tool on a machine that has `files`, with `input` as its standard input.
pub fn avgcost(args: Str, input: [u8] = [], files: [(Str, [u8])] = []) -> CommandResult {
  var ran = CommandResult {}
  scenarios.run(main, autostart: false, files: files, () => { ran = run_command(args, input) })
  ran
}

pub fn printed(tables: Str) -> CommandResult { CommandResult { stdout: "{tables}\n" } }

pub fn refused(message: Str) -> CommandResult {
  CommandResult { exit_code: 1, stderr: "avgcost: {message}\n" }
}

pub fn line_named(message: Str) -> Int? {
  (_, rest) = message.cut_text(", on line ")
  (try (try rest).words().first()).to_int()
}

test "the sample is valued from a file or from standard input" with scenarios {
  expect avgcost("in", files: [("in", sample)]) == CommandResult { stdout: summary }
  expect avgcost("", sample) == CommandResult { stdout: summary }
}

test "a file that can't be read as text is refused" with scenarios {
  expect avgcost("missing.csv")
    == CommandResult { exit_code: 2, stderr: "avgcost: \"missing.csv\": no such file or folder\n" }
  latin = concat([header, "caf", [0xe9], ",sale,1,,"])
  expect avgcost("in", files: [("in", latin)]) == refused("the list isn't UTF-8 text, on line 2")
  utf16: [u8] = [0xff, 0xfe, 'i', 0, '\r', 0, '\n', 0]
  expect avgcost("in", files: [("in", utf16)]) == refused("the list isn't UTF-8 text, on line 1")
}

test "a reader that goes away ends the tool with 141" with scenarios {
  scenarios.run(main, autostart: false, files: [("in", sample)], () => {
    process = start_command("in")
    process.close_output()
    expect process.wait_for_exit(1m) == 141
  })
}

test "a damaged list is valued or refused, with no panic" (position: u16, new_byte: u8?) {
  var input = copy sample.bytes
  index = Int(position) % input.size
  if new_byte is some(byte) { input[index] = byte } else { input.truncate(index) }
  items = compare_items(input) catch _ { return }
  _ = report.summary(items)
  for item in items { _ = report.trace_of(item) }
}

test "--trace adds a table for each item that diverges" with scenarios {
  expect avgcost("--trace in", files: [("in", sample)])
    == CommandResult { stdout: "{summary}\n{traces}" }
}

test "a trace shows each correction, rounded by its delivery's running total" with scenarios {
  list = header + """
    pins,sale,1,,
    pins,sale,1,,
    pins,sale,1,,
    pins,sale,2,,
    pins,delivery,3,10.00,
    pins,delivery,7,0.10,
    """
  expected = """
    Item   Routine  Quantity  Unit cost  Stock value  Goods gone  Money spent
    pins   old             5     2.0200        10.10        0.00
           new             5     0.0140         0.07       10.03        10.10
    Total  old                                 10.10        0.00
           new                                  0.07       10.03        10.10

    Item   First divergence                 Profit overstated then  At the end
    pins   line 6: delivery of 3 for 10.00                   10.00       10.03
    Total                                                                10.03

    Line  pins                                  Quantity  Old unit cost  New unit cost  Old gone  New gone  Profit overstated
       2  sale of 1                                   -1         0.0000         0.0000      0.00      0.00               0.00
       3  sale of 1                                   -2         0.0000         0.0000      0.00      0.00               0.00
       4  sale of 1                                   -3         0.0000         0.0000      0.00      0.00               0.00
       5  sale of 2                                   -5         0.0000         0.0000      0.00      0.00               0.00
     * 6  delivery of 3 for 10.00                     -2        -5.0000         0.0000      0.00     10.00              10.00
            corrects 1 of line 2: 0.00 to 3.33
            corrects 1 of line 3: 0.00 to 3.34
            corrects 1 of line 4: 0.00 to 3.33
       7  delivery of 7 for 0.10                       5         2.0200         0.0140      0.00     10.03              10.03
            corrects 2 of line 5: 0.00 to 0.03
    """
  expect avgcost("--trace", list) == printed(expected)
}

test "a list with no movements has totals of zero" with scenarios {
  expect avgcost("", header).stdout
    .words()
    .list()
    .join(" ")
    .contains("Total old 0.00 0.00 new 0.00 0.00 0.00")
}

test "old figures that overflow are marked, and the new ones are printed" with scenarios {
  list = header
    + "x,sale,1000,,\nx,delivery,1001,1001,\n"
    + "x,sale,1000,,\nx,delivery,1000,1000,\n".repeat(10)
  words = avgcost("", list).stdout.words().list().join(" ")
  expect words.contains("x old {"too large ".repeat(4)}new 1 1.0000 1.00 11,000.00 11,001.00")
  expect words.ends_with(
    "x line 3: delivery of 1,001 for 1,001.00 1,000.00 too large Total too large"
  )

  traced = avgcost("--trace", list).stdout.words().list().join(" ")
  expect traced.contains("23 delivery of 1,000 for 1,000.00 1 too large 1.0000 too large 11,000.00")
}

test "one item's overflow hides the old totals, but not another item's lines" with scenarios {
  list = header
    + "x,sale,1000,,\nx,delivery,1001,1001.00,\n"
    + "x,sale,1000,,\nx,delivery,1000,1000.00,\n".repeat(7)
    + "oil,delivery,4,10.00,\n"
  expected = """
    Item   Routine   Quantity  Unit cost  Stock value  Goods gone  Money spent
    x      old      too large  too large    too large   too large
           new              1     1.0000         1.00    8,000.00     8,001.00
    oil    old              4     2.5000        10.00        0.00
           new              4     2.5000        10.00        0.00        10.00
    Total  old                              too large   too large
           new                                  11.00    8,000.00     8,011.00

    Item   First divergence                        Profit overstated then  At the end
    x      line 3: delivery of 1,001 for 1,001.00                1,000.00   too large
    oil    none
    Total                                                                   too large
    """
  expect avgcost("", list) == printed(expected)
}

fn check_printed(items: [List<Event>]) {
  (list, by_item) = mixed_list(items)
  expected = plain_report.lines(by_item.map((name, entries) => Comparison {
    name,
    entries,
    steps: valuation.value(entries).steps,
    unsettled: valuation.value(entries).unsettled,
    old_books: OldRoutine.value(entries.map(entry => entry.movement)),
  }))

  ran = avgcost("--trace", list)
  expect ran.exit_code == 0 and ran.stderr == ""
  expect plain_report.without_layout(ran.stdout) == expected
}

test "every figure that's printed is the valuations' own" (items: [List<Event>; 3]) with scenarios {
  check_printed(items)
}

test "each figure is printed until it's too large" with scenarios {
  check_printed(List.filled(6, compounding(each(16..=21))))
}

test "the new figures are printed as they are, whatever Python answers" (
  items: [List<Event>; 3],
  answers: [List<Books>; 3],
) {
  (list, by_item) = mixed_list(items)
  var expected = List<Comparison>()
  for name, entries in by_item {
    old_books = answers[expected.size].first_items(entries.size)
    OldRoutine.value.answer_next(old_books)
    valuation.Valuation { steps, unsettled } = valuation.value(entries)
    expected.push(Comparison { name, entries, steps, unsettled, old_books })
  }

  compared = compare_items(list)
  text = report.summary(compared) + compared.filter_map(item => report.trace_of(item)).join("")
  expect plain_report.without_layout(text) == plain_report.lines(expected)
}
