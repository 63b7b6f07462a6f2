// These tests run the real main, and the real Python, on a simulated machine.
import server/scenarios { CommandResult, run_command, start_command }
import ./helpers { Event, compounding, csv_cells, dated_header, header, mixed_list, movements_of }
import ./movement { Books, Entry, Money, Movement }
import ./old_routine { OldRoutine }
import ./plain_report

pub const sample: Str = embed "../sample/movements.csv"
const summary: Str = embed "../sample/summary.txt"
const traces: Str = embed "../sample/traces.txt"

// Runs the tool on a machine that has `files`, with `input` as its standard input.
pub fn avgcost(args: Str, input: [u8] = [], files: [(Str, [u8])] = []) -> CommandResult {
  var ran = CommandResult {}
  scenarios.run(main, autostart: false, files: files, () => { ran = run_command(args, input) })
  ran
}

pub fn printed(tables: Str) -> CommandResult { CommandResult { stdout: "{tables}\n" } }

pub fn refused(message: Str) -> CommandResult {
  CommandResult { exit_code: 1, stderr: "avgcost: {message}\n" }
}

pub fn line_named(message: Str) -> Int? {
  (_, rest) = message.cut_text(", on line ")
  (try (try rest).words().first()).to_int()
}

test "the sample is valued from a file or from standard input" with scenarios {
  expect avgcost("in", files: [("in", sample)]) == CommandResult { stdout: summary }
  expect avgcost("", sample) == CommandResult { stdout: summary }
}

test "--trace adds a table for each item that diverges" with scenarios {
  expect avgcost("--trace in", files: [("in", sample)])
    == CommandResult { stdout: "{summary}\n{traces}" }
}

test "a list with no movements has totals of zero" with scenarios {
  expect avgcost("", header).stdout
    .words()
    .list()
    .join(" ")
    .contains("Total old 0.00 0.00 new 0.00 0.00 0.00")
}

test "old figures that overflow are marked, and the new ones are printed" with scenarios {
  list = header
    + "x,sale,1000,,\nx,delivery,1001,1001,\n"
    + "x,sale,1000,,\nx,delivery,1000,1000,\n".repeat(10)
  words = avgcost("", list).stdout.words().list().join(" ")
  expect words.contains("x old {"too large ".repeat(4)}new 1 1.0000 1.00 11,000.00 11,001.00")
  expect words.ends_with(
    "x line 3: delivery of 1,001 for 1,001.00 1,000.00 too large Total too large"
  )

  traced = avgcost("--trace", list).stdout.words().list().join(" ")
  expect traced.contains("23 delivery of 1,000 for 1,000.00 1 too large 1.0000 too large 11,000.00")
}

test "a file that can't be read as text is refused" with scenarios {
  expect avgcost("x")
    == CommandResult { exit_code: 2, stderr: "avgcost: \"x\": no such file or folder\n" }
  latin = concat([header, "caf", [0xe9], ",sale,1,,"])
  expect avgcost("in", files: [("in", latin)]) == refused("the list isn't UTF-8 text, on line 2")
  utf16: [u8] = [0xff, 0xfe, 'i', 0, '\r', 0, '\n', 0]
  expect avgcost("in", files: [("in", utf16)]) == refused("the list isn't UTF-8 text, on line 1")
}

test "a damaged list is valued or refused, with no panic" (position: u16, new_byte: u8?) {
  var input = copy sample.bytes
  index = Int(position) % input.size
  if new_byte is some(byte) { input[index] = byte } else { input.truncate(index) }
  items = compare_items(input) catch _ { return }
  _ = report.summary(items)
  for item in items { _ = report.trace_of(item) }
}

test "a reader that goes away ends the tool with 141" with scenarios {
  scenarios.run(main, autostart: false, files: [("in", sample)], () => {
    process = start_command("in")
    process.close_output()
    expect process.wait_for_exit(1m) == 141
  })
}

fn check_printed(items: [List<Event>]) {
  (list, by_item) = mixed_list(items)
  expected = plain_report.lines(by_item.map((name, entries) => Comparison {
    name,
    entries,
    steps: valuation.value(entries).steps,
    unsettled: valuation.value(entries).unsettled,
    old_books: OldRoutine.value(entries.map(entry => entry.movement)),
  }))

  ran = avgcost("--trace", list)
  expect ran.exit_code == 0 and ran.stderr == ""
  expect plain_report.without_layout(ran.stdout) == expected
}

test "every figure that's printed is the valuations' own" (items: [List<Event>; 3]) with scenarios {
  check_printed(items)
}

test "each figure is printed until it's too large" with scenarios {
  check_printed(List.filled(6, compounding(each(16..=21))))
}

test "the new figures are printed as they are, whatever Python answers" (
  items: [List<Event>; 3],
  answers: [List<Books>; 3],
) {
  (list, by_item) = mixed_list(items)
  var expected = List<Comparison>()
  for name, entries in by_item {
    old_books = answers[expected.size].first_items(entries.size)
    OldRoutine.value.answer_next(old_books)
    valuation.Valuation { steps, unsettled } = valuation.value(entries)
    expected.push(Comparison { name, entries, steps, unsettled, old_books })
  }

  compared = compare_items(list)
  text = report.summary(compared) + compared.filter_map(item => report.trace_of(item)).join("")
  expect plain_report.without_layout(text) == plain_report.lines(expected)
}

// A return may have a credit note's number, another item's delivery's, or a later delivery's in
// another spelling.
test "a return's reference changes nothing unless it names an earlier delivery" (
  events: [Event; 12],
) with scenarios {
  top = "{dated_header}2026-01-01,oil,delivery,1,1,oil 1\n"
  var blank = copy top, noted = copy top
  movements = movements_of(events)
  for at, moved in movements {
    row = "2026-{(at + 1).zero_pad(2)}-15,rice,{csv_cells(moved)}"
    blank += "{row}\n"
    noted += row
    if moved is :supplier_return(_, _, "") {
      later = movements[at..].filter_map(next => {
        :delivery(_, _, reference) = next else return none
        "\u{200b}{reference}"
      })

      noted += (later.first() else if at % 2 == 0 { "CN12" } else { "oil 1" })
    }

    noted += "\n"
  }

  ran = avgcost("--months --trace", blank)
  expect ran.exit_code == 0 and avgcost("--months --trace", noted) == ran
}

test "a late delivery's correction is moved to its sale's month" with scenarios {
  list = dated_header + """
    2026-01-05,rice,delivery,10,20.00,
    2026-01-20,rice,sale,70,,
    2026-02-02,rice,sale,40,,
    2026-02-03,rice,delivery,101,303.00,
    """
  expected = """
    Item   Routine  Quantity  Unit cost  Stock value  Goods gone  Money spent
    rice   old             1   103.0000       103.00      220.00
           new             1     3.0000         3.00      320.00       323.00
    Total  old                                103.00      220.00
           new                                  3.00      320.00       323.00

    Item   First divergence                    Profit overstated then  At the end
    rice   line 5: delivery of 101 for 303.00                  100.00      100.00
    Total                                                                  100.00

    Month    Money spent  Stock value  Goods gone   Moved  Restated gone  Old gone  Profit overstated
    2026-01        20.00      -120.00      140.00   60.00         200.00    140.00              60.00
    2026-02       303.00         3.00      180.00  -60.00         120.00     80.00              40.00
    Total         323.00                   320.00    0.00         320.00    220.00             100.00

    Line  Date        Item  Kind      Belongs to  Posted to  Amount
       5  2026-02-03  rice  delivery  2026-01     2026-01     60.00
    """
  expect avgcost("--months", list) == printed(expected)
}

test "freight is moved to the months in which its units left" with scenarios {
  list = dated_header + """
    2025-11-28,oil,sale,1,,
    2025-12-01,oil,delivery,4,40.00,D1
    2025-12-09,oil,delivery,4,40.00,D2
    2025-12-15,oil,return,1,10.00,
    2026-02-02,oil,sale,1,,
    2026-02-20,oil,freight,,10.01,D1
    2026-02-20,oil,freight,,8.00,D2
    """
  expected = """
    Item   Routine  Quantity  Unit cost  Stock value  Goods gone  Money spent
    oil    old             5    15.2680        76.34       11.67
           new             5    12.1000        60.50       27.51        88.01
    Total  old                                 76.34       11.67
           new                                 60.50       27.51        88.01

    Item   First divergence                 Profit overstated then  At the end
    oil    line 3: delivery of 4 for 40.00                   10.00       15.84
    Total                                                                15.84

    Month    Money spent  Stock value  Goods gone  Moved  Restated gone  Old gone  Profit overstated
    2025-11         0.00         0.00        0.00  12.50          12.50      0.00              12.50
    2025-12        70.00        60.00       10.00  -7.49           2.51      0.00               2.51
    2026-01         0.00        60.00        0.00   0.00           0.00      0.00               0.00
    2026-02        18.01        60.50       17.51  -5.01          12.50     11.67               0.83
    Total          88.01                    27.51   0.00          27.51     11.67              15.84

    Line  Date        Item  Kind      Belongs to  Posted to  Amount
       3  2025-12-01  oil   delivery  2025-11     2025-11     10.00
       7  2026-02-20  oil   freight   2025-11     2025-11      2.50
       7  2026-02-20  oil   freight   2025-12     2025-12      2.51
    """
  expect avgcost("--months", list) == printed(expected)
}

test "a cost for a closed month is posted to the earliest open one" with scenarios {
  list = dated_header + """
    2026-01-05,rice,delivery,10,1000.00,D1
    2026-01-31,rice,sale,10,,
    2026-02-10,rice,freight,,10.00,D1
    2026-02-11,rice,freight,,20.00,D1
    2026-04-10,rice,freight,,40.00,D1
    """
  expected = """
    Item   Routine  Quantity  Unit cost  Stock value  Goods gone  Money spent
    rice   old             0          -        70.00    1,000.00
           new             0          -         0.00    1,070.00     1,070.00
    Total  old                                 70.00    1,000.00
           new                                  0.00    1,070.00     1,070.00

    Item   First divergence                Profit overstated then  At the end
    rice   line 4: freight of 10.00 on D1                   10.00       70.00
    Total                                                               70.00

    Month    Money spent  Stock value  Goods gone   Moved  Restated gone  Old gone  Profit overstated
    2026-01     1,000.00         0.00    1,000.00   10.00       1,010.00  1,000.00              10.00
    2026-02        30.00         0.00       30.00  -10.00          20.00      0.00              20.00
    2026-03         0.00         0.00        0.00   40.00          40.00      0.00              40.00
    2026-04        40.00         0.00       40.00  -40.00           0.00      0.00               0.00
    Total       1,070.00                 1,070.00    0.00       1,070.00  1,000.00              70.00

    Line  Date        Item  Kind     Belongs to  Posted to  Amount
       4  2026-02-10  rice  freight  2026-01     2026-01     10.00
       5  2026-02-11  rice  freight  2026-01     2026-02     20.00
       6  2026-04-10  rice  freight  2026-01     2026-03     40.00
    """
  expect avgcost("--months --close 10", list) == printed(expected)
}

test "a mistake in a date is only a mistake with --months" with scenarios {
  backwards = dated_header + """
    2026-02-03,rice,delivery,10,20.00,
    2026-01-10,oil,sale,1,,
    2026-02-02,rice,sale,1,,
    2026-02-04,rice,sale,x,,
    """
  unreal = dated_header + "2026-02-28,rice,delivery,10,20.00,\n2026-02-29,rice,sale,1,,\n"
  expect avgcost("--months", backwards)
    == refused("date: can't be before this item's last, which is 2026-02-03, on line 4")
  expect avgcost("", backwards) == refused("quantity: must be a whole number, on line 5")
  expect avgcost("--months", unreal)
    == refused("date: must be a real day from 1970 to 2099, written like 2026-01-31, on line 3")
  expect avgcost("", unreal).exit_code == 0
  expect avgcost("--months", header + "rice,delivery,10,20.00,\n")
    == refused("the header has no date column, on line 1")
}

test "a bad date doesn't hide an item's mistake above it" with scenarios {
  list = dated_header + "2026-02-03,rice,freight,,1,D1\n{each("2026-02-02", "x")},rice,sale,1,,\n"
  expect avgcost("--months", list)
    == refused("no earlier delivery of this item has that reference, on line 2")
}

test "--close needs --months, and a day from 0 to 28" with scenarios {
  list = dated_header + "2026-02-28,rice,delivery,10,20.00,\n"
  for (args, message) in [
    ("--close 10", "--close needs --months"),
    ("--close 0", "--close needs --months"),
    ("--months --close 29", "must be from 0 to 28"),
    ("--months --close -1", "must be from 0 to 28"),
    ("--months --close 1.5", "--close"),
    ("--months --close", "--close"),
  ] {
    ran = avgcost(args, list)
    expect ran.exit_code == 2 and ran.stdout == "" and ran.stderr.contains(message)
  }
}

test "an empty list's months have only their Total line" with scenarios {
  expected = """
    Month  Money spent  Stock value  Goods gone  Moved  Restated gone  Old gone  Profit overstated
    Total         0.00                     0.00   0.00           0.00      0.00               0.00
    """
  expect avgcost("--months", dated_header).stdout
    == "{avgcost("", dated_header).stdout}\n{expected}\n"
}

test "unsettled sales and returns are listed before the traces" with scenarios {
  list = dated_header + """
    2024-02-01,salt,delivery,10,10.00,
    2024-02-29,salt,sale,20,,
    2024-03-01,salt,sale,5,,
    2024-03-01,salt,delivery,4,8.00,
    2024-01-15,tea,delivery,2,6.00,
    2024-01-16,tea,return,3,9.00,
    """
  expected = """
    Item   Routine  Quantity  Unit cost  Stock value  Goods gone  Money spent
    salt   old           -11     0.6364        -7.00       25.00
           new           -11     1.0000       -11.00       29.00        18.00
    tea    old            -1     3.0000        -3.00        0.00
           new            -1     3.0000        -3.00        0.00        -3.00
    Total  old                                -10.00       25.00
           new                                -14.00       29.00        15.00

    Item   First divergence                Profit overstated then  At the end
    salt   line 5: delivery of 4 for 8.00                    4.00        4.00
    tea    none
    Total                                                                4.00

    Month    Money spent  Stock value  Goods gone  Moved  Restated gone  Old gone  Profit overstated
    2024-01        -3.00        -3.00        0.00   0.00           0.00      0.00               0.00
    2024-02        10.00       -13.00       20.00   0.00          20.00     20.00               0.00
    2024-03         8.00       -14.00        9.00   0.00           9.00      5.00               4.00
    Total          15.00                    29.00   0.00          29.00     25.00               4.00

    Line  Date        Item  Kind      Belongs to  Posted to  Amount
       5  2024-03-01  salt  delivery  2024-02     2024-03      4.00

    Line  Date        Item  Unsettled  Provisional cost
       3  2024-02-29  salt          6              6.00
       4  2024-03-01  salt          5              5.00
       7  2024-01-16  tea           1              3.00

    Line  salt                                  Quantity  Old unit cost  New unit cost  Old gone  New gone  Profit overstated
       2  delivery of 10 for 10.00                    10         1.0000         1.0000      0.00      0.00               0.00
       3  sale of 20                                 -10         1.0000         1.0000     20.00     20.00               0.00
       4  sale of 5                                  -15         1.0000         1.0000     25.00     25.00               0.00
     * 5  delivery of 4 for 8.00                     -11         0.6364         1.0000     25.00     29.00               4.00
            corrects 4 of line 3: 4.00 to 8.00
    """
  expect avgcost("--months --close 0 --trace", list) == printed(expected)
}

test "a delivery that's sent back by its number shows no profit" with scenarios {
  list = header + """
    rice,delivery,100,100.00,D1
    rice,delivery,10,1000.00,D2
    rice,return,10,1000.00,D2
    rice,sale,40,,
    """
  expected = """
    Item   Routine  Quantity  Unit cost  Stock value  Goods gone  Money spent
    rice   old            60     1.0000        60.00       40.00
           new            60     1.0000        60.00       40.00       100.00
    Total  old                                 60.00       40.00
           new                                 60.00       40.00       100.00

    Item   First divergence  Profit overstated then  At the end
    rice   none
    Total                                                  0.00
    """
  expect avgcost("", list) == printed(expected)
}

test "a return is described with its delivery's reference, and takes none of the freight"
    with scenarios {
  list = header + """
    oil,delivery,20,40.00,D1
    oil,delivery,10,60.00,PO 7
    oil,freight,,3.00,PO 7
    oil,return,4,20.00, PO  7\u{20}
    oil,sale,13,,
    """
  expected = """
    Item   Routine  Quantity  Unit cost  Stock value  Goods gone  Money spent
    oil    old            13     3.1923        41.50       41.50
           new            13     3.0385        39.50       43.50        83.00
    Total  old                                 41.50       41.50
           new                                 39.50       43.50        83.00

    Item   First divergence                       Profit overstated then  At the end
    oil    line 5: return of 4 for 20.00 on PO 7                    4.00        2.00
    Total                                                                       2.00

    Line  oil                            Quantity  Old unit cost  New unit cost  Old gone  New gone  Profit overstated
       2  delivery of 20 for 40.00             20         2.0000         2.0000      0.00      0.00               0.00
       3  delivery of 10 for 60.00             30         3.3333         3.3333      0.00      0.00               0.00
       4  freight of 3.00 on PO 7              30         3.4333         3.4333      0.00      0.00               0.00
     * 5  return of 4 for 20.00 on PO 7        26         3.1923         3.0385      0.00      4.00               4.00
       6  sale of 13                           13         3.1923         3.0385     41.50     43.50               2.00
    """
  expect avgcost("--trace", list) == printed(expected)
}

test "several returns against one delivery round their running total" with scenarios {
  list = header + """
    tea,delivery,10,10.00,D1
    tea,delivery,3,10.00,D2
    tea,return,1,3.00,D2
    tea,return,1,3.00,D2
    tea,return,1,3.00,D2
    """
  expected = """
    Item   Routine  Quantity  Unit cost  Stock value  Goods gone  Money spent
    tea    old            10     1.1000        11.00        0.00
           new            10     1.0000        10.00        1.00        11.00
    Total  old                                 11.00        0.00
           new                                 10.00        1.00        11.00

    Item   First divergence                    Profit overstated then  At the end
    tea    line 4: return of 1 for 3.00 on D2                    0.33        1.00
    Total                                                                    1.00

    Line  tea                         Quantity  Old unit cost  New unit cost  Old gone  New gone  Profit overstated
       2  delivery of 10 for 10.00          10         1.0000         1.0000      0.00      0.00               0.00
       3  delivery of 3 for 10.00           13         1.5385         1.5385      0.00      0.00               0.00
     * 4  return of 1 for 3.00 on D2        12         1.4167         1.3892      0.00      0.33               0.33
       5  return of 1 for 3.00 on D2        11         1.2727         1.2118      0.00      0.67               0.67
       6  return of 1 for 3.00 on D2        10         1.1000         1.0000      0.00      1.00               1.00
    """
  expect avgcost("--trace", list) == printed(expected)
}

test "a return costs the average if it names no delivery, or is for more than the shelf holds"
    with scenarios {
  list = header + """
    salt,delivery,10,10.00,D1
    salt,delivery,10,30.00,D2
    oil,delivery,5,25.00,D9
    salt,return,1,3.00,
    salt,return,1,3.00,CN12
    salt,return,1,3.00,D9
    salt,return,1,3.00,D3
    salt,delivery,4,12.00,D3
    tea,delivery,10,10.00,T1
    tea,delivery,10,30.00,T2
    tea,sale,17,,
    tea,return,5,15.00,T2
    """
  expected = """
    Item   Routine  Quantity  Unit cost  Stock value  Goods gone  Money spent
    salt   old            20     2.0000        40.00        0.00
           new            20     2.2000        44.00       -4.00        40.00
    oil    old             5     5.0000        25.00        0.00
           new             5     5.0000        25.00        0.00        25.00
    tea    old            -2     4.5000        -9.00       34.00
           new            -2     2.0000        -4.00       29.00        25.00
    Total  old                                 56.00       34.00
           new                                 65.00       25.00        90.00

    Item   First divergence                      Profit overstated then  At the end
    salt   line 5: return of 1 for 3.00                           -1.00       -4.00
    oil    none
    tea    line 13: return of 5 for 15.00 on T2                   -5.00       -5.00
    Total                                                                     -9.00

    Line  salt                      Quantity  Old unit cost  New unit cost  Old gone  New gone  Profit overstated
       2  delivery of 10 for 10.00        10         1.0000         1.0000      0.00      0.00               0.00
       3  delivery of 10 for 30.00        20         2.0000         2.0000      0.00      0.00               0.00
     * 5  return of 1 for 3.00            19         1.9474         2.0000      0.00     -1.00              -1.00
       6  return of 1 for 3.00            18         1.8889         2.0000      0.00     -2.00              -2.00
       7  return of 1 for 3.00            17         1.8235         2.0000      0.00     -3.00              -3.00
       8  return of 1 for 3.00            16         1.7500         2.0000      0.00     -4.00              -4.00
       9  delivery of 4 for 12.00         20         2.0000         2.2000      0.00     -4.00              -4.00

    Line  tea                          Quantity  Old unit cost  New unit cost  Old gone  New gone  Profit overstated
      10  delivery of 10 for 10.00           10         1.0000         1.0000      0.00      0.00               0.00
      11  delivery of 10 for 30.00           20         2.0000         2.0000      0.00      0.00               0.00
      12  sale of 17                          3         2.0000         2.0000     34.00     34.00               0.00
    * 13  return of 5 for 15.00 on T2        -2         4.5000         2.0000     34.00     29.00              -5.00
    """
  expect avgcost("--trace", list) == printed(expected)
}

test "a return's difference stays in its own month, and freight still goes oldest first"
    with scenarios {
  list = dated_header + """
    2026-01-05,rice,delivery,10,20.00,D1
    2026-01-20,rice,delivery,10,50.00,D2
    2026-01-25,rice,sale,4,,
    2026-02-03,rice,return,5,22.00,D2
    2026-03-10,rice,freight,,10.00,D1
    """
  expected = """
    Item   Routine  Quantity  Unit cost  Stock value  Goods gone  Money spent
    rice   old            11     4.0000        44.00       14.00
           new            11     2.9091        32.00       26.00        58.00
    Total  old                                 44.00       14.00
           new                                 32.00       26.00        58.00

    Item   First divergence                     Profit overstated then  At the end
    rice   line 5: return of 5 for 22.00 on D2                    3.00       12.00
    Total                                                                    12.00

    Month    Money spent  Stock value  Goods gone  Moved  Restated gone  Old gone  Profit overstated
    2026-01        70.00        56.00       14.00   4.00          18.00     14.00               4.00
    2026-02       -22.00        31.00        3.00   5.00           8.00      0.00               8.00
    2026-03        10.00        32.00        9.00  -9.00           0.00      0.00               0.00
    Total          58.00                    26.00   0.00          26.00     14.00              12.00

    Line  Date        Item  Kind     Belongs to  Posted to  Amount
       6  2026-03-10  rice  freight  2026-01     2026-01      4.00
       6  2026-03-10  rice  freight  2026-02     2026-02      5.00
    """
  expect avgcost("--months", list) == printed(expected)
}

test "a return past its delivery's units, or on several deliveries, is refused" with scenarios {
  too_many = header + """
    rice,delivery,10,20.00,D1
    rice,delivery,50,100.00,D2
    rice,return,6,12.00,D1
    rice,return,5,10.00,D1
    """
  ambiguous = header + """
    rice,delivery,10,20.00,D1
    rice,delivery,10,30.00,D1
    rice,return,1,2.00,D1
    """
  for ending in ["", "\nrice,sale,x,,"] {
    expect avgcost("", too_many + ending)
      == refused("more units are sent back against that delivery than it brought, on line 5")
    expect avgcost("", ambiguous + ending)
      == refused("more than one delivery of this item has that reference, on line 4")
  }
}
