// How the command reads a list that could be misread: its numbers, its columns, its quotes and its
// blank rows.
import server/scenarios { CommandResult }
import ../helpers { Event, header, mixed_list, movements_of }
import ../main { avgcost, line_named, printed, refused }

test "a spreadsheet's export is read, whatever its other columns hold" with scenarios {
  list = [
    "\u{feff}Date, AMOUNT ,\"Typed\r\n",
    "by\",Item,Reference,Kind,Quantity,date\r\n",
    "5 Jan,20.00,AB,rice,D1,delivery,10,\r\n",
    ",,,,,,,\r\n",
    "2026-02-30,,AB,rice,,sale,15,x\r\n",
    ",30.00,CD,rice,D2,delivery,10,\r\n",
    "1999-01-01,4.00,CD,rice,D2,freight,,\r\n",
  ].join("")
  expected = """
    Item   Routine  Quantity  Unit cost  Stock value  Goods gone  Money spent
    rice   old             5     4.8000        24.00       30.00
           new             5     3.4000        17.00       37.00        54.00
    Total  old                                 24.00       30.00
           new                                 17.00       37.00        54.00

    Item   First divergence                  Profit overstated then  At the end
    rice   line 6: delivery of 10 for 30.00                    5.00        7.00
    Total                                                                  7.00

    Line  rice                                    Quantity  Old unit cost  New unit cost  Old gone  New gone  Profit overstated
       3  delivery of 10 for 20.00                      10         2.0000         2.0000      0.00      0.00               0.00
       5  sale of 15                                    -5         2.0000         2.0000     30.00     30.00               0.00
     * 6  delivery of 10 for 30.00                       5         4.0000         3.0000     30.00     35.00               5.00
            corrects 5 of line 5: 10.00 to 15.00
       7  freight of 4.00 on D2                          5         4.8000         3.4000     30.00     37.00               7.00
    """
  expect avgcost("--trace export.csv", files: [("export.csv", list)]) == printed(expected)
}

test "an amount of 1.500 is refused, since it may mean fifteen hundred" with scenarios {
  expect avgcost("", header + "rice,delivery,10,20.00,\nrice,delivery,1000,1.500,\n") == refused(
    "amount: three digits after the point are ambiguous, so write 1500 or 1.50, on line 3"
  )
}

test "a delivery with a comma in a number is refused" with scenarios {
  message = "a number may have a comma in it, since the reference looks like money"
    + " (if the row is right, write its amount with cents)"
  expect avgcost("", header + "rice,delivery,5,10.00,D1\nrice,delivery,10,1,000.00\n")
    == refused("{message}, on line 3")
  expect avgcost("", header + "rice,delivery,1,000,20.00\n") == refused("{message}, on line 2")
}

test "a reference may be a number, or look like money beside cents or on a return" with scenarios {
  list = header + """
    rice,delivery,10,20.00,2026.01
    rice,delivery,10,40,1001
    rice,delivery,10,30,2026.1
    rice,return,2,6,12.50
    """
  expected = """
    Item   Routine  Quantity  Unit cost  Stock value  Goods gone  Money spent
    rice   old            28     3.0000        84.00        0.00
           new            28     3.0000        84.00        0.00        84.00
    Total  old                                 84.00        0.00
           new                                 84.00        0.00        84.00

    Item   First divergence  Profit overstated then  At the end
    rice   none
    Total                                                  0.00
    """
  expect avgcost("", list) == printed(expected)
}

test "a return is refused if the reference column has another heading" with scenarios {
  list = """
    item,kind,quantity,amount,ref
    rice,delivery,100,100.00,D1
    rice,delivery,10,1000.00,D2
    rice,return,10,1000.00,D2
    """
  expect avgcost("", list)
    == refused("a return needs a reference column, though its cell may be blank, on line 4")
}

table Heading | text: Str {
  short       | "ref"
  plural      | "references"
  invisible   | "reference\u{200b}"
  unrelated   | "note"
  untitled    | ""
}

test "without its reference column, a list keeps its figures or is refused where it needs one" (
  events: [Event; 4],
  heading: Heading,
) with scenarios {
  (list, _) = mixed_list([copy events[..]])
  needs_one = movements_of(events).find_where(moved => moved is not :delivery(..) | :sale(_))
  renamed = list.replace("reference", heading.text)
  left_out = list.lines().map(line => "{line.cut_last(',').0}\n").join("")
  for without in [renamed, left_out] {
    ran = avgcost("--trace", without)
    if needs_one is some(at) {
      expect ran.exit_code == 1 and ran.stdout == "" and ran.stderr.contains("reference")
      expect line_named(ran.stderr) == at + 2
    } else {
      expect ran.exit_code == 0 and ran == avgcost("--trace", list)
    }
  }
}

const open_quote =
  "a quote may have been left open, since the row has a line break and commas for another row"

test "ditto marks are refused at the first row that has one" with scenarios {
  notes_last = """
    item,kind,quantity,amount,reference,note
    rice,delivery,10,20.00,D1,Corner shop
    rice,sale,1,,,"
    rice,sale,2,,,"
    rice,sale,3,,,
    """
  notes_first = """
    note,item,kind,quantity,amount
    Shop,rice,delivery,10,20.00
    Shop,rice,sale,1,
    ",rice,sale,1,
    Cafe,rice,sale,2,
    ",rice,sale,3,
    """
  expect avgcost("", notes_last) == refused("{open_quote}, on line 3")
  expect avgcost("", notes_first) == refused("{open_quote}, on line 4")
}

test "a row that shares a hidden row's commas between its cells is refused" with scenarios {
  list = """
    item,kind,quantity,amount,reference,customer,note
    rice,delivery,10,20.00,D1,,
    rice,sale,1,,,",urgent
    rice,sale,2,,",","
    """
  expect avgcost("", list) == refused("{open_quote}, on line 3")
}

// What's printed for 10 rice at 20.00, a sale of 15, and 10 more at 30.00 on that line.
fn settled_on(line: Int) -> CommandResult {
  expected = """
    Item   Routine  Quantity  Unit cost  Stock value  Goods gone  Money spent
    rice   old             5     4.0000        20.00       30.00
           new             5     3.0000        15.00       35.00        50.00
    Total  old                                 20.00       30.00
           new                                 15.00       35.00        50.00

    Item   First divergence                  Profit overstated then  At the end
    rice   line {line}: delivery of 10 for 30.00                    5.00        5.00
    Total                                                                  5.00
    """
  printed(expected)
}

test "a note may have several lines, or many commas" with scenarios {
  list = """
    item,kind,quantity,amount,note
    rice,delivery,10,20.00,"Unit 4, Mill Lane,
    back door, ring twice"
    rice,sale,15,,"a, b, c, d, e, f"
    rice,delivery,10,30.00,
    """
  expect avgcost("", list) == settled_on(5)
}

test "blank rows above the header are skipped, and count in line numbers" with scenarios {
  rows = "rice,delivery,10,20.00,D1\nrice,sale,15,,\nrice,delivery,10,30.00,D2\n"
  expect avgcost("", ",,,,\n{header}{rows}") == settled_on(5)
  expect avgcost("", ",,,,\n  \n, ,\n{header}{rows}") == settled_on(7)
}

test "a list of nothing but blank rows is refused" with scenarios {
  for list in [",,,,", ",,,,\n  \n, ,\n", "\n\n", "\"\n\"\n"] {
    expect avgcost("", list) == refused("the header has no item column, on line 1")
  }
}
