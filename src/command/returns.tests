// How the command costs, describes and refuses goods that are sent back.
import server/scenarios
import ../helpers { Event, csv_cells, dated_header, header, movements_of }
import ../main { avgcost, printed, refused }

test "a delivery that's sent back by its number shows no profit" with scenarios {
  list = header + """
    rice,delivery,100,100.00,D1
    rice,delivery,10,1000.00,D2
    rice,return,10,1000.00,D2
    rice,sale,40,,
    """
  expected = """
    Item   Routine  Quantity  Unit cost  Stock value  Goods gone  Money spent
    rice   old            60     1.0000        60.00       40.00
           new            60     1.0000        60.00       40.00       100.00
    Total  old                                 60.00       40.00
           new                                 60.00       40.00       100.00

    Item   First divergence  Profit overstated then  At the end
    rice   none
    Total                                                  0.00
    """
  expect avgcost("", list) == printed(expected)
}

test "a return is described with its delivery's reference, and takes none of the freight"
    with scenarios {
  list = header + """
    oil,delivery,20,40.00,D1
    oil,delivery,10,60.00,PO 7
    oil,freight,,3.00,PO 7
    oil,return,4,20.00, PO  7\u{20}
    oil,sale,13,,
    """
  expected = """
    Item   Routine  Quantity  Unit cost  Stock value  Goods gone  Money spent
    oil    old            13     3.1923        41.50       41.50
           new            13     3.0385        39.50       43.50        83.00
    Total  old                                 41.50       41.50
           new                                 39.50       43.50        83.00

    Item   First divergence                       Profit overstated then  At the end
    oil    line 5: return of 4 for 20.00 on PO 7                    4.00        2.00
    Total                                                                       2.00

    Line  oil                            Quantity  Old unit cost  New unit cost  Old gone  New gone  Profit overstated
       2  delivery of 20 for 40.00             20         2.0000         2.0000      0.00      0.00               0.00
       3  delivery of 10 for 60.00             30         3.3333         3.3333      0.00      0.00               0.00
       4  freight of 3.00 on PO 7              30         3.4333         3.4333      0.00      0.00               0.00
     * 5  return of 4 for 20.00 on PO 7        26         3.1923         3.0385      0.00      4.00               4.00
       6  sale of 13                           13         3.1923         3.0385     41.50     43.50               2.00
    """
  expect avgcost("--trace", list) == printed(expected)
}

test "several returns against one delivery round their running total" with scenarios {
  list = header + """
    tea,delivery,10,10.00,D1
    tea,delivery,3,10.00,D2
    tea,return,1,3.00,D2
    tea,return,1,3.00,D2
    tea,return,1,3.00,D2
    """
  expected = """
    Item   Routine  Quantity  Unit cost  Stock value  Goods gone  Money spent
    tea    old            10     1.1000        11.00        0.00
           new            10     1.0000        10.00        1.00        11.00
    Total  old                                 11.00        0.00
           new                                 10.00        1.00        11.00

    Item   First divergence                    Profit overstated then  At the end
    tea    line 4: return of 1 for 3.00 on D2                    0.33        1.00
    Total                                                                    1.00

    Line  tea                         Quantity  Old unit cost  New unit cost  Old gone  New gone  Profit overstated
       2  delivery of 10 for 10.00          10         1.0000         1.0000      0.00      0.00               0.00
       3  delivery of 3 for 10.00           13         1.5385         1.5385      0.00      0.00               0.00
     * 4  return of 1 for 3.00 on D2        12         1.4167         1.3892      0.00      0.33               0.33
       5  return of 1 for 3.00 on D2        11         1.2727         1.2118      0.00      0.67               0.67
       6  return of 1 for 3.00 on D2        10         1.1000         1.0000      0.00      1.00               1.00
    """
  expect avgcost("--trace", list) == printed(expected)
}

test "a return costs the average if it names no delivery, or is for more than the shelf holds"
    with scenarios {
  list = header + """
    salt,delivery,10,10.00,D1
    salt,delivery,10,30.00,D2
    oil,delivery,5,25.00,D9
    salt,return,1,3.00,
    salt,return,1,3.00,CN12
    salt,return,1,3.00,D9
    salt,return,1,3.00,D3
    salt,delivery,4,12.00,D3
    tea,delivery,10,10.00,T1
    tea,delivery,10,30.00,T2
    tea,sale,17,,
    tea,return,5,15.00,T2
    """
  expected = """
    Item   Routine  Quantity  Unit cost  Stock value  Goods gone  Money spent
    salt   old            20     2.0000        40.00        0.00
           new            20     2.2000        44.00       -4.00        40.00
    oil    old             5     5.0000        25.00        0.00
           new             5     5.0000        25.00        0.00        25.00
    tea    old            -2     4.5000        -9.00       34.00
           new            -2     2.0000        -4.00       29.00        25.00
    Total  old                                 56.00       34.00
           new                                 65.00       25.00        90.00

    Item   First divergence                      Profit overstated then  At the end
    salt   line 5: return of 1 for 3.00                           -1.00       -4.00
    oil    none
    tea    line 13: return of 5 for 15.00 on T2                   -5.00       -5.00
    Total                                                                     -9.00

    Line  salt                      Quantity  Old unit cost  New unit cost  Old gone  New gone  Profit overstated
       2  delivery of 10 for 10.00        10         1.0000         1.0000      0.00      0.00               0.00
       3  delivery of 10 for 30.00        20         2.0000         2.0000      0.00      0.00               0.00
     * 5  return of 1 for 3.00            19         1.9474         2.0000      0.00     -1.00              -1.00
       6  return of 1 for 3.00            18         1.8889         2.0000      0.00     -2.00              -2.00
       7  return of 1 for 3.00            17         1.8235         2.0000      0.00     -3.00              -3.00
       8  return of 1 for 3.00            16         1.7500         2.0000      0.00     -4.00              -4.00
       9  delivery of 4 for 12.00         20         2.0000         2.2000      0.00     -4.00              -4.00

    Line  tea                          Quantity  Old unit cost  New unit cost  Old gone  New gone  Profit overstated
      10  delivery of 10 for 10.00           10         1.0000         1.0000      0.00      0.00               0.00
      11  delivery of 10 for 30.00           20         2.0000         2.0000      0.00      0.00               0.00
      12  sale of 17                          3         2.0000         2.0000     34.00     34.00               0.00
    * 13  return of 5 for 15.00 on T2        -2         4.5000         2.0000     34.00     29.00              -5.00
    """
  expect avgcost("--trace", list) == printed(expected)
}

test "a return takes all of a shelf that it empties, and never more than a shelf is worth"
    with scenarios {
  list = header + """
    tea,delivery,10,10.00,T1
    tea,delivery,10,30.00,T2
    tea,sale,10,,
    tea,return,10,30.00,T2
    tea,sale,1,,
    rice,delivery,100,100.00,D1
    rice,delivery,10,1000.00,D2
    rice,sale,50,,
    rice,return,10,1000.00,D2
    """
  expected = """
    Item   Routine  Quantity  Unit cost  Stock value  Goods gone  Money spent
    tea    old            -1    12.0000       -12.00       22.00
           new            -1     2.0000        -2.00       12.00        10.00
    rice   old            50    -8.0000      -400.00      500.00
           new            50     0.0000         0.00      100.00       100.00
    Total  old                               -412.00      522.00
           new                                 -2.00      112.00       110.00

    Item   First divergence                          Profit overstated then  At the end
    tea    line 5: return of 10 for 30.00 on T2                      -10.00      -10.00
    rice   line 10: return of 10 for 1,000.00 on D2                 -400.00     -400.00
    Total                                                                       -410.00

    Line  tea                           Quantity  Old unit cost  New unit cost  Old gone  New gone  Profit overstated
       2  delivery of 10 for 10.00            10         1.0000         1.0000      0.00      0.00               0.00
       3  delivery of 10 for 30.00            20         2.0000         2.0000      0.00      0.00               0.00
       4  sale of 10                          10         2.0000         2.0000     20.00     20.00               0.00
     * 5  return of 10 for 30.00 on T2         0              -              -     20.00     10.00             -10.00
       6  sale of 1                           -1        12.0000         2.0000     22.00     12.00             -10.00

    Line  rice                             Quantity  Old unit cost  New unit cost  Old gone  New gone  Profit overstated
       7  delivery of 100 for 100.00            100         1.0000         1.0000      0.00      0.00               0.00
       8  delivery of 10 for 1,000.00           110        10.0000        10.0000      0.00      0.00               0.00
       9  sale of 50                             60        10.0000        10.0000    500.00    500.00               0.00
    * 10  return of 10 for 1,000.00 on D2        50        -8.0000         0.0000    500.00    100.00            -400.00
    """
  expect avgcost("--trace", list) == printed(expected)
}

test "a return's difference stays in its own month, and freight still goes oldest first"
    with scenarios {
  list = dated_header + """
    2026-01-05,rice,delivery,10,20.00,D1
    2026-01-20,rice,delivery,10,50.00,D2
    2026-01-25,rice,sale,4,,
    2026-02-03,rice,return,5,22.00,D2
    2026-03-10,rice,freight,,10.00,D1
    """
  expected = """
    Item   Routine  Quantity  Unit cost  Stock value  Goods gone  Money spent
    rice   old            11     4.0000        44.00       14.00
           new            11     2.9091        32.00       26.00        58.00
    Total  old                                 44.00       14.00
           new                                 32.00       26.00        58.00

    Item   First divergence                     Profit overstated then  At the end
    rice   line 5: return of 5 for 22.00 on D2                    3.00       12.00
    Total                                                                    12.00

    Month    Money spent  Stock value  Goods gone  Moved  Restated gone  Old gone  Profit overstated
    2026-01        70.00        56.00       14.00   4.00          18.00     14.00               4.00
    2026-02       -22.00        31.00        3.00   5.00           8.00      0.00               8.00
    2026-03        10.00        32.00        9.00  -9.00           0.00      0.00               0.00
    Total          58.00                    26.00   0.00          26.00     14.00              12.00

    Line  Date        Item  Kind     Belongs to  Posted to  Amount
       6  2026-03-10  rice  freight  2026-01     2026-01      4.00
       6  2026-03-10  rice  freight  2026-02     2026-02      5.00
    """
  expect avgcost("--months", list) == printed(expected)
}

test "a return past its delivery's units, or on several deliveries, is refused" with scenarios {
  too_many = header + """
    rice,delivery,10,20.00,D1
    rice,delivery,50,100.00,D2
    rice,return,6,12.00,D1
    rice,return,5,10.00,D1
    """
  ambiguous = header + """
    rice,delivery,10,20.00,D1
    rice,delivery,10,30.00,D1
    rice,return,1,2.00,D1
    """
  for ending in ["", "\nrice,sale,x,,"] {
    expect avgcost("", too_many + ending)
      == refused("more units are sent back against that delivery than it brought, on line 5")
    expect avgcost("", ambiguous + ending)
      == refused("more than one delivery of this item has that reference, on line 4")
  }
}

// A return may have a credit note's number, another item's delivery's, or a later delivery's in
// another spelling.
test "a return's reference changes nothing unless it names an earlier delivery" (
  events: [Event; 12],
) with scenarios {
  top = "{dated_header}2026-01-01,oil,delivery,1,1,oil 1\n"
  var blank = copy top, noted = copy top
  movements = movements_of(events)
  for at, moved in movements {
    row = "2026-{(at + 1).zero_pad(2)}-15,rice,{csv_cells(moved)}"
    blank += "{row}\n"
    noted += row
    if moved is :supplier_return(_, _, "") {
      later = movements[at..].filter_map(next => {
        :delivery(_, _, reference) = next else return none
        "\u{200b}{reference}"
      })

      noted += (later.first() else if at % 2 == 0 { "CN12" } else { "oil 1" })
    }

    noted += "\n"
  }

  ran = avgcost("--months --trace", blank)
  expect ran.exit_code == 0 and avgcost("--months --trace", noted) == ran
}
