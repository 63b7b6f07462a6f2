// What the command prints for --months, and the dates and options that it refuses.
import server/scenarios
import ../helpers { dated_header, header }
import ../main { avgcost, printed, refused }

test "a late delivery's correction is moved to its sale's month" with scenarios {
  list = dated_header + """
    2026-01-05,rice,delivery,10,20.00,
    2026-01-20,rice,sale,70,,
    2026-02-02,rice,sale,40,,
    2026-02-03,rice,delivery,101,303.00,
    """
  expected = """
    Item   Routine  Quantity  Unit cost  Stock value  Goods gone  Money spent
    rice   old             1   103.0000       103.00      220.00
           new             1     3.0000         3.00      320.00       323.00
    Total  old                                103.00      220.00
           new                                  3.00      320.00       323.00

    Item   First divergence                    Profit overstated then  At the end
    rice   line 5: delivery of 101 for 303.00                  100.00      100.00
    Total                                                                  100.00

    Month    Money spent  Stock value  Goods gone   Moved  Restated gone  Old gone  Profit overstated
    2026-01        20.00      -120.00      140.00   60.00         200.00    140.00              60.00
    2026-02       303.00         3.00      180.00  -60.00         120.00     80.00              40.00
    Total         323.00                   320.00    0.00         320.00    220.00             100.00

    Line  Date        Item  Kind      Belongs to  Posted to  Amount
       5  2026-02-03  rice  delivery  2026-01     2026-01     60.00
    """
  expect avgcost("--months", list) == printed(expected)
}

test "freight is moved to the months in which its units left" with scenarios {
  list = dated_header + """
    2025-11-28,oil,sale,1,,
    2025-12-01,oil,delivery,4,40.00,D1
    2025-12-09,oil,delivery,4,40.00,D2
    2025-12-15,oil,return,1,10.00,
    2026-02-02,oil,sale,1,,
    2026-02-20,oil,freight,,10.01,D1
    2026-02-20,oil,freight,,8.00,D2
    """
  expected = """
    Item   Routine  Quantity  Unit cost  Stock value  Goods gone  Money spent
    oil    old             5    15.2680        76.34       11.67
           new             5    12.1000        60.50       27.51        88.01
    Total  old                                 76.34       11.67
           new                                 60.50       27.51        88.01

    Item   First divergence                 Profit overstated then  At the end
    oil    line 3: delivery of 4 for 40.00                   10.00       15.84
    Total                                                                15.84

    Month    Money spent  Stock value  Goods gone  Moved  Restated gone  Old gone  Profit overstated
    2025-11         0.00         0.00        0.00  12.50          12.50      0.00              12.50
    2025-12        70.00        60.00       10.00  -7.49           2.51      0.00               2.51
    2026-01         0.00        60.00        0.00   0.00           0.00      0.00               0.00
    2026-02        18.01        60.50       17.51  -5.01          12.50     11.67               0.83
    Total          88.01                    27.51   0.00          27.51     11.67              15.84

    Line  Date        Item  Kind      Belongs to  Posted to  Amount
       3  2025-12-01  oil   delivery  2025-11     2025-11     10.00
       7  2026-02-20  oil   freight   2025-11     2025-11      2.50
       7  2026-02-20  oil   freight   2025-12     2025-12      2.51
    """
  expect avgcost("--months", list) == printed(expected)
}

test "a cost for a closed month is posted to the earliest open one" with scenarios {
  list = dated_header + """
    2026-01-05,rice,delivery,10,1000.00,D1
    2026-01-31,rice,sale,10,,
    2026-02-10,rice,freight,,10.00,D1
    2026-02-11,rice,freight,,20.00,D1
    2026-04-10,rice,freight,,40.00,D1
    """
  expected = """
    Item   Routine  Quantity  Unit cost  Stock value  Goods gone  Money spent
    rice   old             0          -        70.00    1,000.00
           new             0          -         0.00    1,070.00     1,070.00
    Total  old                                 70.00    1,000.00
           new                                  0.00    1,070.00     1,070.00

    Item   First divergence                Profit overstated then  At the end
    rice   line 4: freight of 10.00 on D1                   10.00       70.00
    Total                                                               70.00

    Month    Money spent  Stock value  Goods gone   Moved  Restated gone  Old gone  Profit overstated
    2026-01     1,000.00         0.00    1,000.00   10.00       1,010.00  1,000.00              10.00
    2026-02        30.00         0.00       30.00  -10.00          20.00      0.00              20.00
    2026-03         0.00         0.00        0.00   40.00          40.00      0.00              40.00
    2026-04        40.00         0.00       40.00  -40.00           0.00      0.00               0.00
    Total       1,070.00                 1,070.00    0.00       1,070.00  1,000.00              70.00

    Line  Date        Item  Kind     Belongs to  Posted to  Amount
       4  2026-02-10  rice  freight  2026-01     2026-01     10.00
       5  2026-02-11  rice  freight  2026-01     2026-02     20.00
       6  2026-04-10  rice  freight  2026-01     2026-03     40.00
    """
  expect avgcost("--months --close 10", list) == printed(expected)
}

test "an empty list's months have only their Total line" with scenarios {
  expected = """
    Item   Routine  Quantity  Unit cost  Stock value  Goods gone  Money spent
    Total  old                                  0.00        0.00
           new                                  0.00        0.00         0.00

    Item   First divergence  Profit overstated then  At the end
    Total                                                  0.00

    Month  Money spent  Stock value  Goods gone  Moved  Restated gone  Old gone  Profit overstated
    Total         0.00                     0.00   0.00           0.00      0.00               0.00
    """
  expect avgcost("--months", dated_header) == printed(expected)
  expect expected.starts_with(avgcost("", dated_header).stdout + "\nMonth")
}

test "unsettled sales and returns are listed before the traces" with scenarios {
  list = dated_header + """
    2024-02-01,salt,delivery,10,10.00,
    2024-02-29,salt,sale,20,,
    2024-03-01,salt,sale,5,,
    2024-03-01,salt,delivery,4,8.00,
    2024-01-15,tea,delivery,2,6.00,
    2024-01-16,tea,return,3,9.00,
    """
  expected = """
    Item   Routine  Quantity  Unit cost  Stock value  Goods gone  Money spent
    salt   old           -11     0.6364        -7.00       25.00
           new           -11     1.0000       -11.00       29.00        18.00
    tea    old            -1     3.0000        -3.00        0.00
           new            -1     3.0000        -3.00        0.00        -3.00
    Total  old                                -10.00       25.00
           new                                -14.00       29.00        15.00

    Item   First divergence                Profit overstated then  At the end
    salt   line 5: delivery of 4 for 8.00                    4.00        4.00
    tea    none
    Total                                                                4.00

    Month    Money spent  Stock value  Goods gone  Moved  Restated gone  Old gone  Profit overstated
    2024-01        -3.00        -3.00        0.00   0.00           0.00      0.00               0.00
    2024-02        10.00       -13.00       20.00   0.00          20.00     20.00               0.00
    2024-03         8.00       -14.00        9.00   0.00           9.00      5.00               4.00
    Total          15.00                    29.00   0.00          29.00     25.00               4.00

    Line  Date        Item  Kind      Belongs to  Posted to  Amount
       5  2024-03-01  salt  delivery  2024-02     2024-03      4.00

    Line  Date        Item  Unsettled  Provisional cost
       3  2024-02-29  salt          6              6.00
       4  2024-03-01  salt          5              5.00
       7  2024-01-16  tea           1              3.00

    Line  salt                                  Quantity  Old unit cost  New unit cost  Old gone  New gone  Profit overstated
       2  delivery of 10 for 10.00                    10         1.0000         1.0000      0.00      0.00               0.00
       3  sale of 20                                 -10         1.0000         1.0000     20.00     20.00               0.00
       4  sale of 5                                  -15         1.0000         1.0000     25.00     25.00               0.00
     * 5  delivery of 4 for 8.00                     -11         0.6364         1.0000     25.00     29.00               4.00
            corrects 4 of line 3: 4.00 to 8.00
    """
  expect avgcost("--months --close 0 --trace", list) == printed(expected)
}

test "a mistake in a date is only a mistake with --months" with scenarios {
  backwards = dated_header + """
    2026-02-03,rice,delivery,10,20.00,
    2026-01-10,oil,sale,1,,
    2026-02-02,rice,sale,1,,
    2026-02-04,rice,sale,x,,
    """
  unreal = dated_header + "2026-02-28,rice,delivery,10,20.00,\n2026-02-29,rice,sale,1,,\n"
  expect avgcost("--months", backwards)
    == refused("date: can't be before this item's last, which is 2026-02-03, on line 4")
  expect avgcost("", backwards) == refused("quantity: must be a whole number, on line 5")
  expect avgcost("--months", unreal)
    == refused("date: must be a real day from 1970 to 2099, written like 2026-01-31, on line 3")
  expect avgcost("", unreal).exit_code == 0
  expect avgcost("--months", header + "rice,delivery,10,20.00,\n")
    == refused("the header has no date column, on line 1")
}

test "a bad date doesn't hide an item's mistake above it" with scenarios {
  list = dated_header + "2026-02-03,rice,freight,,1,D1\n{each("2026-02-02", "x")},rice,sale,1,,\n"
  expect avgcost("--months", list)
    == refused("no earlier delivery of this item has that reference, on line 2")
}

test "--close needs --months, and a day from 0 to 28" with scenarios {
  list = dated_header + "2026-02-28,rice,delivery,10,20.00,\n"
  for (args, message) in [
    ("--close 10", "--close needs --months"),
    ("--close 0", "--close needs --months"),
    ("--months --close 29", "must be from 0 to 28"),
    ("--months --close -1", "must be from 0 to 28"),
    ("--months --close 1.5", "--close"),
    ("--months --close", "--close"),
  ] {
    ran = avgcost(args, list)
    expect ran.exit_code == 2 and ran.stdout == "" and ran.stderr.contains(message)
  }
}
