// Which names and references the command takes to be the same.
import server/scenarios
import ../helpers { header }
import ../main { avgcost, printed, refused }

test "an accent that's encoded another way doesn't make another item" with scenarios {
  expected = """
    Item   Routine  Quantity  Unit cost  Stock value  Goods gone  Money spent
    caf\u{e9}   old             0          -         0.00       20.00
           new             0          -         0.00       20.00        20.00
    Total  old                                  0.00       20.00
           new                                  0.00       20.00        20.00

    Item   First divergence  Profit overstated then  At the end
    caf\u{e9}   none
    Total                                                  0.00
    """
  expect avgcost("", header + "caf\u{e9},delivery,10,20.00,\ncafe\u{301},sale,10,,\n")
    == printed(expected)
}

test "invisible characters and odd spaces don't make another item or reference" with scenarios {
  list = header + """
    brown rice,delivery,10,20.00,D\u{200b}1
    brown\u{a0}rice,freight,,5.00,D1
    \u{feff}brown  rice,sale,2,,
    brown ri\u{ad}ce \u{200b},sale,3,,
    """
  expected = """
    Item        Routine  Quantity  Unit cost  Stock value  Goods gone  Money spent
    brown rice  old             5     2.5000        12.50       12.50
                new             5     2.5000        12.50       12.50        25.00
    Total       old                                 12.50       12.50
                new                                 12.50       12.50        25.00

    Item        First divergence  Profit overstated then  At the end
    brown rice  none
    Total                                                       0.00
    """
  expect avgcost("", list) == printed(expected)
}

test "a name of spaces and invisible characters is blank" with scenarios {
  expect avgcost("", header + "rice,delivery,10,20.00,\n\u{200b} \u{200b},sale,1,,\n")
    == refused("item: can't be blank, on line 3")
}

test "names that differ in case or in a superscript are different items" with scenarios {
  list = header + """
    rice,delivery,10,12.5000,
    Rice,delivery,1,1.00,
    m2,delivery,2,3.00,
    m\u{b2},delivery,4,5.00,
    """
  expected = """
    Item   Routine  Quantity  Unit cost  Stock value  Goods gone  Money spent
    rice   old            10     1.2500        12.50        0.00
           new            10     1.2500        12.50        0.00        12.50
    Rice   old             1     1.0000         1.00        0.00
           new             1     1.0000         1.00        0.00         1.00
    m2     old             2     1.5000         3.00        0.00
           new             2     1.5000         3.00        0.00         3.00
    m\u{b2}     old             4     1.2500         5.00        0.00
           new             4     1.2500         5.00        0.00         5.00
    Total  old                                 21.50        0.00
           new                                 21.50        0.00        21.50

    Item   First divergence  Profit overstated then  At the end
    rice   none
    Rice   none
    m2     none
    m\u{b2}     none
    Total                                                  0.00
    """
  expect avgcost("", list) == printed(expected)
}
