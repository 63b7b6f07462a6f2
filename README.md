# avgcost
Values a wholesaler's stock at average cost, when goods may be sold before their delivery is entered.
It costs those sales provisionally, and corrects them when the goods arrive. It also runs the old
Python routine (legacy/valuation.py) on the same movements, and shows where that misplaced profit.

Building it needs Python 3.11 or later and a C compiler. Keep tmp/avgcost.foreign beside the program.

    stet build -o tmp/avgcost
    tmp/avgcost sample/movements.csv

    Item   Routine  Quantity  Unit cost  Stock value  Goods gone  Money spent
    rice   old            -2   103.0000      -206.00      529.00
           new            -2     3.0000        -6.00      329.00       323.00
    salt   old            25     0.2500         6.25        3.75
           new            25     0.2500         6.25        3.75        10.00
    oil    old             0          -        13.00       75.00
           new             0          -         0.00       88.00        88.00
    Total  old                               -186.75      607.75
           new                                  0.25      420.75       421.00

    Item   First divergence                    Profit overstated then  At the end
    rice   line 8: delivery of 101 for 303.00                  100.00     -200.00
    salt   none
    oil    line 10: freight of 12.00 on D2                       9.00       13.00
    Total                                                                 -187.00

"Goods gone" is the cost of all that has left. "Profit overstated" is how much more profit the old
routine has shown than the new one, so a negative figure is profit that it hid. A negative quantity
means that sales are still unsettled, so that item's new figures are provisional.

`tmp/avgcost --trace sample/movements.csv` also follows each item that diverges, with running totals.
A star marks the first divergence.

    Line  rice                                       Quantity  Old unit cost  New unit cost  Old gone  New gone  Profit overstated
       2  delivery of 10 for 20.00                         10         2.0000         2.0000      0.00      0.00               0.00
       5  sale of 70                                      -60         2.0000         2.0000    140.00    140.00               0.00
       6  sale of 40                                     -100         2.0000         2.0000    220.00    220.00               0.00
     * 8  delivery of 101 for 303.00                        1       103.0000         3.0000    220.00    320.00             100.00
            corrects 60 of line 5: 120.00 to 180.00
            corrects 40 of line 6: 80.00 to 120.00
      12  sale of 3                                        -2       103.0000         3.0000    529.00    329.00            -200.00

## The list of movements
It's CSV with a header, from a file or standard input, in the order that the movements were entered.

| `kind` | `quantity` | `amount` | `reference` |
|-|-|-|-|
| `delivery` | units received | what they cost in all | its number, if a freight bill will name it |
| `sale` | units sold | empty | ignored |
| `return` | units sent back to the supplier | the supplier's credit in all | ignored |
| `freight` | empty | the bill | the number of an earlier delivery of this item |

Every row also has an `item`, and other columns are ignored. Quantities are whole, and amounts have at
most two decimal places. The exit code is 1 for a mistake in the list, 2 for a wrong option or a file
that can't be read, and 3 if output was lost. A divergence isn't an error.

## How goods are costed
- **A sale** costs the average. What the shelf can't cover waits as a provisional sale, at the last
  known average.
- **A delivery** settles the oldest provisional sales at its own unit cost, and the rest is shelved.
- **A return** leaves like a sale. Any difference from the credit goes to the goods gone.
- **A freight bill** is shared between its delivery's units on the shelf and those that have gone.

NOTES.md has the details, and the questions that the brief left open.

## What's proved
These are about the new valuation, for every list that it accepts.
- After every movement, an item's money spent equals its stock value plus the cost of its goods gone,
  to the cent. Money spent is the sum of its deliveries and freight, less its credits.
- An item with no stock and no unsettled sales has no value, and goods on the shelf are never worth
  less than nothing.
- A delivery settles the oldest provisional sales first, and nothing is shelved while one waits.
- What's left of a delivery into empty or negative stock is shelved at that delivery's cost, to the
  nearest cent.
- The first divergence is the first movement after which the quantity, the stock value or the goods
  gone differ, or the old figures are too large to count.
- Costing never overflows. It refuses a figure that doesn't fit.

## What's only tested
- What a sale or a return costs, how a correction is divided among sales, and how freight is shared.
  These are compared with a simple model on generated movements.
- That a sound list is accepted, and that each refusal is justified.
- Reading the CSV, the profit overstated, unit costs, totals and the printed tables.
- The Python, of which nothing is proved. Its answer's types and length are checked on every call.

A million movements of 5,000 items take about 12 seconds and 320 MB.
