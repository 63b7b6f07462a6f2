# avgcost
Values a wholesaler's stock at average cost, when goods may be sold before their delivery is entered.
It costs those sales provisionally, and corrects them when the goods arrive. It also runs the old
Python routine (legacy/valuation.py) on the same movements, and shows where that misplaced profit.

Building it needs Python 3.11 or later and a C compiler. Keep tmp/avgcost.foreign beside the program.

    stet build -o tmp/avgcost
    tmp/avgcost sample/movements.csv

    Item   Routine  Quantity  Unit cost  Stock value  Goods gone  Money spent
    rice   old            -2   103.0000      -206.00      529.00
           new            -2     3.0000        -6.00      329.00       323.00
    salt   old            25     0.2500         6.25        3.75
           new            25     0.2500         6.25        3.75        10.00
    oil    old             0          -        13.00       75.00
           new             0          -         0.00       88.00        88.00
    Total  old                               -186.75      607.75
           new                                  0.25      420.75       421.00

    Item   First divergence                    Profit overstated then  At the end
    rice   line 8: delivery of 101 for 303.00                  100.00     -200.00
    salt   none
    oil    line 10: freight of 12.00 on D2                       9.00       13.00
    Total                                                                 -187.00

"Goods gone" is the cost of all that has left. "Profit overstated" is how much more profit the old
routine has shown than the new one, so a negative figure is profit that it hid. A negative quantity
means that sales are still unsettled, so that item's new figures are provisional.

`tmp/avgcost --trace sample/movements.csv` also follows each item that diverges, with running totals.
A star marks the first divergence.

    Line  rice                                       Quantity  Old unit cost  New unit cost  Old gone  New gone  Profit overstated
       2  delivery of 10 for 20.00                         10         2.0000         2.0000      0.00      0.00               0.00
       5  sale of 70                                      -60         2.0000         2.0000    140.00    140.00               0.00
       6  sale of 40                                     -100         2.0000         2.0000    220.00    220.00               0.00
     * 8  delivery of 101 for 303.00                        1       103.0000         3.0000    220.00    320.00             100.00
            corrects 60 of line 5: 120.00 to 180.00
            corrects 40 of line 6: 80.00 to 120.00
      12  sale of 3                                        -2       103.0000         3.0000    529.00    329.00            -200.00

## The list of movements
It's CSV with a header, from a file or standard input, in the order that the movements were entered.
Above the header, rows of blank cells and lines of spaces are skipped, though they count in line numbers.
A list with nothing else in it is refused.

| `kind` | `quantity` | `amount` | `reference` |
|-|-|-|-|
| `delivery` | units received | what they cost in all | its number, if a freight bill or a return will name it |
| `sale` | units sold | empty | ignored |
| `return` | units sent back to the supplier | the supplier's credit in all | the number of the earlier delivery that they came in, if it's known |
| `freight` | empty | the bill | the number of an earlier delivery of this item |

Every row also has an `item`, and other columns are ignored, as is `date` without `--months`. Quantities
are whole, and amounts are in whole cents. An amount with exactly three digits after the point is
refused, since 1.500 could mean 1500 or 1.50. Longer padding, such as 12.5000, is accepted.

A comma in a number splits it between two cells. So a delivery is refused if its amount has no point and
its reference looks like money: digits, a point and two more digits, not counting spaces around them or
invisible characters. That catches `rice,delivery,10,1,000.00` and `rice,delivery,1,000,20.00`. If such a
row is right, write its amount with cents. A comma can still go unnoticed in a return's credit, in an
amount with no point, such as `12,50` or `1,000`, or where the column after `amount` isn't `reference`.

Only a list of deliveries and sales may leave out the `reference` column. Without it, a return is a
mistake on its line, though its cell may be blank. Headings aren't guessed at, so `ref` doesn't count.

Two item names, or two references, are the same if they differ only in how an accent is encoded, in
invisible characters, or in the kind or number of spaces between or around their words. One with nothing
but spaces and invisible characters is blank. An item is printed as it was first written, less the spaces
around it. Everything else tells names apart, however alike they look: rice and Rice, cafe and café, m2
and m², or a Latin and a Cyrillic a.

CSV takes two stray quotes, such as ditto marks, for the ends of one cell, which would hide the rows
between them. So any cell, even a heading, is refused if it has both a line break and enough commas for a
whole row: one fewer than the header has cells. The message names the row's first line.
- A real note with a line break and that many commas is refused too, so take out one or the other.
- More quotes can share those commas between cells. So a row is also refused if two of its lines each
  have that many commas, and a word such as `sale` or `kind` standing alone between them. That
  can refuse real notes too.
- A hidden line that has too few cells for the header may still pass for part of a note.

A list with mistakes is refused at the earliest line that has one, so it can be mended from the top.
The exit code is 1 for a mistake in the list, 2 for a wrong option or a file that can't be read, and 3 if
output was lost, or 141 if its pipe was closed. A divergence isn't an error.

## How goods are costed
- **A sale** costs the average. What the shelf can't cover waits as a provisional sale, at the last
  known average.
- **A delivery** settles the oldest provisional sales at its own unit cost, and the rest is shelved.
- **A return** costs what its units did in the delivery that it names, or else leaves like a sale. Any
  difference from the credit goes to the goods gone.
- **A freight bill** is shared between its delivery's units on the shelf and those that have gone.

NOTES.md has the details of provisional costs and of rounding.

## Sending goods back
Give a return its delivery's number, and it's costed at that delivery's own amount, without freight.
Take in 100 for 100.00, then 10 for 1,000.00 as D2, and send those 10 back on D2 for 1,000.00. The rest
are still worth 1.0000 each, and there's no profit. The tables call it "return of 10 for 1,000.00 on D2".
- For several returns against one delivery, the running total is rounded. If 3 units came for 10.00,
  sending them back one at a time costs 3.33, 3.34 and 3.33.
- If a return is for more units than the shelf holds, all of it leaves like a sale, and the excess waits.
  It's described in the same way, and its units count in the running total.
- A return never takes more than the shelf is worth, and one that empties the shelf takes all of its
  value. Either can differ from the delivery's price, since sales leave at the average. Buy 10 for 10.00
  and 10 for 30.00, sell 10, and send back either delivery: it costs 20.00.
- It's a mistake to send back more units against a delivery than it brought, or to name more than one
  earlier delivery of the item.
- A reference that's blank, or names no earlier delivery of the item, is ignored. So it may be a credit
  note's number, so long as no earlier delivery of the item has the same one.
- For sharing freight, goods still leave oldest first, whichever delivery a return names.

## Each month's cost
`--months` adds three tables, before any traces. It needs a `date` column: the day that each row was
entered, written like 2026-01-31, from 1970 to 2099. Spaces around it don't count. One item's dates may
repeat but never go backwards, and different items' may be in any order. Any other date is a mistake on
its line. `tmp/avgcost --months --close 10 sample/dated.csv` ends with:

    Month    Money spent  Stock value  Goods gone   Moved  Restated gone  Old gone  Profit overstated
    2026-01        20.00      -120.00      140.00   60.00         200.00    140.00              60.00
    2026-02       303.00         3.00      180.00  -60.00         120.00     80.00              40.00
    2026-03        10.10        -6.20       19.30    0.00          19.30    339.30            -320.00
    Total         333.10                   339.30    0.00         339.30    559.30            -220.00

    Line  Date        Item  Kind      Belongs to  Posted to  Amount
       5  2026-02-03  rice  delivery  2026-01     2026-01     60.00
       6  2026-03-12  rice  freight   2026-01     2026-03      6.00
       6  2026-03-12  rice  freight   2026-02     2026-03      4.00

    Line  Date        Item  Unsettled  Provisional cost
       7  2026-03-20  rice          2              6.20

The first has every month from the earliest date to the latest, summed over all items.

| Column | What it is |
|-|-|
| Money spent, Goods gone | the new valuation's change over that month's rows |
| Stock value | the new valuation's, at that month's end |
| Moved | costs posted here from other months' rows, less this month's costs posted elsewhere |
| Restated gone | Goods gone plus Moved |
| Old gone | the old routine's change in goods gone |
| Profit overstated | Restated gone less Old gone |

From the month in which any item's old figures become too large, the last two columns say "too large".
So does any figure that doesn't fit in 64 bits.

The second is the journal of corrections. Each delivery or freight bill has a line for each earlier month
to which some of its cost belongs, unless that comes to 0.00. The third lists the sales and returns that
are still unsettled, with the units that wait and their provisional cost. Both are in line order, and are
left out when empty.

**Where a cost belongs**
- A delivery's correction of a sale or a return belongs to that row's month.
- The part of a freight bill that the goods gone bear belongs to the months in which its delivery's units
  left, in proportion to those units. The running total is rounded, earliest month first. Goods leave
  oldest first, whether they're sold or returned, and units that settled a waiting sale left in that
  sale's month.
- Everything else belongs to its own row's month.

**Where it's posted.** A cost is posted to the month where it belongs, unless that had closed by its row's
date. It then goes to the earliest month that was still open. With `--close N`, from 0 to 28, each month
closes at the end of day N of the next, or at its own end for 0. Without it, no month closes. Above,
January is still open for the delivery on 3 February, but February has closed too by the bill on 12 March.
Another N, or `--close` without `--months`, is a wrong option.

## What gets no warning
- A return's reference is trusted. A mistyped or not yet entered number means the average, and a credit
  note with a delivery's number means that delivery. Either can show a false profit.
- Freight on goods sent back can stay on the stock, whether its bill comes before the return or after.
- A settled sale keeps its delivery's price, even if that delivery is later sent back.
- The totals include provisional costs, with no mark.
- Rows are taken as given, even if repeated, cut short, dated far ahead, or newest first. Only `--months`
  checks the order of dates.

## What's proved
These hold for the new valuation of any one item's movements. The proofs start after the CSV has been
read, and stop at the figures and corrections that the tables are made from. The claims are on `value`
in src/valuation.stet and in src/comparison.stet, and src/rules.stet spells out the costing.
- After every movement, an item's money spent equals its stock value plus the cost of its goods gone,
  to the cent. Money spent is the sum of its deliveries and freight, less its credits.
- An item with no stock and no unsettled sales has no value, and goods on the shelf are never worth
  less than nothing.
- A sale costs the average, or the last known one if the shelf is empty, to the nearest cent. So does a
  return that names no earlier delivery, or is for more than the shelf holds. The average is of what's
  left, so rounding can add up over many small sales (see NOTES.md).
- A return that names its delivery, and that the shelf can cover, costs what its units did in that
  delivery, with the running total rounded to the nearest cent. It costs what the shelf is worth instead,
  if that's less or if it empties the shelf.
- The goods gone bear the difference between any return's cost and its credit.
- Sending a whole delivery straight back, by its number and for what it cost, leaves the quantity, the
  stock value and the goods gone as they were before it came. That's unless it settled some sales.
- A delivery settles as many waiting units as it can, and nothing is shelved while one waits. Its
  corrections name the oldest provisional sales first, each with its own line, units and provisional
  cost, and only the last may be settled in part. The goods gone change by just those corrections.
- Together, the settled units cost their share of the delivery to the nearest cent. Each corrected cost
  is less than a cent from its units' exact share, however many sales are settled.
- What's left of a delivery into empty or negative stock is shelved at that delivery's cost, to the
  nearest cent.
- The stock bears a freight bill's share for its delivery's units that are left, to the nearest cent,
  taking goods to leave oldest first. The goods gone bear the rest.
- Costing always finishes, and never overflows or crashes.
- A freight bill is refused unless it names exactly one earlier delivery. A return is refused if it names
  several, or if more units would then have gone back against a delivery than it brought.
- Costing refuses nothing else while an item's quantities add up to at most 100 million, and its amounts
  do too. Above that, it may also refuse a movement as too large. Every refusal names its line.
- Nothing that the old routine answers changes the new figures, the corrections or a refusal.
- The first divergence is the first movement after which the quantity, the stock value or the goods
  gone differ, or the old routine has no figures. That it only lacks them once they're too large to count
  is just tested.
- The unsettled sales that the valuation ends with are just those that were oversold and not yet
  corrected, each with the units and the provisional cost that are left.

One rule is proved of all the items' figures for `--months`, whenever it gives an answer (src/months.stet).
- Restating never makes or loses a cent. The months' Goods gone adds up to the new valuation's, and their
  Moved adds up to nothing, however months close.

The rest are proved for one row or one late cost at a time (src/ledger.stet and src/corrections.stet).
It's only tested that they're applied to every late cost, with the right amount, months, date and closing
day, and that the tables show the result.
- A cost is posted to the earliest month, from the one where it belongs, that's open on its row's date.
  Just that amount is moved, from the row's month to that one.
- Neither a row nor its late costs change the figures of a month that had closed by the row's date.
- A freight bill's cost of goods gone is shared between months by the units that left in each. Nothing is
  lost, no share is negative, and each running total is right to the nearest cent.

## What's only tested
- That a refusal names the list's earliest mistake. It's tried on generated lists with mistakes of many
  kinds. Only the choice of the earliest line among the items' own refusals is proved.
- That an item above 100 million is accepted until its figures don't fit in 64 bits (see NOTES.md).
- Reading the CSV, matching names and references, sorting the rows into items, the messages and the exit
  codes. Names are tried in generated spellings.
- That ditto marks lose no movement, that a delivery with commas and cents isn't misread, that a missing
  reference column changes no figure, and that blank rows above the header change only line numbers. Each
  is tried on generated lists.
- That a return's reference changes nothing that's printed unless it names an earlier delivery. Generated
  lists are run with and without such references.
- The profit overstated, unit costs, totals and the printed tables. Every printed figure is compared
  with a plain version's on generated lists, with the real Python and with made-up answers.
- Reading dates, finding the month in which each unit left and the costs that belong there, each month's
  own figures, and the three tables of `--months`. Every figure in them is compared with a plain version's
  on generated lists. Each closed month's line is also compared with the one that's printed without the
  rows dated after its closing.
- The Python, of which nothing is proved. It's compared with a model on generated movements. Its answer
  is checked on every call: if Python crashes, or the answer has the wrong type or is too long, the
  command stops with exit code 101 and no tables.

A million movements of 5,000 items take about 13 seconds and 380 MB. `--months` adds about a tenth to the
time, and takes 460 MB with a journal of 400,000 lines.
