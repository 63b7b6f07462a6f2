# avgcost
avgcost values a wholesaler's stock at average cost, when goods may be sold before their delivery is
entered. Such sales make the count negative. The old Python routine (legacy/valuation.py) keeps averaging
anyway, and gives absurd unit costs. avgcost costs those sales provisionally, and corrects them when the
goods arrive. It prints both valuations, and shows where the old one misplaced profit.

## Running it
Building it needs Stet, Python 3.11 or later and a C compiler. Keep tmp/avgcost.foreign beside the program.

    stet build -o tmp/avgcost

The program reads a list of movements as CSV, in the order that they were entered. This is
sample/movements.csv, in which 110 units of rice are sold when only 10 have been entered:

    item,kind,quantity,amount,reference
    rice,delivery,10,20.00,D1
    salt,delivery,40,10.00,D1
    oil,delivery,20,100.00,D2
    rice,sale,70,,
    rice,sale,40,,
    salt,sale,15,,
    rice,delivery,101,303.00,D3
    oil,sale,15,,
    oil,freight,,12.00,D2
    oil,return,5,24.00,
    rice,sale,3,,

`tmp/avgcost sample/movements.csv` prints:

    Item   Routine  Quantity  Unit cost  Stock value  Goods gone  Money spent
    rice   old            -2   103.0000      -206.00      529.00
           new            -2     3.0000        -6.00      329.00       323.00
    salt   old            25     0.2500         6.25        3.75
           new            25     0.2500         6.25        3.75        10.00
    oil    old             0          -        13.00       75.00
           new             0          -         0.00       88.00        88.00
    Total  old                               -186.75      607.75
           new                                  0.25      420.75       421.00

    Item   First divergence                    Profit overstated then  At the end
    rice   line 8: delivery of 101 for 303.00                  100.00     -200.00
    salt   none
    oil    line 10: freight of 12.00 on D2                       9.00       13.00
    Total                                                                 -187.00

"Goods gone" is the cost of all that has left. "Profit overstated" is how much more profit the old
routine has shown than the new one, so a negative figure is profit that it hid. A negative quantity
means that sales are still unsettled, so that item's new figures are provisional. Here the old routine
puts rice at 103.00 a unit from line 8, though none cost more than 3.00.

Every row has an `item` and a `kind`, which decides what its other cells hold.

| `kind` | `quantity` | `amount` | `reference` |
|-|-|-|-|
| `delivery` | units received | what they cost in all | its number, if a freight bill or a return will name it |
| `sale` | units sold | empty | ignored |
| `return` | units sent back to the supplier | the supplier's credit in all | the number of the earlier delivery that they came in, if it's known |
| `freight` | empty | the bill | the number of an earlier delivery of this item |

The whole command is `avgcost [--trace] [--months [--close N]] [FILE]`.

| Option | What it does |
|-|-|
| `FILE` | It names the list. Without it, the list is read from standard input. |
| `--trace` | It follows each item that diverges through all of its movements. |
| `--months` | It adds each month's cost, with late costs moved to where they belong. The list needs a `date` column. |
| `--close N` | With `--months`, it closes each month after day N of the next. |

A list with mistakes is refused at the earliest line that has one, so it can be mended from the top.
The exit code is 1 for a mistake in the list, 2 for a wrong option or a file that can't be read, and 3 if
output was lost, or 141 if its pipe was closed. A divergence isn't an error. Some slips can't be noticed,
so read [What gets no warning](#what-gets-no-warning) before you rely on the figures.

## How goods are costed
- **A sale** costs the average. What the shelf can't cover waits as a provisional sale, at the last
  known average.
- **A delivery** settles the oldest provisional sales at its own unit cost, and the rest is shelved.
- **A return** costs what its units did in the delivery that it names, or else leaves like a sale. Any
  difference from the credit goes to the goods gone.
- **A freight bill** is shared between its delivery's units on the shelf and those that have gone, taking
  goods to leave oldest first. The stock bears the first part, and the goods gone bear the rest.

NOTES.md has the details of provisional costs and of rounding.

## What's proved
The new valuation is proved for any one item's movements. The proofs start after the CSV has been read,
and stop at the figures that the tables are made from. The claims are in src/valuation.stet and
src/comparison.stet, and src/rules.stet spells out the costing.
- After every movement, an item's money spent equals its stock value plus the cost of its goods gone,
  to the cent. Money spent is the sum of its deliveries and freight, less its credits.
- An item with no stock and no unsettled sales has no value, and goods on the shelf are never worth
  less than nothing.
- Each delivery settles as many waiting units as it can, oldest first, and nothing is shelved while one
  waits. Each corrected cost is less than a cent from its units' exact share of the delivery. The sales
  that are left unsettled are just those that were oversold and not yet corrected.
- Each sale, delivery and freight bill is costed as the section above says, to the nearest cent, though
  rounding can add up over many small sales. Each return costs what
  [Sending goods back](#sending-goods-back) says.
- A whole delivery that's sent straight back, by its number and for what it cost, leaves the figures as
  they were before it came, unless it settled some sales.
- Costing always finishes, and never overflows or crashes.
- A freight bill is refused unless it names exactly one earlier delivery. A return is refused if it names
  several, or if more units would then have gone back against a delivery than it brought. Costing refuses
  nothing else while an item's quantities add up to at most 100 million, and its amounts do too. Every
  refusal names its line.
- Nothing that the old routine answers changes the new figures, the corrections or a refusal.
- The first divergence is the first movement after which the quantity, the stock value or the goods
  gone differ, or the old routine has no figures.

For `--months`, it's proved that restating never makes or loses a cent, whenever it gives an answer. The
months' Goods gone adds up to the new valuation's, and their Moved adds up to nothing (src/months.stet).
These rules are proved only for one row or one late cost at a time (src/ledger.stet and
src/corrections.stet).
- A cost is moved from its row's month to the earliest month, from the one where it belongs, that's open
  on the row's date.
- Neither a row nor its late costs change the figures of a month that had closed by the row's date.
- A freight bill's cost of goods gone is shared between months by the units that left in each. Nothing is
  lost, no share is negative, and each running total is right to the nearest cent.

## What's only tested
- **Reading the list** is only tested, as are matching names and references, sorting the rows into items,
  the messages and the exit codes. Generated lists try spellings, ditto marks, commas in numbers, blank
  rows, a missing reference column, and returns whose references name nothing.
- **Naming the earliest mistake** is tried on generated lists with mistakes of many kinds. Only the choice
  among the items' own refusals is proved.
- **The printed tables** are only tested, including the profit overstated, unit costs and totals. Every
  figure is compared with a plain version's on generated lists.
- **The rest of `--months`** is tested in the same way. That covers finding the month in which each unit
  left, applying the rules above to every late cost, and each month's own figures. Reading dates is only
  tested too, and so is the rule that later rows never change a closed month's printed line.
- **Very large figures** are only tested. An item above 100 million is accepted until its figures don't
  fit in 64 bits, and the old routine's figures only stop when they don't.
- **The Python** is compared with a model on generated movements. Its answer is checked on every call. If
  it crashes, or the answer has the wrong type or is too long, the command stops with exit code 101 and no
  tables.

The rest of this page has the finer rules, their limits and the warnings.

## Following an item
`tmp/avgcost --trace sample/movements.csv` adds a table like this for each item that diverges, with running
totals. A star marks the first divergence.

    Line  rice                                       Quantity  Old unit cost  New unit cost  Old gone  New gone  Profit overstated
       2  delivery of 10 for 20.00                         10         2.0000         2.0000      0.00      0.00               0.00
       5  sale of 70                                      -60         2.0000         2.0000    140.00    140.00               0.00
       6  sale of 40                                     -100         2.0000         2.0000    220.00    220.00               0.00
     * 8  delivery of 101 for 303.00                        1       103.0000         3.0000    220.00    320.00             100.00
            corrects 60 of line 5: 120.00 to 180.00
            corrects 40 of line 6: 80.00 to 120.00
      12  sale of 3                                        -2       103.0000         3.0000    529.00    329.00            -200.00

## Sending goods back
Give a return its delivery's number, and it's costed at that delivery's own amount, without freight.
Take in 100 for 100.00, then 10 for 1,000.00 as D2, and send those 10 back on D2 for 1,000.00. The rest
are still worth 1.0000 each, and there's no profit. The tables call it "return of 10 for 1,000.00 on D2".
- For several returns against one delivery, the running total is rounded. If 3 units came for 10.00,
  sending them back one at a time costs 3.33, 3.34 and 3.33.
- If a return is for more units than the shelf holds, all of it leaves like a sale, and the excess waits.
  It's described in the same way, and its units count in the running total.
- A return never takes more than the shelf is worth, and one that empties the shelf takes all of its
  value. Either can differ from the delivery's price, since sales leave at the average. Buy 10 for 10.00
  and 10 for 30.00, sell 10, and send back either delivery: it costs 20.00.
- It's a mistake to send back more units against a delivery than it brought, or to name more than one
  earlier delivery of the item.
- A reference that's blank, or names no earlier delivery of the item, is ignored. So it may be a credit
  note's number, so long as no earlier delivery of the item has the same one.
- For sharing freight, goods still leave oldest first, whichever delivery a return names.

## Each month's cost
`--months` adds three tables, before any traces. It needs a `date` column: the day that each row was
entered, written like 2026-01-31, from 1970 to 2099. Spaces around it don't count. One item's dates may
repeat but never go backwards, and different items' may be in any order. Any other date is a mistake on
its line. This is sample/dated.csv:

    date,item,kind,quantity,amount,reference
    2026-01-05,rice,delivery,10,20.00,D1
    2026-01-20,rice,sale,70,,
    2026-02-02,rice,sale,40,,
    2026-02-03,rice,delivery,101,303.00,D2
    2026-03-12,rice,freight,,10.10,D2
    2026-03-20,rice,sale,3,,

`tmp/avgcost --months --close 10 sample/dated.csv` ends with:

    Month    Money spent  Stock value  Goods gone   Moved  Restated gone  Old gone  Profit overstated
    2026-01        20.00      -120.00      140.00   60.00         200.00    140.00              60.00
    2026-02       303.00         3.00      180.00  -60.00         120.00     80.00              40.00
    2026-03        10.10        -6.20       19.30    0.00          19.30    339.30            -320.00
    Total         333.10                   339.30    0.00         339.30    559.30            -220.00

    Line  Date        Item  Kind      Belongs to  Posted to  Amount
       5  2026-02-03  rice  delivery  2026-01     2026-01     60.00
       6  2026-03-12  rice  freight   2026-01     2026-03      6.00
       6  2026-03-12  rice  freight   2026-02     2026-03      4.00

    Line  Date        Item  Unsettled  Provisional cost
       7  2026-03-20  rice          2              6.20

The first has every month from the earliest date to the latest, summed over all items.

| Column | What it is |
|-|-|
| Money spent, Goods gone | the new valuation's change over that month's rows |
| Stock value | the new valuation's, at that month's end |
| Moved | costs posted here from other months' rows, less this month's costs posted elsewhere |
| Restated gone | Goods gone plus Moved |
| Old gone | the old routine's change in goods gone |
| Profit overstated | Restated gone less Old gone |

From the month in which any item's old figures become too large, the last two columns say "too large".
So does any figure that doesn't fit in 64 bits.

The second is the journal of corrections. Each delivery or freight bill has a line for each earlier month
to which some of its cost belongs, unless that comes to 0.00. The third lists the sales and returns that
are still unsettled, with the units that wait and their provisional cost. Both are in line order, and are
left out when empty.

**Where a cost belongs**
- A delivery's correction of a sale or a return belongs to that row's month.
- The part of a freight bill that the goods gone bear belongs to the months in which its delivery's units
  left, in proportion to those units. The running total is rounded, earliest month first. Goods leave
  oldest first, whether they're sold or returned, and units that settled a waiting sale left in that
  sale's month.
- Everything else belongs to its own row's month.

**Where it's posted.** A cost is posted to the month where it belongs, unless that had closed by its row's
date. It then goes to the earliest month that was still open. With `--close N`, from 0 to 28, each month
closes at the end of day N of the next, or at its own end for 0. Without it, no month closes. Above,
January is still open for the delivery on 3 February, but February has closed too by the bill on 12 March.
Another N, or `--close` without `--months`, is a wrong option.

## How the list is read
**Columns.** They're found by their headings, in any order. Any beyond the five above are ignored, as is
`date` without `--months`. Only a list of deliveries and sales may leave out the `reference` column. Without
it, a return is a mistake on its line, though its cell may be blank. Headings aren't guessed at, so `ref`
doesn't count.

**Blank rows.** Above the header, rows of blank cells and lines of spaces are skipped, though they count in
line numbers. A list with nothing else in it is refused.

**Numbers.** Quantities are whole, and amounts are in whole cents. An amount with exactly three digits after
the point is refused, since 1.500 could mean 1500 or 1.50. Longer padding, such as 12.5000, is accepted.

A comma in a number splits it between two cells. So a delivery is refused if its amount has no point and
its reference looks like money: digits, a point and two more digits, not counting spaces around them or
invisible characters. That catches `rice,delivery,10,1,000.00` and `rice,delivery,1,000,20.00`. If such a
row is right, write its amount with cents. A comma can still go unnoticed in a return's credit, in an
amount with no point, such as `12,50` or `1,000`, or where the column after `amount` isn't `reference`.

**Names.** Two item names, or two references, are the same if they differ only in how an accent is
encoded, in invisible characters, or in the kind or number of spaces between or around their words. One
with nothing but spaces and invisible characters is blank. An item is printed as it was first written,
less the spaces around it. Everything else tells names apart, however alike they look: rice and Rice, cafe
and café, m2 and m², or a Latin and a Cyrillic a.

**Quotes.** CSV takes two stray quotes, such as ditto marks, for the ends of one cell, which would hide
the rows between them. So any cell, even a heading, is refused if it has both a line break and enough
commas for a whole row: one fewer than the header has cells. The message names the row's first line.
- A real note with a line break and that many commas is refused too, so take out one or the other.
- More quotes can share those commas between cells. So a row is also refused if two of its lines each
  have that many commas, and a word such as `sale` or `kind` standing alone between them. That
  can refuse real notes too.
- A hidden line that has too few cells for the header may still pass for part of a note.

## What gets no warning
- A return's reference is trusted. A mistyped or not yet entered number means the average, and a credit
  note with a delivery's number means that delivery. Either can show a false profit.
- Freight on goods sent back can stay on the stock, whether its bill comes before the return or after.
- A settled sale keeps its delivery's price, even if that delivery is later sent back.
- The totals include provisional costs, with no mark.
- Rows are taken as given, even if repeated, cut short, dated far ahead, or newest first. Only `--months`
  checks the order of dates.

## Time and memory
A million movements of 5,000 items take about 13 seconds and 380 MB. `--months` adds about a tenth to the
time, and takes 460 MB with a journal of 400,000 lines.
