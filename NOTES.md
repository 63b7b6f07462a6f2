# Notes

## Open questions
There are none.

## Rules that must always hold
1. Money spent equals stock value plus the cost of goods gone, to the cent, after every movement.
2. An item with no stock and no unsettled sales has no value.
3. Each delivery settles the oldest provisional sales first, and nothing is shelved while one waits.
4. Goods on the shelf are never worth less than nothing, and a delivery into negative stock is shelved
   at its own unit cost.
5. The movement reported as an item's first divergence is the first after which the valuations differ.
6. Nothing that the old routine answers changes the new valuation.
7. Writing a name or a reference in another of the ways that README.md lists never changes a figure, or
   whether the list is accepted. This only covers cells that aren't refused as an open quote (rule 13).
8. When a list is refused at a line below its header, the rows above that line would be accepted on
   their own.
9. Restating never makes or loses a cent: the months' Restated gone adds up to the new valuation's goods
   gone, however months close.
10. Once a month has closed, rows dated after its closing never change a figure on its line.
11. Without `--months`, dates never change a figure, or whether the list is accepted. This only covers
    cells that aren't refused as an open quote (rule 13).
12. A return's reference changes nothing that's printed, or whether the list is accepted, unless it names
    an earlier delivery of its item. This only covers cells that aren't refused as an open quote (rule 13).
13. No movement is ever lost inside another row's cell. So a cell in any column is refused as an open
    quote if it has a line break and a whole row's commas, and so is a row that shares a hidden row's
    commas between its cells. README.md says how such a row is recognized.
14. Blank rows above the header change nothing but line numbers.

## Other rules
These are the ones that neither SPEC.md nor README.md gives.

### Costing
- **The old routine** keeps one moving average for everything, whatever the sign of the count. None was
  given, so it was written from the brief.
- **A provisional cost** is the item's last average cost, or the latest delivery's unit cost if all of
  that delivery went to settle earlier sales. It's zero if the item has never been delivered. It may be
  rough, since the average comes from whole cents: once 9,999 of 10,000 units for 140.00 are sold, a sale
  of 50,001 is put at 500.01, and not 700.01.
- **A return's cost** only departs from its delivery's price, while the shelf holds its units, to keep
  rule 2 or 4, and a later return doesn't make up the difference. So it may leave the rest worth nothing,
  or more than any price that was paid. One that names no delivery can show a profit.
- **Each share of a cost is rounded** to the nearest cent, with halves going up, and the last units take
  what's left. For the sales that one delivery settles, it's the running total that's rounded. Unit costs
  are only rounded for printing.
- **Rounding may pile up on the shelf,** by up to half a cent for each sale, so that ordinary sales agree
  with the old books. If 10,000 units cost 40.00, then 1,999 sales of one cost nothing, and not 8.00, and
  the stock keeps that value. The same goes for a provisional sale that's settled in many parts.
- **Quantities and cents have to fit in 64 bits,** and so does the total of an item's delivered units. A
  movement that takes the new valuation past that is refused.

### Reading
- **One mistake refuses the whole list,** and nothing is printed but the message. A row of several lines
  is named by its first. Bytes that aren't UTF-8 are a mistake like any other, with a line.
- **Headings** may be in any case, with spaces around them. A column that's read can't be repeated, and
  that includes `date` with `--months`.
- **A row of blank cells** below the header is skipped if it has as many as the header. Above it, a cell
  is blank if it has only spaces and invisible characters.
- **A CR on its own** in a quoted cell counts as a line break, though not in line numbers.
- **Names** are matched by Unicode's canonical equivalence, and the invisible characters are its default
  ignorable ones. A zero-width space is invisible, so it doesn't separate two words. In a number or a date,
  an invisible character is a mistake, though any kind of space may surround a date.
- **Deliveries may share a reference.** If two of one item do, only a later freight bill or return that
  names it is refused.
- **No amount may be negative,** and a sale with an amount is refused, so that nobody takes it for a cost.

### Printing
- **Items are listed** in the order that they first appear. A freight bill's or a return's reference is
  printed as its delivery wrote it, less the spaces around it.
- **"Too large"** stands for the old routine's figures from the movement at which they pass 64 bits, which
  ordinary input can cause. It also stands for a total that needs such a figure, though the other items'
  own lines are still printed. In the months' table, a figure that's known and fits is printed even if one
  that it comes from doesn't fit, so the total Restated gone always reads as the new goods gone does.
- **The journal adds up** a delivery's corrections to one month's sales and returns. A correction that's
  posted to its own row's month is listed, and moves nothing.
