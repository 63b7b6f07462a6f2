# Notes

## Open questions
These answers were chosen here, and the owner may want others.

- **Is a row refused if it hides a movement, though no one cell has a whole row's commas?** Yes, for rule
  13, although other cells of several lines are read as written. It takes four ditto marks or more, as
  in `rice,sale,1,,,",urgent` above `rice,sale,2,,",","`. README.md says how such a row is recognized.
  Two real notes on one row could be mistaken for it, if they have many commas and a word such as `sale`.
- **Is a name, a reference or a date refused for a line break and a whole row's commas?** Yes, as a cell
  in any column is. Rules 7, 11 and 12 would have it accepted, but ditto marks in those columns would then
  break rule 13. So those three only cover cells that aren't refused as an open quote.

## Rules that must always hold
1. Money spent equals stock value plus the cost of goods gone, to the cent, after every movement.
2. An item with no stock and no unsettled sales has no value.
3. Each delivery settles the oldest provisional sales first, and nothing is shelved while one waits.
4. Goods on the shelf are never worth less than nothing, and a delivery into negative stock is shelved
   at its own unit cost.
5. The movement reported as an item's first divergence is the first after which the valuations differ.
6. Nothing that the old routine answers changes the new valuation.
7. Writing a name or a reference in another of the ways that README.md lists never changes a figure, or
   whether the list is accepted.
8. When a list is refused at a line below its header, the rows above that line would be accepted on
   their own.
9. Restating never makes or loses a cent: the months' Restated gone adds up to the new valuation's goods
   gone, however months close.
10. Once a month has closed, rows dated after its closing never change a figure on its line.
11. Without `--months`, dates never change a figure, or whether the list is accepted.
12. A return's reference changes nothing that's printed, or whether the list is accepted, unless it names
    an earlier delivery of its item.
13. No movement is ever lost inside another row's cell.
14. Blank rows above the header change nothing but line numbers.

## Decided by the owner
- **The old routine** is legacy/valuation.py. None was given, so it was written from the brief: one
  moving average for everything, whatever the sign of the count.
- **A provisional cost may be rough,** since its delivery corrects it. It's the item's last average cost,
  or the latest delivery's unit cost if all of that delivery went to settle earlier sales. It's zero if
  the item has never been delivered. The average comes from whole cents, so once 9,999 of 10,000 units
  for 140.00 are sold, a sale of 50,001 is put at 500.01, and not 700.01.
- **A return that names an earlier delivery of its item leaves at that delivery's unit cost,** without
  freight, which the supplier doesn't refund. For several against one delivery, the running total is
  rounded. One that takes that total past the delivery's units is refused, as is one that names several.
- **Any other return leaves at the average,** since its reference may be a credit note's number. That can
  show a profit: buy 10 for 10.00 and 10 for 90.00, send the second lot back for 90.00 without naming
  it, and the goods gone are -40.00.
- **A return costs what the shelf is worth if its delivery's price would break rule 2 or 4.**
  Sales leave at the average, so the shelf may no longer hold that delivery's cost. The goods gone bear
  the difference from the credit, and a later return doesn't make it up.
  - A return that empties the shelf takes all of its value. Buy 10 for 10.00 and 10 for 30.00, sell 10,
    and send back either delivery: it costs 20.00, or an empty shelf would be worth 10.00 or -10.00.
  - No other return takes more than the shelf is worth. Buy 100 for 100.00 and 10 for 1,000.00, sell 50,
    and send the 10 back: they cost 600.00, and the 50 that are left are worth 0.00, and not -400.00.
- **A return may leave the rest worth more than any price that was paid.**
  Buy 10 for 10.00 and 10 for 1,000.00, sell 10, and send back 9 of the first delivery: they cost 9.00,
  and the last unit is worth 496.00.
- **A return's reference is trusted.** A mistyped or not yet entered number means the average, and a
  credit note with a delivery's number means that delivery.
- **A settled sale keeps its delivery's price,** even if that delivery is later sent back.
- **The goods gone bear a supplier's credit that differs from the return's cost,** in the return's month.
- **More can be returned than is in stock,** since its delivery may not be entered yet. All of such a
  return is costed at the average, even if it names a delivery, though its units then count in that
  delivery's running total. The excess waits in the same queue as the provisional sales, and counts as one.
- **The stock bears a freight bill's share for its delivery's units that are still on the shelf,** taking
  goods to leave oldest first. The rest is a cost of goods gone. Returns leave oldest first too.
- **Freight on goods sent back can stay on the stock,** whether its bill comes before the return or after.
- **A freight bill that comes before its delivery is refused.**
- **Rounding may pile up on the shelf,** so that ordinary sales agree with the old books. It does so in
  both routines, by up to half a cent for each sale. If 10,000 units cost 40.00, then 1,999 sales of one
  cost nothing, and not 8.00, and the stock keeps that value. The same goes for a provisional sale that's
  settled in many parts.
- **For the sales that one delivery settles, it's the running total that's rounded.**
- **The totals include provisional costs,** with no mark.
- **A total that needs a figure that's too large is "too large",** since leaving out the worst item would
  mislead. So one such item hides the old totals and the total profit overstated. The other items' own
  lines are still printed.
- **A figure in the months' table is printed whenever it fits itself,** even if one that it comes from
  doesn't fit in 64 bits, since its exact value is known. So the total Restated gone always reads as the
  new valuation's goods gone does. There, the decision on totals only covers the old routine's lost figures.
- **Rows are taken as given,** even if repeated, cut short, dated far ahead, or newest first. Only
  `--months` checks the order of dates.
- **A mistake in a row of several lines is named by the row's first.** A quote that's left open joins the
  lines below it to its row, so a later line would pass the real mistake off as sound.
- **A list that isn't UTF-8 gets a line,** like any other mistake: "the list isn't UTF-8 text, on line 7".

## Other rules
- Each share of a cost is rounded to the nearest cent, with halves going up, and the last units take
  what's left. Unit costs are only rounded for printing.
- Items are listed in the order that they first appear. Column names may be in any case, with spaces
  around them. Below the header, a row of blank cells is skipped if it has as many as the header. Above
  it, a cell is blank if it has only spaces and invisible characters.
- In a quoted cell, a CR on its own counts as a line break, though not in line numbers.
- Accents are matched by Unicode's canonical equivalence, and the invisible characters are its default
  ignorable ones. A zero-width space is invisible, so it doesn't separate two words.
- A freight bill's or a return's reference is printed as its delivery wrote it, less the spaces around it.
- Deliveries of different items may share a reference. Two of the same item may too, but a later freight
  bill or return that names it is refused.
- No amount may be negative, and a sale with an amount is refused, so that nobody takes it for a cost.
- With `--months`, the date column can't be repeated. Any kind of space may surround a date, but an
  invisible character in one is a mistake, as it is in a number.
- A delivery's corrections to one month's sales and returns are added up for the journal, so those that
  cancel out get no line. A correction that's posted to its own row's month is listed, and moves nothing.
- One mistake refuses the whole list, and nothing is printed but the message.
- Quantities and cents have to fit in 64 bits, and so does the total of an item's delivered units. A
  movement that takes the new valuation past that is refused. The old routine's errors can compound past
  it on ordinary input. From that movement on, its figures print as "too large".
