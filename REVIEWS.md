# Reviews

## 2027-01-08, at 620f2ae
**No bug was found.** All of this was tried on the built program:
- 1,500 random lists, against a model written for this review, with `--months`, `--trace` and several
  closing days. They mixed named, unnamed and oversize returns with overselling and late freight. Every
  figure agreed, and so did the 22 given cases.
- 5,000 short lists with figures near 64 bits. Each was valued or refused, with no panic.
- Odd CSV: byte order marks, each kind of line end, UTF-16, stray quotes, short and long rows, a list
  joined to itself or cut short, and control characters in names. Also odd numbers, dates and options,
  links, and piping the program into itself.
- Size: a million movements took 18 s and 380 MB, or 20 s with every option. Two million of one item took
  27 s. About 330,000 items, 16,000 columns and a name with 100,000 accents gave no trouble.

### For the owner to decide
The documents allow each of these, but each gives a misleading figure with no warning. Rows are
`kind,quantity,amount,reference`, for one item. In 1 to 3 and 6, the list starts with
`delivery,100,100.00,D1` and `delivery,10,1000.00,D2`.

1. **Should a list with returns and no reference column be refused, or get a warning?** Add
   `return,10,1000.00,D2`, and head the column `ref`, `references`, or `reference` with a zero-width space.
   It's ignored as another column, so the goods gone are -900.00, and not 0.00. Only a freight bill would
   get such a list refused.
2. **Should returns whose reference matched nothing be listed?** `return,10,1000.00,d2` is costed at the
   average, for the same false profit of 900.00. So is a return that's entered before its delivery:
   `return,5,50.00,D1`, `delivery,100,100.00,D0`, `delivery,5,50.00,D1` ends with goods gone of -45.00.
3. **Can a credit note have the same number as a delivery?** If those deliveries are 1001 and 1002, and
   the second is sent back on credit note 1001, it's costed as the first. The goods gone are -990.00.
4. **Should a quoted cell be allowed to hide rows?** With a ditto mark (`"`) as the note on two rows that
   follow each other, CSV takes the second row for part of the first's note. Its movement is lost: a
   delivery of 10 and sales of 1, 2 and 3, with dittos on the first two, leave 6 in stock, and not 4.
5. **Should the stock bear the freight of goods that were sent back?** `delivery,10,1000.00,D1`,
   `delivery,1,1.00,D2`, `freight,,500.00,D1`, `return,10,1000.00,D1` leaves the one unit that cost 1.00
   worth 501.00, and the lost freight isn't yet a cost. NOTES.md allows this, but not in so many words
   when the bill comes before the return.
6. **The two open questions in NOTES.md still need answers.** Add `sale,50,,` and `return,10,1000.00,D2`,
   and the 50 that are left are worth 0.00, so selling them costs nothing. The other question's last unit
   is worth 496.00, as it says.
7. **Is the rounding of very cheap goods acceptable?** It's recorded as decided. After
   `delivery,10000,40.00,`, 1,999 sales of one cost 0.00, and not 8.00.

## 2027-01-08, second review, at 0a84838
**One small bug was found, and no figure that breaks a rule.** This looked where the review above didn't,
on the built program:
- Names: each of Unicode 14's characters, composed and decomposed, and 150,000 mixes of accents, spaces
  and invisible characters. They were grouped just as a separate version of the rule groups them.
- Headers: 2,000 with shuffled, quoted or multi-line headings, and 2,000 of junk. The first lot's line
  numbers were all right, and nothing panicked.
- Months: 400 lists of three items, each rerun in date order, one item at a time, and without the rows
  dated after a month's closing. The months' figures agreed each time.
- Running it: moved, through a link, with no environment, among Python files named like its own, with
  closed or stalled streams, and 30 at once. In mid-run, it was paused and interrupted, its file was
  replaced, and its Python was killed, which gives exit code 101 and no tables, as README.md says.
- Size, with every option: six million movements of one item took 60 s and 1.7 GB. One sale settled in
  500,000 parts took 5 s, and 500,000 sales settled by one delivery took 6 s.

### Bugs
1. **A row of blank cells above the header gets a sound list refused.** A spreadsheet whose first row is
   empty is saved like this:

       ,,,,
       item,kind,quantity,amount,reference
       rice,delivery,10,20.00,D1

   The right answer is 10 rice worth 20.00, since NOTES.md says that a row of blank cells is skipped.
   That's what's printed if the row is below the header, or if line 1 has no commas. The program exits
   with 1, and says "the header has no item column, on line 1".

### For the owner to decide
The seven points above still stand. The documents allow these too. Rows are written as above.

8. **Should a sale stay at the price of a delivery that's then sent back whole?** In January, take in 10
   for 10.00 and sell 11. In February, take in 10 for 1,000.00 as D2, send all 10 back on D2 for 1,000.00,
   and take in 10 for 10.00. Every unit that was kept cost 1.00, but `--months` restates January's goods
   gone as 110.00 and February's as -99.00, and not 11.00 and 0.00. The total is right.
9. **Should a comma in a number be caught when the row has no reference?** `delivery,10,1,000.00` is read
   as 10 for 1.00, with the reference 000.00. With a comma at its end, the row is refused.
10. **Should the totals say that some sales have no cost yet?** After a delivery of 10 rice for 20.00, a
    sale of 10 Rice is another item, as decided, and costs 0.00. The total goods gone is 0.00, and neither
    item diverges. Without `--months`, the only sign is one negative quantity among all the items.
11. **Should a date far in the future get a warning?** Sell 10 on 2026-01-05, and date their delivery for
    20.00 as 2062-02-03, for 2026-02-03. With `--close 10`, January 2026 costs 0.00, and the 20.00 is posted
    to January 2062. The slip is only refused if the item has a later row.
12. **Should dates that go backwards get a warning without `--months`?** An export with the newest row
    first is costed in that order. Take in 10 for 10.00, sell 10, and take in 10 for 30.00: listed
    backwards, the goods gone are 30.00, and not 10.00.
13. **Should repeated rows, or a list that's cut short, get a warning?** Where joined exports overlap, a
    delivery and its freight bill can count twice, though the delivery's number is the same. If `amount`
    is the last column, and the file ends partway through 303.00, it's read as 30.00.
14. **Is a total of "too large" acceptable on ordinary trade?** It's recorded as decided. In three made-up
    years of 500 items, with deliveries entered up to five days late, one item's old figures overflowed.
    That hid the old totals and the total profit overstated.

## Since those reviews
The bug is mended, and the lists in points 1, 4 and 9 are refused. The owner has decided that the other
points stay as they are, as NOTES.md records.
