# Reviews

## 2027-01-08, at 620f2ae
**No bug was found.** All of this was tried on the built program:
- 1,500 random lists, against a model written for this review, with `--months`, `--trace` and several
  closing days. They mixed named, unnamed and oversize returns with overselling and late freight. Every
  figure agreed, and so did the 22 given cases.
- 5,000 short lists with figures near 64 bits. Each was valued or refused, with no panic.
- Odd CSV: byte order marks, each kind of line end, UTF-16, stray quotes, short and long rows, a list
  joined to itself or cut short, and control characters in names. Also odd numbers, dates and options,
  links, and piping the program into itself.
- Size: a million movements took 18 s and 380 MB, or 20 s with every option. Two million of one item took
  27 s. About 330,000 items, 16,000 columns and a name with 100,000 accents gave no trouble.

### For the owner to decide
The documents allow each of these, but each gives a misleading figure with no warning. Rows are
`kind,quantity,amount,reference`, for one item. In 1 to 3 and 6, the list starts with
`delivery,100,100.00,D1` and `delivery,10,1000.00,D2`.

1. **Should a list with returns and no reference column be refused, or get a warning?** Add
   `return,10,1000.00,D2`, and head the column `ref`, `references`, or `reference` with a zero-width space.
   It's ignored as another column, so the goods gone are -900.00, and not 0.00. Only a freight bill would
   get such a list refused.
2. **Should returns whose reference matched nothing be listed?** `return,10,1000.00,d2` is costed at the
   average, for the same false profit of 900.00. So is a return that's entered before its delivery:
   `return,5,50.00,D1`, `delivery,100,100.00,D0`, `delivery,5,50.00,D1` ends with goods gone of -45.00.
3. **Can a credit note have the same number as a delivery?** If those deliveries are 1001 and 1002, and
   the second is sent back on credit note 1001, it's costed as the first. The goods gone are -990.00.
4. **Should a quoted cell be allowed to hide rows?** With a ditto mark (`"`) as the note on two rows that
   follow each other, CSV takes the second row for part of the first's note. Its movement is lost: a
   delivery of 10 and sales of 1, 2 and 3, with dittos on the first two, leave 6 in stock, and not 4.
5. **Should the stock bear the freight of goods that were sent back?** `delivery,10,1000.00,D1`,
   `delivery,1,1.00,D2`, `freight,,500.00,D1`, `return,10,1000.00,D1` leaves the one unit that cost 1.00
   worth 501.00, and the lost freight isn't yet a cost. NOTES.md allows this, but not in so many words
   when the bill comes before the return.
6. **The two open questions in NOTES.md still need answers.** Add `sale,50,,` and `return,10,1000.00,D2`,
   and the 50 that are left are worth 0.00, so selling them costs nothing. The other question's last unit
   is worth 496.00, as it says.
7. **Is the rounding of very cheap goods acceptable?** It's recorded as decided. After
   `delivery,10000,40.00,`, 1,999 sales of one cost 0.00, and not 8.00.
