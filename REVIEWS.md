# Reviews

## 2027-01-08, of 3c2e911 (after refunds)

**No bug found.**

### What I tried
- 6,000 random files of 1 to 5 neighbors, against a separate model in exact fractions, with many ties, zeros,
  refunds and amounts at the limits. Bills, shares, parts, better-off subgroups, final bills, payments and
  refusals all agreed, and each explanation's items added up. The 3,634 years that settled gave the same
  amounts with their receipts shuffled, and with a receipt and its full refund added.
- The 22 given cases, whose output and exit codes all match.
- Odd amounts (`-0`, `-0.001`, `-1e2`, `"1,50"`, a cent past each limit), repeated and unknown fields, bad
  `among` lists, a band's last mile, a final bill of 0.00 and of -0.01, and wide, accented or look-alike names.
- A file that's empty, cut short, doubled, in another encoding, or reached by a link or a pipe. The report
  piped back in. Output that's full or closed.
- 20 neighbors with 100,000 receipts, a third of them refunds, and as many transfers, all near the limits.
  Every final bill, part and payment was exact, in 1.6 s.

### For the owner to decide
Each of these is as README.md or NOTES.md says, but could hurt a user. Items 1 to 3 start from
examples/year.json, where Ben pays Ann 100.00.

1. **Should a final bill below zero stop the whole settlement?** Add a refund of -5,000, paid to Ann and split
   `"equal"`, such as an insurer's payout. The bills would be 660.00 and -100.00, and Ann would pay Ben
   2,400.00. But `--settle` exits with 2 and tells nobody what they owe, though nothing in the file is mistaken.
   So does a file whose only receipt is a late refund. The neighbors' order can decide it too: with just 10.00
   among Ann and -0.01 split equally, it's refused if Ann is listed first, and settled if Ben is. The ticket on
   settling forbids a negative final bill, and the one on refunds doesn't say. NOTES.md asks the same.
2. **Should a receipt or a refund that's listed twice be pointed out?** Both count, with no warning. With
   README.md's "tire returned" pasted twice, Ann pays Ben 50.00, where Ben should pay Ann 25.00.
3. **Should `--settle` name the package that it goes by?** It gives only its cost. Add a car that wasn't bought
   (7 seats, 1,800, and 0.1 a mile), and the same receipts have Ben pay Ann 950.00.
4. **A slip that names another needed feature still gets no warning.** In examples/street.json, let Dev need a
   "roof rack", sold for 50, and type the estate's "tow bar" as "roof rack". Ben's bill goes from 1,648.76 to
   2,934.67. The ticket on such features accepted this limit.
5. **Does a long list of cars need to be faster?** 20 neighbors take 6 s with 20 cars and 8 needed features, as
   README.md says, but 27 s with 50 and 12, and 115 s with 100 and 20. I don't count that as a bug, since it's
   far more than neighbors who share one car are likely to list.
