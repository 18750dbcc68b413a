# Reviews

## 2027-01-08, of 3c2e911 (after refunds)

**No bug found.**

### What I tried
- 6,000 random files of 1 to 5 neighbors, against a separate model in exact fractions, with many ties, zeros,
  refunds and amounts at the limits. Bills, shares, parts, better-off subgroups, final bills, payments and
  refusals all agreed, and each explanation's items added up. The 3,634 years that settled gave the same
  amounts with their receipts shuffled, and with a receipt and its full refund added.
- The 22 given cases, whose output and exit codes all match.
- Odd amounts (`-0`, `-0.001`, `-1e2`, `"1,50"`, a cent past each limit), repeated and unknown fields, bad
  `among` lists, a band's last mile, a final bill of 0.00 and of -0.01, and wide, accented or look-alike names.
- A file that's empty, cut short, doubled, in another encoding, or reached by a link or a pipe. The report
  piped back in. Output that's full or closed.
- 20 neighbors with 100,000 receipts, a third of them refunds, and as many transfers, all near the limits.
  Every final bill, part and payment was exact, in 1.6 s.

### For the owner to decide
Each of these is as README.md or NOTES.md says, but could hurt a user. Items 1 to 3 start from
examples/year.json, where Ben pays Ann 100.00.

1. **Should a final bill below zero stop the whole settlement?** Add a refund of -5,000, paid to Ann and split
   `"equal"`, such as an insurer's payout. The bills would be 660.00 and -100.00, and Ann would pay Ben
   2,400.00. But `--settle` exits with 2 and tells nobody what they owe, though nothing in the file is mistaken.
   So does a file whose only receipt is a late refund. The neighbors' order can decide it too: with just 10.00
   among Ann and -0.01 split equally, it's refused if Ann is listed first, and settled if Ben is. The ticket on
   settling forbids a negative final bill, and the one on refunds doesn't say. NOTES.md asks the same.
2. **Should a receipt or a refund that's listed twice be pointed out?** Both count, with no warning. With
   README.md's "tire returned" pasted twice, Ann pays Ben 50.00, where Ben should pay Ann 25.00.
3. **Should `--settle` name the package that it goes by?** It gives only its cost. Add a car that wasn't bought
   (7 seats, 1,800, and 0.1 a mile), and the same receipts have Ben pay Ann 950.00.
4. **A slip that names another needed feature still gets no warning.** In examples/street.json, let Dev need a
   "roof rack", sold for 50, and type the estate's "tow bar" as "roof rack". Ben's bill goes from 1,648.76 to
   2,934.67. The ticket on such features accepted this limit.
5. **Does a long list of cars need to be faster?** 20 neighbors take 6 s with 20 cars and 8 needed features, as
   README.md says, but 27 s with 50 and 12, and 115 s with 100 and 20. I don't count that as a bug, since it's
   far more than neighbors who share one car are likely to list.

## 2027-01-08, of 63ac67c (a second look, at what the first left out)

**No bug found.**

### What I tried
- 500 random files of 6 to 10 neighbors, against a separate model in exact fractions. The bills, their parts,
  the final bills, 30,653 better-off subgroups in their order, and the `--subgroups` list all agreed. So did each
  explanation's amounts, its "more" or "less", its "above all for" and its "built in".
- The same files, changed in ways that shouldn't matter. No bill or payment moved with the catalog shuffled,
  each add-on and band listed twice, and each receipt cut in two. Shuffling the neighbors moved a final bill by
  a cent at most. With the listed payments entered as transfers, nobody owed anything.
- The same files through the program as it was before refunds (bd6b313). Every report was identical.
- 6,000 odd ways to write a price, with long digits, exponents, quotes and values just past powers of two. Each
  was read exactly or refused. Also `null` and wrong types in 12 fields, very deep nesting and a 10 MB number.
- Mistaken options, a folder or two files as input, closed input and output, slow pipes that don't block, and a
  file that fills up partway through the report. Names such as "Total", "Ann and Ben", Persian and emoji.
- What else slows 20 neighbors with 20 cars and 8 needed features (7 s). With 60 bands it's still 7 s. With 40
  unneeded features in each car it's 18 s, and with both and 40 unneeded add-ons, 32 s.

### For the owner to decide
These add to the five above. None breaks the spec or a ticket, but each could hurt a user. Items 6 and 7 start
from examples/year.json, where Ben pays Ann 100.00, and the rest from examples/street.json.

6. **Should `--settle` show the miles that it goes by?** Forget Ben's `driven`, and his planned miles are used,
   so Ann pays Ben 88.55. Nothing says so. The report never prints anyone's miles driven, so the others can't
   spot a missing or mistyped reading in it.
7. **Should one mile too many stop the whole settlement?** Let Ben drive 6,001 miles, which takes the two of them
   a mile past the only band. `--settle` exits with 1, though the money has been spent. It does so even with the
   two `"package"` receipts removed, when no amount that's shared depends on a package. The ticket asks for
   this, but neither the message nor README.md says what to do next, such as to list a band with more miles.
8. **Should a band that's listed twice for the same cars be pointed out?** Add this year's "new driver" at 1,900,
   with the same `max_risk`, and leave last year's at 1,600. The old price is used with no warning, and the
   bills come to 11,030.20, which is 300.00 short.
9. **Can a neighbor need two of something?** Sell a "child seat" for 120, and let Dev list it twice. One is
   bought, with no warning. README.md doesn't say that a repeat counts once.
10. **Should a long list of better-off subgroups be summed up?** The spec asks for all of them. Replace Dev with
    neighbors who each drive 3,000 miles, and there are 61 for 8 neighbors, 2,558 for 12, and 1,016,847 for 20,
    which is 193 MB. Who pays whom comes after all that.
11. **Should a refusal show the listed name that nearly matches?** Paste a zero-width space after the minivan's
    name in `cars`. The message is `"tow bar" is for the car "minivan", which isn't listed`, though it plainly
    seems to be. The hidden character's code is only given when it's in the name that's being looked up. The same
    goes for a neighbor's name and `paid_by`.

NOTES.md says a little too much in two places, though I found no wrong bill from either. Turkish "Işık" and
"IŞIK" differ only in case, but are taken for two neighbors. And the message that no package suits someone prints
their needs without codes, so a no-break space in "ski rack" doesn't show.
