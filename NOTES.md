# Notes

## Open questions
None.

## Rules that must always hold
1. The bills add up to the real cost, to the cent. That's the cost of the cheapest package that suits us all.
2. My share is what I add to the cost, averaged over every order in which we could have joined.
3. Rounding moves my share by less than a cent, and leftover cents go by the stated rule.
4. If you and I have identical needs, we have identical shares before rounding.
5. Each subgroup is priced at a package that meets all of its members' needs, and no cheaper one does.
6. We're told of every subgroup that would pay less alone, and of no other, each with its cheaper package.
7. Nobody is paid to use the car: no bill, planned or final, is negative once it's rounded. If refunds would
   make one so, the year is refused, and the first-listed such neighbor is named.
8. We're told of every feature on offer that none of us needs, once each, and of no other. That changes no
   package, bill or exit code.
9. Our final bills add up to the receipts, net of refunds, to the cent. Mine is less than a cent from the exact
   sum of my portions.
10. After the listed payments, each of us has paid exactly our final bill. Nobody both pays and is paid, and
    there are fewer payments than neighbors.
11. If we drive as planned, and our receipts are all for the package and add up to its cost, the final bills
    are the planned bills.
12. Without `--settle`, the miles driven, receipts and transfers change nothing, unless they're refused.
13. A receipt that's refunded in full, to its payer and with the same `split` and `among`, leaves the final
    bills and payments as if neither were listed.
14. The order of the receipts never changes the report, even if a refund comes first.
15. The miles and package that `--settle` shows are those that the final bills go by.

## Other rules

### Packages and bills
- An add-on supplies no seats. A car that's sold with a bundle can be listed as another car.
- A package's mileage is charged once, to the nearest cent, and half a cent rounds up.
- Among cars, bands or add-ons that cost the same, the one listed first is chosen. That can change the
  explanation, but never a bill.
- A bill's parts are rounded to add up to it, so a column can miss the package's price for that part by a few
  cents. A tie for a leftover cent goes to the part furthest left.
- A part of a planned bill can be negative, and the report then says why.
- The order of the names in `among` doesn't matter.
- Amounts are printed with no currency sign.

### Subgroups
- A subgroup that goes alone buys one car. It isn't priced as splitting further into several, but each of
  those smaller groups is checked too.
- A subgroup is compared with its rounded bills. A saving that's only due to leftover cents says so.
- The largest saving comes first. Between subgroups with the same saving, or of the same size under
  `--subgroups`, look at the last-listed neighbor who is in just one of them: the subgroup without that
  neighbor comes first.

### Features that nobody needs
- A feature is on offer even if its car suits nobody, or its add-on fits no car.
- They come in order of first mention, reading the cars and then the add-ons. Each line names each car that has
  the feature once, in the file's order.
- Their section follows the subgroups that would pay less alone. On standard error, it follows any advice to add
  a band. A file that's refused for a mistake gets no such section.

### Names and mistakes
- The file is refused if it has an unknown field, two neighbors or two cars with the same name, or any name
  that looks blank or has control characters.
- Two names are the same if they only differ in case, in the kind or number of spaces between words, or in
  characters that can't be seen. For features, spaces and dashes don't count at all. A look-alike letter from
  another alphabet makes a different name, and so does Turkish "ı" for "I".
- Wherever a name is quoted, a character that's hard to spot is given by its code, as in "tow<U+00A0>bar".
- A receipt or a transfer that's refused is named by its place in its list, counting from 0.
- A repeated need is reported after any other mistake in the file, and before any package is looked for. The
  message names the first such neighbor, and their first entry that repeats an earlier one.
- An `among` that's `null` is taken to be left out.
- A single mile is written in the singular, even in the advice to add a band for "the 1 mile driven".
