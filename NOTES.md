# Notes

## Open questions
None.

## Rules that must always hold
1. The bills add up to the real cost of our package, to the cent.
2. My share is what I add to the cost, averaged over every order in which we could have joined.
3. Rounding moves my share by less than a cent, and leftover cents go by the stated rule.
4. If you and I have identical needs, we have identical shares before rounding.
5. Each subgroup is priced at a package that meets all of its members' needs, and no cheaper one does.
6. We're told of every subgroup that would pay less alone, and of no other, each with its cheaper package.
7. Nobody is paid to use the car: no bill is negative.
8. We're told of every feature on offer that none of us needs, once each, and of no other.
9. Pointing out such a feature changes no package, bill or exit code.
10. Our final bills add up to the receipts, net of refunds, to the cent. None is negative, and mine is less
    than a cent from the exact sum of my portions.
11. After the listed payments, each of us has paid exactly our final bill. Nobody both pays and is paid, and
    there are fewer payments than neighbors.
12. If we drive as planned, and our receipts are all for the package and add up to its cost, the final bills
    are the planned bills.
13. Without `--settle`, the miles driven, receipts and transfers change nothing, unless they're refused.
14. A receipt that's refunded in full, to its payer and with the same `split` and `among`, leaves the final
    bills and payments as if neither were listed.
15. The order of the receipts never changes the report, even if a refund comes first.
16. The miles and package that `--settle` shows are those that the final bills go by.

## Other rules
- More than 20 neighbors are refused, rather than given estimated shares.
- An add-on supplies one feature and no seats. A car that's sold with a bundle can be listed as another car.
- "The real cost" is that of the cheapest package that suits everyone. Nobody can choose a dearer one.
- A subgroup that goes alone buys one car. It isn't priced as splitting further into several, but each of
  those smaller groups is checked too.
- If no one package suits everyone, there are no bills. The message names a group that can't be served,
  and that could be without any one of its members.
- A package's mileage is charged once, to the nearest cent, and half a cent rounds up.
- Among cars, bands or add-ons that cost the same, the one listed first is chosen. That can change the
  explanation, but never a bill.
- A subgroup is compared with its rounded bills, so a leftover cent can be enough to get it listed.
- A subgroup that would pay exactly the same alone isn't listed. The largest saving comes first, and a
  saving that's only due to leftover cents says so.
- Between subgroups with the same saving, or of the same size under `--subgroups`, look at the last-listed
  neighbor who is in just one of them: the subgroup without that neighbor comes first.
- A bill's four parts are rounded by the rule for leftover cents so that they add up to the bill, so a
  column can miss the package's price for that part by a few cents. A part can be negative, and the report
  then says why.
- The file is refused if it has an unknown field, two neighbors or two cars with the same name, an add-on
  or band for a car that isn't listed, a feature that's spelled two ways, or a name that looks blank or has
  control characters.
- A neighbor's repeated need is only reported if the file has no other mistake. The message names the first
  such neighbor, and their first entry that repeats an earlier one. It comes before any package is looked for,
  so also before the refusals for no package or a negative final bill.
- Two names are the same if they only differ in case, in the kind or number of spaces between words, or in
  characters that can't be seen. For features, spaces and dashes don't count at all, so "Tow bar",
  "tow-bar" and "towbar" are three spellings of one feature. A look-alike letter from another alphabet
  makes a different name, and so does Turkish "ı" for "I".
- A message that quotes a name gives the code of any character that's hard to spot, as in "tow<U+00A0>bar".
- Features that nobody needs are quoted in the same way. They come in order of first mention, reading the
  cars and then the add-ons, and each line names each car that has the feature once, in the file's order.
- A feature is on offer even if its car suits nobody, or its add-on fits no car.
- The section on those features follows the subgroups that would pay less alone, and comes before what
  `--settle` and `--subgroups` add. If no package suits everyone, at the miles planned or driven, it follows
  that message on standard error, and any advice to add a band. A file that's refused gets no such section.
- Only the refusal at the miles driven advises adding a band. For a total of one, it says "the 1 mile driven".
- A receipt or a transfer that's refused is named by its place in its list, counting from 0, since names may
  repeat. A receipt's name can't look blank or have control characters, like any other.
- The order of the names in `among` doesn't matter: a tie for a leftover cent goes by the list of neighbors.
  Among a final bill's three parts, it goes to the one furthest left.
- Refunds may not take a final bill below zero. If they would, `--settle` names the first-listed such neighbor
  and that bill. It goes by the rounded bill, so one that rounds to 0.00 is allowed.
- A `driven` or an `among` that's `null` is taken to be left out.
- Amounts are printed with no currency sign.
