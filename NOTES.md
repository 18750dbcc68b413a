# Notes

## Open questions
- **How many neighbors?** SPEC.md gives no limit, but each neighbor doubles the number of subgroups.
  More than 20 (a million subgroups) are refused, rather than estimated.
- **Can one add-on meet several needs?** Here it can't. Each add-on supplies one feature, and none
  adds seats. A car that's sold with a bundle can be listed as another car.
- **Is a subgroup compared with its bills, or with its shares before rounding?** With its bills, since
  those are what it pays. So a leftover cent can be enough to get a subgroup listed.

## Rules that must always hold
1. The bills add up to the real cost of our package, to the cent.
2. My share is what I add to the cost, averaged over every order in which we could have joined.
3. Rounding moves my share by less than a cent, and leftover cents go by the stated rule.
4. If you and I have identical needs, we have identical shares before rounding.
5. Each subgroup is priced at a package that meets all of its members' needs, and no cheaper one does.
6. We're told of every subgroup that would pay less alone, and of no other, each with its cheaper package.
7. Nobody is paid to use the car: no bill is negative.
