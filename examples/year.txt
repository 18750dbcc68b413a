THE CHEAPEST PACKAGE FOR EVERYONE
  Car        minivan             3,000.00
  Insurance  standard              400.00
  Mileage    7,000 miles at 0.2  1,400.00
  Total                          4,800.00

BILLS
  Neighbor      Bill  Exact share
  Ann       3,100.00  3,100.00
  Ben       1,700.00  1,700.00
  Total     4,800.00

  A share is what a neighbor adds to the cost, averaged over every order of joining.
  Shares are rounded down. Leftover cents go, one each, to the shares with the largest
  fractions of a cent, and a tie goes to the neighbor who is listed first.

WHY THE BILLS DIFFER
  Neighbor       Car  Add-ons  Insurance  Mileage      Bill
  Ann       2,100.00     0.00     200.00   800.00  3,100.00
  Ben         900.00     0.00     200.00   600.00  1,700.00

  Each part of the cost is averaged in the same way, and rounded so that each row adds up.

  Ann (3,000 miles, 7 seats)
    Pays about 700.00 more than in an equal split, above all for the car.
    Joining first adds 4,000.00: minivan 3,000.00 + standard insurance 400.00 + 3,000 miles 600.00
    Joining last adds 2,200.00: minivan instead of hatchback +1,200.00, mileage +1,000.00

  Ben (4,000 miles)
    Pays about 700.00 less than in an equal split, above all for the car.
    Joining first adds 2,600.00: hatchback 1,800.00 + standard insurance 400.00 + 4,000 miles 400.00
    Joining last adds 800.00: mileage +800.00

WHO WOULD PAY LESS ALONE
  Nobody. No subgroup has a package that costs less than its bills.

SETTLING UP
  Receipts come to 5,560.00, of which 5,100.00 is for the package.
  At the miles driven, the cheapest package costs 5,000.00:
    minivan 3,000.00 + standard insurance 400.00 + 8,000 miles 1,600.00

  Neighbor  Miles planned  Miles driven
  Ann               3,000         2,000
  Ben               4,000         6,000

  Neighbor   Package  By miles  Equally  Final bill      Paid     Owes
  Ann       3,060.00    100.00     0.00    3,160.00  3,260.00  -100.00
  Ben       2,040.00    300.00    60.00    2,400.00  2,300.00   100.00

WHO PAYS WHOM
  Ben pays Ann 100.00
