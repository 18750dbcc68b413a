THE CHEAPEST PACKAGE FOR EVERYONE
  Car        estate               2,600.00
  Insurance  standard               600.00
  Mileage    4,000 miles at 0.15    600.00
  Total                           3,800.00

BILLS
  Neighbor      Bill  Exact share
  Ann       2,225.00  2,225.00
  Ben       1,575.00  1,575.00
  Total     3,800.00

  A share is what a neighbor adds to the cost, averaged over every order of joining.
  Shares are rounded down. Leftover cents go, one each, to the shares with the largest
  fractions of a cent, and a tie goes to the neighbor who is listed first.

WHY THE BILLS DIFFER
  Neighbor       Car  Add-ons  Insurance  Mileage      Bill
  Ann       1,700.00     0.00     300.00   225.00  2,225.00
  Ben         900.00     0.00     300.00   375.00  1,575.00

  Each part of the cost is averaged in the same way, and rounded so that each row adds up.

  Ann (1,000 miles, 4 seats, tow bar)
    Pays about 325.00 more than in an equal split, above all for the car.
    Joining first adds 3,350.00: estate 2,600.00 + standard insurance 600.00 + 1,000 miles 150.00
    Joining last adds 1,100.00: estate instead of hatchback +800.00, mileage +300.00

  Ben (3,000 miles, 3 seats)
    Pays about 325.00 less than in an equal split, above all for the car.
    Joining first adds 2,700.00: hatchback 1,800.00 + standard insurance 600.00 + 3,000 miles 300.00
    Joining last adds 450.00: mileage +450.00

WHO WOULD PAY LESS ALONE
  Nobody. No subgroup has a package that costs less than its bills.

FEATURES THAT NOBODY NEEDS
  "sunroof": built into van, estate and coupe; sold as an add-on
  "heated seats": built into estate
  "alloy wheels": built into coupe
  "rack": sold as an add-on
  "dog guard": sold as an add-on
  If one of these is meant to meet a need, give both the same name and run this again.

THE CHEAPEST PACKAGE FOR EACH SUBGROUP
  Ann would pay 3,350.00:
    estate 2,600.00 + standard insurance 600.00 + 1,000 miles 150.00
  Ben would pay 2,700.00:
    hatchback 1,800.00 + standard insurance 600.00 + 3,000 miles 300.00
  Ann and Ben would pay 3,800.00:
    estate 2,600.00 + standard insurance 600.00 + 4,000 miles 600.00
