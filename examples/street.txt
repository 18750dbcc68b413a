THE CHEAPEST PACKAGE FOR EVERYONE
  Car        minivan                3,900.00
  Add-on     tow bar                  250.00
  Insurance  new driver             1,600.00
  Mileage    15,530 miles at 0.34   5,280.20
  Total                            11,030.20

BILLS
  Neighbor       Bill  Exact share
  Ann        4,627.83  4,627.83 + 1/3 cent
  Ben        1,648.76  1,648.75 + 5/6 cent, rounded up
  Cleo       1,943.61  1,943.60 + 5/6 cent, rounded up
  Dev        2,810.00  2,810.00
  Total     11,030.20

  A share is what a neighbor adds to the cost, averaged over every order of joining.
  Shares are rounded down. Leftover cents go, one each, to the shares with the largest
  fractions of a cent, and a tie goes to the neighbor who is listed first.

WHY THE BILLS DIFFER
  Neighbor       Car  Add-ons  Insurance   Mileage      Bill
  Ann       2,150.00   125.00     112.50  2,240.33  4,627.83
  Ben         850.00   125.00     112.50    561.26  1,648.76
  Cleo        450.00     0.00   1,137.50    356.11  1,943.61
  Dev         450.00     0.00     237.50  2,122.50  2,810.00

  Each part of the cost is averaged in the same way, and rounded so that each row adds up.

  Ann (3,000 miles, 7 seats)
    Pays about 1,870.28 more than in an equal split, above all for the car.
    Joining first adds 5,370.00: minivan 3,900.00 + low mileage insurance 450.00 + 3,000 miles 1,020.00
    Joining last adds 4,888.05: minivan instead of estate +1,300.00, tow bar +250.00, mileage +3,338.05

  Ben (2,020 miles, tow bar)
    Pays about 1,108.79 less than in an equal split, above all for mileage.
    Joining first adds 3,363.10: estate 2,600.00 + low mileage insurance 450.00 + 2,020 miles 313.10
    Joining last adds 936.80: tow bar +250.00, mileage +686.80

  Cleo (1,510 miles, risk level 2)
    Pays about 813.94 less than in an equal split, above all for mileage.
    Joining first adds 3,581.20: hatchback 1,800.00 + new driver insurance 1,600.00 + 1,510 miles 181.20
    Joining last adds 1,413.40: new driver insurance +900.00, mileage +513.40

  Dev (9,000 miles)
    Pays about 52.45 more than in an equal split, above all for mileage.
    Joining first adds 3,580.00: hatchback 1,800.00 + standard insurance 700.00 + 9,000 miles 1,080.00
    Joining last adds 3,060.00: mileage +3,060.00

WHO WOULD PAY LESS ALONE
  Ben, Cleo and Dev would pay 6,142.15 instead of 6,402.37, and save 260.22:
    estate 2,600.00 + new driver insurance 1,600.00 + 12,530 miles 1,942.15
  Ann, Ben and Cleo would pay 7,970.20 instead of 8,220.20, and save 250.00:
    minivan 3,900.00 + tow bar 250.00 + new driver insurance 1,600.00 + 6,530 miles 2,220.20
  Cleo and Dev would pay 4,661.20 instead of 4,753.61, and save 92.41:
    hatchback 1,800.00 + new driver insurance 1,600.00 + 10,510 miles 1,261.20
