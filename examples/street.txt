THE CHEAPEST PACKAGE FOR EVERYONE
  Car        minivan                3,900.00
  Add-on     tow bar                  250.00
  Insurance  new driver             1,600.00
  Mileage    15,530 miles at 0.34   5,280.20
  Total                            11,030.20

BILLS
  Neighbor       Bill  Exact share
  Ann        4,627.83  4,627.83 + 1/3 cent
  Ben        1,648.76  1,648.75 + 5/6 cent, rounded up
  Cleo       1,943.61  1,943.60 + 5/6 cent, rounded up
  Dev        2,810.00  2,810.00
  Total     11,030.20

  A share is what a neighbor adds to the cost, averaged over every order of joining.
  Shares are rounded down. Leftover cents go, one each, to the shares with the largest
  fractions of a cent, and a tie goes to the neighbor who is listed first.
