#!/bin/sh
# Settles for the most neighbors, near the highest mileage and prices, with 100,000 receipts and as
# many transfers. Equal receipts are shared among every number of neighbors from 1 to 20.
set -eu

awk '
  function begin_list(opening) { print opening; comma = "" }
  function entry(fields) { print comma "{" fields "}"; comma = "," }
  function who(number) { return "\"N" number "\"" }
  BEGIN {
    begin_list("{\"neighbors\": [")
    for (n = 0; n < 20; n++) {
      entry("\"name\": " who(n) ", \"miles\": 10000000, \"driven\": " (10000000 - n * n))
      up_to[n] = (n ? up_to[n - 1] ", " : "") who(n)
    }
    begin_list("], \"cars\": [")
    entry("\"name\": \"car\", \"seats\": 4, \"price\": 1000000000, \"per_mile\": 1000000")
    begin_list("], \"insurance\": [")
    entry("\"name\": \"costly\", \"price\": 999999999.99")
    begin_list("], \"receipts\": [")
    split("package miles equal", kinds)
    for (r = 0; r < 100000; r++) {
      fields = sprintf("\"name\": \"receipt\", \"amount\": 999999999.%02d", r % 97)
      fields = fields ", \"paid_by\": " who(r % 19) ", \"split\": \"" kinds[r % 3 + 1] "\""
      entry(fields (r % 3 == 2 ? ", \"among\": [" up_to[r % 20] "]" : ""))
    }
    begin_list("], \"transfers\": [")
    for (t = 0; t < 100000; t++) {
      entry("\"from\": " who(t % 7) ", \"to\": " who(7 + t % 13) ", \"amount\": 1000000000")
    }
    print "]}"
  }
' > year.json

"$PROGRAM" --settle year.json > report
sed -n '/^SETTLING UP/,$p' report | awk '{ $1 = $1; print }' > settled

# These were worked out apart from the program, with exact fractions. With one car and one band,
# each share is a twentieth of their prices, plus the neighbor's own mileage.
diff - settled <<END
SETTLING UP
Receipts come to 99,999,999,947,996.85, of which 33,333,999,982,665.57 is for the package.
At the miles driven, the cheapest package costs 199,999,529,999,999.99:
car 1,000,000,000.00 + costly insurance 999,999,999.99 + 199,997,530 miles 199,997,530,000,000.00

Neighbor Miles planned Miles driven
N0 10,000,000 10,000,000
N1 10,000,000 9,999,999
N2 10,000,000 9,999,996
N3 10,000,000 9,999,991
N4 10,000,000 9,999,984
N5 10,000,000 9,999,975
N6 10,000,000 9,999,964
N7 10,000,000 9,999,951
N8 10,000,000 9,999,936
N9 10,000,000 9,999,919
N10 10,000,000 9,999,900
N11 10,000,000 9,999,879
N12 10,000,000 9,999,856
N13 10,000,000 9,999,831
N14 10,000,000 9,999,804
N15 10,000,000 9,999,775
N16 10,000,000 9,999,744
N17 10,000,000 9,999,711
N18 10,000,000 9,999,676
N19 10,000,000 9,999,639

Neighbor Package By miles Equally Final bill Paid Owes
N0 1,666,720,582,926.64 1,666,670,582,514.96 5,996,335,844,148.06 9,329,727,009,589.66 19,549,999,997,263.49 -10,220,272,987,673.83
N1 1,666,720,416,256.25 1,666,670,415,847.90 4,329,335,845,015.44 7,662,726,677,119.59 19,549,999,997,263.75 -11,887,273,320,144.16
N2 1,666,719,916,245.07 1,666,669,915,846.73 3,496,335,845,448.65 6,829,725,677,540.45 19,549,999,997,263.04 -12,720,274,319,722.59
N3 1,666,719,082,893.12 1,666,669,082,511.44 2,940,669,179,070.89 6,274,057,344,475.45 19,548,999,997,263.40 -13,274,942,652,787.95
N4 1,666,717,916,200.38 1,666,667,915,842.03 2,523,919,179,287.60 5,857,305,011,330.01 19,548,999,997,262.68 -13,691,694,985,932.67
N5 1,666,716,416,166.85 1,666,666,415,838.50 2,190,719,179,460.98 5,524,102,011,466.33 19,547,999,997,262.93 -14,023,897,985,796.60
N6 1,666,714,582,792.54 1,666,664,582,500.86 1,912,885,846,272.18 5,246,265,011,565.58 19,547,999,997,262.21 -14,301,734,985,696.63
N7 1,666,712,416,077.45 1,666,662,415,829.11 1,674,742,989,253.07 5,008,117,821,159.63 -2,430,000,002,737.54 7,438,117,823,897.17
N8 1,666,709,916,021.58 1,666,659,915,823.23 1,466,492,989,361.37 4,799,862,821,206.18 -2,430,000,002,738.26 7,229,862,823,944.44
N9 1,666,707,082,624.92 1,666,657,082,483.24 1,281,270,767,235.44 4,614,634,932,343.60 -2,430,000,002,738.01 7,044,634,935,081.61
N10 1,666,703,915,887.48 1,666,653,915,809.14 1,114,570,767,322.11 4,447,928,599,018.73 -2,430,000,002,737.76 6,877,928,601,756.49
N11 1,666,700,415,809.26 1,666,650,415,800.91 963,116,221,946.28 4,296,467,053,556.45 -2,429,000,002,737.51 6,725,467,056,293.96
N12 1,666,696,582,390.25 1,666,646,582,458.58 824,199,555,351.87 4,157,542,720,200.70 -2,429,000,002,737.26 6,586,542,722,937.96
N13 1,666,692,415,630.46 1,666,642,415,782.12 695,968,786,187.73 4,029,303,617,600.31 -2,429,000,002,737.01 6,458,303,620,337.32
N14 1,666,687,915,529.89 1,666,637,915,771.54 576,968,786,249.61 3,910,294,617,551.04 -2,429,000,002,736.76 6,339,294,620,287.80
N15 1,666,683,082,088.53 1,666,633,082,426.86 465,835,452,974.11 3,799,151,617,489.50 -2,429,000,002,736.51 6,228,151,620,226.01
N16 1,666,677,915,306.39 1,666,627,915,748.05 361,647,953,028.28 3,694,953,784,082.72 -2,429,000,002,736.26 6,123,953,786,818.98
N17 1,666,672,415,183.47 1,666,622,415,735.13 263,647,953,079.26 3,596,942,783,997.86 -2,429,000,002,736.01 6,025,942,786,733.87
N18 1,666,666,581,719.76 1,666,616,582,388.09 171,036,842,016.32 3,504,320,006,124.17 -2,429,000,002,735.76 5,933,320,008,859.93
N19 1,666,660,414,915.27 1,666,610,415,706.93 83,299,999,956.69 3,416,570,830,578.89 -7,692,000,000,000.00 11,108,570,830,578.89

WHO PAYS WHOM
N19 pays N6 11,108,570,830,578.89
N7 pays N5 7,438,117,823,897.17
N8 pays N4 7,229,862,823,944.44
N9 pays N3 7,044,634,935,081.61
N10 pays N2 6,877,928,601,756.49
N11 pays N1 6,725,467,056,293.96
N12 pays N0 6,586,542,722,937.96
N13 pays N5 6,458,303,620,337.32
N14 pays N4 6,339,294,620,287.80
N15 pays N3 6,228,151,620,226.01
N16 pays N2 5,842,345,717,966.10
N17 pays N1 5,161,806,263,850.20
N18 pays N0 3,633,730,264,735.87
N18 pays N6 2,299,589,744,124.06
N17 pays N6 864,136,522,883.67
N16 pays N5 127,476,541,562.11
N16 pays N4 122,537,541,700.43
N16 pays N6 29,437,888,110.01
N16 pays N3 2,156,097,480.33
END

# Each receipt is now listed twice and refunded once, and all 100,000 refunds come first.
{
  sed '/"receipts"/q' year.json
  sed -n '/"paid_by"/ { s/^,//; s/"amount": /&-/; s/$/,/; p; }' year.json
  sed -n '/"paid_by"/ { s/^,//; s/$/,/; p; }' year.json
  sed '1,/"receipts"/d' year.json
} > refunded.json

"$PROGRAM" --settle refunded.json > refunded
awk -v added="  That's after refunds of 99,999,999,947,996.85." '
  { print }
  /^  Receipts come to/ { print added }
' report | diff - refunded
