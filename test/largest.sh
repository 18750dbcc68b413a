#!/bin/sh
# Runs the most neighbors, at the highest mileage and prices. Only the whole street needs the costly
# band, so every smaller group would pay less alone, which makes the longest report.
set -eu

neighbors=
for number in $(seq 20); do
  neighbors="$neighbors${neighbors:+,}{\"name\": \"N$number\", \"miles\": 10000000}"
done

cat > street.json <<END
{
  "neighbors": [$neighbors],
  "cars": [{ "name": "car", "seats": 4, "price": 0.07, "per_mile": 1000000 }],
  "insurance": [
    { "name": "free", "price": 0, "max_miles": 190000000 },
    { "name": "costly", "price": 1000000000 }
  ]
}
END

{ "$PROGRAM" street.json && echo finished; } | awk '
  package != "" { if ($0 == package) shown++; package = ""; next }
  / would pay .* instead of / {
    breakaways++
    millions = 10 * gsub(/N/, "N")  # Each member drives ten million miles.
    if (index($0, " would pay " millions ",000,000,000,000.07 instead of ")) priced++
    package = "    car 0.07 + free insurance 0.00 + " millions ",000,000 miles "
    package = package millions ",000,000,000,000.00"
    next
  }
  /^  N[0-9]+ +10,000,050,000,000.01  10,000,050,000,000.00 \+ 7\/20 cent, rounded up$/ { up++ }
  /^  N[0-9]+ +10,000,050,000,000.00  10,000,050,000,000.00 \+ 7\/20 cent$/ { down++ }
  /^  Total +200,001,000,000,000.07$/ { totals++ }
  { last = $0 }
  END { print breakaways, priced, shown, up, down, totals, last }
' > counts

echo "1048574 1048574 1048574 7 13 2 finished" | diff - counts
