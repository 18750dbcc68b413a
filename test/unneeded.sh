#!/bin/sh
# Runs 100,000 cars, each with a sunroof and a feature of its own, none of which is needed. That
# makes a long section with one very long line, and neither may be cut short on either stream.
set -eu

cars=100000

street_needing_seats() {
  echo '{"neighbors": [{"name": "Ann", "miles": 1, "seats": '"$1"'}], "cars": ['
  seq "$cars" | sed -e '$!s/$/,/' \
    -e 's/[0-9]*/{"name": "car &", "seats": 5, "price": 1, "features": ["sunroof", "extra &"]}/'
  echo '], "insurance": [{"name": "standard", "price": 1}]}'
}

{
  echo 'FEATURES THAT NOBODY NEEDS'
  echo "  \"sunroof\": built into car $(seq -s ', car ' $((cars - 1))) and car $cars"
  seq "$cars" | sed 's/.*/  "extra &": built into car &/'
  echo '  If one of these is meant to meet a need, give both the same name and run this again.'
} > section

street_needing_seats 5 | "$PROGRAM" > report
sed -n '/^FEATURES/,$p' report | cmp - section

street_needing_seats 7 > unserved.json
{ "$PROGRAM" unserved.json 2> err || echo "exit $?"; } > out
echo 'exit 1' | cmp - out
{ echo 'fair-shares: no package meets the needs of Ann: 1 mile, 7 seats'; cat section; } | cmp - err

# The exit code is still 1 if the section's reader stops early.
{ "$PROGRAM" unserved.json 2>&1 || echo "exit $?" > code; } | head -n 1 > /dev/null
echo 'exit 1' | cmp - code
