#!/bin/sh
# Each subgroup's work should be in proportion to what's for sale. So 16 times as much, with 16
# times fewer subgroups, should take about as long. Comparing two runs allows for a slow machine.
set -eu

# Prints a street with so many neighbors, cars, add-ons and bands. Each car has its own price for
# each add-on and each band, and Ann needs four of the add-ons.
street() {
  awk -v neighbors="$1" -v cars="$2" -v add_ons="$3" -v bands="$4" '
    function begin_list(opening) { print opening; comma = "" }
    function entry(name, rest) { print comma "{\"name\": \"" name "\", " rest "}"; comma = "," }
    function price_for(car) {
      return "\"price\": " int(100 + 900 * rand()) ", \"cars\": [\"car " car "\"]"
    }
    BEGIN {
      for (f = 0; f < 4; f++) wanted = wanted (f ? ", " : "") "\"feature " f "\""
      begin_list("{\"neighbors\": [")
      entry("Ann", "\"miles\": 1000, \"features\": [" wanted "]")
      for (n = 1; n < neighbors; n++) entry("neighbor " n, "\"miles\": 1000")
      begin_list("], \"cars\": [")
      for (c = 0; c < cars; c++) entry("car " c, "\"seats\": 5, \"price\": 2000")
      begin_list("], \"add_ons\": [")
      for (c = 0; c < cars; c++) for (f = 0; f < add_ons; f++) entry("feature " f, price_for(c))
      begin_list("], \"insurance\": [")
      for (c = 0; c < cars; c++) for (b = 0; b < bands; b++) entry("band " b, price_for(c))
      print "]}"
    }
  '
}

# Prints the processor time that such a street takes, in milliseconds.
time_for() {
  street "$@" > street.json
  ("$PROGRAM" street.json > report && times > used)
  awk -F '[ms]' 'NR == 2 { print int(1000 * (60 * $1 + $2)) }' used
}

usual=$(time_for 17 16 4 4)

expect_in_proportion() {
  what=$1
  shift
  larger=$(time_for "$@")
  if [ "$larger" -gt $((4 * usual + 100)) ]; then
    echo "with 16 times the $what, $usual ms became $larger ms"
    exit 1
  fi
}

expect_in_proportion cars 13 256 4 4
expect_in_proportion add-ons 13 16 64 4
expect_in_proportion bands 13 16 4 64
