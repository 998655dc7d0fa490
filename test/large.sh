#!/bin/sh
# Runs 100 skids with 2,000 readings each until the tank is down to its reserve, and checks the
# whole log against the readings.
set -eu

awk 'BEGIN {
  printf "{\"reserve_grams\": 1000000, \"period_seconds\": 60, \"skids\": [" > "plant.json"
  for (skid = 0; skid < 100; skid++) {
    printf "%s{\"name\": \"s%d\", \"band\": {\"floor\": 37, \"ceiling\": 37.6}, \"max_draw_grams\": 900}",
      (skid ? "," : ""), skid > "plant.json"
    feed = "s" skid ".csv"
    print "flow,methane,carbon_dioxide,nitrogen,oxygen" > feed
    for (i = 0; i < 2000; i++) {
      methane = 92 + rand() * 8
      printf "%.3f,%.4f,%.4f,0,0\n", rand() * 1500, methane, 100 - methane > feed
    }
    close(feed)
  }
  print "]}" > "plant.json"
}'

"$PROGRAM" plant.json s*.csv --tank 30000000 > log

awk '
function fail(why) { print why ": " $0; failed = 1; exit 1 }
BEGIN { level = 30000000 }
$3 == "line" {
  feed = $2 ".csv"
  if (!($2 in lines)) { getline reading < feed; lines[$2] = 1 }
  if ($4 != ++lines[$2] ":") fail("out of order")
  getline reading < feed
  answers++
}
$5 == "granted" {
  split(reading, cell, ",")
  gas = cell[1] / 60
  propane = $6 / 1865
  value = 37.704 * cell[2] / (cell[2] + cell[3])
  if ($6 > 0) value = (gas * value + propane * 93.936) / (gas + propane)
  if (value < 37 - 1e-9 || value > 37.6 + 1e-9) fail("outside the band")
  if ($6 > 900) fail("over the maximum draw")
  level -= $6
  if (level < 1000000) fail("below the reserve")
  if ($6 > 0 && $(NF - 4) != level) fail("the wrong level")
}
END {
  if (failed) exit 1
  if (answers != 200000) fail("some readings have no answer")
  if ($2 != "end:" || $3 != level) fail("the wrong level")
  if (level > 1000010) fail("propane was left unused")
}' log
