#!/bin/sh
# Runs 100 skids with 2,000 readings each until the tank is down to its reserve, and checks the
# whole log against the readings. No two skids have the same band or maximum draw. Half of them
# have a margin, and the widest of those pass their ceilings.
set -eu

settings='
BEGIN { period = 45; reserve = 1000000; start = 20000000 }
function floor_of(skid) { return 36.8 + skid * 0.004 }
function ceiling_of(skid) { return 37.65 - skid * 0.002 }
function margin_of(skid) { return skid % 2 * skid * 0.005 }
function max_draw_of(skid) { return 500 + skid * 4 }
'

awk "$settings"'BEGIN {
  printf "{\"reserve_grams\": %d, \"period_seconds\": %d, \"skids\": [", reserve, period > "plant.json"
  for (skid = 0; skid < 100; skid++) {
    printf "%s{\"name\": \"s%d\", \"band\": {\"floor\": %.3f, \"ceiling\": %.3f}, \"max_draw_grams\": %d",
      (skid ? "," : ""), skid, floor_of(skid), ceiling_of(skid), max_draw_of(skid) > "plant.json"
    if (margin_of(skid)) printf ", \"margin\": %.3f", margin_of(skid) > "plant.json"
    printf "}" > "plant.json"
    feed = "s" skid ".csv"
    print "flow,methane,carbon_dioxide,nitrogen,oxygen" > feed
    for (i = 0; i < 2000; i++) {
      methane = 92 + rand() * 8
      flow = i % 100 == 0 ? 0 : rand() * (i % 100 == 1 ? 2 : 1500)
      printf "%.3f,%.4f,%.4f,0,0\n", flow, methane, 100 - methane > feed
    }
    close(feed)
  }
  print "]}" > "plant.json"
}'

"$PROGRAM" plant.json s*.csv --tank 20000000 > log

awk "$settings"'
function fail(why) { print why ": " $0; failed = 1; exit 1 }
function value(grams,  propane) {
  propane = grams / 1865
  return grams == 0 ? own_value : (gas * own_value + propane * 93.936) / (gas + propane)
}

# These are floats, so a blend within 1e-9 of a limit counts as being on either side of it.
function is_below(grams) { return value(grams) < floor_of(skid) + 1e-9 }
function is_above(grams) { return value(grams) > ceiling_of(skid) - 1e-9 }
function lands(grams) {
  return value(grams) >= floor_of(skid) - 1e-9 && value(grams) <= ceiling_of(skid) + 1e-9
}
function is_fewest(grams) { return lands(grams) && (grams == 0 || is_below(grams - 1)) }
function aim() { return floor_of(skid) + margin_of(skid) }
function is_wanted(grams) { return grams == 0 || is_below(0) && value(grams - 1) < aim() + 1e-9 }
function check(kind, is_right) {
  if (!is_right) fail("wrongly " kind)
  if (!(kind in kinds)) kind_count++
  kinds[kind] = 1
}

BEGIN { level = start }
$2 == "total" {
  name = substr($3, 1, length($3) - 1)
  if (name != "s" totals++) fail("out of order")
  if ($4 != grams[name] || $7 != grants[name] "," || $9 != 2000 - grants[name]) fail("the wrong total")
}
$2 == "total:" { granted = $11 }
$3 != "line" { next }
{
  feed = $2 ".csv"
  skid = substr($2, 2)
  if (!($2 in lines)) { getline reading < feed; lines[$2] = 1 }
  if ($4 != ++lines[$2] ":") fail("out of order")
  getline reading < feed
  answers++
  split(reading, cell, ",")
  gas = cell[1] * period / 3600
  own_value = 37.704 * cell[2] / (cell[2] + cell[3])
}
$5 == "granted" {
  check("granted", lands($6) && is_wanted($6) && $6 <= max_draw_of(skid))
  if ($6 > 0 && value($6) < aim() - 1e-9) {
    if ($6 == max_draw_of(skid)) check("held to the maximum", 1)
    else if ($6 != level - reserve) check("held under the ceiling", is_above($6 + 1))
  }
  level -= $6
  grams[$2] += $6
  grants[$2]++
  if (level < reserve) fail("below the reserve")
  if ($6 > 0 && $(NF - 4) != level) fail("the wrong level")
  next
}
/refused: needs .* above its reserve$/ {
  check("short", is_fewest($7) && $7 <= max_draw_of(skid) && $13 == level - reserve && $7 > $13)
  next
}
/refused: needs .* maximum draw$/ {
  check("over the maximum", is_fewest($7) && $7 > max_draw_of(skid))
  next
}
/refused: the gas is above its band/ {
  rounded_by = $13 - own_value
  check("too rich", is_above(0) && rounded_by > -1e-9 && rounded_by < 0.001 + 1e-9)
  next
}
/refused: no gas is flowing$/ { check("stopped", gas == 0 && is_below(0)); next }
/refused: .* overshoots it$/ {
  check("overshooting", gas > 0 && $14 == $6 + 1 && is_below($6) && is_above($14))
  next
}
{ fail("an unknown answer") }
END {
  if (failed) exit 1
  if (answers != 200000) fail("some readings have no answer")
  if (kind_count != 8) fail("some kind of answer was never given")
  if ($2 != "end:" || $3 != level) fail("the wrong level")
  if (totals != 100 || granted != start - level) fail("the wrong totals")
  if (level > reserve + 10) fail("propane was left unused")
}' log
