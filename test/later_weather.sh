#!/bin/sh
# Runs the built program, $PROGRAM, on forecasts that go on long after the arrival.
set -eu

# A gusty wind that veers by two degrees a day, for 60 days. The checksums are of the routes in a
# forecast that ends on the day of arrival.
"$PROGRAM" invent --width 4000 --height 3000 | sed '/^zone-cells/,$d' > sea
awk 'BEGIN {
  print "zone-cells 4000\nperiod-minutes 1"
  for (m = 0; m < 60 * 1440; m++) printf "minute %d\n%d/%d\n", m, 200 + m / 720, m % 2 ? 11 : 13
  print "end"
}' >> sea
[ "$(timeout 20 "$PROGRAM" route sea --headings 32 --no-traffic | cksum)" = "8786403 95400" ]
[ "$(timeout 20 "$PROGRAM" route sea --headings 16 --no-traffic | cksum)" = "587641270 135871" ]
