#!/bin/sh
# Runs the built program, $PROGRAM, on the widest and tallest charts, with the longest forecast.
set -eu

# Prints a voyage across open water, in a steady north-easterly. A leg takes one minute.
voyage() {
  awk -v width="$1" -v height="$2" 'BEGIN {
    print "wind-limit 30\nwinds 0\nangle 0 0\nangle 40 6\ncell-miles 0.1\nchart", width, height
    for (x = 0; x < width; x++) row = row "."
    for (y = 0; y < height; y++) print row
    print "start 0,0\ngoal " width - 1 "," height - 1 "\nzone-cells 65535\nperiod-minutes 1"
    for (minute = 0; minute < 1000000; minute++) print "minute " minute "\n45/10"
    print "end"
  }'
}

for size in "65535 3" "3 65535"; do
  voyage $size > sea
  cat sea | "$PROGRAM" route --threads 4 > out
  grep -qx 'arrival: minute 65536 (1092 h 16 min)' out || { tail -n 12 out; exit 1; }

  # Any leg that changes lanes costs a minute extra, and only 32 headings can change two at once.
  "$PROGRAM" route sea --headings 16 > out
  grep -qx 'arrival: minute 65536 (1092 h 16 min)' out || { tail -n 12 out; exit 1; }
  "$PROGRAM" route sea --headings 32 > out
  grep -qx 'arrival: minute 65535 (1092 h 15 min)' out || { tail -n 12 out; exit 1; }

  # The longest wait for a berth lasts until the forecast's last minute.
  "$PROGRAM" route sea --berth 999999 > out
  grep -q '^ 65536  999999  wait  ' out || { tail -n 12 out; exit 1; }
  grep -qx 'arrival: minute 999999 (16666 h 39 min)' out || { tail -n 12 out; exit 1; }

  # A minute later, no route takes it.
  "$PROGRAM" route sea --berth 1000000 --no-traffic > out || [ $? = 1 ]
  [ "$(cat out)" = "no route takes the berth from minute 1000000 on, though one reaches the goal at minute 65536" ]
done
