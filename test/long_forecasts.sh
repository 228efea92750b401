#!/bin/sh
# Runs the built program, $PROGRAM, on forecasts of very many periods. No run needs more than a second
# or two, unless its time grows with the square of the input.
set -eu
. "$(dirname "$0")/answer.sh"
seconds=30

# Writes a voyage to the file sea, for a chart, a kind of weather and a number of periods, which share
# a million minutes. The goal lies to windward, and a leg takes two or three minutes.
voyage() {
  about="$*"
  awk -v chart="$1" -v weather="$2" -v periods="$3" '
    # The channel is two cells wide, and each of its rows is in a zone of its own. The other charts
    # are open water, with a goal that land shuts off.
    function is_water(x, y) {
      if (chart == "channel") return y >= side - 1
      return x < width - 2 || y < height - 2 || (x == width - 1 && y == height - 1)
    }

    # Gales come and go in all zones but the first.
    function knots(zone, period) {
      if (weather == "gales" && zone > 0 && period % 2 == 1) return 40
      return weather == "gusts" && period % 2 == 1 ? 20 : 10
    }

    BEGIN {
      side = chart == "channel" ? 2000 : chart == "bay" ? 124 : 3
      minutes = 1000000 / periods
      width = 2 * side
      height = chart == "channel" ? side + 1 : side
      print "wind-limit 30\nwinds 0 15\nangle 0 0 0\nangle 40 3 5\ncell-miles 0.1\nchart", width, height
      for (x = 0; x < width; x++) land = land "#"
      for (y = 0; y < height; y++) {
        if (!is_water(0, y)) { print land; continue }
        for (x = 0; x < width; x++) printf "%s", is_water(x, y) ? "." : "#"
        print ""
      }

      print "start 0," height - 1 "\ngoal " width - 1 "," height - 1
      print "zone-cells " side "\nperiod-minutes " minutes
      for (period = 0; period < periods; period++) {
        print "minute " minutes * period "\n90/" knots(0, period), "90/" knots(1, period)
        if (height > side) print "90/" knots(2, period), "90/" knots(3, period)
      }

      print "end"
    }' > sea
}

# One block has mail for each of the next one's many spells.
voyage bay gales 200000
answer sea --threads 2 --tile 62 --mailbox 62 | grep -q '^no route'

# Each tack is in another zone, and in another block.
voyage channel steady 1000000
answer sea --threads 1 | grep -q '^arrival'
voyage channel gusts 200000
answer sea --threads 1 | grep -q '^arrival'

# Each cell is reached in very many spells.
voyage pond gales 200000
answer sea --verify | grep -q '^no route'

# With the goal just inside the gales, only the last of its spells lasts until the berth is free.
sed 's/^goal .*/goal 3,0/' sea > moved
mv moved sea
answer sea --threads 1 --berth 999994 --verify > expected
grep -qx '999993  999994  wait  3,0' expected
answer sea --threads 3 --tile 1 --berth 999994 | cmp expected
answer sea --headings 32 --berth 999994 | grep -q '^arrival: minute 999994 '

# Any chart in any weather is quick, however the work is shared out, and has the same answer.
for chart in pond bay channel; do
  for weather in steady gusts gales; do
    # Each of the channel's 2,000 cells is reached in each spell, a tack at a time.
    if [ "$chart $weather" = "channel gales" ]; then periods=2500; else periods=100000; fi
    voyage $chart $weather $periods
    answer sea --threads 1 > expected
    for options in "--threads 3" "--threads 2 --tile 62 --mailbox 62" --verify; do
      # The check does have to try each cell in each period, so it only gets the smallest chart.
      [ "$options" != --verify ] || [ $chart = pond ] || continue
      answer sea $options > found
      cmp expected found || { echo "$about: route $options gives another answer"; exit 1; }
    done
  done
done

# The same holds with leaps, though each spell then costs more.
for chart in pond bay channel; do
  for weather in steady gusts gales; do
    case "$chart $weather" in
      "channel gales") periods=500 ;;
      "bay gales") periods=20000 ;;
      *) periods=100000 ;;
    esac

    voyage $chart $weather $periods
    answer sea --headings 32 --threads 1 > expected
    answer sea --headings 32 --threads 2 --tile 62 --mailbox 62 > found
    cmp expected found || { echo "$about: 32 headings give two answers"; exit 1; }
  done
done
