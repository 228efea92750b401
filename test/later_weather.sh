#!/bin/sh
# Runs the built program, $PROGRAM, on forecasts that go on long after the arrival.
set -eu

# A gusty wind that veers by two degrees a day, for 60 days. The checksums are of the routes in a
# forecast that ends on the day of arrival.
"$PROGRAM" invent --width 4000 --height 3000 | sed '/^zone-cells/,$d' > sea
awk 'BEGIN {
  print "zone-cells 4000\nperiod-minutes 1"
  for (m = 0; m < 60 * 1440; m++) printf "minute %d\n%d/%d\n", m, 200 + m / 720, m % 2 ? 11 : 13
  print "end"
}' >> sea
[ "$(timeout 20 "$PROGRAM" route sea --headings 32 --no-traffic | cksum)" = "8786403 95400" ]
[ "$(timeout 20 "$PROGRAM" route sea --headings 16 --no-traffic | cksum)" = "587641270 135871" ]

# Prints the periods from one minute up to another, for 4 by 3 zones.
weather() {
  awk -v kind="$1" -v first="$2" -v end="$3" '
    function below(count) {
      state = state * 48271 % 2147483647
      return state % count
    }

    # Between any gales, the other kinds blow from a different side in each zone.
    function wind(minute, zone) {
      if (kind == "light") return "330/8"
      if (kind == "strong") return "250/30"
      if (kind == "gusty") return int(197 + minute / 720 + below(7)) % 360 "/" 9 + below(7)
      if (kind == "gales" && zone % 2 && below(20) == 0) return "250/40"
      return 30 * zone "/" 11 + 2 * below(2)
    }

    BEGIN {
      state = 1
      for (minute = first; minute < end; minute++) {
        print "minute " minute
        for (zone = 0; zone < 12; zone++) printf "%s%s", wind(minute, zone), zone % 4 == 3 ? "\n" : " "
      }
    }'
}

# Routes a file on one thread, and sets `work` to its candidates, and `time` to its milliseconds of
# processor time.
measure() {
  time=$(
    timeout 30 "$PROGRAM" route "$1" --headings $headings --threads 1 > out || true
    times > used
    awk -F '[ms ]' 'END { print int(1000 * (60 * $1 + $2 + 60 * $4 + $5)) }' used
  )
  work=$(awk '$1 == "all" { print $3 }' out)
  sed '/^thread/,$d' out > "$1.route"
}

# Whatever the weather after the day of arrival, it changes nothing and costs little.
later="gusty steady gales strong"
for kind in $later; do weather $kind 0 $((120 * 1440)) > $kind; done
failed=0
check() {
  weather "$1" 0 $((30 * 1440)) > early
  for headings in 8 16 32; do
    { cat chart early; echo end; } > long
    day_ends=$("$PROGRAM" route long --headings $headings |
      awk '$1 == "arrival:" { print $3 - $3 % 1440 + 1440 }')
    { cat chart; head -n $((4 * day_ends)) early; } > begun
    { cat begun; echo end; } > short
    measure short
    most_time=$((2 * time + 300))
    most_work=$((work * 5 / 4 + 50000))
    for kind in $later; do
      { cat begun; tail -n +$((4 * day_ends + 1)) $kind; echo end; } > long
      measure long
      if ! cmp -s short.route long.route || [ $time -gt $most_time ] || [ $work -gt $most_work ]; then
        echo "$1 and then $kind, $2, on $headings headings:" \
          "$time ms of $most_time, and ${work:-no} candidates of $most_work"
        failed=1
      fi
    done
  done
}

{ "$PROGRAM" invent --width 800 --height 600 | sed '/^zone-cells/,$d'
  printf 'zone-cells 200\nperiod-minutes 1\n'; } > chart
check gusty "across an ocean"
check light "across an ocean"

# To work out all of a block of these cells would take weeks of weather.
sed 's/^cell-miles .*/cell-miles 30/; s/^goal .*/goal 44,448/' chart > moved
mv moved chart
check gusty "on a short hop"
exit $failed
