#!/bin/sh
# Runs the built program, $PROGRAM, on an ocean of 80 million cells, by each of its ways of reading.
set -eu

# The checksum is of the route that a search of one cell at a time found.
expect_route() {
  "$PROGRAM" route "$@" > out
  [ "$(sed '/^arrival/q' out | cksum)" = "1446495197 414352" ] || { tail -n 12 out; exit 1; }
}

"$PROGRAM" invent --width 10000 --height 8000 > sea
expect_route sea
expect_route sea --threads 1
cat sea | expect_route

# A named pipe can only be opened once.
mkfifo pipe
cat sea > pipe &
expect_route pipe

# An indented row leaves the chart to the plain reader.
sed '100s/^/ /' sea > indented
expect_route indented

# A gale passes the goal before this berth is free. slow/ocean.sh confirms the route.
"$PROGRAM" route sea --berth 30000 --no-traffic > out
[ "$(cksum < out)" = "2820006855 420577" ] || { tail -n 12 out; exit 1; }

# slow/ocean.sh confirms that no route on 32 headings is earlier than this one.
"$PROGRAM" route sea --headings 32 --no-traffic > out
[ "$(cksum < out)" = "3745333126 170721" ] || { tail -n 12 out; exit 1; }
