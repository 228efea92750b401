#!/bin/sh
# Runs the built program, $PROGRAM, with --verify on the ocean of test/ocean.sh, in an empty folder.
# It takes about a quarter of an hour, and 4 GB of memory.
set -eu

"$PROGRAM" invent --width 10000 --height 8000 > sea
"$PROGRAM" route sea --verify > out
[ "$(sed '/^arrival/q' out | cksum)" = "1446495197 414352" ] || { tail -n 12 out; exit 1; }

"$PROGRAM" route sea --berth 30000 --verify --no-traffic > out
[ "$(cksum < out)" = "2820006855 420577" ] || { tail -n 12 out; exit 1; }

"$PROGRAM" route sea --headings 32 --verify --no-traffic > out
[ "$(cksum < out)" = "3745333126 170721" ] || { tail -n 12 out; exit 1; }
