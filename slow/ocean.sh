#!/bin/sh
# Runs the built program, $PROGRAM, with --verify on the ocean of test/ocean.sh, in an empty folder.
# It takes a few minutes, and 3 GB of memory.
set -eu

"$PROGRAM" invent --width 10000 --height 8000 > sea
"$PROGRAM" route sea --verify > out
[ "$(sed '/^arrival/q' out | cksum)" = "1446495197 414352" ] || { tail -n 12 out; exit 1; }
