#!/bin/sh
# Runs the built program, $PROGRAM, on real threads, which the simulated tests don't use.
set -eu

# Checks that these options give the route that one thread found, and that all mail was read.
# A deadlock runs into the timeout.
expect_same_route() {
  timeout 120 "$PROGRAM" route sea --headings $headings "$@" > out || { echo "$*: exit code $?"; exit 1; }
  sed '/^arrival/q' out | cmp - expected || { echo "$*: the route differs"; exit 1; }
  [ "$(total 4)" = "$(total 5)" ] || { echo "$*: some mail wasn't received"; exit 1; }
}

# Prints one column of the traffic table's last row.
total() { awk -v column="$1" '$1 == "all" { print $column }' out; }

headings=8

invent() {
  "$PROGRAM" invent "$@" > sea
  "$PROGRAM" route sea --headings $headings --threads 1 --no-traffic > expected
}

# Mailboxes that hold one candidate are full nearly all the time.
for seed in 1 2 3 4 5; do
  invent --width 40 --height 30 --seed "$seed"
  for threads in 2 3 8; do
    expect_same_route --threads "$threads" --tile 1 --mailbox 1
    [ "$(total 6)" -gt 0 ] || { echo "no mailbox was ever full"; exit 1; }
    expect_same_route --threads "$threads" --tile 4 --mailbox 8
  done
done

expect_same_route --threads 256

# Tiles keep the mail low.
invent --width 600 --height 400
expect_same_route --threads 4 --tile 1
[ "$(total 4)" -gt "$(total 3)" ] || { echo "without tiles, most moves should be mailed"; exit 1; }
expect_same_route --threads 4
[ $(($(total 4) * 10)) -lt "$(total 3)" ] || { echo "too much mail with tiles"; exit 1; }

# An ocean of 16 million cells.
invent --width 4000 --height 4000
expect_same_route --threads 4

# Leaps go by mail too, even over a tile that a third thread owns.
for headings in 16 32; do
  invent --width 40 --height 30
  for threads in 2 3 8; do
    expect_same_route --threads "$threads" --tile 1 --mailbox 1
    [ "$(total 6)" -gt 0 ] || { echo "no mailbox was ever full"; exit 1; }
    expect_same_route --threads "$threads" --tile 2 --mailbox 8
  done

  invent --width 4000 --height 3000
  expect_same_route --threads 4
  [ $(($(total 4) * 10)) -lt "$(total 3)" ] || { echo "too much mail with leaps"; exit 1; }
  awk '$1 ~ /^[0-3]$/ && NF == 7 && $2 > 1000000 { busy++ } END { exit busy != 4 }' out ||
    { echo "the threads didn't share the search"; exit 1; }
done
