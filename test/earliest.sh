#!/bin/sh
# Runs the built program, $PROGRAM, with --verify, whose proved check shares none of the search's
# sweeps, blocks or mail. To try more voyages, set FIRST_SEED and LAST_SEED.
set -eu

# Prints the route or the lack of one, without the traffic. A failed check exits with 101.
answer() {
  "$PROGRAM" route "$@" > out || [ $? = 1 ] || { echo "seed $seed: route $* failed" >&2; exit 1; }
  sed '/^thread/,$d' out
}

never=1000000
routes=0
refusals=0
for seed in $(seq "${FIRST_SEED:-1}" "${LAST_SEED:-120}"); do
  awk -v seed="$seed" -f "$(dirname "$0")/random_voyage.awk" > sea

  # An indented chart goes to the plain reader, which packs no winds.
  sed 's/^[.#]/ &/' sea > indented
  sharing="--threads $((2 + seed % 3)) --tile $((2 + seed % 97)) --mailbox $((1 + seed % 70))"
  best=$never
  for headings in 8 16 32; do
    answer sea --headings $headings --verify > verified
    answer indented --headings $headings $sharing > other
    cmp verified other || { echo "seed $seed: the routes on $headings headings differ"; exit 1; }

    arrival=$(awk '$1 == "arrival:" { print $3 }' verified)
    [ "${arrival:-$never}" -le "$best" ] || { echo "seed $seed: $headings headings are worse"; exit 1; }
    best=${arrival:-$never}
    if [ -n "$arrival" ]; then routes=$((routes + 1)); else refusals=$((refusals + 1)); fi
  done
done

[ "$routes" -gt 60 ] && [ "$refusals" -gt 60 ] || { echo "only $routes and $refusals"; exit 1; }

# An ocean of 750,000 cells, and the same with a forecast that ends too soon.
seed=invented
"$PROGRAM" invent --width 1000 --height 750 > sea
answer sea --verify | grep -q '^arrival'
sed '/^minute 18000$/,$d' sea > short
echo end >> short
answer short --verify | grep -q '^no route'
answer sea --headings 32 --verify | grep -q '^arrival'
