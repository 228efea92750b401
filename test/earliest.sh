#!/bin/sh
# Runs the built program, $PROGRAM, with --verify, whose proved check shares none of the search's
# sweeps, blocks or mail. To try more voyages, set FIRST_SEED and LAST_SEED.
set -eu
. "$(dirname "$0")/answer.sh"

legs() { awk 'NF == 5 { print $1, $2, $3, $4, $5 }' "$1"; }

never=1000000
routes=0
refusals=0
waits=0
detours=0
for seed in $(seq "${FIRST_SEED:-1}" "${LAST_SEED:-120}"); do
  about="seed $seed"
  awk -v seed="$seed" -f "$(dirname "$0")/random_voyage.awk" > sea

  # An indented chart goes to the plain reader, which packs no winds.
  sed 's/^[.#]/ &/' sea > indented
  sharing="--threads $((2 + seed % 3)) --tile $((2 + seed % 97)) --mailbox $((1 + seed % 70))"
  best=$never
  for headings in 8 16 32; do
    answer sea --headings $headings --verify > verified
    answer indented --headings $headings $sharing > other
    cmp verified other || { echo "$about: the routes on $headings headings differ"; exit 1; }

    arrival=$(awk '$1 == "arrival:" { print $3 }' verified)
    [ "${arrival:-$never}" -le "$best" ] || { echo "$about: $headings headings are worse"; exit 1; }
    best=${arrival:-$never}
    if [ -n "$arrival" ]; then routes=$((routes + 1)); else refusals=$((refusals + 1)); fi
  done

  # A voyage that has a route gets berths between its arrival and the forecast's end. A gale at
  # the goal then makes for a detour, or for no route.
  headings=$((8 << seed % 3))
  answer sea --headings $headings > usual
  early=$(awk '$1 == "arrival:" { print $3 }' usual)
  [ -n "$early" ] || continue
  end=$(awk '$1 == "period-minutes" { each = $2 } $1 == "minute" { end += each } END { print end }' sea)
  for berth in $((early + (end - early) / 8)) $(((early + end) / 2)) $((end - 1)); do
    answer sea --headings $headings --berth $berth --verify > verified
    answer indented --headings $headings --berth $berth $sharing > other
    cmp verified other || { echo "$about: the routes for the berth at $berth differ"; exit 1; }

    arrival=$(awk '$1 == "arrival:" { print $3 }' verified)
    [ "${arrival:-$never}" -ge $berth ] || { echo "$about: it arrives before $berth"; exit 1; }
    if [ -z "$arrival" ]; then
      grep -qx "no route takes the berth from minute $berth on, though one reaches the goal at minute $early" verified ||
        { echo "$about: the reason for no route to the berth at $berth is wrong"; exit 1; }
    fi

    if [ -z "$arrival" ] || cmp -s usual verified; then continue; fi
    if [ "$(legs usual)" = "$(legs verified)" ]; then waits=$((waits + 1)); else detours=$((detours + 1)); fi
  done
done

[ "$routes" -gt 60 ] && [ "$refusals" -gt 60 ] || { echo "only $routes and $refusals"; exit 1; }
[ "$waits" -gt 60 ] && [ "$detours" -gt 5 ] || { echo "only $waits waits and $detours detours"; exit 1; }

# An ocean of 750,000 cells, and the same with a forecast that ends too soon.
about="the invented ocean"
"$PROGRAM" invent --width 1000 --height 750 > sea
answer sea --verify | grep -q '^arrival'
sed '/^minute 18000$/,$d' sea > short
echo end >> short
answer short --verify | grep -q '^no route'
answer sea --headings 32 --verify | grep -q '^arrival'
