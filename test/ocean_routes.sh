# An ocean of 80 million cells, and the checksums of its routes. test/ocean.sh expects these routes,
# and slow/ocean.sh confirms that none is earlier.
invent_ocean() { "$PROGRAM" invent --width 10000 --height 8000; }

# Takes a checksum, and then the arguments of `route`.
expect_checksum() {
  checksum=$1
  shift
  "$PROGRAM" route "$@" --no-traffic > out
  [ "$(cksum < out)" = "$checksum" ] || { echo "route $* gives another route"; tail -n 5 out; exit 1; }
}

# A search of one cell at a time found this one.
expect_usual_route() { expect_checksum "1446495197 414352" "$@"; }

# A gale passes the goal before this berth is free.
expect_berth_route() { expect_checksum "2820006855 420577" "$@" --berth 30000; }

expect_leaping_route() { expect_checksum "3745333126 170721" "$@" --headings 32; }
