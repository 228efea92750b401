# The scripts share this. It prints what $PROGRAM answers for these arguments of `route`, without the
# traffic. If that isn't a route or the lack of one, it names the voyage by $about, and exits. That's
# also so if the run takes more than $seconds, where that's set.
answer() {
  code=0
  timeout "${seconds:-0}" "$PROGRAM" route "$@" --no-traffic > out || code=$?
  [ "$code" -le 1 ] || { echo "$about: route $* ended with $code" >&2; exit 1; }
  cat out
}
