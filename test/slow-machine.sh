#!/bin/sh
set -e
# Each route has a limit on its CPU time, which has to leave room for a slower machine than this one.
# So this handles the largest trace on a server that valgrind makes two to five times slower.

if ! command -v valgrind >/dev/null; then
  echo "needs valgrind" >"$SKIP_FILE"
  exit 0
fi

fail() { echo "$1" >&2; exit 1; }

# The first argument is the status that's wanted, and the rest are for curl. The body goes to `reply`.
call() {
  wanted=$1; shift
  set -- $(curl -sS -o reply -w '%{http_code} %{redirect_url}' "$@")
  [ "$1" = "$wanted" ] || fail "got $1 instead of $wanted: $(grep problem.*alert reply)"
  location=$2
}

start() {
  DATA=data timeout 300 valgrind -q --tool=none --fair-sched=yes "$PROGRAM" >>log 2>&1 &
  server=$!
  curl -fs --retry 60 --retry-connrefused --retry-delay 1 -o /dev/null "$URL/healthz"
}

trap 'kill $server 2>/dev/null || true; wait' EXIT
start

# Times and sizes that have no pattern take the most room in the store.
awk 'BEGIN {
  srand(1)
  split("green yellow red", colors)
  for (i = 0; i < 1000000; i++) {
    time += int(rand() * 2000000)
    printf "180000%013.0f %d %s\n", time, 40 + rand() * 1461, colors[1 + int(rand() * 3)]
  }
}' >largest.txt
call 303 -F trace=@largest.txt "$URL/traces"
trace=$location

# After a restart, the packets have to be read from the disk.
kill $server
wait $server
start

call 303 -X POST "$trace/delete"
call 404 "$trace"
