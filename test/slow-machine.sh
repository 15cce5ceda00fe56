#!/bin/sh
set -e
# Each route has a limit on its CPU time, which has to leave room for a slower machine than this one.
# So this gives every route its largest job, on a server that valgrind makes several times slower.

if ! command -v valgrind >/dev/null; then
  echo "needs valgrind" >"$SKIP_FILE"
  exit 0
fi

fail() { echo "$1" >&2; exit 1; }

# The first argument is the status that's wanted, and the rest are for curl. The body goes to `reply`.
call() {
  wanted=$1; shift; asked=$*
  set -- $(curl -sS -o reply -w '%{http_code} %{redirect_url}' "$@")
  [ "$1" = "$wanted" ] || fail "$asked: got $1 instead of $wanted: $(grep problem.*alert reply)"
  location=$2
}

start() {
  DATA=data timeout 300 valgrind -q --tool=none --fair-sched=yes "$PROGRAM" >>log 2>&1 &
  server=$!
  curl -fs --retry 60 --retry-connrefused --retry-delay 1 -o /dev/null "$URL/healthz"
}

trap 'kill $server 2>/dev/null || true; wait' EXIT
start

# Times and sizes that have no pattern take the most room in the store.
awk 'BEGIN {
  srand(1)
  split("green yellow red", colors)
  for (i = 0; i < 1000000; i++) {
    time += int(rand() * 2000000)
    printf "180000%013.0f %d %s\n", time, 40 + rand() * 1461, colors[1 + int(rand() * 3)]
  }
}' >largest.txt
call 303 -F trace=@largest.txt "$URL/traces"
trace=$location
settings="committed_rate=4000000&committed_burst=9000&peak_rate=8000000&peak_burst=20000&mode=aware"
for _ in $(seq 8); do call 303 "$trace/runs" -d "$settings"; done
call 200 "$trace/original"
cmp reply largest.txt
call 200 "$trace/runs/1"
call 200 "$trace/runs/1/marked.csv"
call 200 "$trace/compare?run=1&run=2&run=3&run=4&run=5&run=6&run=7&run=8"
call 200 "$trace/smallest-bursts?$settings"
call 200 "$trace/smallest-rates?$settings"

# A full page of traces, and one of them with the most runs.
echo "0 1" >small.txt
for _ in $(seq 50); do call 303 -F trace=@small.txt "$URL/traces"; done
most_runs=$location
curl -sS -d "$settings&committed_start=4500&peak_start=10000" "$most_runs/runs#[1-1000]" >/dev/null
call 200 "$URL/"
call 200 "$most_runs"
grep -q ">Run 1000<" reply

# Deleting is slowest after a restart, when the packets have to be read from the disk.
kill $server
wait $server
start
for doomed in "$trace" "$most_runs"; do
  call 303 -X POST "$doomed/delete"
  call 404 "$doomed"
done
