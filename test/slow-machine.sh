#!/bin/sh
set -e
# Each route has a limit on its CPU time, which has to leave room for a slower machine than this one.
# So this gives every route its largest job, on a server that valgrind makes several times slower.

if ! command -v valgrind >/dev/null; then
  echo "needs valgrind" >"$SKIP_FILE"
  exit 0
fi

. "$(dirname "$0")/helpers.sh"
start_slowly() { start_server valgrind -q --tool=none --fair-sched=yes; }
start_slowly

# Times and sizes that have no pattern take the most room in the store.
awk 'BEGIN {
  srand(1)
  split("green yellow red", colors)
  for (i = 0; i < 1000000; i++) {
    time += int(rand() * 2000000)
    printf "180000%013.0f %d %s\n", time, 40 + rand() * 1461, colors[1 + int(rand() * 3)]
  }
}' >largest.txt
upload 303 largest.txt
trace=$location
settings="committed_rate=4000000&committed_burst=9000&peak_rate=8000000&peak_burst=20000&mode=aware"
for _ in $(seq 8); do call 303 "$trace/runs" -d "$settings"; done
call 200 "$trace/original"
cmp reply largest.txt
call 200 "$trace/runs/1"
call 200 "$trace/runs/1/marked.csv"
call 200 "$trace/compare?$eight_runs"
call 200 "$trace/smallest-bursts?$settings"
call 200 "$trace/smallest-rates?$settings"

# A full page of traces, and one of them with the most runs.
echo "0 1" >small.txt
for _ in $(seq 50); do upload 303 small.txt; done
most_runs=$location

# One curl is much faster than 1,000, and it repeats a request for each number in a range. The range is after
# a #, which curl doesn't send, since a run with any field in its address is refused.
curl -sS -d "$settings&committed_start=4500&peak_start=10000" "$most_runs/runs#[1-1000]" >/dev/null
call 200 "$URL/"
call 200 "$most_runs"
grep -q ">Run 1000<" reply

# Deleting is slowest after a restart, when the packets have to be read from the disk.
stop_server
start_slowly
for doomed in "$trace" "$most_runs"; do
  call 303 -X POST "$doomed/delete"
  call 404 "$doomed"
done
