#!/bin/sh
set -e
# With 1 GB, four clients read the largest CSV at 2 MB/s, which takes over a minute, while another works.
# Run it from the project's top, after `stet build`.

. "$(dirname "$0")/../test/helpers.sh"
start_server env STET_MEMORY=1G

print_widest_trace >widest.txt
upload_and_run() {
  upload 303 widest.txt
  trace=$location
  call 303 -d "$widest_settings" "$trace/runs"
  run=$location
}

upload_and_run
clients=
for _ in 1 2 3 4; do
  { curl -fsS --limit-rate 2000000 "$run/marked.csv" | is_widest_csv && touch whole; } &
  clients="$clients $!"
done

sleep 5
upload_and_run
call 200 "$run"
call 200 "$trace/smallest-bursts?$widest_settings"
[ ! -e whole ] || fail "a download ended before the other work did"

all_succeed $clients || fail "a download wasn't whole"
