#!/bin/sh
set -e
# Fetches the largest CSV four at once, 20 times over, with the 1 GB that README.md asks for.

. "$(dirname "$0")/helpers.sh"
start_server env STET_MEMORY=1G

print_widest_trace >widest.txt
upload 303 widest.txt
call 303 -d "$widest_settings" "$location/runs"
run=$location

call 200 "$run/marked.csv"
mv reply whole.csv
is_widest_csv <whole.csv || fail "the CSV has changed"

for round in $(seq 20); do
  clients=
  for _ in 1 2 3 4; do
    curl -fsS "$run/marked.csv" | cmp -s - whole.csv &
    clients="$clients $!"
  done
  all_succeed $clients || fail "a download in round $round wasn't whole"
done
