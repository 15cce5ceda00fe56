#!/bin/sh
set -e
# Fetches the largest CSV four at once, 20 times over, with the 1 GB that README.md asks for.

fail() { echo "$1" >&2; exit 1; }

DATA=data STET_MEMORY=1G timeout 300 "$PROGRAM" >>log 2>&1 &
server=$!
trap 'kill $server 2>/dev/null || true; wait' EXIT
curl -fs --retry 30 --retry-connrefused --retry-delay 1 -o /dev/null "$URL/healthz"

most=9223372036854775807
awk 'BEGIN { for (i = 0; i < 1000000; i++) printf "9223372036%09d 42949 yellow\n", i }' >widest.txt
trace=$(curl -fsS -o /dev/null -w '%{redirect_url}' -F trace=@widest.txt "$URL/traces")
run=$(curl -fsS -o /dev/null -w '%{redirect_url}' "$trace/runs" \
  -d "committed_rate=$most&committed_burst=$most&peak_rate=$most&peak_burst=$most&mode=blind")

curl -fsS -o whole.csv "$run/marked.csv"
sha256sum whole.csv | grep -q b75a53fc66f715e2d51078cc0f241e326a2c8a12c92fb4a65cae8371be9bc6f9 ||
  fail "the CSV has changed"

for round in $(seq 20); do
  clients=
  for _ in 1 2 3 4; do
    curl -fsS "$run/marked.csv" | cmp -s - whole.csv &
    clients="$clients $!"
  done
  for client in $clients; do wait $client || fail "a download in round $round wasn't whole"; done
done
