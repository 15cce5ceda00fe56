#!/bin/sh
set -e
# With 1 GB, four clients read the largest CSV at 2 MB/s, which takes over a minute, while another works.
# Run it from the project's top, after `stet build`.

fail() { echo "$1" >&2; exit 1; }

program=$(realpath "${PROGRAM:-tmp/main}")
export PORT="${PORT:-8080}"
URL=http://127.0.0.1:$PORT
folder=$(mktemp -d)
cd "$folder"

DATA=data STET_MEMORY=1G timeout 300 "$program" >>log 2>&1 &
server=$!
trap 'kill $server 2>/dev/null || true; wait; rm -rf "$folder"' EXIT
curl -fs --retry 30 --retry-connrefused --retry-delay 1 -o /dev/null "$URL/healthz"

most=9223372036854775807
settings="committed_rate=$most&committed_burst=$most&peak_rate=$most&peak_burst=$most&mode=blind"
awk 'BEGIN { for (i = 0; i < 1000000; i++) printf "9223372036%09d 42949 yellow\n", i }' >widest.txt

upload_and_run() {
  trace=$(curl -fsS -o /dev/null -w '%{redirect_url}' -F trace=@widest.txt "$URL/traces")
  run=$(curl -fsS -o /dev/null -w '%{redirect_url}' -d "$settings" "$trace/runs")
}

upload_and_run
clients=
for client in 1 2 3 4; do
  curl -fsS --limit-rate 2000000 "$run/marked.csv" | sha256sum >"sum-$client" &
  clients="$clients $!"
done

sleep 5
upload_and_run
curl -fsS -o /dev/null "$run"
curl -fsS -o /dev/null "$trace/smallest-bursts?$settings"
[ -z "$(cat sum-*)" ] || fail "a download ended before the other work did"

wait $clients
[ "$(cat sum-* | grep -c b75a53fc66f715e2d51078cc0f241e326a2c8a12c92fb4a65cae8371be9bc6f9)" -eq 4 ] ||
  fail "a download wasn't whole"
