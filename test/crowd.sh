#!/bin/sh
set -e
# With 1 GB, the largest requests all succeed, four at once and in any mix, while slow clients are reading
# each of the largest downloads. Those arrive whole, and one whose trace is deleted can't pass for whole.

fail() { echo "$1" >&2; exit 1; }

DATA=data STET_MEMORY=1G timeout 300 "$PROGRAM" >>log 2>&1 &
server=$!
trap 'touch hurry; kill $server 2>/dev/null || true; wait; rm -rf data' EXIT
curl -fs --retry 30 --retry-connrefused --retry-delay 1 -o /dev/null "$URL/healthz"

most=9223372036854775807
settings="committed_rate=$most&committed_burst=$most&peak_rate=$most&peak_burst=$most&mode=blind"
awk 'BEGIN { for (i = 0; i < 1000000; i++) printf "9223372036%09d 42949 yellow\n", i }' >widest.txt

call() { curl -fsS -o /dev/null -w '%{redirect_url}' "$@"; }
trace=$(call -F trace=@widest.txt "$URL/traces")
for _ in $(seq 8); do call -d "$settings" "$trace/runs" >/dev/null; done

kinds="upload run page comparison bursts rates"
request() {
  case $1 in
    upload) call -F trace=@widest.txt "$URL/traces" ;;
    run) call -d "$settings" "$trace/runs" ;;
    page) call "$trace/runs/1" ;;
    comparison) call "$trace/compare?run=1&run=2&run=3&run=4&run=5&run=6&run=7&run=8" ;;
    bursts) call "$trace/smallest-bursts?$settings" ;;
    rates) call "$trace/smallest-rates?$settings" ;;
  esac >/dev/null
}

at_once() {
  callers=
  for kind in "$@"; do
    request "$kind" &
    callers="$callers $!"
  done
  for caller in $callers; do wait $caller || fail "one of these failed: $*"; done
}

# Copies its input at about 100 kB/s, until there's a file called `hurry`.
trickle() {
  until [ -e hurry ]; do head -c 20000; sleep 0.2; done
  cat
}

await_start() {
  for _ in $(seq 150); do [ -s "$1" ] || sleep 0.2; done
  [ -s "$1" ] || fail "the download of $1 didn't begin"
}

is_whole() { sha256sum "$1" | grep -q b75a53fc66f715e2d51078cc0f241e326a2c8a12c92fb4a65cae8371be9bc6f9; }

readers=
for reader in 1 2 3 4; do
  curl -fsS "$trace/runs/$reader/marked.csv" | trickle >"csv-$reader" &
  readers="$readers $!"
  curl -fsS "$trace/original" | trickle >"original-$reader" &
  readers="$readers $!"
done

for reader in 1 2 3 4; do await_start "csv-$reader"; done

for kind in $kinds; do at_once $kind $kind $kind $kind; done
for _ in $(seq 6); do at_once $(shuf -r -n 4 -e $kinds); done
at_once upload upload upload upload upload upload

touch hurry
wait $readers
for reader in 1 2 3 4; do
  cmp "original-$reader" widest.txt
  is_whole "csv-$reader" || fail "the download of csv-$reader wasn't whole"
done
rm csv-* original-* hurry

# HTTP/1.0 has no mark for the end of a body, so a client has only its length to go by.
readers=
for version in 1.0 1.1; do
  { curl -fs --http$version "$trace/runs/1/marked.csv" || touch "failed-$version"; } | trickle >"csv-$version" &
  readers="$readers $!"
  await_start "csv-$version"
done

call -X POST "$trace/delete" >/dev/null
touch hurry
wait $readers
for version in 1.0 1.1; do
  [ -e "failed-$version" ] || is_whole "csv-$version" || fail "a part passed for the whole over HTTP/$version"
done
