#!/bin/sh
set -e
# Runs the largest trace through each route of the built server, and checks its marks against awk's.

fail() { echo "$1" >&2; exit 1; }

# The first argument is the status that's wanted, and the rest are for curl. The body goes to `reply`.
call() {
  wanted=$1; shift
  set -- $(curl -sS -o reply -w '%{http_code} %{redirect_url}' "$@")
  [ "$1" = "$wanted" ] || fail "got $1 instead of $wanted: $(tail -n 8 reply)"
  location=$2
}

start() {
  DATA=data timeout 300 "$PROGRAM" >>log 2>&1 &
  server=$!
  curl -fs --retry 30 --retry-connrefused --retry-delay 1 -o /dev/null "$URL/healthz"
}

trap 'kill $server 2>/dev/null || true' EXIT
start

# A million packets in bursts, and then a comment that fills the file to exactly 32 MiB.
awk 'BEGIN {
  split("green yellow red green green", colors)
  for (i = 0; i < 1000000; i++) {
    time += (i * 7919) % (int(i / 5000) % 2 ? 400000 : 1600000)
    printf "%018.0f %d %s\n", time, 40 + (i * 31) % 1461, i % 7 ? colors[1 + i % 5] : ""
  }
}' >packets.txt
{ cat packets.txt; head -c $((33554432 - $(wc -c <packets.txt))) /dev/zero | tr '\0' '#'; } >largest.txt

{ cat largest.txt; echo; } >too-large.txt
call 413 -F trace=@too-large.txt "$URL/traces"
{ cat packets.txt; echo "9000000000000000 64"; } >too-many.txt
call 400 -F trace=@too-many.txt "$URL/traces"
grep -q "Line 1000001: a trace can have at most" reply

call 303 -F trace=@largest.txt "$URL/traces"
trace=$location
for run in 1 2 3 4 5 6 7 8; do
  call 303 "$trace/runs" \
    -d "committed_rate=${run}000003&committed_burst=9000&peak_rate=12000007&peak_burst=20000&mode=aware"
done
call 303 "$trace/runs" -d "committed_start=7&peak_start=150" \
  -d "committed_rate=5000003&committed_burst=9000&peak_rate=12000007&peak_burst=20000&mode=aware"

kill $server
wait $server
start

call 200 "$trace/original"
cmp reply largest.txt
call 200 "$trace/runs/5?from=1000000"
grep -q "Packets 1,000,000 to 1,000,000 of 1,000,000" reply
call 200 "$trace/compare?run=1&run=2&run=3&run=4&run=5&run=6&run=7&run=8&only_differences=true"

# Run 5's rows, with the committed and peak starts in the arguments. These buckets count in
# eight-billionths of a byte. Each number stays below 2^53, so awk is exact.
marks() {
  awk -v c="$1" -v p="$2" 'BEGIN { byte = 8e9; c *= byte; p *= byte }
  {
    c += ($1 - last) * 5000003; if (c > 9000 * byte) c = 9000 * byte
    p += ($1 - last) * 12000007; if (p > 20000 * byte) p = 20000 * byte
    last = $1; size = $2 * byte; c_before = int(c / byte); p_before = int(p / byte)
    if ($3 == "red" || p < size) color = "red"
    else if ($3 == "yellow" || c < size) { color = "yellow"; p -= size }
    else { color = "green"; p -= size; c -= size }
    printf "%d,%.0f,%d,%s,%s,%d,%d,%d,%d\r\n", NR, $1, $2, $3, color, c_before, c / byte, p_before, p / byte
  }' packets.txt
}

call 200 "$trace/runs/9/marked.csv"
marks 7 150 >expected.csv
tail -n +2 reply | cmp - expected.csv
call 200 "$trace/runs/5/marked.csv"
marks 9000 20000 >expected.csv
tail -n +2 reply | cmp - expected.csv

# The run's own page and the comparison, which shows the saved totals, both have awk's totals.
figures() { sed 's/<[^>]*>/ /g; s/ ([^)]*)//g; s/,//g' reply | tr -s ' \n' ' '; }
total() { awk -F, -v color="$1" '$5 == color { n++; bytes += $3 } END { printf "%d %.0f", n, bytes }' expected.csv; }
for color in green yellow red; do
  set -- $(total $color)
  call 200 "$trace/runs/5"
  figures | grep -q " $color $1 $2 " || fail "the run's page lacks $1 $color packets of $2 bytes"
  call 200 "$trace/compare?run=5&run=6"
  figures | grep -q " $color packets $1 .* $color bytes $2 " || fail "the saved $color totals aren't $1 and $2"
done

# Damage to the original file on disk doesn't change a run's colors.
stored=$(find data/blobs -type f -size +1M)
chmod u+w "$stored"
printf 9 | dd of="$stored" bs=1 seek=19 conv=notrunc 2>/dev/null
call 200 "$trace/runs/5/marked.csv"
tail -n +2 reply | cmp - expected.csv

call 303 -X POST "$trace/delete"
call 404 "$trace"

# The widest rows make the largest CSV.
most=9223372036854775807
awk 'BEGIN { for (i = 0; i < 1000000; i++) printf "9223372036%09d 42949 yellow\n", i }' >widest.txt
call 303 -F trace=@widest.txt "$URL/traces"
call 303 "$location/runs" \
  -d "committed_rate=$most&committed_burst=$most&peak_rate=$most&peak_burst=$most&mode=aware"
call 200 "$location/marked.csv"
[ "$(tail -n 1 reply | tr -d '\r')" = "1000000,9223372036000999999,42949,yellow,yellow,$most,$most,$most,$((most - 42949))" ] ||
  fail "the widest CSV ends with $(tail -n 1 reply)"
