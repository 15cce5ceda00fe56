#!/bin/sh
set -e
# Runs the largest trace through each route of the built server, and checks its marks against awk's.

. "$(dirname "$0")/helpers.sh"
start_server

# A million packets in bursts, and then a comment that fills the file to exactly 32 MiB.
awk 'BEGIN {
  split("green yellow red green green", colors)
  for (i = 0; i < 1000000; i++) {
    time += (i * 7919) % (int(i / 5000) % 2 ? 400000 : 1600000)
    printf "%018.0f %d %s\n", time, 40 + (i * 31) % 1461, i % 7 ? colors[1 + i % 5] : ""
  }
}' >packets.txt
{ cat packets.txt; head -c $((33554432 - $(wc -c <packets.txt))) /dev/zero | tr '\0' '#'; } >largest.txt

{ cat largest.txt; echo; } >too-large.txt
upload 413 too-large.txt
{ cat packets.txt; echo "9000000000000000 64"; } >too-many.txt
upload 400 too-many.txt
grep -q "Line 1000001: a trace can have at most" reply

upload 303 largest.txt
trace=$location
for run in 1 2 3 4 5 6 7 8; do
  call 303 "$trace/runs" \
    -d "committed_rate=${run}000003&committed_burst=9000&peak_rate=12000007&peak_burst=20000&mode=aware"
done
call 303 "$trace/runs" -d "committed_start=7&peak_start=150" \
  -d "committed_rate=5000003&committed_burst=9000&peak_rate=12000007&peak_burst=20000&mode=aware"

stop_server
start_server

call 200 "$trace/original"
cmp reply largest.txt
call 200 "$trace/runs/5?from=1000000"
grep -q "Packets 1,000,000 to 1,000,000 of 1,000,000" reply
call 200 "$trace/compare?$eight_runs&only_differences=true"

# Run 5's rows, with the committed and peak starts in the arguments. These buckets count in
# eight-billionths of a byte. Each number stays below 2^53, so awk is exact.
marks() {
  awk -v c="$1" -v p="$2" 'BEGIN { byte = 8e9; c *= byte; p *= byte }
  {
    c += ($1 - last) * 5000003; if (c > 9000 * byte) c = 9000 * byte
    p += ($1 - last) * 12000007; if (p > 20000 * byte) p = 20000 * byte
    last = $1; size = $2 * byte; c_before = int(c / byte); p_before = int(p / byte)
    if ($3 == "red" || p < size) color = "red"
    else if ($3 == "yellow" || c < size) { color = "yellow"; p -= size }
    else { color = "green"; p -= size; c -= size }
    printf "%d,%.0f,%d,%s,%s,%d,%d,%d,%d\r\n", NR, $1, $2, $3, color, c_before, c / byte, p_before, p / byte
  }' packets.txt
}

call 200 "$trace/runs/9/marked.csv"
marks 7 150 >expected.csv
tail -n +2 reply | cmp - expected.csv
call 200 "$trace/runs/5/marked.csv"
marks 9000 20000 >expected.csv
tail -n +2 reply | cmp - expected.csv

# The run's own page and the comparison, which shows the saved totals, both have awk's totals.
figures() { sed 's/<[^>]*>/ /g; s/ ([^)]*)//g; s/,//g' reply | tr -s ' \n' ' '; }
total() { awk -F, -v color="$1" '$5 == color { n++; bytes += $3 } END { printf "%d %.0f", n, bytes }' expected.csv; }
for color in green yellow red; do
  set -- $(total $color)
  call 200 "$trace/runs/5"
  figures | grep -q " $color $1 $2 " || fail "the run's page lacks $1 $color packets of $2 bytes"
  call 200 "$trace/compare?run=5&run=6"
  figures | grep -q " $color packets $1 .* $color bytes $2 " || fail "the saved $color totals aren't $1 and $2"
done

# Damage to the original file on disk doesn't change a run's colors.
stored=$(find data/blobs -type f -size +1M)
chmod u+w "$stored"
printf 9 | dd of="$stored" bs=1 seek=19 conv=notrunc 2>/dev/null
call 200 "$trace/runs/5/marked.csv"
tail -n +2 reply | cmp - expected.csv

call 303 -X POST "$trace/delete"
call 404 "$trace"

# The widest rows make the largest CSV.
print_widest_trace >widest.txt
upload 303 widest.txt
call 303 "$location/runs" -d "$highest&mode=aware"
call 200 "$location/marked.csv"
[ "$(tail -n 1 reply | tr -d '\r')" = "1000000,9223372036000999999,42949,yellow,yellow,$most,$most,$most,$((most - 42949))" ] ||
  fail "the widest CSV ends with $(tail -n 1 reply)"
