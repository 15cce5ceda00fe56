#!/bin/sh
set -e
# Fills the built server's 1 GiB for uploaded files to the last byte, and frees some by deleting.

if [ "$(df -Pk . | awk 'NR == 2 { print $4 }')" -lt 3000000 ]; then
  echo "needs 3 GB of free disk space" >"$SKIP_FILE"
  exit 0
fi

. "$(dirname "$0")/helpers.sh"
start_server

# Prints a trace of one packet, with a comment that fills it to the given size.
trace_of() { printf '0 1'; head -c $(($1 - 3)) /dev/zero | tr '\0' '#'; }

trace_of 33554432 >32-mib.txt
trace_of 33554429 >3-short.txt
trace_of 4 >4-bytes.txt
trace_of 3 >3-bytes.txt

for _ in $(seq 31); do upload 303 32-mib.txt; done
large=$location
upload 303 3-short.txt

# There's room for three more bytes, so just one of three callers gets it.
upload 403 4-bytes.txt
grep -q "can take 1 GiB" reply
callers=
for caller in 1 2 3; do
  curl -sS -o /dev/null -w '%{http_code}\n' -F trace=@3-bytes.txt "$URL/traces" >"status-$caller" &
  callers="$callers $!"
done
wait $callers
statuses=$(sort status-* | tr '\n' ' ')
[ "$statuses" = "303 403 403 " ] || fail "the three callers got $statuses"

# A restart doesn't forget what's used, no refused trace is listed, and a full bench still runs traces.
stop_server
start_server
upload 403 3-bytes.txt
call 200 "$URL/"
[ "$(grep -o 'href="/traces/' reply | wc -l)" -eq 33 ] || fail "33 traces should be listed"
call 303 "$large/runs" -d "committed_rate=1&committed_burst=1&peak_rate=1&peak_burst=1&mode=blind"

# Deleting a trace frees exactly its size, and its file leaves the disk.
call 303 -X POST "$large/delete"
upload 303 32-mib.txt
upload 403 3-bytes.txt
for _ in $(seq 30); do
  [ "$(find data/blobs -type f -size +1M | wc -l)" -eq 32 ] && exit 0
  sleep 1
done
fail "the deleted trace's file is still on the disk"
