#!/bin/sh
set -e
# With 1 GB, the largest requests all succeed, four at once and in any mix, while slow clients are reading
# each of the largest downloads. Those arrive whole, and one whose trace is deleted can't pass for whole.

. "$(dirname "$0")/helpers.sh"
trap 'touch hurry; clean_up' EXIT
start_server env STET_MEMORY=1G

print_widest_trace >widest.txt
upload 303 widest.txt
trace=$location
for _ in $(seq 8); do call 303 -d "$widest_settings" "$trace/runs"; done

kinds="upload run page comparison bursts rates"
request() {
  case $1 in
    upload) upload 303 widest.txt ;;
    run) call 303 -d "$widest_settings" "$trace/runs" ;;
    page) call 200 "$trace/runs/1" ;;
    comparison) call 200 "$trace/compare?$eight_runs" ;;
    bursts) call 200 "$trace/smallest-bursts?$widest_settings" ;;
    rates) call 200 "$trace/smallest-rates?$widest_settings" ;;
  esac
}

at_once() {
  callers=
  for kind in "$@"; do
    (reply=$(mktemp reply.XXXXXX); request "$kind") &
    callers="$callers $!"
  done
  all_succeed $callers || fail "one of these failed: $*"
}

# Copies its input at about 100 kB/s, until there's a file called `hurry`.
trickle() {
  until [ -e hurry ]; do head -c 20000; sleep 0.2; done
  cat
}

await_start() {
  for _ in $(seq 150); do [ -s "$1" ] || sleep 0.2; done
  [ -s "$1" ] || fail "the download of $1 didn't begin"
}

readers=
for reader in 1 2 3 4; do
  curl -fsS "$trace/runs/$reader/marked.csv" | trickle >"csv-$reader" &
  readers="$readers $!"
  curl -fsS "$trace/original" | trickle >"original-$reader" &
  readers="$readers $!"
done

for reader in 1 2 3 4; do await_start "csv-$reader"; done

for kind in $kinds; do at_once $kind $kind $kind $kind; done
for _ in $(seq 6); do at_once $(shuf -r -n 4 -e $kinds); done
at_once upload upload upload upload upload upload

touch hurry
wait $readers
for reader in 1 2 3 4; do
  cmp "original-$reader" widest.txt
  is_widest_csv <"csv-$reader" || fail "the download of csv-$reader wasn't whole"
done
rm csv-* original-* hurry

# HTTP/1.0 has no mark for the end of a body, so a client has only its length to go by.
readers=
for version in 1.0 1.1; do
  { curl -fs --http$version "$trace/runs/1/marked.csv" || touch "failed-$version"; } | trickle >"csv-$version" &
  readers="$readers $!"
  await_start "csv-$version"
done

call 303 -X POST "$trace/delete"
touch hurry
wait $readers
for version in 1.0 1.1; do
  [ -e "failed-$version" ] || is_widest_csv <"csv-$version" || fail "a part passed for the whole over HTTP/$version"
done
