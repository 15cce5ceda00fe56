# What the scripts in test/ and slow/ share. It has no #! line, so `stet test` doesn't run it by itself.
# Reading it moves a script to a new folder, which is removed when the script ends.

# `stet test --scripts` sets PROGRAM and PORT. By hand, run a script from the project's top, after `stet build`.
PROGRAM=$(realpath "${PROGRAM:-tmp/main}")
export PORT="${PORT:-8080}"
URL=http://127.0.0.1:$PORT

mkdir -p tmp
folder=$(mktemp -d "$PWD/tmp/script.XXXXXX")
cd "$folder"

fail() {
  echo "$1" >&2
  echo "The server's log ends with: $(tail -n 5 log)" >&2
  exit 1
}

# The server

# The server stops by itself after this many seconds, in case its script is killed.
lifetime=300

# Any arguments go before the program, as in `start_server env STET_MEMORY=1G`.
start_server() {
  DATA=data timeout $lifetime "$@" "$PROGRAM" >>log 2>&1 &
  server=$!
  curl -fs --retry 60 --retry-connrefused --retry-delay 1 -o /dev/null "$URL/healthz" || fail "the server didn't start"
}

stop_server() {
  kill $server
  wait $server || fail "the server didn't stop cleanly"
}

clean_up() {
  kill $server 2>/dev/null || true
  wait
  rm -rf "$folder"
}

server=
trap clean_up EXIT

# Requests

# The first argument is the status that's wanted, and the rest are for curl. The body goes to the file that
# $reply names, and a redirect's address to $location.
reply=reply
call() {
  wanted=$1; shift
  answer=$(curl -sS -o "$reply" -w '%{http_code} %{redirect_url}' "$@") || fail "$*: no whole answer"
  location=${answer#* }
  [ "${answer%% *}" = "$wanted" ] || fail "$*: got ${answer%% *} instead of $wanted: $(grep "role='alert'" "$reply")"
}

# The arguments are the status that's wanted, and the file.
upload() { call "$1" -F "trace=@$2" "$URL/traces"; }

# Waits for the given background jobs, and is false if one of them failed.
all_succeed() {
  for job in "$@"; do wait "$job" || return 1; done
}

eight_runs="run=1&run=2&run=3&run=4&run=5&run=6&run=7&run=8"

# The widest trace, whose long numbers make the largest CSV

print_widest_trace() { awk 'BEGIN { for (i = 0; i < 1000000; i++) printf "9223372036%09d 42949 yellow\n", i }'; }

most=9223372036854775807
highest="committed_rate=$most&committed_burst=$most&peak_rate=$most&peak_burst=$most"
widest_settings="$highest&mode=blind"

# Whether its input is the CSV of the widest trace with $widest_settings. At the highest rate, both buckets refill
# between any two packets. So each packet is green, finds $most tokens in both, and leaves 42,949 fewer.
# The hash is that of the heading and those 1,000,000 rows, with CR LF endings, which is 126,889,000 bytes.
# It came with the report of failed downloads (commit cb0d01e), and printing the rows with awk gives the same.
is_widest_csv() { sha256sum | grep -q b75a53fc66f715e2d51078cc0f241e326a2c8a12c92fb4a65cae8371be9bc6f9; }
