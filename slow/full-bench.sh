#!/bin/sh
set -e
# Fills the built server with 100,000 traces. Run it from the project's top, after `stet build`.

fail() { echo "$1" >&2; exit 1; }

program=$(realpath "${PROGRAM:-tmp/main}")
export PORT="${PORT:-8080}"
URL=http://127.0.0.1:$PORT
folder=$(mktemp -d)
cd "$folder"

DATA=data STET_MEMORY=1G timeout 1800 "$program" >>log 2>&1 &
server=$!
trap 'kill $server 2>/dev/null || true; wait; rm -rf "$folder"' EXIT
curl -fs --retry 30 --retry-connrefused --retry-delay 1 -o /dev/null "$URL/healthz"

echo "0 1" >one.txt
upload() { curl -sS -o reply -w '%{http_code}' -F trace=@one.txt "$URL/traces"; }

oldest=$(curl -fsS -o /dev/null -w '%{redirect_url}' -F trace=@one.txt "$URL/traces")

# The form is written out, since curl's -F doesn't work with --parallel and a range of addresses.
printf -- '--x\r\ncontent-disposition: form-data; name="trace"; filename="one.txt"\r\n\r\n0 1\r\n--x--\r\n' >form
saved=$(curl --no-progress-meter --parallel -w '%{http_code}\n' -H 'content-type: multipart/form-data; boundary=x' \
  --data-binary @form "$URL/traces?try=[2-100000]" | grep -c '^303$')
[ "$saved" -eq 99999 ] || fail "only $saved more traces were saved"

[ "$(upload)" = 507 ] || fail "one more upload didn't get 507"
grep -q "at most 100,000 traces. Delete a trace" reply || fail "it says $(grep -o "alert'>[^<]*" reply)"
grep -q 'type="file" name="trace"' reply || fail "the page has no upload form"
curl -fsS -X POST "$oldest/delete"
[ "$(upload)" = 303 ] || fail "a delete didn't make room"
