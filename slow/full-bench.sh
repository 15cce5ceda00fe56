#!/bin/sh
set -e
# Fills the built server with 100,000 traces. Run it from the project's top, after `stet build`.

. "$(dirname "$0")/../test/helpers.sh"
lifetime=1800
start_server env STET_MEMORY=1G

echo "0 1" >one.txt
upload 303 one.txt
oldest=$location

# The form is written out, since curl's -F doesn't work with --parallel and a range of addresses.
printf -- '--x\r\ncontent-disposition: form-data; name="trace"; filename="one.txt"\r\n\r\n0 1\r\n--x--\r\n' >form
saved=$(curl --no-progress-meter --parallel -w '%{http_code}\n' -H 'content-type: multipart/form-data; boundary=x' \
  --data-binary @form "$URL/traces?try=[2-100000]" | grep -c '^303$')
[ "$saved" -eq 99999 ] || fail "only $saved more traces were saved"

upload 507 one.txt
grep -q "at most 100,000 traces. Delete a trace" reply || fail "it says $(grep -o "alert'>[^<]*" reply)"
grep -q 'type="file" name="trace"' reply || fail "the page has no upload form"
call 303 -X POST "$oldest/delete"
upload 303 one.txt
