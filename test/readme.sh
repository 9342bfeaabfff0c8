#!/bin/sh
# Runs README.md's examples as they're shown, against the built server, and expects what it says of them.
set -e
if ! curl --help all 2>/dev/null | grep -q -e --json; then
  echo "README.md's examples need curl 7.82 or later" > "$SKIP_FILE"
  exit 0
fi

"$PROGRAM" > server.log &
trap "kill $!" EXIT
curl -sf --retry 30 --retry-all-errors --retry-delay 1 "$URL/healthz" > /dev/null

sed -n '/^```sh$/,/^```$/p' "$(dirname "$0")/../README.md" | grep -v '^```' > examples.sh
sh -e examples.sh > replies

expect() { grep -q -e "$1" replies || { echo "no reply has $1"; cat replies; exit 1; }; }
expect '"model":"A-copy","sealed_at":"[^"]*","repeats":"'
expect '"model":"A","family":1,"weight":0.615'
expect '"model":"A-copy","family":1,"weight":0.000'
expect '"model":"B","family":2,"weight":0.384615385'
expect '"spread":{"low":2.455,"median":2.455,"high":4.500,'
expect '"shift":{"low":2.045,"median":2.045,'
expect '"model":"P","family":1,"weight":0.360'
expect '"model":"Q","family":1,"weight":0.240'
expect '"model":"R","family":2,"weight":0.400'
expect '"error_correlation":0.000,"bias_correlation":0.982,"related":true'
