#!/bin/sh
# Stops runs whose client sends everything before it reads.
set -eu

appends() { seq -f "{\"id\":\"$1%g\",\"file\":\"log\",\"append\":\"$1\",\"wait_ms\":200}" "$2"; }
appends a 10000 > first
appends b 100000 > later

{ cat first; echo oops; cat later; touch sent; } | { "$PROGRAM" run data 2> err || echo $? > code; } |
  { timeout 20 sh -c 'until [ -e sent ] && [ -s err ]; do sleep 0.05; done' && cat > out; }
test "$(cat code) $(grep -c '^ack' out) $(wc -c < data/log)" = "1 10000 10000"
grep -q '^lull: line 10001: ' err
