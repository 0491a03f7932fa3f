#!/bin/sh
# Kills the built program partway through its bursts, and checks what it leaves on a real disk.
set -eu
. "$(dirname "$0")/helpers.sh"

# Every fifth round makes a cycle.
chained_trace 100000 5 > requests

for attempt in $(seq 10 39); do
  rm -rf data
  "$PROGRAM" replay data requests > out &
  eventually '[ -e data/sub/index ]' 0.01 || true
  sleep "0.0$attempt"
  kill -KILL $!
  wait $! 2> /dev/null || true

  state=$(cat data/state)
  logged=$(wc -l < data/log)
  index=$(cat data/sub/index)
  acknowledged=$(grep -c '^ack index' out || true)
  echo "state $state, log $logged, index $index, acknowledged $acknowledged"
  test "$state" -ge "$logged"
  test "$logged" -ge "$index"
  test "$index" -ge "$acknowledged"
  seq "$state" | head -c "$(wc -c < data/log)" | cmp - data/log

  # A second run adds to what the first left, and clears away its mark.
  { cat data/log; printf again; } > expected
  echo '{"id":"a","wait_ms":0,"file":"log","append":"again"}' | "$PROGRAM" replay data > out
  cmp expected data/log
  test -z "$(ls -A data | grep appending)"
done
