#!/bin/sh
# Kills the built program partway through its bursts, and checks what it leaves on a real disk.
set -eu

# Round n saves n in state, then in the log, and then in the index. Every fifth round also waits for
# the previous index, which makes a cycle among the files.
awk 'BEGIN {
  line = "{\"id\":\"%s\",\"at_ms\":%d,\"wait_ms\":120,\"file\":\"%s\",\"%s\":\"%d\\n\",\"after\":[%s]}\n"
  for (n = 1; n <= 100000; n++) {
    printf line, "state" n, n, "state", "replace", n, n % 5 ? "" : "\"index" (n - 1) "\""
    printf line, "log" n, n, "log", "append", n, "\"state" n "\""
    printf line, "index" n, n, "sub/index", "replace", n, "\"log" n "\""
  }
}' > requests

for attempt in $(seq 10 39); do
  rm -rf data
  "$PROGRAM" replay data requests > out &
  timeout 20 sh -c 'until [ -e data/sub/index ]; do sleep 0.01; done' || true
  sleep "0.0$attempt"
  kill -KILL $!
  wait $! 2> /dev/null || true

  state=$(cat data/state)
  logged=$(wc -l < data/log)
  index=$(cat data/sub/index)
  acknowledged=$(grep -c '^ack index' out || true)
  echo "state $state, log $logged, index $index, acknowledged $acknowledged"
  test "$state" -ge "$logged"
  test "$logged" -ge "$index"
  test "$index" -ge "$acknowledged"
  seq "$state" | head -c "$(wc -c < data/log)" | cmp - data/log

  # A second run adds to what the first left, and clears away its mark.
  { cat data/log; printf again; } > expected
  echo '{"id":"a","wait_ms":0,"file":"log","append":"again"}' | "$PROGRAM" replay data > out
  cmp expected data/log
  test -z "$(ls -A data | grep appending)"
done
