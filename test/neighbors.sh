#!/bin/sh
# Has other programs change a real folder during a run.
set -eu

echo '{"id":"a","file":"log","append":"AAAA","wait_ms":5000}' > request
draft=data/.log.125073191daf5431.saving~

# Leaves a run stopped in the middle of copying a linked log. A busy machine may miss the moment.
stop_during_copy() {
  for _ in $(seq 20); do
    rm -rf data backup out
    mkdir data
    truncate -s 50M data/log
    cp -al data backup
    "$PROGRAM" "$@" run data request > out 2> err &
    until [ -e $draft ] || ! [ data/log -ef backup/log ] || ! kill -0 $!; do :; done
    kill -STOP $! || true
    sleep 0.1
    if [ -e $draft ] && [ "$(wc -c < $draft)" -lt 40000000 ]; then return; fi
    kill -CONT $! || true
    wait $!
  done
  false
}

rotate() { mv data/log data/log.1 && echo mine > data/log; }
append() { printf + >> data/log; }
remove() { rm data/log; }
overwrite() {
  touch -r data/log time
  printf '?' 1<> data/log
  touch -r time data/log
}
show() { if [ -e data/log ]; then stat -c %i data/log && cksum data/log; fi; }

for resume in '' --resume; do
  for change in rotate append remove overwrite; do
    stop_during_copy $resume
    $change
    left=$(show)
    kill -CONT $!
    code=0
    wait $! || code=$?
    test "$code $(grep -c '^ack' out)" = "1 0"
    grep -q '^lull: data/log: ' err
    test ! -e $draft
    "$PROGRAM" $resume run data < /dev/null > out
    test "$(show)" = "$left"
  done
done
