#!/bin/sh
# Kills the built program again and again on a real disk, and resumes it.
set -eu
. "$(dirname "$0")/helpers.sh"

chained_trace 10000 > requests

# Odd runs are sent everything, and even ones just what hasn't been acknowledged. A kill can cut the
# last line of output short.
echo none > acknowledged
for attempt in $(seq 10 49); do
  awk -F '"' -v all=$((attempt % 2)) 'NR == FNR { done[$0]; next } all || !($4 in done)' \
    acknowledged requests > again
  : > out
  "$PROGRAM" --resume replay data again >> out &
  eventually 'grep -Eq "^(burst|wakeups)" out' 0.002
  sleep "0.00$attempt"
  kill -KILL $! 2> /dev/null || true
  code=0
  wait $! 2> /dev/null || code=$?
  test "$code" = 137 || test "$code" = 0
  head -n "$(wc -l < out)" out | awk '/^ack/ { print $2 }' >> acknowledged
done

"$PROGRAM" --resume replay data requests > out
seq 10000 | cmp - data/log
test "$(cat data/state) $(cat data/sub/index)" = "10000 10000"
test "$("$PROGRAM" forget data)" = "forgot 30,000 requests"
test "$(cd data && find . -type f | sort | xargs)" = "./log ./state ./sub/index"

# A kill between bursts costs no copy, and a backup that's made of hard links doesn't change.
line() { printf '{"id":"%s","wait_ms":0,"file":"log","append":"%s"}\n' "$1" "$1"; }
mkfifo input
"$PROGRAM" --resume run live input > acks &
exec 3> input
line a >&3
eventually "grep -q '^ack a' acks"
kill -KILL $!
wait $! 2> /dev/null || true
exec 3>&-
inode=$(stat -c %i live/log)
line b | "$PROGRAM" --resume replay live > out
test "$(cat live/log) $(stat -c %i live/log)" = "ab $inode"

cp -al live backup
cp -a live copied
line c | "$PROGRAM" --resume replay live > out
diff -r backup copied

# A run starts with a million remembered requests, whether or not the last entry is torn.
seq 1000000 | sed 's/.*/{"id":"&","at_ms":&,"wait_ms":60000,"file":"log","append":"x"}/' > requests
"$PROGRAM" --resume replay large requests > out
for torn in '' x; do
  printf %s "$torn" >> large/.record.0000000000000000.saving~
  tail -n 1 requests | timeout 10 "$PROGRAM" --resume replay large > out
  grep -q '^ack 1000000 already saved$' out
done
test "$("$PROGRAM" forget large)" = "forgot 1,000,000 requests"
