#!/bin/sh
# Tries --skip-same on a real disk.
set -eu
. "$(dirname "$0")/helpers.sh"

line() { printf '{"id":"%s","wait_ms":0,"file":"sub/prefs","replace":"dark"}\n' "$1"; }
send() {
  line "$1" >&3
  eventually "grep -q '^ack $1' out"
}

mkfifo input
for resume in '' --resume; do
  rm -rf data
  mkdir -p data/sub
  printf dark > data/sub/prefs
  touch -d 2020-01-01 data/sub/prefs data/sub
  before=$(stat -c '%i %y %z' data/sub/prefs data/sub)
  : > out
  "$PROGRAM" --skip-same $resume run data input >> out &
  exec 3> input

  # Neither the file nor its folder changes.
  send a
  grep -q 'keep .* for a$' out
  test "$(stat -c '%i %y %z' data/sub/prefs data/sub)" = "$before"

  # A change is seen though it keeps the inode, the size and the time.
  printf darn > data/sub/prefs
  touch -d 2020-01-01 data/sub/prefs
  send b
  test "$(cat data/sub/prefs)" = dark

  rm data/sub/prefs
  send c
  test "$(cat data/sub/prefs)" = dark
  exec 3>&-
  wait $!
done

# A named pipe isn't waited for, and fails as it does without the option.
mkdir -p piped/sub
mkfifo piped/sub/prefs
for option in '' --skip-same; do
  code=0
  line a | timeout 20 "$PROGRAM" $option replay piped > "out$option" 2>&1 || code=$?
  test "$code" = 1
done
cmp out out--skip-same

# A stage of 10,000 files, and one of 50 MB, of which two have changed.
{
  seq 10000 | sed 's/.*/{"id":"&","wait_ms":1000,"file":"&","replace":"x"}/'
  printf '{"id":"big","wait_ms":1000,"file":"big","replace":"'
  head -c 50000000 /dev/zero | tr '\0' x
  echo '"}'
} > requests
"$PROGRAM" replay large requests > out
printf y | tee large/1 > large/9999
timeout 60 "$PROGRAM" --skip-same replay large requests > out
grep -q '^writes  *2  *10001$' out
grep -q '^bytes  *2  *50010000$' out
test "$(grep -c '^ack' out) $(cat large/1 large/9999)" = "10001 xx"
