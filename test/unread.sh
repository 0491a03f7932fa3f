#!/bin/sh
# Stops runs whose client sends everything before it reads.
set -eu
. "$(dirname "$0")/helpers.sh"

appends() { seq -f "{\"id\":\"$1%g\",\"file\":\"log\",\"append\":\"$1\",\"wait_ms\":200}" "$2"; }
appends a 10000 > first
appends b 100000 > later

{ cat first; echo oops; cat later; touch sent; } |
  { "$PROGRAM" run data 2> err || echo $? > code; } |
  { eventually '[ -e sent ] && [ -s err ]' && cat > out; }
test "$(cat code) $(grep -c '^ack' out) $(wc -c < data/log)" = "1 10000 10000"
grep -q '^lull: line 10001: ' err

# Each way to stop, with standard error apart from the output, or in the same full pipe.
mkfifo input output
for command in run '--resume run' replay; do
  for cause in bad_line failed_write signal; do
    for errors in err output; do
      rm -rf data err
      mkdir -p data/folder
      "$PROGRAM" $command data < input > output 2> $errors &
      exec 3> input 4< output
      cat first >&3
      expected=1
      case $cause in
        bad_line) echo oops >&3 ;;
        failed_write)
          echo '{"id":"f","file":"folder","append":"x","wait_ms":0}' >&3
          echo '{"id":"g","file":"log","append":"g","wait_ms":0,"at_ms":3600000}' >&3 ;;
        signal)
          kill -TERM $!
          expected=143 ;;
      esac

      # The folder is freed, and nothing more is saved, though any amount can be sent.
      eventually '[ -e data/log ] && "$PROGRAM" --resume replay data < /dev/null > out 2>&1'
      timeout 20 cat later >&3
      timeout 20 head -c 20000000 /dev/zero >&3
      if [ "$expected $errors" = "1 err" ]; then eventually '[ -s err ]'; fi

      # It ends once its output is read, with the input still open.
      timeout 20 cat <&4 > out
      code=0
      wait $! || code=$?
      exec 3>&- 4<&-
      test "$code $(wc -c < data/log)" = "$expected 10000"
      test "$(grep -Ec '^ack a[0-9]+( late by [0-9.ms]+)?$' out)" = 10000
      touch err
      test "$(cat err out | grep -c 'lull: ')" = $((expected == 1))
    done
  done
done
