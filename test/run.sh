#!/bin/sh
# Tries the built program, $PROGRAM, in an empty folder.
set -eu

cat > requests <<'END'
{"id":"a","at_ms":0,"wait_ms":500,"file":"state","replace":"old"}
{"id":"b","at_ms":10,"wait_ms":500,"file":"state","replace":"new"}
{"id":"c","at_ms":20,"wait_ms":500,"file":"logs/today","append":"saved","after":["b"]}
END

"$PROGRAM" plan requests > out
grep -q '^wakeups  *1  *3$' out
grep -q '^writes  *2  *3$' out

"$PROGRAM" replay replayed requests > out
test "$(cat replayed/state) $(cat replayed/logs/today)" = "new saved"
test "$(grep -c '^ack' out)" = 3
