#!/bin/sh
# Tries the built program, $PROGRAM, in an empty folder.
set -eu
. "$(dirname "$0")/helpers.sh"

cat > requests <<'END'
{"id":"a","at_ms":0,"wait_ms":500,"file":"state","replace":"old"}
{"id":"b","at_ms":10,"wait_ms":500,"file":"state","replace":"new"}
{"id":"c","at_ms":20,"wait_ms":500,"file":"logs/today","append":"saved","after":["b"]}
END

"$PROGRAM" plan requests > out
grep -q '^wakeups  *1  *3$' out
grep -q '^writes  *2  *3$' out

"$PROGRAM" replay replayed requests > out
test "$(cat replayed/state) $(cat replayed/logs/today)" = "new saved"
test "$(grep -c '^ack' out)" = 3

# No link in the folder leads a request out of it.
mkdir outside linked
printf kept > outside/secret
ln -s ../outside linked/folder
ln -s ../outside/secret linked/file
for file in file folder/secret folder/new ../outside/secret; do
  for kind in replace append; do
    code=0
    printf '{"id":"a","wait_ms":0,"file":"%s","%s":"lost"}\n' "$file" "$kind" |
      "$PROGRAM" replay linked > out 2>&1 || code=$?
    test "$code $(ls -A outside) $(cat outside/secret)" = "1 secret kept"
  done
done

# A reader's lock doesn't hold up an append.
flock -s replayed/logs/today timeout 20 "$PROGRAM" replay replayed requests > out
test "$(cat replayed/logs/today)" = savedsaved

# An append doesn't change a backup that was made by hard links.
chmod 664 replayed/logs/today
cp -al replayed backup
(umask 077 && "$PROGRAM" replay replayed requests > out)
test "$(cat backup/logs/today) $(cat replayed/logs/today)" = "savedsaved savedsavedsaved"
test "$(stat -c '%a %h' replayed/logs/today)" = "664 1"

# A deadline is met while the client's pipe is open and silent, or flooded.
first='{"id":"a","wait_ms":300,"file":"state","replace":"x"}'
{ echo "$first"; eventually '[ -e quiet/state ]' && touch seen; } |
  "$PROGRAM" run quiet > out
test -e seen

{ echo "$first"; timeout 2 yes '' || true; } | "$PROGRAM" run flooded > out
grep -Eq '^burst at ([0-9]+ms|1[.0-9]*s):' out

# Requests in a file share their burst, though they take a while to read.
contents=$(head -c 500000 /dev/zero | tr '\0' x)
for id in $(seq 20); do
  printf '{"id":"%s","at_ms":500,"wait_ms":100,"file":"state","replace":"%s"}\n' "$id" "$contents"
done > large
"$PROGRAM" run together large > out
grep -q '^wakeups  *1  *1$' out

# SIGHUP, SIGINT and SIGTERM save what's pending, and what's still in the pipe. A shell has its
# background jobs ignore SIGINT, so env undoes that. The first request only shows that the program is
# ready.
mkfifo input
seq 5000 | sed 's/.*/{"id":"&","wait_ms":3600000,"file":"log","append":"x"}/' > last
for signal in 1 2 15; do
  env --default-signal "$PROGRAM" run "stopped$signal" input > "out$signal" &
  exec 3> input
  echo '{"id":"ready","wait_ms":0,"file":"started","replace":"x"}' >&3
  eventually "grep -q '^ack ready' out$signal"
  echo '{"id":"b","wait_ms":3600000,"file":"state","replace":"kept"}' >&3
  sleep 1
  test ! -e "stopped$signal/state"
  cat last >&3
  kill "-$signal" $!
  code=0
  wait $! || code=$?
  test "$code $(cat "stopped$signal/state")" = "$((128 + signal)) kept"
  test "$(wc -c < "stopped$signal/log")" = 5000
  exec 3>&-
done

# The second burst lands while the first one's acknowledgments fill a pipe that nobody reads.
seq 50000 | sed 's/.*/{"id":"&","at_ms":0,"wait_ms":500,"file":"log","append":"x"}/' > requests
echo '{"id":"z","at_ms":1000,"wait_ms":0,"file":"last","replace":"x"}' >> requests
"$PROGRAM" run unread requests |
  { eventually '[ -e unread/last ]' && cat > acks; }
test "$(grep -c '^ack' acks)" = 50001
