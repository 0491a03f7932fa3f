#!/bin/sh
# Runs large traces through the built program.
set -eu

# A million appends to ten logs, a millisecond apart, that can each wait a minute.
awk 'BEGIN {
  for (n = 0; n < 1000000; n++)
    printf "{\"id\":\"%d\",\"at_ms\":%d,\"wait_ms\":60000,\"file\":\"log%d\",\"append\":\"%d\\n\"}\n",
      n, n, n % 10, n
}' | "$PROGRAM" replay data > out
seq 3 10 999999 | cmp - data/log3
test "$(grep -c '^ack' out)" = 1000000
grep -q '^wakeups  *17  *1000000$' out
grep -q '^writes  *170  *1000000$' out

# One burst in which an album follows each of 100,000 photos, and a thumbnail follows the album. A
# search of the thumbnails for each new photo would take minutes.
awk 'BEGIN {
  line = "{\"id\":\"%s\",\"wait_ms\":1,\"file\":\"%s\",\"replace\":\"x\",\"after\":[%s]}\n"
  for (n = 0; n < 100000; n++) {
    printf line, "p" n, "photo" n, ""
    printf line, "a" n, "album", "\"p" n "\""
    printf line, "t" n, "thumbnail" n, "\"a" n "\""
  }
}' | timeout 60 "$PROGRAM" plan > out
grep -q '^writes  *200001  *300000$' out

# The same, with each way for a photo to have needs of its own, so that it might be in a cycle, and
# for the thumbnails to follow each other. None of them may cost more than a write in a thousand.
for photo_follows in source photo; do
  for is_chain in 0 1; do
    awk -v follows="$photo_follows" -v is_chain="$is_chain" 'BEGIN {
      line = "{\"id\":\"%s\",\"wait_ms\":1,\"file\":\"%s\",\"replace\":\"x\",\"after\":[%s]}\n"
      for (n = 0; n < 100000; n++) {
        printf line, "source" n, "source" n, ""
        printf line, "photo" n, "photo" n, n ? "\"" follows (n - 1) "\"" : ""
        printf line, "a" n, "album", "\"photo" n "\""
        printf line, "t" n, "thumbnail" n, n && is_chain ? "\"t" (n - 1) "\"" : "\"a" n "\""
      }
    }' | timeout 30 "$PROGRAM" plan > out
    test "$(awk '/^writes/ { print $2 }' out)" -le 300301
    grep -q '^wakeups  *1  *1$' out
  done
done

# An index follows each of 100,000 photos, and each pair can wait a millisecond longer than the last.
# That makes 16 rounds, and the index is written once in each.
awk 'BEGIN {
  line = "{\"id\":\"%s\",\"wait_ms\":%d,\"file\":\"%s\",\"replace\":\"x\",\"after\":[%s]}\n"
  for (n = 1; n <= 100000; n++) {
    printf line, "p" n, n, "photo" n, (n > 1 ? "\"p" (n - 1) "\"" : "")
    printf line, "i" n, n, "index", "\"p" n "\""
  }
}' > rounds
timeout 30 "$PROGRAM" plan rounds > out
grep -q '^writes  *100016  *200000$' out

# If the hundredth photo fails, just the requests before it are saved.
mkdir -p failing/photo100
code=0
timeout 60 "$PROGRAM" replay failing rounds > out 2> errors || code=$?
test "$code $(grep -c '^ack' out)" = "1 198"
