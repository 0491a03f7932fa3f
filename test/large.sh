#!/bin/sh
# Runs large traces through the built program.
set -eu

# A million appends to ten logs, a millisecond apart, that can each wait a minute.
awk 'BEGIN {
  for (n = 0; n < 1000000; n++)
    printf "{\"id\":\"%d\",\"at_ms\":%d,\"wait_ms\":60000,\"file\":\"log%d\",\"append\":\"%d\\n\"}\n",
      n, n, n % 10, n
}' | "$PROGRAM" replay data > out
seq 3 10 999999 | cmp - data/log3
test "$(grep -c '^ack' out)" = 1000000
grep -q '^wakeups  *17  *1000000$' out
grep -q '^writes  *170  *1000000$' out

# One burst in which an album follows each of 100,000 photos, and a thumbnail follows the album. A
# search of the thumbnails for each new photo would take minutes.
awk 'BEGIN {
  line = "{\"id\":\"%s\",\"wait_ms\":1,\"file\":\"%s\",\"replace\":\"x\",\"after\":[%s]}\n"
  for (n = 0; n < 100000; n++) {
    printf line, "p" n, "photo" n, ""
    printf line, "a" n, "album", "\"p" n "\""
    printf line, "t" n, "thumbnail" n, "\"a" n "\""
  }
}' | timeout 60 "$PROGRAM" plan > out
grep -q '^writes  *200001  *300000$' out

# The same, where each photo also follows the one before it, so that any of them might be in a cycle.
awk 'BEGIN {
  line = "{\"id\":\"%s\",\"wait_ms\":1,\"file\":\"%s\",\"replace\":\"x\",\"after\":[%s]}\n"
  for (n = 0; n < 100000; n++) {
    printf line, "p" n, "photo" n, n ? "\"p" (n - 1) "\"" : ""
    printf line, "a" n, "album", "\"p" n "\""
    printf line, "t" n, "thumbnail" n, "\"a" n "\""
  }
}' | timeout 30 "$PROGRAM" plan > out
grep -q '^wakeups  *1  *1$' out
