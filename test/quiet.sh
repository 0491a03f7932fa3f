#!/bin/sh
# A run that recovers from a failed sync says nothing. Only a real run shows the runtime's warnings.
set -eu

if ! strace -o /dev/null true; then
  echo 'skipped, since it needs strace to make a sync fail'
  exit 0
fi

replacements() { sed 's/.*/{"id":"&","file":"&","replace":"x","wait_ms":0}/'; }

mkdir data
printf x > data/a
echo a | replacements |
  strace -f -o calls -P "$(pwd -P)/data/a" -e inject=fsync:error=EIO \
    "$PROGRAM" --skip-same replay data > out 2> err
grep -q 'replace "a"' out
grep -q '^ack a$' out
test ! -s err
