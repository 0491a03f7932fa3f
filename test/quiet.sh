#!/bin/sh
# A run that recovers from a failed sync says nothing. Only a real run shows the runtime's warnings.
set -eu

if ! strace -o /dev/null true; then
  echo 'it needs strace to make a sync fail' > "$SKIP_FILE"
  exit 0
fi

replacements() { sed 's/.*/{"id":"&","file":"&","replace":"x","wait_ms":0}/'; }

# A development build, as scripts are given, reports each kind of call that fails. No other does.
said_nothing() { ! grep -Ev '^[A-Za-z]+\.[a-z_]+ failed: other ' err; }

mkdir data
printf x > data/a
echo a | replacements |
  strace -f -o calls -P "$(pwd -P)/data/a" -e inject=fsync:error=EIO \
    "$PROGRAM" --skip-same replay data > out 2> err
grep -q 'replace "a"' out
grep -q '^ack a$' out
said_nothing

# Each sync fails in turn, in stages that keep files, replace them and clear a mark. The larger stage
# syncs the whole disk. A folder's sync that several replacements share is left out (see README.md).
for options in '' --skip-same '--skip-same --resume'; do
  for folder in '' x/y/; do
    for stage in fsync:1 syncfs:40; do
      call=${stage%:*} count=${stage#*:} number=0
      { seq -f "$folder%g" "$count"; echo marked/1; } | replacements > requests
      while [ $number = 0 ] || grep -q INJECTED calls; do
        number=$((number + 1))
        rm -r data
        mkdir -p "data/$folder" data/marked
        for name in $(seq "$count"); do printf x > "data/$folder$name"; done
        touch data/marked/.appending.af63ac4c86019afc.saving~
        if strace -f -o calls -e trace=$call -e inject=$call:error=EIO:when=$number \
            "$PROGRAM" $options replay data requests > out 2> err; then
          said_nothing
        else
          grep -q '^lull: data' err
        fi
      done
    done
  done
done
