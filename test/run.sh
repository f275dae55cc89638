#!/bin/sh
# Tests the output and exit codes of the built program, $PROGRAM. It runs in an empty folder.
set -eu

printf 'computers 2\n50 post pc2 Kick-off\n' > script
"$PROGRAM" run script > out
[ "$(grep -c 'delivers #1 from pc2: Kick-off' out)" = 2 ]
[ "$(grep -c 'marks #1 safe' out)" = 2 ]

code=0
printf 'computers 2\n50 post pc2 \377\n' | "$PROGRAM" run 2> err || code=$?
[ "$code" = 2 ]
grep -q "isn't UTF-8" err

if [ -c /dev/full ]; then
  for command in 'run script' invent; do
    code=0
    "$PROGRAM" $command > /dev/full 2> err || code=$?
    [ "$code" = 3 ]
    grep -q 'the output is incomplete' err
  done
fi
